// What a press puts on a table.
import ../rules/bar { Place }
import ../rules/rhythm { Piece, Setting }
import ./editor
import ./player

// With nothing in hand, a press clears a table.
pub type Held = piece(Piece) | nothing | card

pub var holding = Held.piece(:wine)

pub fn pick_up(choice: Held) {
  @holding = choice
  if choice is :piece(piece) { player.preview(Setting { piece, accent: :strong }) }
}

pub fn press(place: Place) {
  match @holding {
    :piece(piece) => lay(place, piece)
    :nothing => editor.press(place, none)
    :card => editor.toggle_card(place)
  }
}

fn lay(place: Place, piece: Piece) {
  editor.press(place, piece)
  if editor.tune.rhythm.tables.get(place) is some(some(setting)) { player.preview(setting) }
}
