// What a press puts on a table.
import ../rules/bar { Place }
import ../rules/rhythm { Piece, Setting }
import ./editor
import ./player

// With nothing in hand, a press clears a table.
pub type Held = piece(Piece) | nothing | card

pub var holding = Held.piece(:wine)

// The table in the room that a finger or a mouse last came down on, until it's pressed.
var landed_on: Place? = none

pub fn pick_up(choice: Held) {
  @holding = choice
  if choice is :piece(piece) { player.preview(Setting { piece, accent: :strong }) }
}

pub fn press(place: Place) {
  match @holding {
    :piece(piece) => lay(place, piece)
    :nothing => editor.press(place, none)
    :card => editor.toggle_card(place)
  }
}

pub fn land_on(place: Place?) { @landed_on = place }

pub fn press_where_landed() {
  if @landed_on.take() is some(place) { press(place) }
}

fn lay(place: Place, piece: Piece) {
  editor.press(place, piece)
  if editor.tune.rhythm.tables.get(place) is some(some(setting)) { player.preview(setting) }
}
