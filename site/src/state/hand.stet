// The piece that's being laid.
import ../rules/bar { Place }
import ../rules/rhythm { Piece, Setting }
import ./editor
import ./player

// With nothing in hand, a press clears a table.
pub var holding: Piece? = :wine

pub fn pick_up(choice: Piece?) {
  @holding = choice
  if choice is some(piece) { player.preview(Setting { piece, accent: :strong }) }
}

pub fn press(place: Place) {
  editor.press(place, @holding)
  if editor.tune.rhythm.tables.get(place) is some(some(setting)) { player.preview(setting) }
}
