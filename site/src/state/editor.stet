// The tune that's on the tables, and the changes that can be made to it.
import extra/undo
import ../rules/menu { Dish }
import ../rules/rhythm { Piece, Place, Rhythm }
import ../rules/score { Tune }

pub var tune = Tune { rhythm: Dish.house.rhythm() }

// What a press lays on a table. With nothing in hand, a press clears it.
pub var in_hand: Piece? = :wine

var history = undo.History<Rhythm>.new()

pub live can_undo = @history.can_undo()
pub live can_redo = @history.can_redo()

pub fn pick_up(piece: Piece?) { @in_hand = piece }

pub fn press(place: Place) {
  var pressed = copy @tune.rhythm
  pressed.press(place, @in_hand)
  serve(pressed)
}

pub fn serve(served: Rhythm) {
  if served == @tune.rhythm { return }
  @history.record(@tune.rhythm)
  @tune.rhythm = served
}

pub fn serve_surprise() { serve(menu.surprise(u32(Random.below(1_000_000)))) }

pub fn step_back() { @history.undo(edit @tune.rhythm) }

pub fn step_forward() { @history.redo(edit @tune.rhythm) }
