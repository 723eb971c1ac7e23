// The tune that's on the tables, and the changes that can be made to it.
import extra/undo
import ../rules/layers { Pace }
import ../rules/menu { Dish }
import ../rules/rhythm { Rhythm }
import ../rules/score { Tune }
import ../rules/thinning { HitLimit }

pub var tune = Tune { rhythm: Dish.house.rhythm() }

var history = undo.History<Rhythm>.new()

pub live can_undo = @history.can_undo()
pub live can_redo = @history.can_redo()

pub fn serve(served: Rhythm) {
  if served == @tune.rhythm { return }
  @history.record(@tune.rhythm)
  @tune.rhythm = served
}

pub fn serve_surprise() { serve(menu.surprise(u32(Random.below(1_000_000)))) }

pub fn step_back() { @history.undo(edit @tune.rhythm) }

pub fn step_forward() { @history.redo(edit @tune.rhythm) }

pub fn set_pace(pace: Pace) { @tune.pace = pace }

pub fn set_limit(limit: HitLimit) { @tune.limit = limit }
