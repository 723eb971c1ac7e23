// The tune that's on the tables, and the changes that can be made to it.
import router
import extra/undo
import widgets/toasts
import ../rules/layers { Pace }
import ../rules/menu { Dish }
import ../rules/rhythm { Rhythm }
import ../rules/score { Tune }
import ../rules/thinning { HitLimit }
import ../rules/ticket

const storage_key = "tune"

pub var tune = saved_tune() else Tune { rhythm: Dish.house.rhythm() }

var history = undo.History<Rhythm>.new()
var has_warned_of_storage = false

pub live can_undo = @history.can_undo()
pub live can_redo = @history.can_redo()

fn saved_tune() -> Tune? { ticket.parse(try Storage.get(:local, storage_key)) }

// A friend's tune isn't saved over one's own until it's changed, and Undo still goes back from it.
task open_link {
  written = router.query("tune") else return
  linked = ticket.parse(written) else {
    toasts.show("The rhythm in that link couldn't be read.", kind: :warning)
    return
  }

  if linked.rhythm != @tune.rhythm { @history.record(@tune.rhythm) }
  @tune = linked
}

fn save() {
  // Otherwise a reload would bring the link's tune back.
  if router.query("tune") is not none { router.replace("./") }

  if Storage.set(:local, storage_key, ticket.write(@tune)) or @has_warned_of_storage { return }
  @has_warned_of_storage = true
  toasts.show("This browser won't save your rhythm. Copy a link to keep it.", kind: :warning)
}

pub fn serve(served: Rhythm) {
  if served == @tune.rhythm { return }
  @history.record(@tune.rhythm)
  @tune.rhythm = served
  save()
}

pub fn serve_surprise() { serve(menu.surprise(u32(Random.below(1_000_000)))) }

pub fn step_back() {
  if @history.undo(edit @tune.rhythm) { save() }
}

pub fn step_forward() {
  if @history.redo(edit @tune.rhythm) { save() }
}

pub fn set_pace(pace: Pace) {
  if pace == @tune.pace { return }
  @tune.pace = pace
  save()
}

pub fn set_limit(limit: HitLimit) {
  @tune.limit = limit
  save()
}
