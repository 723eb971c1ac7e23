// The tune that's on the tables, and the changes that can be made to it.
import router
import storage
import extra/undo
import widgets/toasts
import ../rules/layers { Pace }
import ../rules/menu { Dish }
import ../rules/rhythm { Piece, Place, Rhythm }
import ../rules/score { Tune }
import ../rules/thinning { HitLimit }
import ../rules/ticket

const storage_key = "tune"

// What the browser had saved when this tab last looked.
var last_saved = saved_tune() else Tune { rhythm: Dish.house.rhythm() }

pub var tune = @last_saved

// A link's tune is borrowed until its tables are changed. It's kept in the address, and not saved.
var is_borrowed = false

var history = undo.History<Rhythm>.new()
var has_warned_of_storage = false

pub live can_undo = @is_borrowed or @history.can_undo()
pub live can_redo = @history.can_redo()

live other_tabs = storage.watch(storage_key, on.outside_change: catch_up())

fn saved_tune() -> Tune? { ticket.parse(try Storage.get(:local, storage_key)) }

pub fn link_query() -> Href { "?tune={ticket.write(@tune)}" }

task open_link {
  written = router.query("tune") else return
  linked = ticket.parse(written) else {
    toasts.show("The rhythm in that link couldn't be read.", kind: :warning)
    return
  }

  @is_borrowed = linked != @tune
  @tune = linked
}

// Undo can bring back the rhythm that this replaces.
fn show(next: Tune) {
  if next.rhythm != @tune.rhythm { @history.record(@tune.rhythm) }
  @tune = next
}

// Takes in what another tab has saved. A frozen tab isn't told of that, so each change begins here.
fn catch_up() {
  newest = saved_tune() else return
  if newest == @last_saved { return }
  @last_saved = newest
  if not @is_borrowed { show(newest) }
}

// Otherwise a reload would bring the link's tune back.
fn drop_link() {
  if router.query("tune") is not none { router.replace("./") }
}

fn save() {
  drop_link()
  if Storage.set(:local, storage_key, ticket.write(@tune)) {
    @last_saved = @tune
  } else if not @has_warned_of_storage {
    @has_warned_of_storage = true
    toasts.show("This browser won't save your rhythm. Copy a link to keep it.", kind: :warning)
  }
}

// The borrowed tune becomes a step after the saved one, for Undo and Redo.
fn stop_borrowing() {
  @is_borrowed = false
  if @tune.rhythm != @last_saved.rhythm { @history.record(@last_saved.rhythm) }
}

fn adopt(next: Rhythm) {
  stop_borrowing()
  if saved_tune() is some(own) and own.rhythm != @tune.rhythm and own.rhythm != next {
    toasts.show("This replaces your saved rhythm. Until you leave, Undo goes back to yours.")
  }
}

fn give_back() {
  stop_borrowing()
  @history.undo(edit @tune.rhythm)
  @tune = @last_saved
  drop_link()
}

fn change(make_change: fn(edit Tune)) {
  catch_up()
  var changed = copy @tune
  make_change(edit changed)
  if changed == @tune { return }
  if @is_borrowed and changed.rhythm == @tune.rhythm {
    @tune = changed
    router.replace(link_query())
    return
  }

  if @is_borrowed { adopt(changed.rhythm) }
  show(changed)
  save()
}

pub fn press(place: Place, in_hand: Piece?) { change(it => it.rhythm.press(place, in_hand)) }

pub fn serve(served: Rhythm) { change(it => it.rhythm = served) }

pub fn serve_surprise() { serve(menu.surprise(u32(Random.below(1_000_000)))) }

pub fn set_pace(pace: Pace) { change(it => it.pace = pace) }

pub fn set_limit(limit: HitLimit) { change(it => it.limit = limit) }

pub fn step_back() {
  catch_up()
  if @is_borrowed { give_back() } else if @history.undo(edit @tune.rhythm) { save() }
}

pub fn step_forward() {
  catch_up()
  if @history.redo(edit @tune.rhythm) { save() }
}
