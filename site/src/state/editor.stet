// The tune that's on the tables, and the changes that can be made to it.
import router
import storage
import ../rules/bar { Beats, Place, TablesPerBeat }
import ../rules/layers { Pace }
import ../rules/menu { Dish }
import ../rules/rebarring
import ../rules/replacement { Replacement }
import ../rules/rhythm { Piece, Rhythm }
import ../rules/score { Tune }
import ../rules/steps { Steps }
import ../rules/thinning { HitLimit }
import ../rules/ticket
import ./saving
import ./tell

// What the browser had saved when this tab last looked.
var last_saved = saving.read_tune() else Tune { rhythm: Dish.house.rhythm() }
var last_saved_steps = saving.read_steps()

pub var tune = @last_saved

// A link's tune is borrowed until its tables are changed. It's kept in the address, and not saved.
var is_borrowed = false

// A link's rhythm, from when its tables are changed until the browser has saved that.
var adopted: Rhythm? = none

// Its current rhythm is your own, even while another is borrowed.
var history = saved_history(Steps(@last_saved.rhythm))

pub live can_undo = @is_borrowed or @history.undo_count() > 0
pub live can_redo = not @is_borrowed and @history.redo_count() > 0

live other_tabs = storage.watch("", on.outside_change: catch_up())

// A tune may have been saved without its steps, and then it counts as one more change after them.
fn saved_history(if_unreadable: Steps) -> Steps {
  var found = Steps.parse(@last_saved_steps) else if_unreadable
  found.change_to(@last_saved.rhythm)
  found
}

pub fn link_query() -> Href { "?tune={ticket.write(@tune)}" }

task open_link {
  written = router.query("tune") else return
  linked = ticket.parse(written) else {
    tell.link_unreadable()
    return
  }

  @is_borrowed = linked != @tune
  @tune = linked
}

// Takes in what another tab has saved. A frozen tab isn't told of that, so each change begins here.
fn catch_up() {
  newest = saving.read_tune() else return
  newest_steps = saving.read_steps()
  if newest == @last_saved and newest_steps == @last_saved_steps { return }
  @last_saved = newest
  @last_saved_steps = newest_steps
  @history = saved_history(@history)
  @adopted = none
  if not @is_borrowed { @tune = newest }
}

// Otherwise a reload would bring the link's tune back.
fn drop_link() {
  if router.query("tune") is not none { router.replace("./") }
}

fn save() {
  drop_link()
  before = saving.read_tune()
  if saving.write(@tune, @history) {
    @last_saved = @tune
    if @adopted.take() is some(linked) and before is some(own) {
      tell.link_replaced(Replacement(own, linked, @tune, @history))
    }
  }

  @last_saved_steps = saving.read_steps()
}

// The borrowed rhythm becomes a step after your own.
fn adopt() {
  @is_borrowed = false
  @adopted = @tune.rhythm
  @history.change_to(@tune.rhythm)
}

fn give_back() {
  @is_borrowed = false
  @history.offer(@tune.rhythm)
  @tune = @last_saved
  save()
}

fn change(make_change: fn(edit Tune)) {
  catch_up()
  var changed = copy @tune
  make_change(edit changed)
  change_to(changed)
}

// The caller has to catch up before it works `changed` out.
fn change_to(changed: Tune) {
  if changed == @tune { return }
  if @is_borrowed and changed.rhythm == @tune.rhythm {
    @tune = changed
    router.replace(link_query())
    return
  }

  if @is_borrowed { adopt() }
  @history.change_to(changed.rhythm)
  @tune = changed
  save()
}

// A frozen tab may still show a table that another tab has taken away.
pub fn press(place: Place, in_hand: Piece?) {
  change(it => if place < it.rhythm.tables.size {
    before = copy it.rhythm
    it.rhythm.press(place, in_hand)
    tell.if_card_outranked(before, it.rhythm)
  })
}

// Moves the card to a table, or takes it off if it's there already.
pub fn toggle_card(place: Place) {
  change(it => if it.rhythm.reserved == place {
    it.rhythm.reserved = none
  } else if it.rhythm.reserve(place) is some(why) {
    tell.card_refused(place, why)
  })
}

pub fn clear() { change(it => it.rhythm = Rhythm.bare(it.rhythm.bar)) }

pub fn serve(served: Rhythm) { change(it => it.rhythm = served) }

pub fn serve_surprise() {
  seed = u32(Random.below(1_000_000))
  change(it => it.rhythm = menu.surprise(it.rhythm.bar, seed))
}

fn change_bar(rebar: fn(Rhythm) -> Rhythm) {
  catch_up()
  moved = rebar(@tune.rhythm)
  lost = @tune.rhythm.piece_count() - moved.piece_count()
  change_to(Tune { ..@tune, rhythm: moved })
  tell.pieces_came_off(lost)
}

pub fn set_beats(beats: Beats) { change_bar(it => rebarring.with_beats(it, beats)) }

pub fn set_tables_per_beat(count: TablesPerBeat) {
  change_bar(it => rebarring.with_tables_per_beat(it, count))
}

pub fn set_pace(pace: Pace) { change(it => it.pace = pace) }

pub fn set_limit(limit: HitLimit) { change(it => it.limit = limit) }

fn show_step() {
  @tune.rhythm = @history.current()
  save()
}

pub fn step_back() {
  catch_up()
  if @is_borrowed { give_back() } else if @history.undo() { show_step() }
}

pub fn step_forward() {
  catch_up()
  if not @is_borrowed and @history.redo() { show_step() }
}
