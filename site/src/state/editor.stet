// The tune that's on the tables, and the changes that can be made to it.
import storage
import ../rules/bar { Beats, Place, TablesPerBeat }
import ../rules/layers { Pace }
import ../rules/menu
import ../rules/rebarring
import ../rules/replacement { Replacement }
import ../rules/rhythm { Piece, Rhythm }
import ../rules/score { Tune }
import ../rules/steps { Steps }
import ../rules/thinning { HitLimit }
import ./link
import ./saving
import ./tell

pub var tune = saving.last_tune

// Its current rhythm is your own, even while another is borrowed.
var history = saving.last_history(Steps(saving.last_tune.rhythm))

pub live can_undo = link.is_borrowed or @history.undo_count() > 0
pub live can_redo = not link.is_borrowed and @history.redo_count() > 0

live other_tabs = storage.watch("", on.outside_change: catch_up())

task open_link {
  if link.borrow(@tune) is some(linked) { @tune = linked }
}

// Takes in what another tab has saved. A frozen tab isn't told of that, so each change begins here.
fn catch_up() {
  if not saving.look_for_newer() { return }
  @history = saving.last_history(@history)
  if link.is_borrowed { return }
  @tune = saving.last_tune

  // A link's tune that was waiting to be saved has just gone, so it will replace nothing.
  _ = link.settle_adoption()
}

fn save() {
  link.clear_address()
  before = saving.read_tune()
  if not saving.write(@tune, @history) { return }
  if link.settle_adoption() is some(linked) and before is some(own) {
    tell.link_replaced(Replacement(own, linked, @tune, @history))
  }
}

// The borrowed rhythm becomes a step after your own.
fn adopt() {
  link.adopt(@tune.rhythm)
  @history.change_to(@tune.rhythm)
}

fn give_back() {
  link.give_back()
  @history.offer(@tune.rhythm)
  @tune = saving.last_tune
  save()
}

fn change(make_change: fn(edit Tune)) {
  catch_up()
  var changed = copy @tune
  make_change(edit changed)
  change_to(changed)
}

// The caller has to catch up before it works `changed` out.
fn change_to(changed: Tune) {
  if changed == @tune { return }
  if link.is_borrowed and changed.rhythm == @tune.rhythm {
    @tune = changed
    link.put_in_address(changed)
    return
  }

  if link.is_borrowed { adopt() }
  @history.change_to(changed.rhythm)
  @tune = changed
  save()
}

// A frozen tab may still show a table that another tab has taken away.
pub fn press(place: Place, in_hand: Piece?) {
  change(it => if place < it.rhythm.tables.size {
    before = copy it.rhythm
    it.rhythm.press(place, in_hand)
    tell.if_card_outranked(before, it.rhythm)
  })
}

// Moves the card to a table, or takes it off if it's there already.
pub fn toggle_card(place: Place) {
  change(it => if it.rhythm.reserved == place {
    it.rhythm.reserved = none
  } else if it.rhythm.reserve(place) is some(why) {
    tell.card_refused(place, why)
  })
}

pub fn clear() { change(it => it.rhythm = Rhythm.bare(it.rhythm.bar)) }

pub fn serve(served: Rhythm) { change(it => it.rhythm = served) }

pub fn serve_surprise() {
  seed = u32(Random.below(1_000_000))
  change(it => it.rhythm = menu.surprise(it.rhythm.bar, seed))
}

fn change_bar(rebar: fn(Rhythm) -> Rhythm) {
  catch_up()
  moved = rebar(@tune.rhythm)
  lost = @tune.rhythm.piece_count() - moved.piece_count()
  change_to(Tune { ..@tune, rhythm: moved })
  tell.pieces_came_off(lost)
}

pub fn set_beats(beats: Beats) { change_bar(it => rebarring.with_beats(it, beats)) }

pub fn set_tables_per_beat(count: TablesPerBeat) {
  change_bar(it => rebarring.with_tables_per_beat(it, count))
}

pub fn set_pace(pace: Pace) { change(it => it.pace = pace) }

pub fn set_limit(limit: HitLimit) { change(it => it.limit = limit) }

fn show_step() {
  @tune.rhythm = @history.current()
  save()
}

pub fn step_back() {
  catch_up()
  if link.is_borrowed { give_back() } else if @history.undo() { show_step() }
}

pub fn step_forward() {
  catch_up()
  if not link.is_borrowed and @history.redo() { show_step() }
}
