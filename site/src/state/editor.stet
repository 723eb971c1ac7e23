// The tune that's on the tables, and the changes that can be made to it.
import router
import storage
import widgets/toasts
import ../rules/bar { Beats, Place, TablesPerBeat }
import ../rules/layers { Pace }
import ../rules/menu { Dish }
import ../rules/rebarring
import ../rules/rhythm { Piece, Refusal, Rhythm }
import ../rules/score { Tune }
import ../rules/steps { Steps }
import ../rules/thinning { HitLimit }
import ../rules/ticket
import ./saving

// What the browser had saved when this tab last looked.
var last_saved = saving.read_tune() else Tune { rhythm: Dish.house.rhythm() }
var last_saved_steps = saving.read_steps()

pub var tune = @last_saved

// A link's tune is borrowed until its tables are changed. It's kept in the address, and not saved.
var is_borrowed = false

// A link's rhythm, from when its tables are changed until the browser has saved that.
var adopted: Rhythm? = none

// Its current rhythm is your own, even while another is borrowed.
var history = saved_history(Steps(@last_saved.rhythm))

pub live can_undo = @is_borrowed or @history.undo_count() > 0
pub live can_redo = not @is_borrowed and @history.redo_count() > 0

live other_tabs = storage.watch("", on.outside_change: catch_up())

// A tune may have been saved without its steps, and then it counts as one more change after them.
fn saved_history(if_unreadable: Steps) -> Steps {
  var found = Steps.parse(@last_saved_steps) else if_unreadable
  found.change_to(@last_saved.rhythm)
  found
}

pub fn link_query() -> Href { "?tune={ticket.write(@tune)}" }

task open_link {
  written = router.query("tune") else return
  linked = ticket.parse(written) else {
    toasts.show("The rhythm in that link couldn't be read.", kind: :warning)
    return
  }

  @is_borrowed = linked != @tune
  @tune = linked
}

// Takes in what another tab has saved. A frozen tab isn't told of that, so each change begins here.
fn catch_up() {
  newest = saving.read_tune() else return
  newest_steps = saving.read_steps()
  if newest == @last_saved and newest_steps == @last_saved_steps { return }
  @last_saved = newest
  @last_saved_steps = newest_steps
  @history = saved_history(@history)
  @adopted = none
  if not @is_borrowed { @tune = newest }
}

// Otherwise a reload would bring the link's tune back.
fn drop_link() {
  if router.query("tune") is not none { router.replace("./") }
}

fn save() {
  drop_link()
  before = saving.read_tune()
  if saving.write(@tune, @history) {
    @last_saved = @tune
    if @adopted.take() is some(linked) and before is some(own) { tell_replaced(own, linked) }
  }

  @last_saved_steps = saving.read_steps()
}

fn tell_replaced(own: Tune, linked: Rhythm) {
  var lost = List<Text>()
  is_rhythm_lost = own.rhythm != linked and own.rhythm != @tune.rhythm
  if is_rhythm_lost { lost.push("your saved rhythm") }
  if own.pace != @tune.pace { lost.push("your doubling time of {own.pace.seconds} s") }
  if own.limit != @tune.limit { lost.push("your limit of {own.limit}") }
  last = lost.pop() else return

  named = if lost.is_empty() { last } else { "{lost.join(", ")} and {last}" }
  is_two_back = @history.after_two_undos() == own.rhythm
  notice = "This replaces {named}.{about_undo(is_rhythm_lost, is_two_back, lost.size + 1)}"
  if own.pace == @tune.pace and own.limit == @tune.limit {
    toasts.show(notice)
  } else {
    // Nothing else remembers the old settings, so this stays longer, and no later notice ousts it.
    toasts.show(notice, kind: :warning, duration: 15s)
  }
}

// Your rhythm is two steps back, unless the browser wouldn't save at first.
table about_undo(is_rhythm_lost: Bool, is_two_back: Bool, parts_lost: Int) -> Str {
  false | _     | 1 => " Undo won't bring it back."
  false | _     | _ => " Undo won't bring them back."
  true  | true  | 1 => " Undo twice to go back to yours."
  true  | true  | _ => " Undo twice to get just the rhythm back."
  true  | false | _ => ""
}

// The borrowed rhythm becomes a step after your own.
fn adopt() {
  @is_borrowed = false
  @adopted = @tune.rhythm
  @history.change_to(@tune.rhythm)
}

fn give_back() {
  @is_borrowed = false
  @history.offer(@tune.rhythm)
  @tune = @last_saved
  save()
}

fn change(make_change: fn(edit Tune)) {
  catch_up()
  var changed = copy @tune
  make_change(edit changed)
  if changed == @tune { return }
  if @is_borrowed and changed.rhythm == @tune.rhythm {
    @tune = changed
    router.replace(link_query())
    return
  }

  if @is_borrowed { adopt() }
  @history.change_to(changed.rhythm)
  @tune = changed
  save()
}

// A frozen tab may still show a table that another tab has taken away.
pub fn press(place: Place, in_hand: Piece?) {
  change(it => if place < it.rhythm.tables.size {
    before = copy it.rhythm
    it.rhythm.press(place, in_hand)
    tell_if_outranked(before, it.rhythm)
  })
}

// It's plain why the card has gone when its piece has gone too, and not otherwise.
fn tell_if_outranked(before: Rhythm, after: Rhythm) {
  held = before.reserved else return
  if after.reserved is none and after.tables[held]?.piece == before.tables[held]?.piece {
    toasts.show(
      "The card came off table {held + 1}, since another piece is now stronger. Undo brings it back."
    )
  }
}

// Moves the card to a table, or takes it off if it's there already.
pub fn toggle_card(place: Place) {
  change(it => if it.rhythm.reserved == place {
    it.rhythm.reserved = none
  } else if it.rhythm.reserve(place) is some(why) {
    toasts.show("Table {place + 1} can't be reserved, {excuse(why)}", kind: :warning)
  })
}

table excuse(why: Refusal) -> Str {
  :bare      => "since it's bare. Lay a piece on it first."
  :outranked => "since another piece is stronger, and weak accents are always covered first."
}

pub fn clear() { change(it => it.rhythm = Rhythm.bare(it.rhythm.bar)) }

pub fn serve(served: Rhythm) { change(it => it.rhythm = served) }

pub fn serve_surprise() {
  seed = u32(Random.below(1_000_000))
  change(it => it.rhythm = menu.surprise(it.rhythm.bar, seed))
}

fn change_bar(rebar: fn(Rhythm) -> Rhythm) {
  var lost = 0
  change(it => {
    moved = rebar(it.rhythm)
    lost = it.rhythm.piece_count() - moved.piece_count()
    it.rhythm = moved
  })

  if lost == 1 { toasts.show("1 piece came off. Undo brings it back.") }
  if lost > 1 {
    toasts.show("{lost} pieces came off. Undo brings them back.")
  }
}

pub fn set_beats(beats: Beats) { change_bar(it => rebarring.with_beats(it, beats)) }

pub fn set_tables_per_beat(count: TablesPerBeat) {
  change_bar(it => rebarring.with_tables_per_beat(it, count))
}

pub fn set_pace(pace: Pace) { change(it => it.pace = pace) }

pub fn set_limit(limit: HitLimit) { change(it => it.limit = limit) }

fn show_step() {
  @tune.rhythm = @history.current()
  save()
}

pub fn step_back() {
  catch_up()
  if @is_borrowed { give_back() } else if @history.undo() { show_step() }
}

pub fn step_forward() {
  catch_up()
  if not @is_borrowed and @history.redo() { show_step() }
}
