// What the browser keeps, which every tab shares. The tune has a key of its own, so that no harm to
// the steps can cost it.
import widgets/toasts
import ../rules/menu { Dish }
import ../rules/score { Tune }
import ../rules/steps { Steps }
import ../rules/ticket

const tune_key = "tune"
const steps_key = "steps"

// What the browser had saved when this tab last looked.
pub var last_tune = read_tune() else Tune { rhythm: Dish.house.rhythm() }
var last_steps = read_steps()

var warnings_given = Set<Text>()

pub fn read_tune() -> Tune? { ticket.parse(try Storage.get(:local, tune_key)) }

// These are left as text, which is much quicker to compare than to parse.
fn read_steps() -> Text { Storage.get(:local, steps_key) else "" }

// Looks again, and returns whether another tab has saved something meanwhile.
pub fn look_for_newer() -> Bool {
  tune = read_tune() else return false
  steps = read_steps()
  if tune == @last_tune and steps == @last_steps { return false }
  @last_tune = tune
  @last_steps = steps
  true
}

// A tune may have been saved without its steps, and then it counts as one more change after them.
pub fn last_history(if_unreadable: Steps) -> Steps {
  var found = Steps.parse(@last_steps) else if_unreadable
  found.change_to(@last_tune.rhythm)
  found
}

// Saves the tune, and then as many of the nearest steps as fit. Returns whether the tune was saved.
pub fn write(tune: Tune, take history: Steps) -> Bool {
  is_saved = write_tune(tune) or clear_steps() and write_tune(tune)
  if is_saved {
    @last_tune = tune
    write_steps(history)
  } else {
    warn_once("This browser won't save your rhythm. Copy a link to keep it.")
  }

  @last_steps = read_steps()
  is_saved
}

fn write_steps(take history: Steps) {
  while not Storage.set(:local, steps_key, history.write()) and history.forget_farthest() {
    warn_once("This browser is short of room, so some of Undo's steps will be lost when you leave.")
  }
}

fn write_tune(tune: Tune) -> Bool { Storage.set(:local, tune_key, ticket.write(tune)) }

// A browser that refuses every write would still remove the steps, for nothing. So this writes
// first.
fn clear_steps() -> Bool {
  Storage.set(:local, steps_key, "") and Storage.set(:local, steps_key, none)
}

fn warn_once(warning: Str) {
  if @warnings_given.add(warning) { toasts.show(warning, kind: :warning) }
}
