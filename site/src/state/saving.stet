// What the browser keeps. The tune has a key of its own, so that no harm to the steps can cost it.
import widgets/toasts
import ../rules/score { Tune }
import ../rules/steps { Steps }
import ../rules/ticket

const tune_key = "tune"
const steps_key = "steps"

var warnings_given = Set<Text>()

pub fn read_tune() -> Tune? { ticket.parse(try Storage.get(:local, tune_key)) }

// These are left as text, which is much quicker to compare than to parse.
pub fn read_steps() -> Text { Storage.get(:local, steps_key) else "" }

// Saves the tune, and then as many of the nearest steps as fit. Returns whether the tune was saved.
pub fn write(tune: Tune, take history: Steps) -> Bool {
  if not (write_tune(tune) or clear_steps() and write_tune(tune)) {
    warn_once("This browser won't save your rhythm. Copy a link to keep it.")
    return false
  }

  while not Storage.set(:local, steps_key, history.write()) and history.forget_farthest() {
    warn_once("This browser is short of room, so some of Undo's steps will be lost when you leave.")
  }

  true
}

fn write_tune(tune: Tune) -> Bool { Storage.set(:local, tune_key, ticket.write(tune)) }

// A browser that refuses every write would still remove the steps, for nothing. So this writes
// first.
fn clear_steps() -> Bool {
  Storage.set(:local, steps_key, "") and Storage.set(:local, steps_key, none)
}

fn warn_once(warning: Str) {
  if @warnings_given.add(warning) { toasts.show(warning, kind: :warning) }
}
