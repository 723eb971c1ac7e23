// The notices about edits and links.
import widgets/toasts
import ../rules/bar { Place }
import ../rules/replacement { Replacement }
import ../rules/rhythm { Refusal, Rhythm }

pub fn link_unreadable() {
  toasts.show("The rhythm in that link couldn't be read.", kind: :warning)
}

pub fn link_replaced(replaced: Replacement) {
  words = replaced.words() else return
  if replaced.setting_count() == 0 {
    toasts.show(words)
  } else {
    // Nothing else remembers the old settings, so this stays longer, and no later notice ousts it.
    toasts.show(words, kind: :warning, duration: 15s)
  }
}

// It's plain why the card has gone when its piece has gone too, and not otherwise.
pub fn if_card_outranked(before: Rhythm, after: Rhythm) {
  held = before.reserved else return
  if after.reserved is none and after.tables[held]?.piece == before.tables[held]?.piece {
    toasts.show(
      "The card came off table {held + 1}, since another piece is now stronger. Undo brings it back."
    )
  }
}

pub fn card_refused(place: Place, why: Refusal) {
  toasts.show("Table {place + 1} can't be reserved, {excuse(why)}", kind: :warning)
}

table excuse(why: Refusal) -> Str {
  :bare      => "since it's bare. Lay a piece on it first."
  :outranked => "since another piece is stronger, and weak accents are always covered first."
}

pub fn pieces_came_off(count: Int) {
  if count == 1 { toasts.show("1 piece came off. Undo brings it back.") }
  if count > 1 {
    toasts.show("{count} pieces came off. Undo brings them back.")
  }
}
