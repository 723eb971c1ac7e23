// What a friend's link has replaced of your saved tune, and the words for that.
import ./layers { Pace }
import ./rhythm { Rhythm }
import ./score { Tune }
import ./steps { Steps }
import ./thinning { HitLimit }

// What became of your rhythm. It's two Undos back, unless the browser wouldn't save at first.
type Fate = not_replaced | two_undos_back | elsewhere_in_steps

// `pace` and `limit` are your old settings, where they've been replaced.
pub type Replacement { rhythm: Fate, pace: Pace?, limit: HitLimit? }

// `linked` is the rhythm that the link had, and `saved` is what has been saved over your own tune.
pub fn Replacement.new(own: Tune, linked: Rhythm, saved: Tune, history: Steps) -> Replacement {
  Replacement {
    rhythm: fate_of(own.rhythm, linked, saved.rhythm, history),
    pace: if own.pace != saved.pace { own.pace } else { none },
    limit: if own.limit != saved.limit { own.limit } else { none },
  }
}

// If the link had your rhythm, it's you who changed it.
fn fate_of(own: Rhythm, linked: Rhythm, saved: Rhythm, history: Steps) -> Fate {
  if own == linked or own == saved { return :not_replaced }
  if own == history.after_two_undos() { :two_undos_back } else { :elsewhere_in_steps }
}

pub fn Replacement.setting_count(self) -> Int { Int(@pace is not none) + Int(@limit is not none) }

// This is none if nothing was replaced.
pub fn Replacement.words(self) -> Text? {
  var parts = List<Text>()
  if @rhythm != :not_replaced { parts.push("your saved rhythm") }
  if @pace is some(pace) { parts.push("your doubling time of {pace.seconds} s") }
  if @limit is some(limit) { parts.push("your limit of {limit}") }
  if parts.is_empty() { return none }
  "This replaces {listed(parts)}.{about_undo(@rhythm, @setting_count())}"
}

fn listed(parts: [Text]) -> Text {
  last = parts.size - 1
  if last == 0 { parts[0] } else { "{parts[..last].join(", ")} and {parts[last]}" }
}

table about_undo(rhythm: Fate, settings_replaced: Int) -> Str {
  :not_replaced       | 1 => " Undo won't bring it back."
  :not_replaced       | _ => " Undo won't bring them back."
  :two_undos_back     | 0 => " Undo twice to go back to yours."
  :two_undos_back     | _ => " Undo twice to get just the rhythm back."
  :elsewhere_in_steps | _ => ""
}
