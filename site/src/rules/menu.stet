// Rhythms to start from.
import random
import ./bar { Bar, Part }
import ./notation
import ./rhythm { Piece, Rhythm, Setting }

pub table Dish | label: Str       | written: Str {
  house        | "House special"  | "p3--f1w2 s3--t2f1 p2--p3w1 s3--w2f1"
  march        | "Waiter's march" | "p3--f1-- s2--f1-- p3--f1-- s2--f1--"
  clave        | "Havana"         | "p3----w3 ----w3-- p1--s2-- s2----t1"
  toast        | "The toast"      | "f3--w1-- t2--w1-- f3f1w1-- t2------"
  rush         | "Dinner rush"    | "p3f1w2f1 s3f1t2f1 p3f1w2t1 s3w1t2f1"
  waltz        | "Last waltz"     | "3x2_p3-- w2-- w2f1"
  bell         | "Dinner bell"    | "4x3_p3--w2 --w2f1 --w3-- t2--f1"
  five         | "Table for five" | "5x2_p3f1 --w2 ---- s3-- t2--"
  seven        | "Seven courses"  | "7x2_p3-- w1-- s2-- w1f1 s3-- t2-- w1--"
}

pub fn Dish.rhythm(self) -> Rhythm { notation.known(@written) }

expect Dish.all.map(dish => dish.rhythm().piece_count()) == [12, 8, 7, 8, 16, 4, 7, 5, 8]

// A rhythm by chance. Plates and saucers keep the beat, so that there's a pulse to follow, and
// glasses are scattered between them.
pub fn surprise(bar: Bar, seed: u32) -> Rhythm {
  var rng = random.new(seed), made = Rhythm.bare(bar)
  for place in bar.places() {
    glass = glasses[rng.below(glasses.size)]
    beat = place / bar.tables_per_beat
    made.tables[place] = surprise_setting(bar.part_at(place), beat, glass, rng.below(6) + 1)
  }

  made
}

const glasses = [Piece.tumbler, :wine, :flute]

// Beats are counted from 0.
table surprise_setting(part: Part, beat: Int, glass: Piece, die: Int) -> Setting? {
  :on_beat | 0           | _ | _     => Setting { piece: :plate, accent: :strong }
  :on_beat | 2 or 4 or 6 | _ | 1..=4 => Setting { piece: :plate, accent: :medium }
  :on_beat | 1 or 3 or 5 | _ | 1..=5 => Setting { piece: :saucer, accent: :strong }
  :halfway | _           | _ | 1..=4 => Setting { piece: glass, accent: :medium }
  _        | _           | _ | 1..=2 => Setting { piece: glass, accent: :soft }
  _        | _           | _ | _     => none
}
