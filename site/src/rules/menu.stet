// Rhythms to start from.
import random
import ./bar { Place, common_time }
import ./notation
import ./rhythm { Piece, Rhythm, Setting }

pub table Dish | label: Str       | written: Str {
  house        | "House special"  | "p3--f1w2 s3--t2f1 p2--p3w1 s3--w2f1"
  march        | "Waiter's march" | "p3--f1-- s2--f1-- p3--f1-- s2--f1--"
  clave        | "Havana"         | "p3----w3 ----w3-- p1--s2-- s2----t1"
  toast        | "The toast"      | "f3--w1-- t2--w1-- f3f1w1-- t2------"
  rush         | "Dinner rush"    | "p3f1w2f1 s3f1t2f1 p3f1w2t1 s3w1t2f1"
}

pub fn Dish.rhythm(self) -> Rhythm { notation.known(@written) }

expect Dish.all.map(dish => dish.rhythm().piece_count()) == [12, 8, 7, 8, 16]

// A rhythm by chance. Plates and saucers keep the beat, so that there's a pulse to follow, and
// glasses are scattered between them.
pub fn surprise(seed: u32) -> Rhythm {
  var rng = random.new(seed), made = Rhythm.bare(common_time)
  for place in made.bar.places() {
    glass = glasses[rng.below(glasses.size)]
    made.tables[place] = surprise_setting(place, glass, rng.below(6) + 1)
  }

  made
}

const glasses = [Piece.tumbler, :wine, :flute]

table surprise_setting(place: Place, glass: Piece, die: Int) -> Setting? {
  0                  | _ | _     => Setting { piece: :plate, accent: :strong }
  8                  | _ | 1..=4 => Setting { piece: :plate, accent: :medium }
  4 or 12            | _ | 1..=5 => Setting { piece: :saucer, accent: :strong }
  2 or 6 or 10 or 14 | _ | 1..=4 => Setting { piece: glass, accent: :medium }
  _                  | _ | 1..=2 => Setting { piece: glass, accent: :soft }
  _                  | _ | _     => none
}
