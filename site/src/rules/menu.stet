// Rhythms to start from.
import ./notation
import ./rhythm { Rhythm }

pub table Dish | label: Str       | written: Str {
  house        | "House special"  | "p3--f1w2 s3--t2f1 p2--p3w1 s3--w2f1"
  march        | "Waiter's march" | "p3--f1-- s2--f1-- p3--f1-- s2--f1--"
  clave        | "Havana"         | "p3----w3 ----w3-- p1--s2-- s2----t1"
  toast        | "The toast"      | "f3--w1-- t2--w1-- f3f1w1-- t2------"
  rush         | "Dinner rush"    | "p3f1w2f1 s3f1t2f1 p3f1w2t1 s3w1t2f1"
}

pub fn Dish.rhythm(self) -> Rhythm { notation.known(@written) }

expect Dish.all.map(dish => dish.rhythm().piece_count()) == [12, 8, 7, 8, 16]
