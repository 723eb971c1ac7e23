// What can be seen of a layer at some age.
import ./bar { Place }
import ./layers { Mileage }
import ./score { Hit, Tune }
import ./timing

const ripple_seconds = 0.4

// `spread` goes from 0, when the table is struck, to 1, when the ripple is gone.
pub data Ripple { hit: Hit, spread: F64 }

// The mileage of the table that last passed the spoon.
pub fn last_mileage(tune: Tune, age: F64) -> Mileage {
  timing.mileage_at_age(tune.gearing(), age).floor().to_int() else panic("not an age")
}

// The tables that have a piece, but are thinned out of the current turn.
pub fn skipped_places(tune: Tune, mileage: Mileage) -> List<Place> {
  tune.rhythm.bar.places()
    .filter(place => tune.rhythm.tables[place] is not none and not tune.keeps(place, mileage))
}

pub fn ripples(tune: Tune, age: F64) -> List<Ripple> {
  var found = List<Ripple>()
  for mileage in reverse tune.gearing().first_mileage()..=last_mileage(tune, age) {
    seconds_ago = (age - timing.age_at_mileage(tune.gearing(), mileage)) * F64(tune.pace.seconds)
    if seconds_ago >= ripple_seconds { break }
    hit = tune.hit_at_mileage(mileage) else continue
    found.push(Ripple { hit, spread: seconds_ago / ripple_seconds })
  }

  found
}

// Every hit that a layer plays, from when it enters until it starts again.
pub fn life_story(tune: Tune) -> List<Hit> {
  first = tune.gearing().first_mileage()
  var hits = List<Hit>()
  for mileage in first..first * 2.pow(layers.layer_count) {
    if tune.hit_at_mileage(mileage) is some(hit) { hits.push(hit) }
  }

  hits
}
