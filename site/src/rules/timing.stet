// Between ticks and real time.
//
// *Progress* is how many doublings have gone by since the start. A layer's *age* is how many have
// gone by since it entered, from 0 up to 5.
import math { pi }
import ./layers { Layer, Mileage, Pace, layer_count }
import ./rhythm { tables_per_beat }

pub const lifetime = F64(layer_count)

// Every pace starts with a mileage of twice its seconds, and a mileage grows by ln 2 of itself in
// a doubling's time.
const first_tables_per_second = 2.0 * 2.0.ln()

pub fn progress_at(pace: Pace, tick: Size) -> F64 {
  part = F64(tick % pace.ticks()) / F64(pace.ticks())
  F64(tick / pace.ticks()) + (1.0 + part).log2()
}

pub fn whole_doublings(progress: F64) -> Size { progress.floor().to_int() else panic("not a time") }

// The first tick that isn't before `progress`.
pub fn first_tick_from(pace: Pace, progress: F64) -> Size {
  part = (progress - progress.floor()).exp2() - 1.0
  ticks_into_doubling = (part * F64(pace.ticks())).floor().to_int_clamped(0, pace.ticks())
  var tick = whole_doublings(progress) * pace.ticks() + ticks_into_doubling

  // progress_at has the last word, so that rounding can't lose a tick or give it twice.
  while progress_at(pace, tick) < progress { tick += 1 }
  tick
}

pub fn age_of(layer: Layer, progress: F64) -> F64 {
  F64(layer.ring_after(whole_doublings(progress))) + (progress - progress.floor())
}

pub fn age_at_mileage(pace: Pace, mileage: Mileage) -> F64 {
  (F64(mileage) / F64(pace.first_mileage())).log2()
}

pub fn mileage_at_age(pace: Pace, age: F64) -> F64 { F64(pace.first_mileage()) * age.exp2() }

pub fn tables_per_second(age: F64) -> F64 { first_tables_per_second * age.exp2() }

pub fn beats_per_minute(age: F64) -> F64 { tables_per_second(age) * 60.0 / F64(tables_per_beat) }

// A layer fades in from silence and out to silence. With this curve, the five volumes always have
// the same sum, so the room as a whole never swells or dips.
pub fn volume(age: F64) -> F64 { (pi * age / lifetime).sin().powi(2) }

pub fn loudest_layer(progress: F64) -> Layer {
  doublings = whole_doublings(progress)
  in_middle = Layer.all.first_where(layer => layer.ring_after(doublings) == layer_count / 2)
  in_middle else panic("every ring has a layer")
}
