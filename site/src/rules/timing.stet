// Between ticks and real time.
//
// *Progress* is how many doublings have gone by since the start. A layer's *age* is how many have
// gone by since it entered, from 0 up to 5.
import math { pi }
import ./bar { Bar }
import ./layers { Gearing, Layer, Mileage, Pace, layer_count }

pub const lifetime = F64(layer_count)

// A layer enters with a turn behind it for every 8 seconds of its pace, and its turns grow by ln 2
// of themselves in a doubling's time.
const first_turns_per_second = 2.0.ln() / 8.0

pub fn progress_at(gearing: Gearing, tick: Size) -> F64 {
  part = F64(tick % gearing.ticks()) / F64(gearing.ticks())
  F64(tick / gearing.ticks()) + (1.0 + part).log2()
}

pub fn whole_doublings(progress: F64) -> Size { progress.floor().to_int() else panic("not a time") }

// The first tick that isn't before `progress`.
pub fn first_tick_from(gearing: Gearing, progress: F64) -> Size {
  part = (progress - progress.floor()).exp2() - 1.0
  ticks_into_doubling = (part * F64(gearing.ticks())).floor().to_int_clamped(0, gearing.ticks())
  var tick = whole_doublings(progress) * gearing.ticks() + ticks_into_doubling

  // progress_at has the last word, so that rounding can't lose a tick or give it twice.
  while progress_at(gearing, tick) < progress { tick += 1 }
  tick
}

pub fn age_of(layer: Layer, progress: F64) -> F64 {
  F64(layer.ring_after(whole_doublings(progress))) + (progress - progress.floor())
}

pub fn age_at_mileage(gearing: Gearing, mileage: Mileage) -> F64 {
  (F64(mileage) / F64(gearing.first_mileage())).log2()
}

pub fn mileage_at_age(gearing: Gearing, age: F64) -> F64 {
  F64(gearing.first_mileage()) * age.exp2()
}

pub fn turns_at_age(pace: Pace, age: F64) -> F64 { F64(pace.turns()) * age.exp2() }

pub fn turns_per_second(age: F64) -> F64 { first_turns_per_second * age.exp2() }

pub fn beats_per_minute(bar: Bar, age: F64) -> F64 { turns_per_second(age) * 60.0 * F64(bar.beats) }

// A layer fades in from silence and out to silence. With this curve, the five volumes always have
// the same sum, so the room as a whole never swells or dips.
pub fn volume(age: F64) -> F64 { (pi * age / lifetime).sin().powi(2) }

pub fn loudest_layer(progress: F64) -> Layer {
  doublings = whole_doublings(progress)
  in_middle = Layer.all.first_where(layer => layer.ring_after(doublings) == layer_count / 2)
  in_middle else panic("every ring has a layer")
}
