// How the five copies of the rhythm move, in whole numbers, so that nothing can drift.
//
// Each layer rides a ring, and each ring turns twice as fast as the one before it. After one
// doubling, every layer has reached the next ring's speed and takes its place. The fastest starts
// again as the slowest.
//
// Time is counted in ticks. In one tick, one table of the fastest ring passes the spoon, so the
// ticks get shorter as a doubling goes on. timing.stet turns them into seconds.
import ./bar { Bar, most_tables }

pub const layer_count = 5

pub table Layer | label: Str {
  amber         | "Amber"
  rose          | "Rose"
  violet        | "Violet"
  sky           | "Sky"
  jade          | "Jade"
}

// Ring 0 is the slowest.
pub type Ring = Int where 0 <= it < layer_count

// How long the tempo takes to double.
pub table Pace | seconds: Int {
  frantic      | 8
  brisk        | 16
  leisurely    | 32
}

// A notch is how far the slowest ring turns in a tick.
pub const notches_per_table = 16

pub table notches_per_tick(ring: Ring) -> Int {
  0    => 1
  1    => 2
  2    => 4
  3    => 8
  else => 16
}

// How many turns the slowest ring makes in a doubling. A longer doubling has more, so that every
// pace covers the same tempos.
pub fn Pace.turns(self) -> Int { @seconds / 8 }

// The pace alone says how the room turns. The bar says how many ticks that's counted in.
pub data Gearing { pace: Pace, bar: Bar }

// The ticks in a doubling.
pub fn Gearing.ticks(self) -> Int { @first_mileage() * notches_per_table }

pub fn Layer.ring_after(self, doublings: Size) -> Ring { (Int(self) + doublings) % layer_count }

pub fn Layer.ring_at(self, gearing: Gearing, tick: Size) -> Ring {
  @ring_after(tick / gearing.ticks())
}

// The layer that is one doubling further on.
pub fn Layer.ahead(self) -> Layer { Layer.all[(Int(self) + 1) % layer_count] }

// How far a layer has turned, in notches. It's counted as if the layer had been accelerating
// forever, which makes it proportional to the layer's speed.
pub fn Layer.position(self, gearing: Gearing, tick: Size) -> Int {
  (gearing.ticks() + tick % gearing.ticks()) * notches_per_tick(@ring_at(gearing, tick))
}

// A layer's position in whole tables. A leisurely life ends at 128 turns.
pub type Mileage = Int where 1 <= it <= 128 * most_tables

// The mileage with which a layer enters.
pub fn Gearing.first_mileage(self) -> Mileage { @pace.turns() * @bar.table_count() }

// At every tick, the faster of two neighbors has turned exactly twice as far.
pub proof fn neighbors_run_two_to_one(gearing: Gearing, tick: Size, slower: Layer, faster: Layer) {
  require faster.ring_at(gearing, tick) == slower.ring_at(gearing, tick) + 1

  claim faster.position(gearing, tick) == 2 * slower.position(gearing, tick)
}

pub proof fn no_ring_is_shared(gearing: Gearing, tick: Size, one: Layer, other: Layer) {
  claim one == other or one.ring_at(gearing, tick) != other.ring_at(gearing, tick)
}

// No layer stalls or jumps, even as it changes rings. Only the one that starts again is let off.
pub proof fn layers_turn_smoothly(gearing: Gearing, tick: Size, next: Size, layer: Layer) {
  require next == tick + 1

  spec ring = layer.ring_at(gearing, tick)
  spec starts_again = ring == layer_count - 1 and layer.ring_at(gearing, next) == 0
  claim starts_again
    or layer.position(gearing, next) == layer.position(gearing, tick) + notches_per_tick(ring)
  claim notches_per_tick(ring) > 0
}

// A doubling later, a layer has turned exactly twice as far, unless it has started again.
pub proof fn a_doubling_doubles(gearing: Gearing, tick: Size, later: Size, layer: Layer) {
  require later == tick + gearing.ticks(), layer.ring_at(gearing, tick) < layer_count - 1

  claim layer.position(gearing, later) == 2 * layer.position(gearing, tick)
}

// No table slips past the spoon between two ticks, where the score would never see it.
pub proof fn every_table_meets_a_tick(gearing: Gearing, tick: Size, next: Size, layer: Layer) {
  require next == tick + 1

  spec next_table = (layer.position(gearing, tick) / notches_per_table + 1) * notches_per_table
  claim layer.position(gearing, next) <= next_table
}

pub proof fn each_layer_takes_the_next_ones_place(
  gearing: Gearing,
  tick: Size,
  later: Size,
  layer: Layer,
) {
  require later == tick + gearing.ticks()

  claim layer.position(gearing, later) == layer.ahead().position(gearing, tick)

  division_is_unique(later, gearing.ticks(), tick / gearing.ticks() + 1, tick % gearing.ticks())
}

// Two ticks are the same instant if they're as many doublings from the start. Whatever the two
// bars, a layer is then on the same ring, and has made just as many turns.
pub proof fn the_bar_never_changes_the_turning(
  one: Gearing,
  tick: Size,
  other: Gearing,
  other_tick: Size,
  layer: Layer,
) {
  require one.pace == other.pace, tick * other.ticks() == other_tick * one.ticks()

  claim layer.ring_at(one, tick) == layer.ring_at(other, other_tick)
  claim layer.position(one, tick) * other.bar.table_count()
    == layer.position(other, other_tick) * one.bar.table_count()

  spec both = one.ticks() * other.ticks()
  spec instant = tick * other.ticks()
  division_is_unique(instant, both, tick / one.ticks(), tick % one.ticks() * other.ticks())
  division_is_unique(
    instant,
    both,
    other_tick / other.ticks(),
    other_tick % other.ticks() * one.ticks(),
  )
  prove tick % one.ticks() * other.bar.table_count()
    == other_tick % other.ticks() * one.bar.table_count()
}
