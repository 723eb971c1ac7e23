// What the spoon strikes at each tick.
import ./bar { Place }
import ./layers { Gearing, Layer, Mileage, Pace, notches_per_table }
import ./rhythm { Rhythm, Setting }
import ./thinning { HitLimit }

pub data Tune { rhythm: Rhythm, pace: Pace = :brisk, limit: HitLimit = 7 }

pub fn Tune.gearing(self) -> Gearing { Gearing { pace: @pace, bar: @rhythm.bar } }

fn Tune.table_count(self) -> Int { @rhythm.bar.table_count() }

// All that can be heard of a hit follows from these fields. Which layer played it isn't one of
// them.
pub data Hit { mileage: Mileage, place: Place, setting: Setting }

// What any layer plays when it reaches this mileage.
pub fn Tune.hit_at_mileage(self, mileage: Mileage) -> Hit? {
  place = mileage % @table_count()
  setting = try @rhythm.tables[place]
  if not @keeps(place, mileage) { return none }
  Hit { mileage, place, setting }
}

pub fn Tune.keeps(self, place: Place, mileage: Mileage) -> Bool {
  thinning.is_kept(@rhythm, place, thinning.capacity(@limit, @gearing(), mileage))
}

pub fn Tune.hit_at(self, layer: Layer, tick: Size) -> Hit? {
  position = layer.position(@gearing(), tick)
  if position % notches_per_table != 0 { return none }
  @hit_at_mileage(position / notches_per_table)
}

// A doubling later, the same hits are played, with none added and none lost.
pub proof fn a_doubling_changes_nothing(
  tune: Tune,
  tick: Size,
  later: Size,
  layer: Layer,
  other: Layer,
) {
  require later == tick + tune.gearing().ticks()

  claim tune.hit_at(layer, later) == tune.hit_at(layer.ahead(), tick)
  claim layer == other or layer.ahead() != other.ahead()

  layers.each_layer_takes_the_next_ones_place(tune.gearing(), tick, later, layer)
}

// Whatever the limit, a hit comes exactly as its own table passes the spoon, and is that table's
// piece. It has its layer's mileage, which sets its volume.
pub proof fn no_hit_is_shifted(tune: Tune, layer: Layer, tick: Size) {
  spec at_spoon = layer.position(tune.gearing(), tick) % notches_per_turn(tune.gearing())
  claim if tune.hit_at(layer, tick) is some(hit) {
    at_spoon == hit.place * notches_per_table and tune.rhythm.tables[hit.place] == hit.setting
  }

  claim if tune.hit_at(layer, tick) is some(hit) {
    hit.mileage * notches_per_table == layer.position(tune.gearing(), tick)
  }
}

// What's played under a tight limit is played under a looser one too, at the same tick.
pub proof fn thinning_only_removes(tight: Tune, loose: Tune, layer: Layer, tick: Size) {
  require tight.rhythm == loose.rhythm, tight.pace == loose.pace, tight.limit <= loose.limit

  claim if tight.hit_at(layer, tick) is some(hit) { loose.hit_at(layer, tick) == hit }
}

// If an accent is skipped, no weaker one is kept in that turn, or in any later turn. This goes by
// mileage, as the drawings do.
pub proof fn nothing_weaker_follows_a_skip(tune: Tune, mileage: Mileage, later: Mileage) {
  require mileage / tune.table_count() <= later / tune.table_count()
  require tune.hit_at_mileage(mileage) is none

  claim if tune.rhythm.tables[mileage % tune.table_count()] is some(skipped)
      and tune.hit_at_mileage(later) is some(hit) {
    hit.setting.accent.strength >= skipped.accent.strength
  }
}

spec fn notches_per_turn(gearing: Gearing) -> Int { gearing.bar.table_count() * notches_per_table }

// Which of its turns a layer is making. This only goes down when the layer starts again.
spec fn turn_at(gearing: Gearing, layer: Layer, tick: Size) -> Int {
  layer.position(gearing, tick) / notches_per_turn(gearing)
}

spec fn is_at_spoon(gearing: Gearing, layer: Layer, tick: Size, place: Place) -> Bool {
  layer.position(gearing, tick) % notches_per_turn(gearing) == place * notches_per_table
}

// Turns and places are the same, whether they're counted in notches or in tables.
proof fn notches_agree_with_mileage(gearing: Gearing, notches: Int) {
  require notches >= 0

  spec tables = gearing.bar.table_count()
  spec mileage = notches / notches_per_table
  spec into_turn = mileage % tables * notches_per_table + notches % notches_per_table
  claim notches / notches_per_turn(gearing) == mileage / tables
  claim notches % notches_per_turn(gearing) == into_turn
}

// The same holds of what's played: once a piece has passed the spoon in silence, its layer strikes
// no weaker one in that turn, or in any later turn.
pub proof fn nothing_weaker_is_struck(
  tune: Tune,
  layer: Layer,
  tick: Size,
  place: Place,
  other_tick: Size,
) {
  require is_at_spoon(tune.gearing(), layer, tick, place), tune.hit_at(layer, tick) is none
  require turn_at(tune.gearing(), layer, tick) <= turn_at(tune.gearing(), layer, other_tick)

  claim if tune.rhythm.tables[place] is some(skipped)
      and tune.hit_at(layer, other_tick) is some(hit) {
    hit.setting.accent.strength >= skipped.accent.strength
  }

  notches_agree_with_mileage(tune.gearing(), layer.position(tune.gearing(), tick))
  nothing_weaker_follows_a_skip(
    tune,
    layer.position(tune.gearing(), tick) / notches_per_table,
    layer.position(tune.gearing(), other_tick) / notches_per_table,
  )
}

// The slowest ring strikes every piece, unless there are more than 17 and the limit is under 5.
pub proof fn the_slowest_ring_is_only_thinned_if_crowded(
  tune: Tune,
  layer: Layer,
  tick: Size,
  place: Place,
) {
  require place < tune.table_count(), tune.rhythm.piece_count() <= 17 or tune.limit >= 5
  require layer.ring_at(tune.gearing(), tick) == 0, tune.rhythm.tables[place] is not none
  require is_at_spoon(tune.gearing(), layer, tick, place)

  claim tune.hit_at(layer, tick) is not none

  mileage = layer.position(tune.gearing(), tick) / notches_per_table
  room = thinning.capacity(tune.limit, tune.gearing(), mileage)
  notches_agree_with_mileage(tune.gearing(), layer.position(tune.gearing(), tick))
  prove room >= if tune.limit >= 5 { 28 } else { 17 }
  thinning.a_roomy_layer_keeps_everything(tune.rhythm, place, room)
}

// The room covers the tables that `keeps` turns down, and those are just the ones that go unstruck.
pub proof fn what_is_kept_is_struck(
  tune: Tune,
  layer: Layer,
  tick: Size,
  place: Place,
  mileage: Mileage,
) {
  require is_at_spoon(tune.gearing(), layer, tick, place)
  require mileage / tune.table_count() == turn_at(tune.gearing(), layer, tick)

  claim (tune.hit_at(layer, tick) is not none) == tune.keeps(place, mileage)
}

// Whatever turn a layer is making, each table passes the spoon at a tick of the same doubling. So
// there's no turn that the next proof leaves out.
pub proof fn every_turn_is_whole(
  gearing: Gearing,
  layer: Layer,
  tick: Size,
  place: Place,
  passing: Size,
) {
  require place < gearing.bar.table_count()

  spec goal = turn_at(gearing, layer, tick) * notches_per_turn(gearing) + place * notches_per_table
  spec speed = layers.notches_per_tick(layer.ring_at(gearing, tick))
  spec due = tick + (goal - layer.position(gearing, tick)) / speed
  claim due >= 0 and due / gearing.ticks() == tick / gearing.ticks()
  claim if passing == due { layer.position(gearing, passing) == goal }
}

// A turn begins at the mileage `start`, and `ticks` says when each of its tables passes the spoon.
spec fn is_one_turn(gearing: Gearing, layer: Layer, start: Mileage, ticks: [Size]) -> Bool {
  start % gearing.bar.table_count() == 0
    and ticks.size == gearing.bar.table_count()
    and every place in gearing.bar.places() {
      layer.position(gearing, ticks[place]) == (start + place) * notches_per_table
    }
}

// Over a turn, a layer strikes as many pieces as the limit allows, and never falls silent. At a
// mileage of m, a layer passes m × ln 2 tables in a doubling's time. 0.6932 is ln 2 rounded up, and
// 0.6960 is under half a percent more.
pub proof fn a_turn_is_as_full_as_the_limit_allows(
  tune: Tune,
  layer: Layer,
  start: Mileage,
  ticks: [Size],
) {
  require is_one_turn(tune.gearing(), layer, start, ticks)

  spec hits = tune.rhythm.bar.places().count(place => tune.hit_at(layer, ticks[place]) is not none)
  spec end = start + tune.table_count()
  spec allowed = tune.limit * tune.pace.seconds * tune.table_count()
  claim hits * end * 6932 <= allowed * 10_000
  claim hits == tune.rhythm.piece_count() or (hits + 1) * end * 6960 > allowed * 10_000
  claim hits >= 1 or tune.rhythm.piece_count() == 0

  thinning.the_room_meets_the_limit(tune.limit, tune.gearing(), start, hits)
  a_turn_fills_its_room(tune, layer, start, ticks)
}

// The tables that are struck are those that are kept, and those fill the room.
proof fn a_turn_fills_its_room(tune: Tune, layer: Layer, start: Mileage, ticks: [Size]) {
  require is_one_turn(tune.gearing(), layer, start, ticks)

  spec room = thinning.capacity(tune.limit, tune.gearing(), start)
  claim tune.rhythm.bar.places().count(place => tune.hit_at(layer, ticks[place]) is not none)
    == min(room, tune.rhythm.piece_count())

  thinning.the_room_is_filled(tune.rhythm, room)
  count_same(
    tune.rhythm.bar.places(),
    place => tune.hit_at(layer, ticks[place]) is not none,
    place => thinning.is_kept(tune.rhythm, place, room),
  )
}

// Whenever the reserved table passes the spoon, on any layer, its piece is struck.
pub proof fn a_reserved_piece_is_always_struck(tune: Tune, layer: Layer, tick: Size, card: Place) {
  require tune.rhythm.reserved == card, is_at_spoon(tune.gearing(), layer, tick, card)

  claim tune.hit_at(layer, tick) is some(hit) and tune.rhythm.tables[card] == hit.setting
}

// A turn has as many hits wherever the card is, or with none.
pub proof fn the_card_never_changes_the_count(
  one: Tune,
  other: Tune,
  layer: Layer,
  start: Mileage,
  ticks: [Size],
) {
  require one.pace == other.pace, one.limit == other.limit
  require one.rhythm.bar == other.rhythm.bar, one.rhythm.tables == other.rhythm.tables
  require is_one_turn(one.gearing(), layer, start, ticks)

  claim one.rhythm.bar.places().count(place => one.hit_at(layer, ticks[place]) is not none)
    == other.rhythm.bar.places().count(place => other.hit_at(layer, ticks[place]) is not none)

  a_turn_fills_its_room(one, layer, start, ticks)
  a_turn_fills_its_room(other, layer, start, ticks)
}
