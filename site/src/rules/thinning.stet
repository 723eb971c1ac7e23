// Which tables a crowded layer keeps. Thinning only chooses among tables, and knows nothing of
// time.
import ./bar { Bar, Part, Place }
import ./layers { Gearing, Mileage }
import ./rhythm { Accent, Rhythm }

pub const lowest_limit = 3
pub const highest_limit = 16

// The most hits a second that one layer may play, averaged over a turn.
pub type HitLimit = Int where lowest_limit <= it <= highest_limit

// The weight of each beat, in bars of 2 to 7. From the heaviest down, each splits the widest gap
// that's left, so that those which last are spread round the bar.
const beat_weights: List<List<Int>> = [
  [6, 5],
  [6, 4, 5],
  [6, 3, 5, 4],
  [6, 2, 4, 5, 3],
  [6, 1, 3, 5, 2, 4],
  [6, 0, 4, 2, 5, 1, 3],
]

// A priority is like a number of three digits: the accent, the part of the beat, and the beat. A
// beat weighs from 0 to 6, so a step in the part has to count for this much to outweigh any beat.
const beat_weight_count = 7

// Every table's weight is below this, so a step in the accent outweighs any of them.
const weight_count = (Part.on_beat.weight + 1) * beat_weight_count

// This is above the priority of any piece that has no card.
const reserved_priority = (Accent.strong.strength + 1) * weight_count

// Among equal accents, the heaviest table lasts longest. A table between two beats goes by the one
// that it leads into. No two weights are the same, so there's never a tie.
fn weight_in_bar(bar: Bar, place: Place) -> Int {
  claim never panics
  claim 0 <= result < weight_count

  next_beat = place.ceil_div(bar.tables_per_beat) % bar.beats
  bar.part_at(place).weight * beat_weight_count + beat_weights[bar.beats - 2][next_beat]
}

// A turn takes this many doublings, divided by the sixteenths of a turn that the layer has made.
// It's 16 / ln 2, rounded down.
const turn_time_factor = 23

// How many hits fit in the turn that a layer is making. It goes by the speed at the turn's end, so
// the whole turn stays under the limit, and keeps the same tables throughout.
pub fn capacity(limit: HitLimit, gearing: Gearing, mileage: Mileage) -> Int {
  turns_by_end = mileage / gearing.bar.table_count() + 1
  limit * turn_time_factor * gearing.pace.seconds / (16 * turns_by_end)
}

// A reserved piece goes last of all. So where it would have been dropped, the piece that was next
// to go is dropped instead.
fn priority(rhythm: Rhythm, place: Place) -> Int {
  require place < rhythm.tables.size

  claim never panics

  setting = rhythm.tables[place] else return 0
  if rhythm.reserved == place { return reserved_priority }
  setting.accent.strength * weight_count + weight_in_bar(rhythm.bar, place)
}

// How many tables would be kept in preference to this one.
fn rank(rhythm: Rhythm, place: Place) -> Int {
  require place < rhythm.tables.size

  claim never panics

  own = priority(rhythm, place)
  rhythm.bar.places().count(other => priority(rhythm, other) > own)
}

pub fn is_kept(rhythm: Rhythm, place: Place, room: Int) -> Bool {
  rhythm.tables[place] is not none and rank(rhythm, place) < room
}

// Table 1 is in group 0. Then come the other beats, the tables halfway through one, and the rest.
spec fn group_of(bar: Bar, place: Place) -> Int {
  if place == 0 { return 0 }
  if place % bar.tables_per_beat == 0 { return 1 }
  if 2 * (place % bar.tables_per_beat) == bar.tables_per_beat { 2 } else { 3 }
}

pub proof fn equal_accents_go_by_group(rhythm: Rhythm, first: Place, later: Place, room: Int) {
  require first < rhythm.tables.size, later < rhythm.tables.size
  require rhythm.tables[first] is some(a)
    and rhythm.tables[later] is some(b)
    and a.accent == b.accent
  require group_of(rhythm.bar, first) < group_of(rhythm.bar, later), rhythm.reserved != later

  claim if is_kept(rhythm, later, room) { is_kept(rhythm, first, room) }

  prove weight_in_bar(rhythm.bar, first) > weight_in_bar(rhythm.bar, later)
}

// If the reserved piece would have been kept anyway, the card changes nothing. Otherwise the others
// are kept as if there were room for one fewer, which drops the piece that was next to go.
pub proof fn the_card_takes_the_next_place(
  plain: Rhythm,
  carded: Rhythm,
  card: Place,
  other: Place,
  room: Int,
) {
  require plain.bar == carded.bar, plain.tables == carded.tables
  require plain.reserved is none, carded.reserved == card
  require other < plain.tables.size, other != card, room >= 1

  claim if is_kept(plain, card, room) {
    is_kept(carded, other, room) == is_kept(plain, other, room)
  }

  claim if not is_kept(plain, card, room) {
    is_kept(carded, other, room) == is_kept(plain, other, room - 1)
  }

  // The card only pushes back the pieces that were ahead of its own, each by one.
  if plain.tables[other] is none { return }
  own = priority(plain, other)
  there_are_no_ties(plain, card, other)
  if priority(plain, card) > own {
    count_same(
      plain.bar.places(),
      at => priority(carded, at) > own,
      at => priority(plain, at) > own,
    )
    a_higher_priority_ranks_first(plain, card, other)
  } else {
    count_differs_at(
      plain.bar.places(),
      card,
      at => priority(carded, at) > own,
      at => priority(plain, at) > own,
    )
    a_higher_priority_ranks_first(plain, other, card)
  }
}

proof fn a_higher_priority_ranks_first(rhythm: Rhythm, higher: Place, lower: Place) {
  require higher < rhythm.tables.size, lower < rhythm.tables.size
  require priority(rhythm, higher) > priority(rhythm, lower)

  claim rank(rhythm, higher) < rank(rhythm, lower)

  // All that are ahead of the higher are ahead of the lower, and so is the higher itself.
  own = priority(rhythm, higher)
  count_differs_at(
    rhythm.bar.places(),
    higher,
    at => priority(rhythm, at) > own or at == higher,
    at => priority(rhythm, at) > own,
  )
  prove rhythm.bar.places().count(at => priority(rhythm, at) > own or at == higher)
    <= rank(rhythm, lower)
}

pub proof fn a_roomy_layer_keeps_everything(rhythm: Rhythm, place: Place, room: Int) {
  require place < rhythm.tables.size, room >= rhythm.piece_count()

  claim is_kept(rhythm, place, room) == (rhythm.tables[place] is not none)
}

// A turn has room for no more hits than the limit allows, and for all but half a percent of those.
pub proof fn the_room_meets_the_limit(
  limit: HitLimit,
  gearing: Gearing,
  start: Mileage,
  hits: Int,
) {
  require start % gearing.bar.table_count() == 0, hits >= 0

  spec tables = gearing.bar.table_count()
  spec room = capacity(limit, gearing, start)
  spec allowed = limit * gearing.pace.seconds * 10_000
  claim if hits <= room { hits * (start + tables) * 6932 <= allowed * tables }
  claim if hits >= room { (hits + 1) * (start + tables) * 6960 > allowed * tables }

  spec turns = start / tables + 1
  prove if hits <= room { hits * turns * 6932 <= allowed }
  prove if hits >= room { (hits + 1) * turns * 6960 > allowed }
}

// Thinning takes away no more than it has to.
pub proof fn the_room_is_filled(rhythm: Rhythm, room: Int) {
  require room >= 0

  claim rhythm.bar.places().count(place => is_kept(rhythm, place, room))
    == min(room, rhythm.piece_count())

  the_room_fills_from_the_top(rhythm, room, 0)
  prove count_above(rhythm, 0) == rhythm.piece_count()
}

spec fn count_above(rhythm: Rhythm, floor: Int) -> Int {
  rhythm.bar.places().count(place => priority(rhythm, place) > floor)
}

proof fn there_are_no_ties(rhythm: Rhythm, one: Place, other: Place) {
  require one < rhythm.tables.size, other < rhythm.tables.size

  claim if priority(rhythm, one) == priority(rhythm, other) {
    one == other or priority(rhythm, one) == 0
  }
}

// Lowering the floor by one lets in at most one more table, whose rank is the count so far.
proof fn the_room_fills_from_the_top(rhythm: Rhythm, room: Int, floor: Int) {
  require room >= 0, floor >= 0
  decreases reserved_priority - floor

  claim rhythm.bar.places()
      .count(place => priority(rhythm, place) > floor and rank(rhythm, place) < room)
    == min(room, count_above(rhythm, floor))

  if floor >= reserved_priority { return }
  the_room_fills_from_the_top(rhythm, room, floor + 1)
  if rhythm.bar.places().find_where(place => priority(rhythm, place) == floor + 1) is some(at) {
    prove every i, place in rhythm.bar.places() {
      i == at or priority(rhythm, place) != floor + 1
    } by {
      there_are_no_ties(rhythm, place, at)
    }

    prove rank(rhythm, at) == count_above(rhythm, floor + 1)
    count_differs_at(
      rhythm.bar.places(),
      at,
      place => priority(rhythm, place) > floor,
      place => priority(rhythm, place) > floor + 1,
    )
    count_differs_at(
      rhythm.bar.places(),
      at,
      place => priority(rhythm, place) > floor and rank(rhythm, place) < room,
      place => priority(rhythm, place) > floor + 1 and rank(rhythm, place) < room,
    )
  }
}
