// Which tables a crowded layer keeps. Thinning only chooses among tables, and knows nothing of
// time.
import ./layers { Gearing, Mileage }
import ./rhythm { Place, Rhythm, places, table_count }

pub const lowest_limit = 3
pub const highest_limit = 16

// The most hits a second that one layer may play, averaged over a turn.
pub type HitLimit = Int where lowest_limit <= it <= highest_limit

// Among equal accents, the downbeat lasts longest, then the half bar, and so on down to the
// offbeats. No two weights are the same, so there's never a tie.
const weight_in_bar = [15, 0, 8, 4, 12, 2, 10, 6, 14, 1, 9, 5, 13, 3, 11, 7]

// A turn takes this many doublings, divided by the sixteenths of a turn that the layer has made.
// It's 16 / ln 2, rounded down.
const turn_time_factor = 23

// How many hits fit in the turn that a layer is making. It goes by the speed at the turn's end, so
// the whole turn stays under the limit, and keeps the same tables throughout.
pub fn capacity(limit: HitLimit, gearing: Gearing, mileage: Mileage) -> Int {
  turns_by_end = mileage / gearing.bar.table_count() + 1
  limit * turn_time_factor * gearing.pace.seconds / (16 * turns_by_end)
}

fn priority(rhythm: Rhythm, place: Place) -> Int {
  setting = rhythm.tables[place] else return 0
  setting.accent.strength * table_count + weight_in_bar[place]
}

// How many tables would be kept in preference to this one.
fn rank(rhythm: Rhythm, place: Place) -> Int {
  places.count(other => priority(rhythm, other) > priority(rhythm, place))
}

pub fn is_kept(rhythm: Rhythm, place: Place, room: Int) -> Bool {
  rhythm.tables[place] is not none and rank(rhythm, place) < room
}

// Once an accent has been dropped, no weaker one is kept, then or when there's even less room.
pub proof fn weak_accents_go_first(
  rhythm: Rhythm,
  weak: Place,
  strong: Place,
  room: Int,
  less_room: Int,
) {
  require less_room <= room
  require rhythm.tables[weak] is some(a)
    and rhythm.tables[strong] is some(b)
    and a.accent.strength < b.accent.strength

  claim if is_kept(rhythm, weak, less_room) { is_kept(rhythm, strong, room) }
}

pub proof fn a_roomy_layer_keeps_everything(rhythm: Rhythm, place: Place, room: Int) {
  require room >= table_count

  claim is_kept(rhythm, place, room) == (rhythm.tables[place] is not none)
}

// Thinning takes away no more than it has to.
pub proof fn the_room_is_filled(rhythm: Rhythm, room: Int) {
  require room >= 0

  claim places.count(place => is_kept(rhythm, place, room)) == min(room, rhythm.piece_count())

  the_room_fills_from_the_top(rhythm, room, 0)
  prove count_above(rhythm, 0) == rhythm.piece_count()
}

spec fn count_above(rhythm: Rhythm, bar: Int) -> Int {
  places.count(place => priority(rhythm, place) > bar)
}

proof fn there_are_no_ties(rhythm: Rhythm, one: Place, other: Place) {
  claim if priority(rhythm, one) == priority(rhythm, other) {
    one == other or priority(rhythm, one) == 0
  }
}

// Lowering the bar by one lets in at most one more table, whose rank is the count so far.
proof fn the_room_fills_from_the_top(rhythm: Rhythm, room: Int, bar: Int) {
  require room >= 0, bar >= 0
  decreases 64 - bar

  claim places.count(place => priority(rhythm, place) > bar and rank(rhythm, place) < room)
    == min(room, count_above(rhythm, bar))

  if bar >= 64 { return }
  the_room_fills_from_the_top(rhythm, room, bar + 1)
  if places.find_where(place => priority(rhythm, place) == bar + 1) is some(at) {
    prove every i, place in places { i == at or priority(rhythm, place) != bar + 1 } by {
      there_are_no_ties(rhythm, place, places[at])
    }

    prove rank(rhythm, places[at]) == count_above(rhythm, bar + 1)
    count_differs_at(
      places,
      at,
      place => priority(rhythm, place) > bar,
      place => priority(rhythm, place) > bar + 1,
    )
    count_differs_at(
      places,
      at,
      place => priority(rhythm, place) > bar and rank(rhythm, place) < room,
      place => priority(rhythm, place) > bar + 1 and rank(rhythm, place) < room,
    )
  }
}
