import ./cards { with_each_card }
import ./notation

fn kept(rhythm: Rhythm, room: Int) -> List<Int> {
  rhythm.bar.places().filter(place => is_kept(rhythm, place, room))
}

test "a strong offbeat outlasts a soft downbeat" {
  rhythm = notation.known("p1w3---- s2------ -------- --------")
  expect kept(rhythm, 3) == [0, 1, 4]
  expect kept(rhythm, 2) == [1, 4]
  expect kept(rhythm, 1) == [1]
}

test "a reserved piece takes the place of the one that was next to go, even table 1" {
  rhythm = notation.known("r2_{"w2".repeat(16)}")
  expect kept(rhythm, 4) == [0, 1, 8, 12]
  expect kept(rhythm, 2) == [0, 1]
  expect kept(rhythm, 1) == [1]
}

test "equal accents thin down to an even pulse" {
  rhythm = notation.known("w2".repeat(16))
  expect kept(rhythm, 8) == [0, 2, 4, 6, 8, 10, 12, 14]
  expect kept(rhythm, 4) == [0, 4, 8, 12]
  expect kept(rhythm, 2) == [0, 8]
}

// The tables of a full bar, numbered from 1, from the one that lasts longest.
fn lasting_order(bar: Bar) -> List<Int> {
  full = notation.known("{bar.beats}x{bar.tables_per_beat}_{"w2".repeat(bar.table_count())}")
  bar.places().sorted_by(place => rank(full, place)).map(place => place + 1)
}

test "equal accents last in the order that README.md gives" {
  expect lasting_order(Bar { beats: 3, tables_per_beat: 3 }) == [1, 7, 4, 9, 6, 3, 8, 5, 2]
  expect lasting_order(Bar { beats: 4, tables_per_beat: 4 })
    == [1, 9, 13, 5, 15, 7, 11, 3, 16, 8, 12, 4, 14, 6, 10, 2]
}

test "however many beats are left, no gap between them is twice what an even one would be" (
  bar: Bar,
) {
  for left in 1..=bar.beats {
    tables = lasting_order(bar)[..left].sorted() + [bar.table_count() + 1]
    for index in 0..left {
      expect (tables[index + 1] - tables[index]) * left < 2 * bar.table_count()
    }
  }
}

test "a layer keeps as many pieces as it has room for" (rhythm: Rhythm) {
  for carded in with_each_card(rhythm) {
    for room in 0..=rhythm.tables.size {
      expect kept(carded, room).size == min(room, rhythm.piece_count())
    }
  }
}

test "even the fastest layer has room for one hit" (limit: HitLimit, gearing: Gearing) {
  expect capacity(limit, gearing, 32 * gearing.first_mileage()) >= 1
}
