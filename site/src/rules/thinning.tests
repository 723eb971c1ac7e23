import ./notation

fn kept(rhythm: Rhythm, room: Int) -> List<Int> {
  places.filter(place => is_kept(rhythm, place, room))
}

test "a strong offbeat outlasts a soft downbeat" {
  rhythm = notation.known("p1w3---- s2------ -------- --------")
  expect kept(rhythm, 3) == [0, 1, 4]
  expect kept(rhythm, 2) == [1, 4]
  expect kept(rhythm, 1) == [1]
}

test "equal accents thin down to an even pulse" {
  rhythm = notation.known("w2".repeat(16))
  expect kept(rhythm, 8) == [0, 2, 4, 6, 8, 10, 12, 14]
  expect kept(rhythm, 4) == [0, 4, 8, 12]
  expect kept(rhythm, 2) == [0, 8]
}

test "a layer keeps as many pieces as it has room for" (rhythm: Rhythm) {
  for room in 0..=table_count {
    expect kept(rhythm, room).size == min(room, rhythm.piece_count())
  }
}

test "even the fastest layer has room for one hit" (limit: HitLimit, gearing: Gearing) {
  expect capacity(limit, gearing, 32 * gearing.first_mileage()) >= 1
}
