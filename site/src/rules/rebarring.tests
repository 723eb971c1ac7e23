import ./cards { with_each_card }
import ./notation { known, write }

// A bare beat follows this one, to catch any piece that leaves its own.
fn relaid(beat: Str, to: TablesPerBeat) -> Text {
  before = known("2x{beat.size / 2}_{beat}{"-".repeat(beat.size)}")
  write(with_tables_per_beat(before, to))
}

test relaid {
  "p3w1", 3     => "2x3_p3--w1------"
  "p3w1", 4     => "2x4_p3--w1----------"
  "p3w1f2", 4   => "2x4_p3w1--f2--------"
  "p3w1f2", 2   => "2x2_p3f2----"
  "p3w2f2", 2   => "2x2_p3w2----"
  "--w1----", 2 => "2x2_--w1----"
  "------w1", 2 => "2x2_--w1----"
  "--w2t2f2", 2 => "2x2_--t2----"
  "--w2t1f2", 2 => "2x2_--w2----"
  "p1w2t2f3", 2 => "2x2_p1f3----"
  "p1w2t2f2", 3 => "2x3_p1w2f2------"
  "p1w2t3f2", 3 => "2x3_p1w2t3------"
}

test "beats are added bare at the end, and cut from the end" {
  waltz = known("3x2_p3-- w2-- t2f1")
  expect with_beats(waltz, 5) == known("5x2_p3-- w2-- t2f1 ---- ----")
  expect with_beats(waltz, 2) == known("2x2_p3-- w2--")
}

test "the card follows its own piece, and doesn't pass to a twin that takes its table" {
  expect with_tables_per_beat(known("r8_2x4_-------- ----w3w3"), 3) == known("r6_2x3_------ ----w3")
  expect with_tables_per_beat(known("r7_2x4_-------- ----w3w3"), 3).reserved is none
  expect with_beats(known("r4_3x2_---- --w3 w3--"), 2).reserved == 3
  expect with_beats(known("r5_3x2_---- --w3 w3--"), 2).reserved is none
}

test "a larger bar and back again gives the same rhythm" (rhythm: Rhythm) {
  for beats in rhythm.bar.beats..=7 {
    expect with_beats(with_beats(rhythm, beats), rhythm.bar.beats) == rhythm
  }

  for to in rhythm.bar.tables_per_beat..=4 {
    finer = with_tables_per_beat(rhythm, to)
    expect with_tables_per_beat(finer, rhythm.bar.tables_per_beat) == rhythm
  }
}

fn modeled_move(rhythm: Rhythm, to: TablesPerBeat) -> Rhythm {
  // Times are in twelfths of a beat.
  from = rhythm.bar.tables_per_beat
  var moves = List<(Int, Int, Int, Int)>()
  for place, found in rhythm.tables {
    setting = found else continue
    distances =
      List.filled_by(to, table_in => (place % from * 12 / from - table_in * 12 / to).abs())
    nearest = distances.find_last_where(distance => distance == distances.min()) else panic("empty")
    moves.push((-setting.accent.strength, distances[nearest], place, place / from * to + nearest))
  }

  var expected = Rhythm.bare(Bar { beats: rhythm.bar.beats, tables_per_beat: to })
  for (_, _, origin, target) in moves.sorted() {
    if expected.tables[target] is not none { continue }
    expected.tables[target] = rhythm.tables[origin]
    if rhythm.reserved == origin { expected.reserved = target }
  }

  expected
}

test "pieces and the card move as a plain model says" (rhythm: Rhythm, to: TablesPerBeat) {
  for carded in with_each_card(rhythm) {
    expect with_tables_per_beat(carded, to) == modeled_move(carded, to)
  }
}
