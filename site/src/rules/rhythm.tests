import ./bar { common_time }
import ./notation { known, write }

test "pressing a table again weakens its accent, and then clears it" {
  var rhythm = Rhythm.bare(common_time)
  for accent in [Accent.strong, :medium, :soft] {
    rhythm.press(3, :wine)
    expect rhythm.tables[3] == Setting { piece: :wine, accent }
    expect rhythm.piece_count() == 1
  }

  rhythm.press(3, :wine)
  expect rhythm == Rhythm.bare(common_time)
}

test "another piece replaces what was there, and an empty hand clears it" {
  var rhythm = Rhythm.bare(common_time)
  rhythm.press(15, :wine)
  rhythm.press(15, :wine)
  rhythm.press(15, :plate)
  expect rhythm.tables[15] == Setting { piece: :plate, accent: :strong }
  rhythm.press(15, none)
  expect rhythm == Rhythm.bare(common_time)
}

fn reserving(written: Str, number: Int) -> (Refusal?, Text) {
  var rhythm = known(written)
  why = rhythm.reserve(number - 1)
  (why, write(rhythm))
}

test reserving {
  "2x2_p3--w3f2", 3    => (none, "r3_2x2_p3--w3f2")
  "r3_2x2_p3--w3f2", 1 => (none, "r1_2x2_p3--w3f2")
  "2x2_p1----f1", 4    => (none, "r4_2x2_p1----f1")
  "r3_2x2_p3--w3f2", 2 => (some(:bare), "r3_2x2_p3--w3f2")
  "r3_2x2_p3--w3f2", 5 => (some(:bare), "r3_2x2_p3--w3f2")
  "r3_2x2_p3--w3f2", 4 => (some(:outranked), "r3_2x2_p3--w3f2")
}

fn pressing(written: Str, number: Int, in_hand: Piece?) -> Text {
  var rhythm = known(written)
  rhythm.press(number - 1, in_hand)
  write(rhythm)
}

test pressing {
  "r1_2x2_p3--w3--", 2, some(:flute) => "r1_2x2_p3f3w3--"
  "r1_2x2_p3--w3--", 3, none         => "r1_2x2_p3------"
  "r1_2x2_p3--w2--", 1, some(:plate) => "r1_2x2_p2--w2--"
  "r1_2x2_p3--w3--", 1, none         => "2x2_----w3--"
  "r1_2x2_p3--w3--", 1, some(:flute) => "2x2_f3--w3--"
  "r1_2x2_p1------", 1, some(:plate) => "2x2_--------"
  "r1_2x2_p3--w3--", 1, some(:plate) => "2x2_p2--w3--"
  "r1_2x2_p2--w2--", 2, some(:flute) => "2x2_p2f3w2--"
}
