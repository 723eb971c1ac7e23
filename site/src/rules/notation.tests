import ./cards { with_each_card }

test "every rhythm reads back" (rhythm: Rhythm) {
  for carded in with_each_card(rhythm) { expect parse(write(carded)) == carded }
}

test "the letters and digits name pieces and accents" {
  rhythm = known("p3--w1-- -------- -------- ------f2")
  expect rhythm.tables[0] == Setting { piece: :plate, accent: :strong }
  expect rhythm.tables[2] == Setting { piece: :wine, accent: :soft }
  expect rhythm.tables[15] == Setting { piece: :flute, accent: :medium }
  expect rhythm.piece_count() == 3 and rhythm.bar == Bar { beats: 4, tables_per_beat: 4 }
}

test "with no bar named, anything but sixteen tables is refused" {
  last_table = each("", "p", "p0", "p4", "x1", "é", "p1p1")
  expect parse("--".repeat(15) + last_table) is none
}

test "a bar's beats come first" {
  expect known("3x2_p3-- ---- ----").bar == Bar { beats: 3, tables_per_beat: 2 }
}

test "a bar is refused if it's impossible, or doesn't fit its tables" {
  for beats in -1..=9 {
    for tables_per_beat in -1..=6 {
      for tables in 0..=36 {
        fits = 2 <= beats <= 7 and 2 <= tables_per_beat <= 4 and tables == beats * tables_per_beat
        expect (parse("{beats}x{tables_per_beat}_{"--".repeat(tables)}") is not none) == fits
      }
    }
  }
}

test "a bar that can't be read isn't taken for 4 beats of 4" {
  expect parse(each("_", "4_", "4x_", "x4_", "4x4x4_", "4x4__", "4x4") + "--".repeat(16)) is none
}

test "a card's table comes before the bar, and with none named there's no card" {
  expect known("r3_3x2_p3-- w3-- ----").reserved == 2
  expect known("r16_{"w1".repeat(16)}").reserved == 15
  expect known("w1".repeat(16)).reserved is none
}

test "a card is refused if it can't be read, or can't be on that table" {
  card = each("r", "r_", "r1", "rx_", "r0_", "r-1_", "r2_", "r4_", "r5_", "r29_", "r1_r3_")
  expect parse("{card}2x2_p3--w3f2") is none
  expect parse("r{Int.min_value()}_2x2_p3--w3f2") is none
}
