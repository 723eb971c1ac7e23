test "every rhythm reads back" (rhythm: Rhythm) { expect parse(write(rhythm)) == rhythm }

test "the letters and digits name pieces and accents" {
  rhythm = known("p3--w1-- -------- -------- ------f2")
  expect rhythm.tables[0] == Setting { piece: :plate, accent: :strong }
  expect rhythm.tables[2] == Setting { piece: :wine, accent: :soft }
  expect rhythm.tables[15] == Setting { piece: :flute, accent: :medium }
  expect rhythm.piece_count() == 3 and rhythm.bar == Bar { beats: 4, tables_per_beat: 4 }
}

test "with no bar named, anything but sixteen tables is refused" {
  last_table = each("", "p", "p0", "p4", "x1", "é", "p1p1")
  expect parse("--".repeat(15) + last_table) is none
}

test "a bar's beats come first" {
  expect known("3x2_p3-- ---- ----").bar == Bar { beats: 3, tables_per_beat: 2 }
}

test "a bar is refused if it's impossible, or doesn't fit its tables" {
  for beats in -1..=9 {
    for tables_per_beat in -1..=6 {
      for tables in 0..=36 {
        fits = 2 <= beats <= 7 and 2 <= tables_per_beat <= 4 and tables == beats * tables_per_beat
        expect (parse("{beats}x{tables_per_beat}_{"--".repeat(tables)}") is not none) == fits
      }
    }
  }
}

test "a bar that can't be read isn't taken for 4 beats of 4" {
  expect parse(each("_", "4_", "4x_", "x4_", "4x4x4_", "4x4__", "4x4") + "--".repeat(16)) is none
}
