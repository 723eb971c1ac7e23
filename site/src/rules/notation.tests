test "every rhythm reads back" (rhythm: Rhythm) { expect parse(write(rhythm)) == rhythm }

test "the letters and digits name pieces and accents" {
  rhythm = known("p3--w1-- -------- -------- ------f2")
  expect rhythm.tables[0] == Setting { piece: :plate, accent: :strong }
  expect rhythm.tables[2] == Setting { piece: :wine, accent: :soft }
  expect rhythm.tables[15] == Setting { piece: :flute, accent: :medium }
  expect rhythm.piece_count() == 3
}

test "anything but sixteen tables is refused" {
  last_table = each("", "p", "p0", "p4", "x1", "é", "p1p1")
  expect parse("--".repeat(15) + last_table) is none
}
