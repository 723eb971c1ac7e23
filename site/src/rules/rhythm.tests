import ./bar { common_time }

test "pressing a table again weakens its accent, and then clears it" {
  var rhythm = Rhythm.bare(common_time)
  for accent in [Accent.strong, :medium, :soft] {
    rhythm.press(3, :wine)
    expect rhythm.tables[3] == Setting { piece: :wine, accent }
    expect rhythm.piece_count() == 1
  }

  rhythm.press(3, :wine)
  expect rhythm == Rhythm.bare(common_time)
}

test "another piece replaces what was there, and an empty hand clears it" {
  var rhythm = Rhythm.bare(common_time)
  rhythm.press(15, :wine)
  rhythm.press(15, :wine)
  rhythm.press(15, :plate)
  expect rhythm.tables[15] == Setting { piece: :plate, accent: :strong }
  rhythm.press(15, none)
  expect rhythm == Rhythm.bare(common_time)
}
