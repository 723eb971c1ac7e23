test "a surprise begins with a strong plate, and has only glasses between beats" (
  bar: Bar,
  seed: u32,
) {
  made = surprise(bar, seed)
  expect made.bar == bar and made.tables[0] == Setting { piece: :plate, accent: :strong }
  for place, setting in made.tables {
    if setting?.piece is some(:plate | :saucer) { expect place % bar.tables_per_beat == 0 }
  }
}
