import ./bar { common_time }

fn note_at(mileage: Int, accent: Accent) -> Note {
  gearing = Gearing { pace: :brisk, bar: common_time }
  note_for(Hit { mileage, place: 0, setting: Setting { piece: :wine, accent } }, gearing, :together)
}

test "at twice the speed, a note rings for half as long, and is further to the right" {
  (slow, fast) = (note_at(128, :strong), note_at(256, :strong))
  expect slow.damping.is_near(0.54, 0.01) and fast.damping.is_near(0.27, 0.01)
  expect slow.pan < 0.0 < fast.pan
}

test "a stronger accent is louder" {
  expect note_at(128, :soft).loudness
    < note_at(128, :medium).loudness
    < note_at(128, :strong).loudness
}
