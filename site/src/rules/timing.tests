test "a tick is found from its own time, and not from just after" (pace: Pace, tick: u32) {
  progress = progress_at(pace, tick)
  expect first_tick_from(pace, progress) == tick
  expect first_tick_from(pace, progress.nextafter(F64.infinity())) == Int(tick) + 1
}

test "a layer is drawn where the score has it" (pace: Pace, layer: Layer, tick: u16) {
  mileage = mileage_at_age(pace, age_of(layer, progress_at(pace, tick)))
  expect (mileage * 16.0).is_near(F64(layer.position(pace, tick)), 1e-6)
}

test "a layer's tempo is the rate at which its tables really pass" (pace: Pace) {
  age = each(0.0, 2.5, 4.9)
  millisecond = 0.001 / F64(pace.seconds)
  passed = mileage_at_age(pace, age + millisecond) - mileage_at_age(pace, age)
  expect (passed * 1000.0).is_near(tables_per_second(age), 0.01)
}

test "a layer enters and leaves in silence, and is loudest at 118 beats a minute" {
  expect volume(0.0) == 0.0 and volume(5.0) < 1e-12
  expect volume(2.5) == 1.0 and beats_per_minute(2.5).round() == 118.0
}

test "the volumes always add up to the same" (thousandths: u16) {
  progress = F64(thousandths) / 1000.0
  expect Layer.all.sum(layer => volume(age_of(layer, progress))).is_near(2.5, 1e-9)
}
