import ./bar { common_time }

test "a tick is found from its own time, and not from just after" (gearing: Gearing, tick: u32) {
  progress = progress_at(gearing, tick)
  expect first_tick_from(gearing, progress) == tick
  expect first_tick_from(gearing, progress.nextafter(F64.infinity())) == Int(tick) + 1
}

test "a layer is drawn where the score has it" (gearing: Gearing, layer: Layer, tick: u16) {
  mileage = mileage_at_age(gearing, age_of(layer, progress_at(gearing, tick)))
  expect (mileage * 16.0).is_near(F64(layer.position(gearing, tick)), 1e-6)
}

test "a layer's tempo is the rate at which its tables really pass" (gearing: Gearing) {
  age = each(0.0, 2.5, 4.9)
  millisecond = 0.001 / F64(gearing.pace.seconds)
  passed = mileage_at_age(gearing, age + millisecond) - mileage_at_age(gearing, age)
  tables_per_minute = beats_per_minute(gearing.bar, age) * F64(gearing.bar.tables_per_beat)
  expect (passed * 1000.0).is_near(tables_per_minute / 60.0, 0.01)
}

test "a layer enters and leaves in silence, and is loudest at 118 beats a minute" {
  expect volume(0.0) == 0.0 and volume(5.0) < 1e-12
  expect volume(2.5) == 1.0 and beats_per_minute(common_time, 2.5).round() == 118.0
}

test "the volumes always add up to the same" (thousandths: u16) {
  progress = F64(thousandths) / 1000.0
  expect Layer.all.sum(layer => volume(age_of(layer, progress))).is_near(2.5, 1e-9)
}

test "in any bar, each turn begins at the very same progress" (gearing: Gearing, turns: u16) {
  expect progress_at(gearing, Int(turns) * gearing.bar.table_count())
    == progress_at(Gearing { ..gearing, bar: common_time }, Int(turns) * 16)
}
