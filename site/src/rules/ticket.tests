import ./cards { with_each_card }

test "every tune reads back" (tune: Tune) { expect parse(write(tune)) == tune }

test "a pace or a limit that the page doesn't offer is refused" {
  ending = each("", ".brisk", ".brisk.", ".brisk.2", ".brisk.17", ".sleepy.7", ".brisk.7.7")
  expect parse("--".repeat(16) + ending) is none
}

test "a tune that's cut short anywhere is refused" (tune: Tune) {
  for rhythm in with_each_card(tune.rhythm) {
    written = write(Tune { ..tune, rhythm })
    for size in 0..written.size { expect parse(written.first_bytes(size)) is none }
  }
}
