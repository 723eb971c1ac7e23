test "every tune reads back" (tune: Tune) { expect parse(write(tune)) == tune }

test "a pace or a limit that the page doesn't offer is refused" {
  ending = each("", ".brisk", ".brisk.", ".brisk.2", ".brisk.17", ".sleepy.7", ".brisk.7.7")
  expect parse("--".repeat(16) + ending) is none
}
