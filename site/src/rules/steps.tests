import ./bar { Bar, common_time }
import ./menu

fn numbered(number: Int) -> Rhythm {
  menu.surprise(Bar { beats: 2 + number % 6, tables_per_beat: 4 }, u32(number))
}

fn after(changes: Int, undos: Int) -> Steps {
  var steps = Steps(numbered(0))
  for number in 1..=changes { steps.change_to(numbered(number)) }
  for _ in 0..undos { _ = steps.undo() }
  steps
}

test "steps read back as they were written" (changes: u8, undos: u8) {
  steps = after(changes, undos)
  expect Steps.parse(steps.write()) == steps
}

test "the most steps that are kept read back too, and one more doesn't" {
  steps = after(250, 0)
  expect steps.undo_count() == 200 and Steps.parse(steps.write()) == steps
  expect Steps.parse("{steps.write()}.{"--".repeat(16)}") is none
}

test "steps whose number points outside them aren't read" {
  bare = "--".repeat(16)
  expect Steps.parse("0.{bare}") == Steps(Rhythm.bare(common_time))
  expect Steps.parse("{each(-1, 1)}.{bare}") is none
}

test "the farthest steps are forgotten first, on either side" {
  var steps = after(10, each(3, 7))
  middle = steps.undo_count()
  for _ in 0..8 { expect steps.forget_farthest() }
  expect steps.rhythms == [middle - 1, middle, middle + 1].map(numbered)
  for _ in 0..2 { expect steps.forget_farthest() }
  expect not steps.forget_farthest()
  expect steps == Steps(numbered(middle))
}
