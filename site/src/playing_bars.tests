// What's heard and shown in bars other than 4 beats of 4.
import test_tabs { BrowserTab, css, open_tab }
import ./rules/mixing { expect_loop_of }
import ./state/speaker { Speaker }
import ./support/controls { choose_bar, download_loop, slide_limit }
import ./support/fake_speaker { Ear, FakeSpeaker, expect_same, heard_for, listen }
import ./support/idle_usher { IdleUsher }
import ./support/readings { all_tables, ring_transform, tables_with }
import ./views/notices { Usher }

with test_tabs, Speaker, Ear = FakeSpeaker(), Usher = IdleUsher {}

fn lay_glasses(beats: Int, tables_per_beat: Int, numbers: [Int]) -> BrowserTab {
  tab = open_tab("/")
  tab.set_frame_rate(1)
  tab.click("Clear all")
  choose_bar(tab, beats, tables_per_beat)
  for number in numbers { tab.click("Table {number}: bare") }
  tab
}

fn times_struck() -> List<Text> { heard_for(16.0).map(cue => cue.time.to_fixed(3)) }

test "a waltz doesn't limp, and its tempos count three beats" {
  tab = lay_glasses(3, 2, [1, 3, 5])
  tab.click("Reveal the trick")
  expect tab.texts(css(".tempo")) == ["16 bpm", "31 bpm", "62 bpm", "125 bpm", "250 bpm"]
  expect tab.texts(css("figure text")) == ["31 bpm", "62 bpm", "125 bpm", "250 bpm"]
  tab.click("Start the room")
  listen(3s)
  expect times_struck() == ["0.000", "0.942", "1.848", "2.719"]
  tab.click("Pause")
  expect tab.texts(css(".speedometer")) == ["If the rush were real: 100 bpm."]
}

test "a waltz has the same 175 hits in each doubling, and in its loop" {
  set_time_limit(120s)
  tab = lay_glasses(3, 2, [1, 3, 5])
  tab.click("Start the room")
  listen(33s)
  expect heard_for(16.0).size == 175

  // Notes that share an instant come in no special order, but each has a pan of its own.
  expect_same(
    heard_for(16.0, from: 16.0).sorted_by(cue => cue.note.pan),
    heard_for(16.0).sorted_by(cue => cue.note.pan),
  )

  samples = download_loop(tab)
  expect samples.size == 16 * 44_100
  expect_loop_of(heard_for(16.0), samples, 31)
}

test "a waltz's chime is drawn round the table that was just struck" {
  tab = lay_glasses(3, 2, [1, 3, 5])
  tab.set_frame_rate(20)
  tab.click("Start the room")
  listen(1250ms)
  chime = tab.attribute(css("[data-layer=violet] .chime"), "transform") else ""
  expect chime == tab.attribute(css("[data-layer=violet] [data-table='3']"), "transform")
  expect chime.starts_with("rotate(120")
}

test "a bare ring has a rug where each beat begins, and table 1's is its own" {
  tab = lay_glasses(5, 3, [])
  for layer in ["amber", "rose", "violet", "sky", "jade"] {
    expect tables_with(tab, layer, ".cloth") == all_tables[..15]
    expect tables_with(tab, layer, ".rug") == [1, 4, 7, 10, 13]
    expect tables_with(tab, layer, ".rug.first") == [1]
  }
}

test "with 28 pieces and a tight limit, even the slowest layer is thinned" {
  set_time_limit(120s)
  tab = lay_glasses(7, 4, all_tables)
  for label in ["8 s", "Reveal the trick"] { tab.click(label) }
  slide_limit(tab, 3)
  expect tab.texts(css(".tempo")) == ["36 bpm", "73 bpm", "146 bpm", "291 bpm", "582 bpm"]
  expect tab.texts(css(".kept")) == [17, 11, 6, 3, 2].map(hits => "{hits}/28 hits")
  expect tables_with(tab, "amber", ".piece").count(number => number % 2 == 1) == 14
  expect tables_with(tab, "violet", ".piece") == [1, 9, 13, 17, 21, 25]
  slide_limit(tab, 5)
  expect tab.texts(css(".kept")) == [28, 19, 11, 6, 3].map(hits => "{hits}/28 hits")
}

test "a new bar during play neither restarts the room nor makes it jump" {
  tab = lay_glasses(4, 4, [1])
  for label in ["Reveal the trick", "Start the room"] { tab.click(label) }
  listen(1s)
  tab.click("7 beats")
  listen(2s)
  tab.click("3 tables to a beat")
  listen(5s)
  tab.click("Pause")
  expect times_struck() == ["0.000", "2.719", "5.151", "7.351"]
  expect ring_transform(tab, "violet") == "scale(2.4357) rotate(-112.94)"
}

test "a new bar at the very instant of a hit neither repeats it nor loses it" {
  tab = lay_glasses(4, 4, [1])
  for label in ["8 s", "Start the room"] { tab.click(label) }
  listen(8s)
  tab.click(each("7 beats", "3 tables to a beat"))
  listen(250ms)
  expect times_struck().count(time => time == "8.000") == 5
}
