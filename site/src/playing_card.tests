// What's heard and revealed while a table is reserved.
import test_tabs { css }
import ./rules/mixing { expect_loop_of }
import ./rules/playback { Cue }
import ./state/speaker { Speaker }
import ./support/controls { download_loop, reserve, table_button }
import ./support/fake_speaker { Ear, FakeSpeaker, heard_for, listen }
import ./support/idle_usher { IdleUsher }
import ./support/opening { open_crowded }
import ./support/readings { tables_with }
import ./views/notices { Usher }

with test_tabs, Speaker, Ear = FakeSpeaker(), Usher = IdleUsher {}

// The table that's at the spoon then, in a bar of 16. A note's pan gives its layer's age.
fn table_struck(cue: Cue) -> Int {
  age = 5.0 * (cue.note.pan / 0.8 + 0.5)
  ((16.0 * age.exp2()).round().to_int() else panic("not an age")) % 16 + 1
}

test "a reserved plate outlasts even table 1, and each layer has as many hits as before" {
  tab = open_crowded()
  reserve(tab, 11)
  tab.click("Reveal the trick")
  expect tab.texts(css(".kept")) == [12, 11, 6, 3, 2].map(hits => "{hits}/12 hits")
  expect tables_with(tab, "sky", ".piece") == [1, 11, 13]
  expect tables_with(tab, "jade", ".piece") == [1, 11]

  tab.click(css("button[data-layer=jade]"))
  listen(2250ms)
  expect heard_for(2.0).map(cue => (table_struck(cue), cue.time.to_fixed(3)))
    == [(1, "0.000"), (11, "0.442"), (11, "1.116"), (11, "1.753")]
}

test "a doubling, its loop and the chart have 86 hits, and the card gives table 11 every turn" {
  set_time_limit(120s)
  (has_card, turns_struck) = each((true, 31), (false, 7))
  tab = open_crowded()
  if has_card { reserve(tab, 11) }
  tab.click("Start the room")
  listen(8250ms)
  heard = heard_for(8.0)
  expect heard.size == 86 and heard.count(cue => table_struck(cue) == 11) == turns_struck
  expect_loop_of(heard, download_loop(tab), 31)

  // In a layer's last turn, table 11 comes at an age of log2(506 / 16).
  tab.click("Reveal the trick")
  strokes = ["strong", "medium", "soft"]
    .map(accent => tab.attribute(css(".hits.{accent}"), "d") else "")
    .join("")
  expect strokes.bytes.count(byte => byte == 'M') == 86
  expect strokes.contains("M498.3 ") == has_card
}

test "among 28 equal glasses, the card takes the place of the one that was next to go" {
  set_time_limit(120s)
  tab = open_crowded()
  for label in ["Clear all", "7 beats"] { tab.click(label) }
  for number in 1..=28 { tab.click(table_button(number)) }
  expect tables_with(tab, "sky", ".piece") == [1, 9, 17]
  reserve(tab, 2)
  expect tables_with(tab, "sky", ".piece") == [1, 2, 17]
}
