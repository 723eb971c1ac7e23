// README.md's example, step by step.
import test_tabs { BrowserTab, css }
import ./state/speaker { Speaker }
import ./support/controls { choose_bar, press_with, table_button }
import ./support/fake_speaker { Ear, FakeSpeaker, doze, listen }
import ./support/idle_usher { IdleUsher }
import ./support/opening { open_and_click }
import ./support/readings { tables_with }
import ./views/notices { Usher }

with test_tabs, Speaker, Ear = FakeSpeaker(), Usher = IdleUsher {}

fn set_the_waltz() -> BrowserTab {
  tab = open_and_click(["Clear all"])
  tab.set_frame_rate(1)
  choose_bar(tab, 3, 2)
  press_with(tab, "Plate", 1)
  tab.click("Wine glass")
  for number in [3, 3, 5, 5] { tab.click(table_button(number)) }
  tab
}

test "the waltz is set, heard and shared as README.md says" {
  tab = set_the_waltz()
  (time, tempo) = each((10ms, 88), (16s, 176))
  tab.click("Start the room")
  doze(time)
  tab.click("Pause")
  expect tab.texts(css(".speedometer")) == ["If the rush were real: {tempo} bpm."]
  tab.click("Copy a link")
  expect (tab.copied() else "").ends_with("?tune=3x2_p3--w2--w2--.brisk.7")
}

test "the waltz's revealed layer loses a glass, and starts again within 48 seconds" {
  set_time_limit(120s)
  tab = set_the_waltz()
  tab.click("Start the room")
  listen(18s)
  tab.click("Reveal the trick")
  expect tab.has_text(css(".story"), "You're hearing only Rose. It's the loudest now")
  listen(45s)
  expect tables_with(tab, "rose", ".cloche") == [3]
  listen(3s)
  expect tab.has_text(css(".story"), "You're hearing only Rose. It has slipped in at a crawl.")
}
