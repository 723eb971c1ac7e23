// The loop that "Download a loop" makes.
import test_tabs { open_tab, wait }
import ./rules/mixing { expect_loop_of }
import ./state/speaker { Speaker }
import ./support/controls { download_loop, order_the_march, slide_limit }
import ./support/fake_speaker { Ear, FakeSpeaker, heard_for, listen }
import ./support/idle_usher { IdleUsher }
import ./views/notices { Usher }

with test_tabs, Speaker, Ear = FakeSpeaker(), Usher = IdleUsher {}

test "the downloaded loop is one doubling long" {
  tab = open_tab("/")
  order_the_march(tab)
  tab.click("Download a loop")
  wait(100ms)
  files = tab.downloads()
  expect files.map(file => file.name) == ["ever-faster.wav"]
  expect files[0].body.size == 44 + 8 * 44_100 * 2
  tab.click("Clear all")
  expect tab.is_disabled("Download a loop")
}

test "the downloaded loop has what the page plays, even while one layer is being heard alone" {
  set_time_limit(120s)
  tab = open_tab("/")
  tab.set_frame_rate(1)
  for choice in ["Dinner rush", "8 s"] { tab.click(choice) }
  slide_limit(tab, 5)
  tab.click("Start the room")
  listen(9s)
  played = heard_for(8.0)
  tab.click("Reveal the trick")
  expect_loop_of(played, download_loop(tab), 7)
}
