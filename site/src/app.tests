// These run with the browser's own audio. The other page tests listen through a fake speaker.
import test_tabs { open_tab, wait }

with test_tabs

test "the real speaker starts, pauses and starts again" {
  tab = open_tab("/")
  for _ in 0..2 {
    tab.click("Start the room")
    wait(300ms)
    tab.click("Pause")
    expect tab.is_visible("Start the room")
  }
}
