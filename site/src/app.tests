// The whole page with no fakes, so these have the browser's own audio.
import test_tabs { css, open_tab, wait }
import ./support/opening { open_phone }

with test_tabs

test "the real speaker starts, pauses and starts again" {
  set_time_limit(120s)
  tab = open_tab("/")
  for _ in 0..2 {
    tab.click("Start the room")
    wait(300ms)
    tab.click("Pause")
    expect tab.is_visible("Start the room")
  }
}

test "the keys that About lists all work" {
  set_time_limit(120s)
  tab = open_tab("/")
  tab.click("About")
  expect tab.texts(css("dialog dt"))
    == ["Start or pause", "Reveal or hide the trick", "Undo", "Redo"]
  tab.click("Close")

  tab.key_down("p")
  tab.key_repeat("p")
  tab.key_up("p")
  expect tab.is_visible("Pause")
  tab.press("r")
  expect tab.is_checked("Reveal the trick")
  tab.click("Clear all")
  tab.press("ctrl+z")
  expect tab.count(css(".tables .piece")) == 12
  tab.press("ctrl+shift+z")
  expect tab.count(css(".tables .piece")) == 0
}

test "on a small phone the page fits, and a tap lays a piece but a scroll doesn't" {
  set_time_limit(120s)
  tab = open_phone(320, 640)
  bare_table = css("[data-layer=rose] [data-table='6']")
  tab.tap(bare_table)
  expect tab.is_visible("Table 6: strong wine glass")

  tab.finger_down(css(".floor"), 0.0, 375.0)
  tab.finger_move(css(".floor"), 0.0, 100.0)
  tab.finger_up()
  expect tab.is_visible("Table 9: medium plate")
  tab.press("r")
  expect not tab.overflows_horizontally(css("html, .panel, .tray, .layers button"))
}

test "nothing that a restless diner does breaks the page" {
  set_time_limit(120s)
  tab = open_tab("/")
  tab.set_frame_rate(2)
  tab.run_random_steps(40)
  expect tab.count(css(".ring")) == 5
}
