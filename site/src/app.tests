import test_tabs { css, open_tab, wait }

with test_tabs

test "the room turns until it's paused" {
  tab = open_tab("/")
  ring = css(".ring[data-layer=rose]")
  expect tab.attribute(ring, "transform") == "scale(3.7500) rotate(-0.00)"
  tab.click("Start the room")
  wait(1s)
  tab.click("Pause")
  paused = tab.attribute(ring, "transform")
  expect paused != "scale(3.7500) rotate(-0.00)"
  wait(1s)
  expect tab.attribute(ring, "transform") == paused
}
