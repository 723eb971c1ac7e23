// Reading About, on screens that can't show all of it.
import test_tabs { BrowserTab, becomes_true, css, open_tab }

with test_tabs

fn is_in_dialog(tab: BrowserTab, selector: Str) -> Bool {
  (frame, part) = (tab.bounding_box(css("dialog")), tab.bounding_box(css(selector)))
  frame.y <= part.y and part.y + part.height <= frame.y + frame.height
}

test "About opens at its title, each time" {
  set_time_limit(120s)
  (width, height) = each((320, 568), (360, 640), (844, 390))
  tab = open_tab("/")
  tab.resize(width, height)
  for _ in 0..2 {
    tab.click("About")
    expect tab.texts(css("dialog h2")) == ["A rush that never arrives"]
    expect is_in_dialog(tab, "dialog h2") and is_in_dialog(tab, "dialog h2 + p")
    tab.scroll_by(css("dialog"), 0.0, 2000.0)
    expect is_in_dialog(tab, "dialog footer") and not is_in_dialog(tab, "dialog h2")
    tab.click("Close")
  }
}

test "at any size, the keyboard opens About at its title, reads it to its end and closes it" {
  set_time_limit(120s)
  tab = open_tab("/")
  for width in [320, 480, 1280] {
    for height in [240, 420, 900] {
      tab.resize(width, height)
      tab.press_in("About", "enter")
      expect is_in_dialog(tab, "dialog h2")
      tab.press("end")
      expect becomes_true(5s, () => is_in_dialog(tab, "dialog footer"))
      for key in if height == 420 { ["tab", "enter"] } else { ["escape"] } { tab.press(key) }
      expect tab.count(css("dialog")) == 0 and tab.is_focused("About")
    }
  }
}
