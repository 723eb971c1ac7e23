// Ways to open the page.
import test_tabs { BrowserTab, open_blank_tab, open_tab }
import ./controls { slide_limit }

pub fn open_and_click(labels: [Str]) -> BrowserTab {
  tab = open_tab("/")
  for label in labels { tab.click(label) }
  tab
}

pub fn open_phone(width: Int, height: Int, address: Str = "/") -> BrowserTab {
  tab = open_blank_tab()
  tab.add_touch_screen()
  tab.resize(width, height)
  tab.set_frame_rate(20)
  tab.visit(address)
  tab
}

// At this pace and limit, the House special is thinned on all but the slowest ring.
pub fn open_crowded() -> BrowserTab {
  tab = open_and_click(["8 s"])
  tab.set_frame_rate(1)
  slide_limit(tab, 3)
  tab
}

// Opens a link in another browser, which has Havana saved.
pub fn open_over_havana(link: Str) -> BrowserTab {
  friend = open_tab("/", browser: "phone")
  friend.click("Havana")
  friend.visit(link)
  friend
}
