// Where notices appear.
import test_tabs { BoundingBox, BrowserTab, css, open_tab }
import ./editing { table_button }
import ./listening { Ear, FakeSpeaker }
import ./state/speaker { Speaker }
import ./tapping { open_phone }

with test_tabs, Speaker, Ear = FakeSpeaker()

fn table_boxes(tab: BrowserTab) -> List<BoundingBox> { tab.bounding_boxes(css(".tables button")) }

// Scrolls until this share of the spare height is above the panel's tables, if the page goes so
// far.
fn scroll_tables_to(tab: BrowserTab, height: Int, share: F64) {
  tab.hover(css(".tray"))
  box = tab.bounding_box(css(".tables"))
  tab.scroll_by(css(".tray"), 0.0, box.y - share * (F64(height) - box.height))
}

fn expect_notices_clear(tab: BrowserTab, width: Int, height: Int) {
  tables = table_boxes(tab)
  for notice in tab.bounding_boxes(css(".toast")) {
    expect notice.x >= 0.0 and notice.x + notice.width <= F64(width)
    expect notice.y >= 0.0 and notice.y + notice.height <= F64(height)
    expect not tables.any(box => box.overlaps(notice))
  }
}

test "on a phone, a refusal leaves the tables in reach, at the foot of the screen or the top" {
  set_time_limit(120s)
  (width, height) = each((390, 844), (320, 568))
  tab = open_phone(width, height)
  tab.tap("Reserved card")
  scroll_tables_to(tab, height, each(1.0, 0.0))
  before = table_boxes(tab)
  tab.tap(table_button(2))
  expect tab.texts(css("[aria-live=polite] .toast span"))
    == ["Table 2 can't be reserved, since it's bare. Lay a piece on it first."]
  expect_notices_clear(tab, width, height)
  expect table_boxes(tab) == before

  tab.tap(table_button(11))
  expect tab.is_visible("Table 11: strong plate, reserved")
  tab.tap("Dismiss")
  expect tab.count(css(".toast")) == 0
}

test "with the trick revealed on a wide screen, a refusal covers no table" {
  set_time_limit(120s)
  tab = open_tab("/")
  tab.resize(1280, 900)
  for label in ["Reveal the trick", "Reserved card"] { tab.click(label) }
  tab.click(table_button(4))
  expect_notices_clear(tab, 1280, 900)
}
