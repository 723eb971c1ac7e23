// Where notices appear.
import random
import test_tabs { BoundingBox, BrowserTab, css, open_tab, wait }
import ./state/speaker { Speaker }
import ./support/controls { table_button }
import ./support/fake_speaker { Ear, FakeSpeaker }
import ./support/opening { open_phone }

with test_tabs, Speaker, Ear = FakeSpeaker()

fn table_boxes(tab: BrowserTab) -> List<BoundingBox> { tab.bounding_boxes(css(".tables button")) }

// Scrolls until this share of the spare height is above the panel's tables, if the page goes so
// far.
fn scroll_tables_to(tab: BrowserTab, height: Int, share: F64) {
  tab.hover(css(".tray"))
  box = tab.bounding_box(css(".tables"))
  tab.scroll_by(css(".tray"), 0.0, box.y - share * (F64(height) - box.height))
}

fn expect_notices_clear(tab: BrowserTab, width: Int, height: Int) {
  tables = table_boxes(tab)
  for notice in tab.bounding_boxes(css(".toast")) {
    expect notice.x >= 0.0 and notice.x + notice.width <= F64(width)
    expect notice.y >= 0.0 and notice.y + notice.height <= F64(height)
    expect not tables.any(box => box.overlaps(notice))
  }
}

test "on a phone, a refusal leaves the tables in reach, at the foot of the screen or the top" {
  set_time_limit(120s)
  (width, height) = each((390, 844), (320, 568))
  tab = open_phone(width, height)
  tab.tap("Reserved card")
  scroll_tables_to(tab, height, each(1.0, 0.0))
  before = table_boxes(tab)
  tab.tap(table_button(2))
  expect tab.texts(css("[aria-live=polite] .toast span"))
    == ["Table 2 can't be reserved, since it's bare. Lay a piece on it first."]
  expect_notices_clear(tab, width, height)
  expect table_boxes(tab) == before

  tab.tap(table_button(11))
  expect tab.is_visible("Table 11: strong plate, reserved")
  tab.tap("Dismiss")
  expect tab.count(css(".toast")) == 0
}

test "with the trick revealed on a wide screen, a refusal covers no table" {
  set_time_limit(120s)
  tab = open_tab("/")
  tab.resize(1280, 900)
  for label in ["Reveal the trick", "Reserved card"] { tab.click(label) }
  tab.click(table_button(4))
  expect_notices_clear(tab, 1280, 900)
}

test "on any screen, in any bar and at any scroll, notices keep on the screen and off the tables" {
  set_time_limit(120s)
  (width, height, most_beats) = each((320, 568, 7), (390, 844, 7), (844, 390, 4), (1280, 300, 7))
  var rng = random.new(u32(width))
  tab = open_phone(width, height)
  for _ in 0..4 {
    beats = 2 + rng.below(most_beats - 1)
    tab.visit("/?tune={beats}x4_{"p3--w1--".repeat(beats)}.brisk.7")
    tab.tap("Reserved card")
    scroll_tables_to(tab, height, rng.float())

    // Refusals pile up, until there are more than would fit in a column.
    for _ in 0..6 {
      tab.tap(table_button(2 + rng.below(3)))
      expect_notices_clear(tab, width, height)
    }

    // The tables may come to the notices, too.
    scroll_tables_to(tab, height, rng.float())
    wait(100ms)
    expect_notices_clear(tab, width, height)
  }
}

test "two notices from one press can both be read, even with the tables in mid-screen" {
  set_time_limit(120s)
  tab = open_phone(320, 568)
  tab.tap("32 s")
  tab.visit("/?tune=r1_2x4_w1--------------.frantic.3")
  scroll_tables_to(tab, 568, 0.5)
  tab.tap(table_button(2))
  expect_notices_clear(tab, 320, 568)
  [newer, older] = tab.bounding_boxes(css(".toast")) else panic("there aren't two notices")
  expect not newer.overlaps(older)
}
