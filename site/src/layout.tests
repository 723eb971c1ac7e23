// How the page is laid out, on screens of several sizes.
import math { pi }
import test_tabs { BoundingBox, BrowserTab, css, open_tab }
import ./rules/menu { Dish }
import ./support/controls { choose_bar }

with test_tabs

fn expect_apart(labels: [BoundingBox]) {
  for index, label in labels {
    with_margin = BoundingBox { ..label, x: label.x - 8.0, width: label.width + 16.0 }
    expect not labels[..index].any(other => other.overlaps(with_margin))
  }
}

test "at any width, the small labels stand apart, and the chart's can be read" {
  set_time_limit(120s)
  tab = open_tab(each("/", "/?tune=7x4_{"w3".repeat(28)}.brisk.16"))
  tab.click("Reveal the trick")
  for width in [320, 344, 360, 375, 390, 414, 479, 480, 1280] {
    tab.resize(width, 640)
    for labels in [".tray span", ".tempo", ".kept", "figure text"] {
      expect_apart(tab.bounding_boxes(css(labels)))
    }

    expect tab.bounding_boxes(css("figure text")).all(label => label.height >= 12.0)
    expect not tab.overflows_horizontally(css("html, .panel, .tray, .layers button"))
  }
}

test "in every bar, a beat keeps to one row, and no table is smaller than it was with sixteen" {
  set_time_limit(120s)

  // These were measured before there were bars.
  (width, least_size) = each((320, 27.5), (390, 34.0), (768, 59.6), (1280, 49.0))
  tab = open_tab("/")
  tab.resize(width, 900)
  tab.click("Clear all")
  for beats in 2..=7 {
    for count in 2..=4 {
      choose_bar(tab, beats, count)
      tables = tab.bounding_boxes(css(".beat svg"))
      expect tab.count(css(".beat")) == beats and tables.size == beats * count
      for place, found in tables {
        expect found.width >= least_size and found.y == tables[place - place % count].y
        expect not tables[..place].any(other => other.overlaps(found))
      }

      expect not tab.overflows_horizontally(css("html, .panel, .tables, .bar-picker"))
    }
  }
}

test "in every bar, a table in the room keeps to its own slice of the ring, chairs and all" {
  set_time_limit(120s)
  tab = open_tab("/")
  tab.click("Clear all")
  for beats in 2..=7 {
    for count in 2..=4 {
      choose_bar(tab, beats, count)
      hub = tab.bounding_box(css(".hub"))

      // Table 1 stands upright, above the hub.
      for part in tab.bounding_boxes(
        css("[data-layer=rose] [data-table='1'] :is(.cloth, .chairs)")
      ) {
        from_center = hub.y + hub.height / 2.0 - (part.y + part.height)
        expect part.width / 2.0 < from_center * (pi / F64(beats * count)).tan()
      }
    }
  }
}

test "on a small phone, the card can be seen in the panel and on every ring, even among 28" {
  set_time_limit(120s)
  tab = open_tab("/?tune=r1_7x4_{"w3".repeat(28)}.brisk.7")
  tab.resize(320, 640)
  rims = tab.bounding_boxes(css(":is(.tables, .ring) .rim"))
  expect rims.size == 6 and rims.all(rim => rim.width >= 9.0)
}

fn expect_menu_keeps_still(tab: BrowserTab) {
  for label in Dish.all.reversed().map(dish => Text(dish.label)) + [Text("Surprise me")] {
    tab.hover(label)
    before = tab.bounding_boxes(css(".dishes button"))
    tab.click(label)
    expect tab.bounding_boxes(css(".dishes button")) == before
  }
}

test "the ready-made buttons keep still, from any height of bar and at the foot of the page" {
  set_time_limit(120s)
  width = each(320, 700, 1280)
  tab = open_tab(
    each("/", "/?tune=2x2_p3------.brisk.7", "/?tune=r1_7x3_{"w3".repeat(21)}.brisk.7")
  )
  tab.resize(width, 800)
  expect_menu_keeps_still(tab)

  // The window's top now cuts through the tables, and a browser may scroll to follow them.
  tab.resize(width, 520)
  tab.hover("About")
  expect_menu_keeps_still(tab)
}

test "the room that's kept for a tall bar is given up when another bar is chosen" {
  set_time_limit(120s)
  tab = open_tab("/")
  usual = tab.bounding_box(css(".tables")).height
  for label in ["7 beats", "Havana"] { tab.click(label) }
  expect tab.bounding_box(css(".tables")).height > usual
  tab.click("3 beats")
  expect tab.bounding_box(css(".tables")).height == usual
}

test "the first screen says what the covers are, next to the room" {
  set_time_limit(120s)
  tab = open_tab("/")
  for (width, height) in [(320, 568), (390, 660), (768, 1024), (844, 390), (1920, 950)] {
    tab.resize(width, height)
    legend = tab.bounding_box(css(".stage p", showing: "Silver covers"))
    expect legend.y + legend.height <= F64(height)
    expect not legend.overlaps(tab.bounding_box(css(".room")))
  }
}

test "the slider says that its limit is an average" {
  expect open_tab("/").texts(css(".motor label span"))
    == ["Thins a layer to 7 hits a second", "That's an average over a turn."]
}
