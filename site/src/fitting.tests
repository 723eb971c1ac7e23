// How the page is laid out, on screens of several sizes.
import test_tabs { BoundingBox, css, open_tab }

with test_tabs

fn expect_apart(labels: [BoundingBox]) {
  for index, label in labels {
    with_margin = BoundingBox { ..label, x: label.x - 8.0, width: label.width + 16.0 }
    expect not labels[..index].any(other => other.overlaps(with_margin))
  }
}

test "at any width, the small labels stand apart, and the chart's can be read" {
  set_time_limit(120s)
  tab = open_tab("/")
  tab.click("Reveal the trick")
  for width in [320, 344, 360, 375, 390, 414, 480, 1280] {
    tab.resize(width, 640)
    for labels in [".tray span", ".tempo", ".kept", "figure text"] {
      expect_apart(tab.bounding_boxes(css(labels)))
    }

    expect tab.bounding_boxes(css("figure text")).all(label => label.height >= 12.0)
    expect not tab.overflows_horizontally(css("html, .panel, .tray, .layers button"))
  }
}
