// What the page says when a friend's link replaces your saved tune.
import test_tabs { BrowserTab, css, open_tab }
import ./editing { table_button }
import ./keeping { choices }
import ./listening { Ear, FakeSpeaker }
import ./reserving { reserve }
import ./state/speaker { Speaker }
import ./undoing { open_and_click }

with test_tabs, Speaker, Ear = FakeSpeaker()

const house_tables = "p3--f1w2s3--t2f1p2--p3w1s3--w2f1"

const both_settings =
  "This replaces your doubling time of 32 s and your limit of 16. " + "Undo won't bring them back."

fn notices(tab: BrowserTab) -> List<Text> { tab.texts(css(".toast span")) }

fn open_over_my_settings(tune: Str) -> BrowserTab {
  tab = open_and_click(["32 s"])
  tab.type(css("[type=range]"), "16")
  tab.visit("/?tune={tune}")
  tab
}

test "taking a link's card off names the two settings that it replaces, and not your rhythm" {
  tab = open_over_my_settings("r11_{house_tables}.frantic.3")
  reserve(tab, 11)
  expect notices(tab) == [both_settings]
  tab.reload()
  expect choices(tab) == ["House special", "8 s", "3 hits a second"]
}

test "a link to your own rhythm names the two settings, and Undo leaves them alone" {
  tab = open_over_my_settings("{house_tables}.frantic.3")
  tab.click(table_button(2))
  expect notices(tab) == [both_settings]
  tab.click("Undo")
  expect choices(tab) == ["House special", "8 s", "3 hits a second"]
}

test "one notice names your rhythm and your limit, and only promises the rhythm back" {
  (limit, told) = each(
    (
      3,
      "This replaces your saved rhythm and your limit of 16. Undo twice to get just the rhythm back.",
    ),
    (16, "This replaces your saved rhythm. Undo twice to go back to yours."),
  )
  tab = open_over_my_settings("3x2_p3--w2--w2f1.leisurely.{limit}")
  tab.click(table_button(2))
  expect notices(tab) == [told]
  for _ in 0..2 { tab.click("Undo") }
  expect choices(tab) == ["House special", "32 s", "{limit} hits a second"]
}

test "with nothing saved, a link replaces nothing" {
  tab = open_tab("/?tune=3x2_p3--w2--w2f1.leisurely.3")
  tab.click(table_button(2))
  expect notices(tab) == []
}
