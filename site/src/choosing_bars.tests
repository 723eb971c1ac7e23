// Changing the bar, and keeping it through saves, tabs, links and Undo.
import test_tabs { BrowserTab, css, open_blank_tab, open_tab }
import ./state/speaker { Speaker }
import ./support/controls { choose_bar }
import ./support/fake_speaker { Ear, FakeSpeaker }
import ./support/idle_usher { IdleUsher }
import ./support/opening { open_and_click, open_over_havana }
import ./support/readings { choices, laid_tables }
import ./support/tunes { march_link }
import ./views/notices { Usher }

with test_tabs, Speaker, Ear = FakeSpeaker(), Usher = IdleUsher {}

fn bar_shown(tab: BrowserTab) -> Text {
  tab.texts(css(".bar-picker [aria-pressed=true]")).join(" of ")
}

fn pieces(tab: BrowserTab) -> Text { laid_tables(tab).join(", ").replace("Table ", "") }

fn losses_told(tab: BrowserTab) -> Int { tab.count(css(".toast"), showing: "came off") }

test "the house special becomes a shuffle, and two Undos bring its flutes back" {
  tab = open_and_click(["3 tables to a beat"])
  expect tab.is_visible("4 pieces came off. Undo brings them back.")
  expect tab.count(css(".tables button")) == 12
  expect pieces(tab)
    == "1: strong plate, 3: medium wine glass, 4: strong saucer, 6: medium tumbler, "
      + "7: medium plate, 9: strong plate, 10: strong saucer, 12: medium wine glass"

  tab.click("4 tables to a beat")
  expect losses_told(tab) == 1
  expect pieces(tab)
    == "1: strong plate, 4: medium wine glass, 5: strong saucer, 8: medium tumbler, "
      + "9: medium plate, 12: strong plate, 13: strong saucer, 16: medium wine glass"

  tab.reload()
  for _ in 0..2 { tab.click("Undo") }
  expect choices(tab)[0] == "House special" and laid_tables(tab).size == 12
}

test "the toast is cut down and let out, in every tab" {
  other = open_tab("/")
  tab = open_and_click(["The toast", "2 tables to a beat"])
  first_six = "1: strong flute, 2: soft wine glass, 3: medium tumbler, 4: soft wine glass, "
    + "5: strong flute, 6: soft wine glass"
  expect tab.is_visible("1 piece came off. Undo brings it back.")
  expect pieces(tab) == "{first_six}, 7: medium tumbler" and tab.is_visible("Table 8: bare")

  tab.click("Dismiss")
  expect losses_told(tab) == 0
  tab.click("3 beats")
  expect tab.is_visible("1 piece came off. Undo brings it back.")
  tab.click("5 beats")
  for showing in [tab, other, open_tab("/")] {
    expect pieces(showing) == first_six and showing.count(css(".tables button")) == 10
  }

  tab.click("Havana")
  expect bar_shown(tab) == "4 of 4"
  tab.click("Undo")
  expect bar_shown(tab) == "5 of 2" and pieces(tab) == first_six
}

test "each new number is one step, even on bare tables, and Clear all keeps the bar" {
  tab = open_and_click(["3 beats", "Clear all", "3 tables to a beat", "4 beats", "4 beats"])
  for earlier in ["3 of 3", "3 of 4"] {
    tab.click("Undo")
    expect bar_shown(tab) == earlier and pieces(tab) == ""
  }
}

test "a ready-made rhythm brings its own bar, and a surprise keeps that" {
  (dish, bar) = each(
    ("Last waltz", "3 of 2"),
    ("Dinner bell", "4 of 3"),
    ("Table for five", "5 of 2"),
    ("Seven courses", "7 of 2"),
  )
  tab = open_and_click([dish])
  expect bar_shown(tab) == bar and choices(tab)[0] == dish
  tab.click("Surprise me")
  expect bar_shown(tab) == bar and choices(tab)[0] != dish
}

fn link_to_one_glass(beats: Int, tables_per_beat: Int) -> Text {
  tab = open_and_click(["Clear all"])
  choose_bar(tab, beats, tables_per_beat)
  tab.click("Table 1: bare")
  tab.click("Copy a link")
  link = tab.copied() else panic("nothing was copied")
  "/?{link.cut('?').1 else panic("the link has no tune")}"
}

test "links tell the three bars of twelve tables apart, and warn if they're cut short" {
  (beats, tables_per_beat) = each((3, 4), (4, 3), (6, 2))
  link = link_to_one_glass(beats, tables_per_beat)
  friend = open_over_havana(link)
  expect bar_shown(friend) == "{beats} of {tables_per_beat}"
  expect pieces(friend) == "1: strong wine glass"

  friend.visit(link.first_bytes(link.size - 1))
  expect friend.is_visible("The rhythm in that link couldn't be read.")
  expect choices(friend)[0] == "Havana"
}

test "a new bar counts as changing a friend's tables" {
  friend = open_over_havana(link_to_one_glass(3, 4))
  friend.click("5 beats")
  expect friend.is_visible("This replaces your saved rhythm. Undo twice to go back to yours.")
  friend.click("Undo")
  expect bar_shown(friend) == "3 of 4" and pieces(friend) == "1: strong wine glass"
  friend.click("Undo")
  expect choices(friend)[0] == "Havana"
}

test "what was saved or linked before there were bars opens in 4 beats of 4" {
  house = "p3--f1w2s3--t2f1p2--p3w1s3--w2f1"
  havana = "p3----w3----w3--p1--s2--s2----t1"
  toast = "f3--w1--t2--w1--f3f1w1--t2------"
  tab = open_blank_tab()
  tab.store(:local, "tune", "{havana}.brisk.7")
  tab.store(:local, "steps", "1.{house}.{havana}.{toast}")
  tab.visit("/")
  expect choices(tab)[0] == "Havana" and bar_shown(tab) == "4 of 4"
  expect tab.texts(css(".reservation")) == ["No table is reserved."]
  tab.click("Redo")
  expect choices(tab)[0] == "The toast"
  for _ in 0..2 { tab.click("Undo") }
  expect choices(tab)[0] == "House special"

  tab.click("7 beats")
  tab.visit(march_link)
  expect choices(tab) == ["Waiter's march", "8 s", "4 hits a second"]
}

test "a frozen tab's change goes by the bar that was saved meanwhile" {
  (label, expected) = each(
    ("Table 16: soft flute", "2x2_p3--s2w1"),
    ("Clear all", "2x2_--------"),
    ("4 beats", "4x2_p3--s2w1--------"),
  )
  tab = open_tab("/")
  tab.store(:local, "tune", "2x2_p3--s2w1.brisk.7", is_heard: false)
  tab.click(label)
  expect tab.stored(:local, "tune") == "{expected}.brisk.7"
  expect bar_shown(tab).ends_with("of 2") and tab.count(css(".toast")) == 0
}
