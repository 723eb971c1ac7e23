// Placing the "Reserved" card, and keeping it through changes, saves, tabs, links and Undo.
import test_tabs { BrowserTab, css, open_tab }
import ./rules/layers { Layer }
import ./state/speaker { Speaker }
import ./support/controls { press_with, reserve, table_button }
import ./support/fake_speaker { Ear, FakeSpeaker }
import ./support/idle_usher { IdleUsher }
import ./support/opening { open_and_click, open_crowded, open_over_havana, open_phone }
import ./support/readings { all_replaced, choices, laid_tables, tables_with }
import ./views/notices { Usher }

with test_tabs, Speaker, Ear = FakeSpeaker(), Usher = IdleUsher {}

// The panel, every ring and a screen reader all have to agree.
fn expect_card_on(tab: BrowserTab, card: Int?) {
  names = laid_tables(tab).filter(name => name.ends_with(", reserved"))
  number = card else {
    expect names.is_empty() and tab.count(css(":is(.tables, .ring) .reserved")) == 0
    expect tab.texts(css(".reservation[role=status]")) == ["No table is reserved."]
    return
  }

  expect names == [tab.name_of(table_button(number))]
  expect tab.texts(css(".reservation[role=status]")) == ["Table {number} is reserved."]
  expect tab.count(css(":is(.tables, .ring) .reserved")) == 1 + Layer.all.size
  expect tab.count(css(":is(.tables, .ring) [data-table='{number}'] .reserved"))
    == 1 + Layer.all.size
}

test "there's one card, which is shared, saved and moved in one step" {
  tab = open_crowded()
  other = open_tab("/")
  for number in [11, 5] { reserve(tab, number) }
  for showing in [tab, other, open_tab("/")] {
    expect_card_on(showing, 5)
    expect tables_with(showing, "jade", ".piece") == [1, 5]
  }

  tab.reload()
  tab.click("Undo")
  expect_card_on(tab, 11)
  tab.click("Undo")
  expect_card_on(tab, none)
  expect tables_with(tab, "jade", ".piece") == [1, 13]
}

test "the card follows its piece into a new bar, and comes off with it" {
  tab = open_crowded()
  reserve(tab, 11)
  tab.click("3 tables to a beat")
  expect_card_on(tab, 9)
  expect tab.is_visible("Table 9: strong plate, reserved")
  expect tables_with(tab, "jade", ".piece") == [1, 9]

  tab.click("Dismiss")
  tab.click("2 beats")
  expect tab.is_visible("4 pieces came off. Undo brings them back.")
  expect_card_on(tab, none)
  tab.click("Undo")
  expect laid_tables(tab).size == 8
  expect_card_on(tab, 9)
  tab.click("Havana")
  expect_card_on(tab, none)
}

test "a bare table or a weaker piece can't be reserved, and trying isn't a step" {
  (number, why) = each(
    (2, "it's bare. Lay a piece on it first."),
    (9, "another piece is stronger, and weak accents are always covered first."),
  )
  tab = open_crowded()
  reserve(tab, 11)
  reserve(tab, number)
  expect tab.is_visible("Table {number} can't be reserved, since {why}")
  expect_card_on(tab, 11)
  tab.click("Undo")
  expect_card_on(tab, none)
}

test "a link carries the card, and taking it off changes a friend's tables" {
  tab = open_crowded()
  reserve(tab, 11)
  tab.click("Copy a link")
  link = "/?tune=r11_p3--f1w2s3--t2f1p2--p3w1s3--w2f1.frantic.3"
  expect (tab.copied() else "").ends_with(link)
  friend = open_over_havana(link)
  expect_card_on(friend, 11)

  friend.visit(link.first_bytes(link.size - 1))
  expect friend.is_visible("The rhythm in that link couldn't be read.")
  expect choices(friend)[0] == "Havana"

  friend.visit(link)
  reserve(friend, 2)
  expect friend.address() == link
  reserve(friend, 11)
  expect_card_on(friend, none)
  expect friend.is_visible(all_replaced(16, 7))
  for _ in 0..2 { friend.click("Undo") }
  expect choices(friend)[0] == "Havana"
}

test "the card goes with the whole rhythm, even for the dish that it was put on" {
  tab = open_crowded()
  reserve(tab, 1)
  tab.click(each("Clear all", "Surprise me", "House special", "Waiter's march"))
  expect_card_on(tab, none)
  tab.click("Undo")
  expect_card_on(tab, 1)
}

test "the card goes with its piece, and the page says so if it goes for being weaker" {
  tool = each("Nothing", "Flute", "Plate")
  tab = open_crowded()
  reserve(tab, 11)
  press_with(tab, tool, 9)
  expect_card_on(tab, 11)
  press_with(tab, tool, 11)
  expect_card_on(tab, none)
  told = "The card came off table 11, since another piece is now stronger. Undo brings it back."
  expect tab.is_visible(told) == (tool == "Plate")
  tab.click("Undo")
  expect tab.is_visible("Table 11: strong plate, reserved")
}

test "a soft piece keeps the card until a stronger one is laid" {
  tab = open_and_click(["Clear all", "Table 4: bare"])
  reserve(tab, 4)
  for _ in 0..2 { press_with(tab, "Wine glass", 4) }
  expect tab.is_visible("Table 4: soft wine glass, reserved") and tab.count(css(".toast")) == 0
  press_with(tab, "Wine glass", 1)
  expect_card_on(tab, none)
  expect tab.count(css(".toast"), showing: "The card came off table 4") == 1
}

test "a frozen tab can't reserve a table that has been cut off meanwhile" {
  tab = open_tab("/")
  tab.store(:local, "tune", "r1_2x2_p3--s2w1.brisk.7", is_heard: false)
  reserve(tab, 11)
  expect tab.stored(:local, "tune") == "r1_2x2_p3--s2w1.brisk.7"
  expect_card_on(tab, 1)
}

test "the card is placed, moved and taken off by keyboard" {
  tab = open_tab("/")
  for target in [Text("Reserved card"), table_button(11)] { tab.press_in(target, "enter") }
  expect_card_on(tab, 11)
  for key in ["tab", "tab", "space"] { tab.press(key) }
  expect_card_on(tab, 13)
  tab.press("enter")
  expect_card_on(tab, none)
}

test "on a small phone, the card is placed, moved and taken off by touch" {
  set_time_limit(120s)
  tab = open_phone(320, 640)
  for target in [Text("Reserved card"), table_button(11)] { tab.tap(target) }
  expect_card_on(tab, 11)
  for card in [some(5), none] {
    tab.tap(css("[data-layer=rose] [data-table='5']"))
    expect_card_on(tab, card)
  }
}
