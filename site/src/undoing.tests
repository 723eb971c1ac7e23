// Undo's and Redo's steps, across reloads, tabs and links.
import test_tabs { BrowserTab, css, open_blank_tab, open_tab }
import ./state/speaker { Speaker }
import ./support/controls { order_the_march }
import ./support/fake_speaker { Ear, FakeSpeaker }
import ./support/idle_usher { IdleUsher }
import ./support/opening { open_and_click }
import ./support/readings { all_replaced, choices, laid_tables }
import ./support/tunes { march, march_link }
import ./views/notices { Usher }

with test_tabs, Speaker, Ear = FakeSpeaker(), Usher = IdleUsher {}

// Presses Undo or Redo until it's disabled, and lists the ready-made rhythms that it gives.
fn walk(tab: BrowserTab, button: Str) -> List<Text> {
  var dishes = List<Text>()
  while tab.is_enabled(button) {
    tab.click(button)
    dishes.push(choices(tab)[0])
  }

  dishes
}

test "a rhythm that was replaced can be brought back after the tab is closed" {
  open_and_click(["Clear all", "Table 1: bare", "Table 4: bare", "Havana"]).close()
  tab = open_tab("/")
  expect choices(tab)[0] == "Havana" and tab.is_enabled("Undo")
  tab.click("Undo")
  expect laid_tables(tab) == ["Table 1: strong wine glass", "Table 4: strong wine glass"]
  tab.reload()
  expect walk(tab, "Redo") == ["Havana"]
  for _ in 0..4 { tab.click("Undo") }
  expect choices(tab)[0] == "House special" and tab.is_disabled("Undo")
}

test "a tab that was left open doesn't erase newer steps" {
  other = open_tab("/")
  open_and_click(["Havana", "The toast"]).close()
  other.click("32 s")
  other.close()
  tab = open_tab("/")
  expect choices(tab) == ["The toast", "32 s", "7 hits a second"]
  expect walk(tab, "Undo") == ["Havana", "House special"]
  expect choices(tab)[1] == "32 s"
}

test "listening to a friend's link leaves the steps alone" {
  tab = open_and_click(["Havana", "The toast", "Undo"])
  tab.visit(march_link)
  tab.click("32 s")
  expect tab.is_disabled("Redo")
  tab.press("ctrl+shift+z")
  tab.visit("/")
  expect choices(tab) == ["Havana", "16 s", "7 hits a second"]
  expect walk(tab, "Redo") == ["The toast"]
}

test "a rhythm that a friend's replaced can be brought back after a reload" {
  tab = open_and_click(["Havana"])
  tab.visit(march_link)
  tab.click("Dinner rush")
  expect tab.is_visible(all_replaced(16, 7))
  tab.reload()
  expect walk(tab, "Undo") == ["Waiter's march", "Havana", "House special"]
}

test "damaged steps don't cost the tune" {
  tab = open_and_click(["Havana", "The toast"])
  tab.store(:local, "steps", each("", "soup", "0", "0.p3--"))
  tab.reload()
  expect choices(tab)[0] == "The toast"
  tab.click("Dinner rush")
  expect walk(tab, "Undo") == ["The toast"]
}

test "a tune that was saved without steps opens as it was" {
  tab = open_blank_tab()
  tab.store(:local, "tune", march)
  tab.visit("/")
  expect choices(tab) == ["Waiter's march", "8 s", "4 hits a second"]
  expect tab.is_disabled("Undo") and tab.is_disabled("Redo") and tab.count(css(".toast")) == 0
}

test "a damaged tune can be brought back from the steps" {
  tab = open_and_click(["Havana", "The toast"])
  tab.store(:local, "tune", "soup")
  tab.reload()
  expect walk(tab, "Undo") == ["The toast", "Havana", "House special"]
}

test "a tune that's saved without its steps is one more change after them" {
  tab = open_and_click(["Havana"])
  tab.store(:local, "tune", march, is_heard: each(true, false))
  if each(true, false) { tab.reload() }
  expect walk(tab, "Undo") == ["Havana", "House special"]
  expect walk(tab, "Redo") == ["Havana", "Waiter's march"]
}

test "a frozen tab doesn't erase newer steps, even if they end at the tune that it knew" {
  tab = open_and_click(["Havana"])
  elsewhere = open_tab("/", browser: "phone")
  for dish in ["Havana", "The toast", "Havana"] { elsewhere.click(dish) }
  for key in elsewhere.stored_keys(:local) {
    tab.store(:local, key, elsewhere.stored(:local, key), is_heard: false)
  }

  tab.click("32 s")
  tab.reload()
  expect walk(tab, "Undo") == ["The toast", "Havana", "House special"]
}

test "going back from a friend's tune keeps your own steps for Redo, after theirs" {
  tab = open_and_click(["Havana", "The toast", "Undo"])
  for _ in 0..2 {
    tab.visit(march_link)
    tab.click("Undo")
  }

  tab.reload()
  expect walk(tab, "Redo") == ["Waiter's march", "The toast"]
}

test "while the browser saves nothing, Undo still works, and what it had saved is kept" {
  tab = open_and_click(["Havana"])
  tab.set_storage_full(true)
  for dish in ["The toast", "Dinner rush"] { tab.click(dish) }
  expect walk(tab, "Undo") == ["The toast", "Havana", "House special"]
  tab.reload()
  expect choices(tab)[0] == "Havana" and walk(tab, "Undo") == ["House special"]
}

test "Undo takes back another tab's change before this tab's own" {
  (one, other) = (open_tab("/"), open_tab("/"))
  one.click("Havana")
  other.click("The toast")
  one.click("Undo")
  expect choices(other)[0] == "Havana"
  one.click("Redo")
  expect choices(other)[0] == "The toast"
}

test "Undo and Redo don't lose a save that the tab never heard of" {
  tab = open_tab("/")
  for step in ["Havana", "The toast", "Undo"] { tab.click(step) }
  tab.store(:local, "tune", march, is_heard: false)
  if each(true, false) { tab.click("Undo") }
  tab.click("Redo")
  expect tab.stored(:local, "tune") == march
}

test "Undo leaves the pace and the limit alone" {
  tab = open_tab("/")
  order_the_march(tab)
  tab.click("Undo")
  expect choices(tab) == ["House special", "8 s", "4 hits a second"]
}
