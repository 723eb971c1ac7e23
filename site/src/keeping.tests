import test_tabs { BrowserTab, css, open_blank_tab, open_tab, wait }
import ./support/controls { slide_limit }
import ./support/idle_usher { IdleUsher }
import ./support/readings { choices }
import ./support/tunes { march, march_link }
import ./views/notices { Usher }

with test_tabs, Usher = IdleUsher {}

fn order_the_march(tab: BrowserTab) {
  tab.click("Waiter's march")
  tab.click("8 s")
  slide_limit(tab, 4)
}

test "a tune outlasts a reload" {
  tab = open_tab("/")
  order_the_march(tab)
  tab.reload()
  expect choices(tab) == ["Waiter's march", "8 s", "4 hits a second"]
  tab.click("Havana")
  tab.click("Undo")
  tab.reload()
  expect choices(tab)[0] == "Waiter's march"
  for step in ["Havana", "Undo", "Redo"] { tab.click(step) }
  tab.reload()
  expect choices(tab)[0] == "Havana"
}

test "a tab that was left open doesn't erase what was made in another" {
  (one, other) = (open_tab("/"), open_tab("/"))
  one.click("Havana")
  order_the_march(other)
  other.close()
  one.click("32 s")
  expect choices(open_tab("/")) == ["Waiter's march", "32 s", "4 hits a second"]
}

test "Undo takes back another tab's change before this tab's own" {
  (one, other) = (open_tab("/"), open_tab("/"))
  one.click("Havana")
  other.click("The toast")
  one.click("Undo")
  expect choices(other)[0] == "Havana"
  one.click("Redo")
  expect choices(other)[0] == "The toast"
}

test "Undo and Redo don't lose a save that the tab never heard of" {
  tab = open_tab("/")
  for step in ["Havana", "The toast", "Undo"] { tab.click(step) }
  tab.store(:local, "tune", march, is_heard: false)
  if each(true, false) { tab.click("Undo") }
  tab.click("Redo")
  expect tab.stored(:local, "tune") == march
}

test "Undo leaves the pace and the limit alone" {
  tab = open_tab("/")
  order_the_march(tab)
  tab.click("Undo")
  expect choices(tab) == ["House special", "8 s", "4 hits a second"]
}

test "a link gives a friend the same tune, with the trick hidden" {
  tab = open_tab("/")
  order_the_march(tab)
  tab.click("Reveal the trick")
  tab.click("Copy a link")
  link = tab.copied() else ""
  expect link.starts_with("http") and link.ends_with(march_link)

  friend = open_tab(march_link, browser: "phone")
  expect choices(friend) == ["Waiter's march", "8 s", "4 hits a second"]
  expect not friend.is_checked("Reveal the trick")
}

test "opening a link doesn't cost you your own rhythm" {
  tab = open_tab("/")
  tab.click("Havana")
  tab.visit(march_link)
  tab.visit("/")
  expect choices(tab)[0] == "Havana"
  tab.visit(march_link)
  tab.click("Undo")
  expect choices(tab)[0] == "Havana"
}

test "choosing what a link already has doesn't save it over your own rhythm" {
  tab = open_tab("/")
  tab.click("Havana")
  tab.visit(march_link)
  tab.click(each("Waiter's march", "8 s"))
  tab.visit("/")
  expect choices(tab) == ["Havana", "16 s", "7 hits a second"]
}

test "slowing a friend's tune down doesn't cost you your own" {
  tab = open_tab("/")
  tab.click("Havana")
  tab.visit(march_link)
  tab.click("32 s")
  tab.visit("/")
  expect choices(tab) == ["Havana", "16 s", "7 hits a second"]
}

test "Undo goes back from a friend's tune to your own, with your pace and limit" {
  tab = open_tab("/")
  tab.click("Havana")
  tab.visit(march_link)
  tab.click("Undo")
  expect choices(tab) == ["Havana", "16 s", "7 hits a second"]
  tab.reload()
  expect choices(tab) == ["Havana", "16 s", "7 hits a second"]
}

test "a change to a link's tune outlasts a reload" {
  tab = open_tab(march_link)
  tab.click("32 s")
  tab.reload()
  expect choices(tab) == ["Waiter's march", "32 s", "4 hits a second"]
}

test "changing a friend's tables saves their tune, and says so if that replaces yours" {
  tab = open_tab("/")
  has_own = each(true, false)
  if has_own { tab.click("Havana") }
  tab.visit(march_link)
  tab.click("The toast")
  expect (tab.count(css(".toast"), showing: "replaces your saved rhythm") == 1) == has_own
  expect tab.address() == "/"
  tab.reload()
  expect choices(tab) == ["The toast", "8 s", "4 hits a second"]
}

test "Redo brings a friend's rhythm back" {
  tab = open_tab(march_link)
  for step in ["Undo", "Redo"] { tab.click(step) }
  expect choices(tab)[0] == "Waiter's march"
}

test "a link to your own tune is your own" {
  tab = open_tab("/")
  order_the_march(tab)
  tab.visit(march_link)
  tab.click("32 s")
  tab.visit("/")
  expect choices(tab) == ["Waiter's march", "32 s", "4 hits a second"]
}

test "a damaged link or save gives the house special" {
  tab = open_blank_tab()
  tab.store(:local, "tune", "soup")
  tab.visit("/?tune=p3--f1")
  expect tab.is_visible("The rhythm in that link couldn't be read.")
  expect choices(tab) == ["House special", "16 s", "7 hits a second"]
}

test "with no room to save, the page warns once and goes on" {
  tab = open_tab("/")
  tab.set_storage_full(true)
  order_the_march(tab)
  expect choices(tab) == ["Waiter's march", "8 s", "4 hits a second"]
  expect tab.count(css(".toast"), showing: "won't save") == 1
}

test "the downloaded loop is one doubling long" {
  tab = open_tab("/")
  order_the_march(tab)
  tab.click("Download a loop")
  wait(100ms)
  files = tab.downloads()
  expect files.map(file => file.name) == ["ever-faster.wav"]
  expect files[0].body.size == 44 + 8 * 44_100 * 2
  tab.click("Clear all")
  expect tab.is_disabled("Download a loop")
}
