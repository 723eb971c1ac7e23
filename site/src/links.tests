// Copying a link, and what opening a friend's does to your own tune.
import test_tabs { css, open_tab }
import ./support/controls { order_the_march }
import ./support/idle_usher { IdleUsher }
import ./support/readings { choices }
import ./support/tunes { march_link }
import ./views/notices { Usher }

with test_tabs, Usher = IdleUsher {}

test "a link gives a friend the same tune, with the trick hidden" {
  tab = open_tab("/")
  order_the_march(tab)
  tab.click("Reveal the trick")
  tab.click("Copy a link")
  link = tab.copied() else ""
  expect link.starts_with("http") and link.ends_with(march_link)

  friend = open_tab(march_link, browser: "phone")
  expect choices(friend) == ["Waiter's march", "8 s", "4 hits a second"]
  expect not friend.is_checked("Reveal the trick")
}

test "opening a link doesn't cost you your own rhythm" {
  tab = open_tab("/")
  tab.click("Havana")
  tab.visit(march_link)
  tab.visit("/")
  expect choices(tab)[0] == "Havana"
  tab.visit(march_link)
  tab.click("Undo")
  expect choices(tab)[0] == "Havana"
}

test "choosing what a link already has doesn't save it over your own rhythm" {
  tab = open_tab("/")
  tab.click("Havana")
  tab.visit(march_link)
  tab.click(each("Waiter's march", "8 s"))
  tab.visit("/")
  expect choices(tab) == ["Havana", "16 s", "7 hits a second"]
}

test "slowing a friend's tune down doesn't cost you your own" {
  tab = open_tab("/")
  tab.click("Havana")
  tab.visit(march_link)
  tab.click("32 s")
  tab.visit("/")
  expect choices(tab) == ["Havana", "16 s", "7 hits a second"]
}

test "Undo goes back from a friend's tune to your own, with your pace and limit" {
  tab = open_tab("/")
  tab.click("Havana")
  tab.visit(march_link)
  tab.click("Undo")
  expect choices(tab) == ["Havana", "16 s", "7 hits a second"]
  tab.reload()
  expect choices(tab) == ["Havana", "16 s", "7 hits a second"]
}

test "a change to a link's tune outlasts a reload" {
  tab = open_tab(march_link)
  tab.click("32 s")
  tab.reload()
  expect choices(tab) == ["Waiter's march", "32 s", "4 hits a second"]
}

test "changing a friend's tables saves their tune, and says so if that replaces yours" {
  tab = open_tab("/")
  has_own = each(true, false)
  if has_own { tab.click("Havana") }
  tab.visit(march_link)
  tab.click("The toast")
  expect (tab.count(css(".toast"), showing: "replaces your saved rhythm") == 1) == has_own
  expect tab.address() == "/"
  tab.reload()
  expect choices(tab) == ["The toast", "8 s", "4 hits a second"]
}

test "Redo brings a friend's rhythm back" {
  tab = open_tab(march_link)
  for step in ["Undo", "Redo"] { tab.click(step) }
  expect choices(tab)[0] == "Waiter's march"
}

test "a link to your own tune is your own" {
  tab = open_tab("/")
  order_the_march(tab)
  tab.visit(march_link)
  tab.click("32 s")
  tab.visit("/")
  expect choices(tab) == ["Waiter's march", "32 s", "4 hits a second"]
}
