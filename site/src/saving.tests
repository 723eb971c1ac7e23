// Saving your tune in the browser.
import test_tabs { css, open_blank_tab, open_tab }
import ./support/controls { order_the_march }
import ./support/idle_usher { IdleUsher }
import ./support/readings { choices }
import ./views/notices { Usher }

with test_tabs, Usher = IdleUsher {}

test "a tune outlasts a reload" {
  tab = open_tab("/")
  order_the_march(tab)
  tab.reload()
  expect choices(tab) == ["Waiter's march", "8 s", "4 hits a second"]
  tab.click("Havana")
  tab.click("Undo")
  tab.reload()
  expect choices(tab)[0] == "Waiter's march"
  for step in ["Havana", "Undo", "Redo"] { tab.click(step) }
  tab.reload()
  expect choices(tab)[0] == "Havana"
}

test "a tab that was left open doesn't erase what was made in another" {
  (one, other) = (open_tab("/"), open_tab("/"))
  one.click("Havana")
  order_the_march(other)
  other.close()
  one.click("32 s")
  expect choices(open_tab("/")) == ["Waiter's march", "32 s", "4 hits a second"]
}

test "a damaged link or save gives the house special" {
  tab = open_blank_tab()
  tab.store(:local, "tune", "soup")
  tab.visit("/?tune=p3--f1")
  expect tab.is_visible("The rhythm in that link couldn't be read.")
  expect choices(tab) == ["House special", "16 s", "7 hits a second"]
}

test "with no room to save, the page warns once and goes on" {
  tab = open_tab("/")
  tab.set_storage_full(true)
  order_the_march(tab)
  expect choices(tab) == ["Waiter's march", "8 s", "4 hits a second"]
  expect tab.count(css(".toast"), showing: "won't save") == 1
}
