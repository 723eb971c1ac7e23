// What the page says when a friend's link replaces your saved tune.
import random
import test_tabs { BrowserTab, open_tab, wait }
import ./rules/rhythm { Rhythm }
import ./rules/score { Tune }
import ./rules/ticket
import ./state/speaker { Speaker }
import ./support/changes { make, random_change, random_tune }
import ./support/controls { reserve, slide_limit, table_button }
import ./support/fake_speaker { Ear, FakeSpeaker }
import ./support/idle_usher { IdleUsher }
import ./support/opening { open_and_click }
import ./support/readings { all_replaced, choices, notices_shown, saved }
import ./support/tunes { march }
import ./views/notices { Usher }

with test_tabs, Speaker, Ear = FakeSpeaker(), Usher = IdleUsher {}

const house_tables = "p3--f1w2s3--t2f1p2--p3w1s3--w2f1"

const both_settings =
  "This replaces your doubling time of 32 s and your limit of 16. " + "Undo won't bring them back."

fn open_over_my_settings(tune: Str) -> BrowserTab {
  tab = open_and_click(["32 s"])
  slide_limit(tab, 16)
  tab.visit("/?tune={tune}")
  tab
}

test "taking a link's card off names the two settings that it replaces, and not your rhythm" {
  tab = open_over_my_settings("r11_{house_tables}.frantic.3")
  reserve(tab, 11)
  expect notices_shown(tab) == [both_settings]
  tab.reload()
  expect choices(tab) == ["House special", "8 s", "3 hits a second"]
}

test "a link to your own rhythm names the two settings, and Undo leaves them alone" {
  tab = open_over_my_settings("{house_tables}.frantic.3")
  tab.click(table_button(2))
  expect notices_shown(tab) == [both_settings]
  tab.click("Undo")
  expect choices(tab) == ["House special", "8 s", "3 hits a second"]
}

test "one notice names your rhythm and your limit, and only promises the rhythm back" {
  (limit, told) = each(
    (
      3,
      "This replaces your saved rhythm and your limit of 16. Undo twice to get just the rhythm back.",
    ),
    (16, "This replaces your saved rhythm. Undo twice to go back to yours."),
  )
  tab = open_over_my_settings("3x2_p3--w2--w2f1.leisurely.{limit}")
  tab.click(table_button(2))
  expect notices_shown(tab) == [told]
  for _ in 0..2 { tab.click("Undo") }
  expect choices(tab) == ["House special", "32 s", "{limit} hits a second"]
}

test "with nothing saved, a link replaces nothing" {
  tab = open_tab("/?tune=3x2_p3--w2--w2f1.leisurely.3")
  tab.click(table_button(2))
  expect notices_shown(tab) == []
}

// Holds the notice to what became of the saved tune, and tries any promise that it makes.
fn expect_told_truly(tab: BrowserTab, mine: Tune, linked: Rhythm) -> Text {
  now = saved(tab) else panic("the saved tune can't be read")
  about_it = notices_shown(tab).filter(notice => notice.contains("replaces"))
  expect about_it.size <= 1
  told = about_it.join("")
  expect told.contains("doubling time") == (now.pace != mine.pace)
  expect told.contains("doubling time of {mine.pace.seconds} s") == (now.pace != mine.pace)
  expect told.contains("limit") == (now.limit != mine.limit)
  expect told.contains("limit of {mine.limit}.") == (now.limit != mine.limit)

  // If the link had your rhythm, it's you who changed it.
  expect told.contains("rhythm") == (now.rhythm != mine.rhythm and linked != mine.rhythm)
  if told.contains("Undo twice") {
    for _ in 0..2 { tab.click("Undo") }
    promised = if told.contains("just the rhythm") {
      Tune { ..now, rhythm: mine.rhythm }
    } else {
      mine
    }

    expect saved(tab) == promised
  }

  told
}

test "whatever a link replaces is named, nothing else is, and Undo does as the notice says" {
  set_time_limit(120s)
  var rng = random.new(each(0..4))
  tab = open_tab("/")
  for _ in 0..12 {
    var theirs = random_tune(edit rng)
    linked = copy theirs.rhythm
    tab.visit("/?tune={ticket.write(theirs)}")

    // Yours is saved in another tab meanwhile, and may match theirs in any part.
    var mine = random_tune(edit rng)
    if rng.below(2) == 0 { mine.pace = theirs.pace }
    if rng.below(2) == 0 { mine.limit = theirs.limit }
    if rng.below(3) == 0 { mine.rhythm = linked }
    tab.store(:local, "tune", ticket.write(mine), is_heard: rng.below(2) == 0)
    while theirs.rhythm == linked {
      expect saved(tab) == mine
        and not notices_shown(tab).any(notice => notice.contains("replaces"))
      make(random_change(edit rng), tab, edit theirs)
    }

    expect saved(tab) == theirs
    told = expect_told_truly(tab, mine, linked)
    expect told.contains("Undo twice") == told.contains("rhythm")
  }
}

test "while the browser won't save, nothing is said to be replaced, and once it does, it's said" {
  tab = open_over_my_settings(march)
  mine = saved(tab) else panic("the saved tune can't be read")
  linked = ticket.parse(march)?.rhythm else panic("the link can't be read")
  tab.set_storage_full(true)
  tab.click("Havana")
  expect expect_told_truly(tab, mine, linked) == ""
  tab.set_storage_full(false)
  tab.click(each("The toast", "House special", "16 s", "Undo"))
  expect expect_told_truly(tab, mine, linked) != ""
}

test "a notice of all three parts outlasts the ordinary ones, so that it can be acted on" {
  tab = open_over_my_settings(march)
  tab.click("Dinner rush")
  for beats in [3, 2] { tab.click("{beats} beats") }
  for count in [3, 2] { tab.click("{count} tables to a beat") }
  wait(10s)
  expect notices_shown(tab) == [all_replaced(32, 16)]
}

fn expect_notice_lasts(tab: BrowserTab, told: Str, time: Duration) {
  expect notices_shown(tab) == [told]
  wait(time - 1s)
  expect notices_shown(tab) == [told]
  wait(2s)
  expect notices_shown(tab) == []
}

test "a notice that names just one setting stays for 15 seconds" {
  (settings, lost) = each(("leisurely.3", "limit of 16"), ("frantic.16", "doubling time of 32 s"))
  tab = open_over_my_settings("{house_tables}.{settings}")
  tab.click(table_button(2))
  expect_notice_lasts(tab, "This replaces your {lost}. Undo won't bring it back.", 15s)
}

test "a notice of your rhythm stays for 5 seconds, or 15 if it names your doubling time too" {
  (pace, told, time) = each(
    (
      "frantic",
      "This replaces your saved rhythm and your doubling time of 32 s. Undo twice to get just the rhythm back.",
      15s,
    ),
    ("leisurely", "This replaces your saved rhythm. Undo twice to go back to yours.", 5s),
  )
  tab = open_over_my_settings("3x2_p3--w2--w2f1.{pace}.16")
  tab.click(table_button(2))
  expect_notice_lasts(tab, told, time)
}

test "a notice that waited for a save promises nothing, since your rhythm is farther back" {
  tab = open_and_click(["Havana"])
  tab.visit("/?tune=3x2_p3--w2--w2f1.brisk.7")
  tab.set_storage_full(true)
  tab.click("The toast")
  warning = "This browser won't save your rhythm. Copy a link to keep it."
  expect notices_shown(tab) == [warning]

  tab.set_storage_full(false)
  tab.click("Dinner rush")
  expect notices_shown(tab) == ["This replaces your saved rhythm.", warning]
  for earlier in ["The toast", "Last waltz", "Havana"] {
    tab.click("Undo")
    expect choices(tab)[0] == earlier
  }
}

test "a link that's still waiting to be saved replaces nothing, once another tab has saved" {
  tab = open_over_my_settings("3x2_p3--w2--w2f1.frantic.3")
  tab.set_storage_full(true)
  tab.click("Havana")
  tab.set_storage_full(false)
  tab.store(:local, "tune", march, is_heard: each(true, false))
  tab.click("The toast")
  expect choices(tab) == ["The toast", "8 s", "4 hits a second"]
  expect notices_shown(tab) == ["This browser won't save your rhythm. Copy a link to keep it."]
}

test "Undo and then Redo lay a friend's rhythm with your own settings, and no notice" {
  tab = open_over_my_settings("3x2_p3--w2--w2f1.frantic.3")
  for step in ["Undo", "Redo"] { tab.click(step) }
  expect choices(tab) == ["Last waltz", "32 s", "16 hits a second"]
  expect tab.stored(:local, "tune") == "3x2_p3--w2--w2f1.leisurely.16"
  expect notices_shown(tab) == []
  tab.click("Undo")
  expect choices(tab) == ["House special", "32 s", "16 hits a second"]
}

test "what a link has replaced is said after a card comes off, and before pieces do" {
  replaced = "This replaces your saved rhythm. Undo twice to go back to yours."
  outranked = "The card came off table 1, since another piece is now stronger. Undo brings it back."
  (label, newer, older) = each(
    ("Table 2: bare", replaced, outranked),
    ("2 beats", "1 piece came off. Undo brings it back.", replaced),
  )
  tab = open_over_my_settings("r1_3x2_w1------w1--.leisurely.16")
  tab.click(label)
  expect notices_shown(tab) == [newer, older]
}
