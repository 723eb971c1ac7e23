// Random changes in several tabs of one browser, against a plain record of what should be saved.
import random
import test_tabs { BrowserTab, open_tab }
import ./rules/rhythm { Rhythm }
import ./rules/score { Tune }
import ./rules/ticket
import ./state/speaker { Speaker }
import ./support/changes { make, random_change, random_limit, random_tune }
import ./support/fake_speaker { Ear, FakeSpeaker }
import ./support/idle_usher { IdleUsher }
import ./support/readings { saved }
import ./support/tunes { house }
import ./views/notices { Usher }

with test_tabs, Speaker, Ear = FakeSpeaker(), Usher = IdleUsher {}

fn shown(tab: BrowserTab) -> Tune? {
  tab.click("Copy a link")
  link = try tab.copied()
  ticket.parse(try link.cut('=').1)
}

test "in whichever tab it's made, a change alters only its own part of the saved tune" {
  set_time_limit(120s)
  tabs = [open_tab("/"), open_tab("/"), open_tab("/")]
  var mine = house, rng = random.new(each(0..6))
  for _ in 0..25 {
    tab = tabs[rng.below(tabs.size)]

    // A tab that's frozen doesn't hear of what's saved meanwhile.
    if rng.below(4) == 0 {
      mine = random_tune(edit rng)
      tab.store(:local, "tune", ticket.write(mine), is_heard: false)
    }

    before = copy mine
    make(random_change(edit rng), tab, edit mine)
    expect saved(tab) == mine
    if mine != before { expect tabs.all(other => shown(other) == mine) }

    if mine.rhythm != before.rhythm {
      tab.click("Undo")
      expect saved(tab) == Tune { ..mine, rhythm: before.rhythm }
      tab.click("Redo")
      expect saved(tab) == mine
    }
  }
}

test "a friend's tune and your own leave each other alone, until you change its tables" {
  set_time_limit(120s)
  var rng = random.new(each(0..6))
  var mine = random_tune(edit rng), theirs = random_tune(edit rng)
  home = open_tab("/")
  home.store(:local, "tune", ticket.write(mine))
  guest = open_tab("/?tune={ticket.write(theirs)}")
  for _ in 0..12 {
    change = random_change(edit rng)
    if change is :order(_) | :press(_) | :card(_) | :beats(_) | :divide(_) or rng.below(4) == 0 {
      make(change, home, edit mine)
    } else {
      make(change, guest, edit theirs)
    }

    if rng.below(4) == 0 { guest.reload() }
    expect saved(home) == mine
    expect shown(home) == mine and shown(guest) == theirs
  }

  make(:press(rng.below(28)), guest, edit theirs)
  expect saved(home) == theirs and shown(home) == theirs
  guest.click("Undo")
  guest.click("Undo")
  expect saved(home)?.rhythm == mine.rhythm
}

// In each list, the nearest step is the last.
data Record { tune: Tune = house, undos: List<Rhythm> = [], redos: List<Rhythm> = [] }

fn Record.change_to(edit self, next: Tune) {
  if next.rhythm != @tune.rhythm {
    @undos.push(@tune.rhythm)
    @redos.clear()
  }

  @tune = next
}

fn Record.undo_in(edit self, tab: BrowserTab) {
  expect tab.is_disabled("Undo") == @undos.is_empty()
  earlier = @undos.pop() else return
  tab.click("Undo")
  @redos.push(replace(edit @tune.rhythm, earlier))
  expect saved(tab) == @tune
}

fn Record.redo_in(edit self, tab: BrowserTab) {
  expect tab.is_disabled("Redo") == @redos.is_empty()
  later = @redos.pop() else return
  tab.click("Redo")
  @undos.push(replace(edit @tune.rhythm, later))
  expect saved(tab) == @tune
}

// Opens a friend's link, and then changes its tables, presses Undo, or only listens.
fn Record.visit_friend(edit self, tab: BrowserTab, edit rng: random.Rng) {
  var theirs = random_tune(edit rng)
  tab.visit("/?tune={ticket.write(theirs)}")
  make(:limit(random_limit(edit rng)), tab, edit theirs)
  match rng.below(3) {
    0 => {
      @change_to(theirs)
      make(:press(rng.below(28)), tab, edit theirs)
      @change_to(theirs)
    }
    1 => {
      tab.click("Undo")
      @redos.push(theirs.rhythm)
    }
    else => tab.visit("/")
  }
}

test "whatever tabs are opened, reloaded or closed, they share one Undo and one Redo" {
  set_time_limit(120s)
  var tabs = [open_tab("/"), open_tab("/")]
  var record = Record {}, rng = random.new(each(0..6))
  for _ in 0..40 {
    which = rng.below(tabs.size)
    tab = copy tabs[which]
    match rng.below(10) {
      0 => tab.reload()
      1 => {
        tab.close()
        tabs[which] = open_tab("/")
      }
      2 => record.visit_friend(tab, edit rng)
      3 | 4 => record.undo_in(tab)
      5 => record.redo_in(tab)
      else => {
        var changed = copy record.tune
        make(random_change(edit rng), tab, edit changed)
        record.change_to(changed)
      }
    }
  }

  expect tabs.all(tab => shown(tab) == record.tune)
  for _ in 0..=record.redos.size { record.redo_in(tabs[0]) }
  for _ in 0..=record.undos.size { record.undo_in(tabs[1]) }
}
