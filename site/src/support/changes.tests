// Random changes to a tune, each made both in a tab and in a plain copy of the tune.
import random
import test_tabs { BrowserTab, css }
import ../rules/bar { Bar, Beats, TablesPerBeat }
import ../rules/layers { Pace }
import ../rules/menu { Dish }
import ../rules/rebarring
import ../rules/score { Tune }
import ../rules/thinning { HitLimit }
import ./controls { limit_slider, press_with, reserve, slide_limit }

// A press counts on round the ring, so it finds a table in any bar.
pub type Change =
  | order(Dish)
  | press(Size)
  | card(Size)
  | beats(Beats)
  | divide(TablesPerBeat)
  | pace(Pace)
  | limit(HitLimit)

pub fn random_dish(edit rng: random.Rng) -> Dish { Dish.all[rng.below(Dish.all.size)] }

pub fn random_beats(edit rng: random.Rng) -> Beats { 2 + rng.below(6) }

pub fn random_tables_per_beat(edit rng: random.Rng) -> TablesPerBeat { 2 + rng.below(3) }

pub fn random_pace(edit rng: random.Rng) -> Pace { Pace.all[rng.below(Pace.all.size)] }

pub fn random_limit(edit rng: random.Rng) -> HitLimit { 3 + rng.below(14) }

pub fn random_change(edit rng: random.Rng) -> Change {
  match rng.below(8) {
    0 => :order(random_dish(edit rng))
    1 => :press(rng.below(28))
    2 => :pace(random_pace(edit rng))
    3 => :beats(random_beats(edit rng))
    4 => :divide(random_tables_per_beat(edit rng))
    5 | 6 => :card(rng.below(4) * 4)
    else => :limit(random_limit(edit rng))
  }
}

pub fn random_tune(edit rng: random.Rng) -> Tune {
  bar = Bar { beats: random_beats(edit rng), tables_per_beat: random_tables_per_beat(edit rng) }
  var rhythm = menu.surprise(bar, u32(rng.below(1000)))
  if rng.below(2) == 0 { rhythm.reserved = 0 }
  Tune { rhythm, pace: random_pace(edit rng), limit: random_limit(edit rng) }
}

// Makes the change both in the tab and in `tune`.
pub fn make(change: Change, tab: BrowserTab, edit tune: Tune) {
  match change {
    :order(dish) => {
      tab.click(dish.label)
      tune.rhythm = dish.rhythm()
    }
    :press(count) => {
      place = count % min(tab.count(css(".tables button")), tune.rhythm.tables.size)
      press_with(tab, "Wine glass", place + 1)
      tune.rhythm.press(place, :wine)
    }
    :card(count) => {
      place = count % min(tab.count(css(".tables button")), tune.rhythm.tables.size)
      reserve(tab, place + 1)
      strengths = tune.rhythm.tables.map(setting => setting?.accent.strength else 0)
      if tune.rhythm.reserved == place {
        tune.rhythm.reserved = none
      } else if strengths[place] > 0 and strengths[place] == strengths.max() {
        tune.rhythm.reserved = place
      }
    }
    :beats(beats) => {
      tab.click("{beats} beats")
      tune.rhythm = rebarring.with_beats(tune.rhythm, beats)
    }
    :divide(count) => {
      tab.click("{count} tables to a beat")
      tune.rhythm = rebarring.with_tables_per_beat(tune.rhythm, count)
    }
    :pace(pace) => {
      tab.click("{pace.seconds} s")
      tune.pace = pace
    }
    :limit(limit) => {
      // A slider can't be moved to where it already is.
      if tab.value(limit_slider()) == "{limit}" { return }
      slide_limit(tab, limit)
      tune.limit = limit
    }
  }
}
