// Random changes to a tune, each made both in a tab and in a plain copy of the tune.
import random
import test_tabs { BrowserTab, css }
import ../rules/bar { Bar, Beats, TablesPerBeat }
import ../rules/layers { Pace }
import ../rules/menu { Dish }
import ../rules/rebarring
import ../rules/score { Tune }
import ../rules/thinning { HitLimit }
import ./controls { limit_slider, reserve, slide_limit }

// A press counts on round the ring, so it finds a table in any bar.
pub type Change =
  | order(Dish)
  | press(Size)
  | card(Size)
  | beats(Beats)
  | divide(TablesPerBeat)
  | pace(Pace)
  | limit(HitLimit)

pub fn random_change(edit rng: random.Rng) -> Change {
  match rng.below(8) {
    0 => :order(Dish.all[rng.below(Dish.all.size)])
    1 => :press(rng.below(28))
    2 => :pace(Pace.all[rng.below(Pace.all.size)])
    3 => :beats(2 + rng.below(6))
    4 => :divide(2 + rng.below(3))
    5 | 6 => :card(rng.below(4) * 4)
    else => :limit(3 + rng.below(14))
  }
}

pub fn random_tune(edit rng: random.Rng) -> Tune {
  bar = Bar { beats: 2 + rng.below(6), tables_per_beat: 2 + rng.below(3) }
  var rhythm = menu.surprise(bar, u32(rng.below(1000)))
  if rng.below(2) == 0 { rhythm.reserved = 0 }
  Tune { rhythm, pace: Pace.all[rng.below(Pace.all.size)], limit: 3 + rng.below(14) }
}

// Makes the change both in the tab and in `tune`.
pub fn make(change: Change, tab: BrowserTab, edit tune: Tune) {
  match change {
    :order(dish) => {
      tab.click(dish.label)
      tune.rhythm = dish.rhythm()
    }
    :press(count) => {
      place = count % min(tab.count(css(".tables button")), tune.rhythm.tables.size)
      tab.click(css(".tables [data-table='{place + 1}']"))
      tune.rhythm.press(place, :wine)
    }
    :card(count) => {
      place = count % min(tab.count(css(".tables button")), tune.rhythm.tables.size)
      reserve(tab, place + 1)
      tab.click("Wine glass")
      strengths = tune.rhythm.tables.map(setting => setting?.accent.strength else 0)
      if tune.rhythm.reserved == place {
        tune.rhythm.reserved = none
      } else if strengths[place] > 0 and strengths[place] == strengths.max() {
        tune.rhythm.reserved = place
      }
    }
    :beats(beats) => {
      tab.click("{beats} beats")
      tune.rhythm = rebarring.with_beats(tune.rhythm, beats)
    }
    :divide(count) => {
      tab.click("{count} tables to a beat")
      tune.rhythm = rebarring.with_tables_per_beat(tune.rhythm, count)
    }
    :pace(pace) => {
      tab.click("{pace.seconds} s")
      tune.pace = pace
    }
    :limit(limit) => {
      // A slider can't be moved to where it already is.
      if tab.value(limit_slider()) == "{limit}" { return }
      slide_limit(tab, limit)
      tune.limit = limit
    }
  }
}
