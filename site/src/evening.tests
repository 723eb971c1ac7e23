// Random runs of pauses, changes and reveals, against a plain record of what should be playing.
import random
import test_tabs { BrowserTab, css, open_tab, wait }
import ./rules/bar { Beats, TablesPerBeat }
import ./rules/layers { Layer, Pace }
import ./rules/menu { Dish }
import ./rules/notes { Mix }
import ./rules/playback { Cue, Playback }
import ./rules/rebarring
import ./rules/score { Tune }
import ./rules/thinning { HitLimit }
import ./state/speaker { Speaker }
import ./support/controls { reserve, slide_limit }
import ./support/fake_speaker { Ear, FakeSpeaker, expect_same, first_note }
import ./support/idle_usher { IdleUsher }
import ./support/tunes { house }
import ./views/notices { Usher }

with test_tabs, Speaker, Ear = FakeSpeaker(), Usher = IdleUsher {}

type Step =
  | toggle
  | order(Dish)
  | card
  | beats(Beats)
  | divide(TablesPerBeat)
  | pace(Pace)
  | limit(HitLimit)
  | solo(Layer)
  | all_five

fn random_step(edit rng: random.Rng) -> Step {
  match rng.below(10) {
    0 => :order(Dish.all[rng.below(Dish.all.size)])
    1 => :pace(Pace.all[rng.below(Pace.all.size)])
    2 => :limit(3 + rng.below(14))
    3 => :solo(Layer.all[rng.below(Layer.all.size)])
    4 => :all_five
    5 => :beats(2 + rng.below(6))
    6 => :divide(2 + rng.below(3))
    7 => :card
    else => :toggle
  }
}

// No run of these ends exactly at a hit, where either the old tune or the new might play it.
const one_wait = 257ms

data Model { tune: Tune, mix: Mix, is_playing: Bool = false }

fn take_step(tab: BrowserTab, edit model: Model, step: Step) {
  match step {
    :toggle => {
      tab.click(if model.is_playing { "Pause" } else { "Start the room" })
      model.is_playing = not model.is_playing
    }
    :order(dish) => {
      tab.click(dish.label)
      model.tune.rhythm = dish.rhythm()
    }
    :card => {
      // Every dish begins with a strong piece, and the last of those gains most from the card.
      place = model.tune.rhythm.tables.find_last_where(setting => setting?.accent == :strong)
        else panic("no piece is strong")
      reserve(tab, place + 1)
      model.tune.rhythm.reserved = if model.tune.rhythm.reserved == place { none } else { place }
    }
    :beats(beats) => {
      tab.click("{beats} beats")
      model.tune.rhythm = rebarring.with_beats(model.tune.rhythm, beats)
    }
    :divide(count) => {
      tab.click("{count} tables to a beat")
      model.tune.rhythm = rebarring.with_tables_per_beat(model.tune.rhythm, count)
    }
    :pace(pace) => {
      tab.click("{pace.seconds} s")
      model.tune.pace = pace
    }
    :limit(limit) => {
      slide_limit(tab, limit)
      model.tune.limit = limit
    }
    :solo(layer) => {
      tab.click(css("button[data-layer={layer.name}]"))
      model = Model { ..model, mix: :alone(layer), is_playing: true }
    }
    :all_five => {
      tab.click("Hear all five")
      model = Model { ..model, mix: :together, is_playing: true }
    }
  }
}

test "whatever a diner does, the music carries on from where it had got to" {
  set_time_limit(120s)
  tab = open_tab("/")
  tab.set_frame_rate(1)
  tab.click("Reveal the trick")

  var model = Model { tune: house, mix: :alone(:violet) }
  var time = first_note, progress = 0.0, expected = List<Cue>()
  var rng = random.new(each(0..8))
  for _ in 0..40 {
    take_step(tab, edit model, random_step(edit rng))

    // With no wait, the next step comes at the same instant.
    waits = rng.below(8)
    for _ in 0..waits { wait(one_wait) }
    seconds = F64(waits * one_wait.ms()) / 1000.0
    if model.is_playing {
      var playing = Playback(model.tune, time, progress, mix: model.mix)
      expected.extend(playing.take_cues(time, time + seconds))
      progress += seconds / F64(model.tune.pace.seconds)
    }

    time += seconds
  }

  // Anything that's left in the speaker's queue would be heard in this silence.
  if model.is_playing { tab.click("Pause") }
  wait(2s)
  expect_same(Ear.heard(), expected)
}
