// Random runs of pauses, changes and reveals, against a plain record of what should be playing.
import random
import test_tabs { BrowserTab, css, open_tab, wait }
import ./rules/layers { Layer }
import ./rules/notes { Mix }
import ./rules/playback { Cue, Playback }
import ./rules/rhythm { Rhythm }
import ./rules/score { Tune }
import ./state/speaker { Speaker }
import ./support/changes {
  Change, make, random_beats, random_dish, random_limit, random_pace, random_tables_per_beat,
}
import ./support/fake_speaker { Ear, FakeSpeaker, expect_same, first_note }
import ./support/idle_usher { IdleUsher }
import ./support/tunes { house }
import ./views/notices { Usher }

with test_tabs, Speaker, Ear = FakeSpeaker(), Usher = IdleUsher {}

type Step = change(Change) | toggle | solo(Layer) | all_five

// There are no presses among these, since a press in a quiet room sounds a note of its own.
fn random_step(edit rng: random.Rng, rhythm: Rhythm) -> Step {
  match rng.below(10) {
    0 => :change(:order(random_dish(edit rng)))
    1 => :change(:pace(random_pace(edit rng)))
    2 => :change(:limit(random_limit(edit rng)))
    3 => :solo(Layer.all[rng.below(Layer.all.size)])
    4 => :all_five
    5 => :change(:beats(random_beats(edit rng)))
    6 => :change(:divide(random_tables_per_beat(edit rng)))
    7 => :change(:card(last_strong_place(rhythm)))
    else => :toggle
  }
}

// Every dish begins with a strong piece, and the last of those gains most from the card.
fn last_strong_place(rhythm: Rhythm) -> Size {
  rhythm.tables.find_last_where(setting => setting?.accent == :strong)
    else panic("no piece is strong")
}

// No run of these ends exactly at a hit, where either the old tune or the new might play it.
const one_wait = 257ms

data Model { tune: Tune, mix: Mix, is_playing: Bool = false }

fn take_step(tab: BrowserTab, edit model: Model, step: Step) {
  match step {
    :change(change) => make(change, tab, edit model.tune)
    :toggle => {
      tab.click(if model.is_playing { "Pause" } else { "Start the room" })
      model.is_playing = not model.is_playing
    }
    :solo(layer) => {
      tab.click(css("button[data-layer={layer.name}]"))
      model = Model { ..model, mix: :alone(layer), is_playing: true }
    }
    :all_five => {
      tab.click("Hear all five")
      model = Model { ..model, mix: :together, is_playing: true }
    }
  }
}

test "whatever a diner does, the music carries on from where it had got to" {
  set_time_limit(120s)
  tab = open_tab("/")
  tab.set_frame_rate(1)
  tab.click("Reveal the trick")

  var model = Model { tune: house, mix: :alone(:violet) }
  var time = first_note, progress = 0.0, expected = List<Cue>()
  var rng = random.new(each(0..8))
  for _ in 0..40 {
    take_step(tab, edit model, random_step(edit rng, model.tune.rhythm))

    // With no wait, the next step comes at the same instant.
    waits = rng.below(8)
    for _ in 0..waits { wait(one_wait) }
    seconds = F64(waits * one_wait.ms()) / 1000.0
    if model.is_playing {
      var playing = Playback(model.tune, time, progress, mix: model.mix)
      expected.extend(playing.take_cues(time, time + seconds))
      progress += seconds / F64(model.tune.pace.seconds)
    }

    time += seconds
  }

  // Anything that's left in the speaker's queue would be heard in this silence.
  if model.is_playing { tab.click("Pause") }
  wait(2s)
  expect_same(Ear.heard(), expected)
}
