import ./layers { Layer }
import ./notes
import ./playback { Cue, Playback }

// What Amber plays between two ages. It enters as the room starts, so its age is the progress.
fn played(tune: Tune, from: F64, until: F64) -> List<Cue> {
  seconds = F64(tune.pace.seconds)
  var playing = Playback(tune, 0.0, 0.0, mix: :alone(Layer.amber))
  playing.take_cues(from * seconds, until * seconds)
}

fn note_of(tune: Tune, hit: Hit) -> notes.Note {
  notes.note_for(hit, tune.gearing(), :alone(:amber))
}

test "the chart has every hit that a layer plays, and no other" (tune: Tune) {
  expect life_story(tune).map(hit => note_of(tune, hit))
    == played(tune, 0.0, 5.0).map(cue => cue.note)
}

test "a chime spreads from each hit of the last 0.4 seconds, and from no other" (tune: Tune) {
  for step in 0..50 {
    age = 0.00123 + F64(step) / 10.0
    seconds = F64(tune.pace.seconds)
    cues = played(tune, age - 0.4 / seconds, age).reversed()
    shown = ripples(tune, age)
    expect shown.map(ripple => note_of(tune, ripple.hit)) == cues.map(cue => cue.note)
    for index, ripple in shown {
      expect (0.4 * ripple.spread).is_near(age * seconds - cues[index].time, 1e-9)
    }
  }
}

test "all through a turn, the covered pieces are those that it doesn't play" (tune: Tune) {
  first = tune.gearing().first_mileage()
  tables = tune.rhythm.tables.size
  story = life_story(tune)
  for turn in first..32 * first by tables {
    struck = story.filter(hit => turn <= hit.mileage < turn + tables).map(hit => hit.place)
    silent = tune.rhythm.bar.places()
      .filter(place => tune.rhythm.tables[place] is not none and not struck.has(place))
    for tables_in in [0.01, F64(tables) - 0.01] {
      age = ((F64(turn) + tables_in) / F64(first)).log2()
      expect skipped_places(tune, last_mileage(tune, age)) == silent
    }
  }
}
