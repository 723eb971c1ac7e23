import math { pi }
import ./bar { Bar, common_time }
import ./cards { with_each_card }
import ./layers { Pace }
import ./menu { Dish }
import ./notation
import ./rhythm { Accent }
import ./thinning { HitLimit }

fn cues_between(tune: Tune, from: F64, until: F64) -> List<Cue> {
  var playback = Playback(tune, 0.0, 0.0)
  playback.take_cues(from, until)
}

test "a lone plate is struck when Risset's formula says, and as loudly" (pace: Pace) {
  tune = Tune { rhythm: notation.known("------p3 -------- -------- --------"), pace }
  doubling = F64(pace.seconds)

  // A copy that starts at table n reaches table m after log2(m / n) doublings.
  var expected = List<(F64, F64)>()
  for copy_number in 0..5 {
    start = 2 * pace.seconds * 2.pow(copy_number)
    for reached in start + 3..2 * start by 16 {
      part = (F64(reached) / F64(start)).log2()
      expected.push((part * doubling, 0.5 - 0.5 * (0.4 * pi * (F64(copy_number) + part)).cos()))
    }
  }

  cues = cues_between(tune, 0.0, doubling)
  expect cues.size == expected.size
  for (time, loudness) in expected {
    expect cues.any(
      cue => cue.time.is_near(time, 1e-9) and cue.note.loudness.is_near(loudness, 1e-9)
    )
  }
}

// Among equal accents, the tables that come first here last longest.
fn lasting_order(bar: Bar) -> List<Int> {
  beats = ["12", "132", "1342", "14352", "146352", "1537462"][bar.beats - 2]
  tables_before_beat = ["01", "012", "0213"][bar.tables_per_beat - 2]
  var order = List<Int>()
  for before in tables_before_beat.bytes {
    for beat in beats.bytes {
      place = Int(beat - '1') * bar.tables_per_beat - Int(before - '0')
      order.push(place.floor_mod(bar.beats * bar.tables_per_beat))
    }
  }

  order
}

expect lasting_order(common_time) == [0, 8, 12, 4, 14, 6, 10, 2, 15, 7, 11, 3, 13, 5, 9, 1]

// A plain model of what one ring plays in a doubling. It has no ticks, and calls none of the rules.
fn modeled_ring(tune: Tune, ring: Int, least_volume: F64) -> List<Cue> {
  var strongest_first = List<(Int, F64)>()
  for (accent, level) in [(Accent.strong, 1.0), (:medium, 0.58), (:soft, 0.3)] {
    for place in lasting_order(tune.rhythm.bar) {
      if tune.rhythm.tables[place]?.accent == accent { strongest_first.push((place, level)) }
    }
  }

  // Whatever the bar, these count sixteenths of a turn.
  seconds = tune.pace.seconds
  start = 2 * seconds * 2.pow(ring)
  var cues = List<Cue>()
  for turn in start..2 * start by 16 {
    room = tune.limit * seconds * 23 / (turn + 16)
    var struck = copy strongest_first[..min(room, strongest_first.size)]

    // A reserved piece that would have been covered replaces the one that was next to go.
    reserved = strongest_first.first_where(entry => tune.rhythm.reserved == entry.0)
    if reserved is some(entry) and not struck.has(entry) { struck[struck.size - 1] = entry }

    for (place, level) in struck {
      setting = tune.rhythm.tables[place] else panic("only pieces are listed")
      reached = F64(turn) + 16.0 * F64(place) / F64(tune.rhythm.tables.size)
      part = (reached / F64(start)).log2()
      life = (F64(ring) + part) / 5.0
      note = Note {
        piece: setting.piece,
        loudness: level * max(0.5 - 0.5 * (2.0 * pi * life).cos(), least_volume),
        damping: 3.0 * F64(seconds) / (reached * 2.0.ln()),
        pan: 0.8 * life - 0.4,
      }

      cues.push(Cue { time: part * F64(seconds), note })
    }
  }

  cues.sorted_by(cue => cue.time)
}

fn expect_as_modeled(tune: Tune, mix: Mix, doublings: Int) {
  expected = match mix {
    :together => [0, 1, 2, 3, 4].flat_map(ring => modeled_ring(tune, ring, 0.0))
    :alone(layer) => modeled_ring(tune, (Int(layer) + doublings) % 5, 0.35)
  }

  start = F64(doublings * tune.pace.seconds)
  var playback = Playback(tune, 0.0, 0.0, mix: mix)

  // A layer moves from left to right, so this sorts the cues by ring, and then by time.
  cues = playback.take_cues(start, start + F64(tune.pace.seconds)).sorted_by(cue => cue.note.pan)
  expect cues.map(cue => cue.note.piece) == expected.map(cue => cue.note.piece)
  for index, cue in cues {
    model = expected[index]
    expect cue.time.is_near(start + model.time, 1e-9)
    expect cue.note.loudness.is_near(model.note.loudness, 1e-9)
    expect cue.note.damping.is_near(model.note.damping, 1e-9)
    expect cue.note.pan.is_near(model.note.pan, 1e-9)
  }
}

test "any tune is played as a plain model says" (tune: Tune, mix: Mix, doublings: u8) {
  expect_as_modeled(tune, mix, doublings)
}

test "the menu is played as a plain model says, at every pace and limit" {
  tune = Tune { rhythm: Dish.all[each(0..Dish.all.size)].rhythm() }
  for pace in Pace.all {
    for limit in 3..=16 {
      expect_as_modeled(Tune { ..tune, pace, limit }, :together, 0)
    }
  }
}

test "the menu is played as a plain model says, wherever the card is" {
  for rhythm in with_each_card(Dish.all[each(0..Dish.all.size)].rhythm()) {
    for pace in Pace.all {
      for limit in [3, 7, 16] {
        expect_as_modeled(Tune { rhythm, pace, limit }, :together, 0)
      }
    }
  }
}

test "every bar, with all its tables laid alike, is played as a plain model says" {
  (beats, tables_per_beat) = (each(2..=7), each(2..=4))
  rhythm = notation.known("{beats}x{tables_per_beat}_{"w3".repeat(beats * tables_per_beat)}")
  for pace in Pace.all {
    for limit in [3, 4, 5, 16] {
      expect_as_modeled(Tune { rhythm, pace, limit }, :together, 1)
    }
  }
}

test "every doubling sounds like the first, even days later" (tune: Tune, doublings: u16) {
  length = F64(tune.pace.seconds)
  start = length * F64(doublings)

  // Notes that share an instant come in no special order, but each has a pan of its own.
  first = cues_between(tune, 0.0, length).sorted_by(cue => cue.note.pan)
  later = cues_between(tune, start, start + length).sorted_by(cue => cue.note.pan)
  expect later.map(cue => cue.note) == first.map(cue => cue.note)
  for index, cue in later { expect (cue.time - start).is_near(first[index].time, 1e-6) }
}

test "taking cues in pieces loses none, and repeats none" (tune: Tune, gaps: List<u8>) {
  var playback = Playback(tune, 0.0, 0.0), now = 0.0
  var taken = playback.take_cues(now, now + 1.0)
  for gap in gaps {
    now += F64(gap) / 300.0
    taken.extend(playback.take_cues(now, now + 1.0))
  }

  expect taken == cues_between(tune, 0.0, now + 1.0)
}

test "after a stall, the missed hits are dropped and the rest are on time" {
  tune = Tune { rhythm: Dish.house.rhythm() }
  var playback = Playback(tune, 0.0, 0.0)
  _ = playback.take_cues(0.0, 1.0)
  resumed = playback.take_cues(5.0, 6.0)
  expect not resumed.is_empty()
  expect resumed == cues_between(tune, 0.0, 6.0).filter(cue => cue.time >= 5.0)
}

test "thinning leaves the other cues exactly as they were" (pace: Pace) {
  rhythm = Dish.rush.rhythm()
  thick = cues_between(Tune { rhythm, pace, limit: 16 }, 0.0, 4.0)
  thin = cues_between(Tune { rhythm, pace, limit: 3 }, 0.0, 4.0)
  expect 0 < thin.size < thick.size / 2
  expect thin.all(cue => thick.has(cue))
}

test "no turn of a layer has more hits a second than the limit" (
  pace: Pace,
  limit: HitLimit,
  dish: Dish,
) {
  tune = Tune { rhythm: dish.rhythm(), pace, limit }
  (first, tables) = (tune.gearing().first_mileage(), tune.rhythm.tables.size)
  for start in first..32 * first by tables {
    hits = List
      .filled_by(tables, place => tune.hit_at_mileage(start + place))
      .count(hit => hit is not none)
    seconds = F64(pace.seconds) * (F64(start + tables) / F64(start)).log2()
    expect F64(hits) / seconds <= F64(limit)
  }
}

test "the layers heard alone have every hit of the whole, and no other" (tune: Tune) {
  var hits = List<(F64, F64)>()
  for layer in Layer.all {
    var playback = Playback(tune, 0.0, 0.0, mix: :alone(layer))
    hits.extend(playback.take_cues(0.0, 9.0).map(cue => (cue.time, cue.note.pan)))
  }

  expect hits.sorted() == cues_between(tune, 0.0, 9.0).map(cue => (cue.time, cue.note.pan)).sorted()
}
