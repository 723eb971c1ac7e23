// Moves a rhythm into another bar, and keeps as much of it as fits.
import ./bar { Bar, Beats, Place, TablesPerBeat }
import ./rhythm { Rhythm, Setting }

// Beats are added bare at the end, or cut from the end.
pub fn with_beats(rhythm: Rhythm, beats: Beats) -> Rhythm {
  claim result.bar == Bar { ..rhythm.bar, beats }
  claim every place, setting in result.tables {
    setting == if place < rhythm.tables.size { rhythm.tables[place] } else { none }
  }

  claim every place: Place {
    (result.reserved == place) == (rhythm.reserved == place and place < result.tables.size)
  }

  new_bar = Bar { ..rhythm.bar, beats }
  tables = List.filled_by(new_bar.table_count(), place => if place < rhythm.tables.size {
    rhythm.tables[place]
  } else {
    none
  })

  reserved = if rhythm.reserved is some(place) and place < tables.size { place } else { none }
  Rhythm { bar: new_bar, tables, reserved }
}

// Each piece goes to the nearest table in its own beat.
pub fn with_tables_per_beat(rhythm: Rhythm, to: TablesPerBeat) -> Rhythm {
  from = rhythm.bar.tables_per_beat
  new_bar = Bar { ..rhythm.bar, tables_per_beat: to }
  tables = List.filled_by(new_bar.table_count(), place => {
    start = place / to * from
    origin = survivor(rhythm.tables[start..start + from], Move { from, to }, place % to)
    if origin is some(kept) { rhythm.tables[start + kept] } else { none }
  })

  Rhythm { bar: new_bar, tables, reserved: card_after(rhythm, Move { from, to }) }
}

// The card goes with its own piece, and doesn't pass to one that takes its table.
fn card_after(rhythm: Rhythm, move: Move) -> Place? {
  place = try rhythm.reserved
  (beat, origin) = (place / move.from, place % move.from)
  start = beat * move.from
  target = move.landing(origin)
  if survivor(rhythm.tables[start..start + move.from], move, target) != origin { return none }
  beat * move.to + target
}

// A change in the number of tables to a beat. Below, tables are counted from the start of theirs.
data Move { from: TablesPerBeat, to: TablesPerBeat }

fn Move.landing(self, origin: Int) -> Int {
  require 0 <= origin < @from

  // It's in the same beat, where no table is nearer, and no later one is as near.
  spec gap = (origin * @to - result * @from).abs()
  claim 0 <= result < @to
  claim every other in 0..result { gap <= (origin * @to - other * @from).abs() }
  claim every other in result + 1..@to { gap < (origin * @to - other * @from).abs() }

  min((2 * origin * @to + @from) / (2 * @from), @to - 1)
}

// A whole beat is `from × to` long.
fn Move.distance(self, origin: Int) -> Int { (origin * @to - @landing(origin) * @from).abs() }

// Of the pieces that land on a table, the strongest stays, then the one that moved least, then the
// earliest. Returns the table that it came from.
fn survivor(beat: [Setting?], move: Move, target: Int) -> Int? {
  require beat.size == move.from

  // No piece is made up, and none gives way to a weaker one or to a bare table.
  claim if result is some(origin) {
    0 <= origin < beat.size and beat[origin] is not none and move.landing(origin) == target
  }

  claim every origin, found in beat {
    if found is some(setting) and move.landing(origin) == target {
      result is some(at)
        and beat[at] is some(kept)
        and kept.accent.strength >= setting.accent.strength
    }
  }

  var best: Int? = none, best_merit = (0, 0)
  for origin, found in beat {
    invariant best_merit.0 == if best is some(at) { beat[at]?.accent.strength else 0 } else { 0 }

    setting = found else continue
    merit = (setting.accent.strength, -move.distance(origin))
    if move.landing(origin) == target and merit > best_merit {
      best = origin
      best_merit = merit
    }
  }

  best
}
