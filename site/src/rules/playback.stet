// One tune, played against a clock that counts seconds.
import ./layers { Layer }
import ./notes { Mix, Note }
import ./score { Tune }
import ./timing

pub data Cue { time: F64, note: Note }

pub type Playback { tune: Tune, mix: Mix, start_time: F64, start_progress: F64, next_tick: Size }

pub fn Playback.new(
  tune: Tune,
  start_time: F64,
  start_progress: F64,
  mix: Mix = :together,
) -> Playback {
  next_tick = timing.first_tick_from(tune.pace, start_progress)
  Playback { tune, mix, start_time, start_progress, next_tick }
}

pub fn Playback.progress_at(self, time: F64) -> F64 {
  @start_progress + (time - @start_time) / F64(@tune.pace.seconds)
}

// Each time is worked out from the start, and not from the hit before, so errors don't add up.
fn Playback.time_of(self, tick: Size) -> F64 {
  doublings = timing.progress_at(@tune.pace, tick) - @start_progress
  @start_time + doublings * F64(@tune.pace.seconds)
}

fn Playback.first_tick_from(self, time: F64) -> Size {
  timing.first_tick_from(@tune.pace, @progress_at(max(time, @start_time)))
}

// Returns the cues before `until` that haven't been taken yet. If the caller has fallen behind,
// those before `now` are dropped, since playing them late would shift them.
pub fn Playback.take_cues(edit self, now: F64, until: F64) -> List<Cue> {
  first = max(@next_tick, @first_tick_from(now))
  @next_tick = max(first, @first_tick_from(until))

  var cues = List<Cue>()
  for tick in first..@next_tick {
    for layer in Layer.all {
      if not @mix.has(layer) { continue }
      hit = @tune.hit_at(layer, tick) else continue
      cues.push(Cue { time: @time_of(tick), note: notes.note_for(hit, @tune.pace, @mix) })
    }
  }

  cues
}
