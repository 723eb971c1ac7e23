// One tune, played against a clock that counts seconds.
import ./layers { Layer }
import ./notes { Mix, Note }
import ./score { Tune }
import ./timing

pub data Cue { time: F64, note: Note }

pub type Playback { tune: Tune, mix: Mix, start_time: F64, start_progress: F64, next_tick: Size }

pub fn Playback.new(
  tune: Tune,
  start_time: F64,
  start_progress: F64,
  mix: Mix = :together,
) -> Playback {
  next_tick = timing.first_tick_from(tune.gearing(), start_progress)
  Playback { tune, mix, start_time, start_progress, next_tick }
}

pub fn Playback.progress_at(self, time: F64) -> F64 {
  @start_progress + (time - @start_time) / F64(@tune.pace.seconds)
}

// Where to carry on if it's stopped at `time`, which may be before it has begun.
pub fn Playback.stopping_point(self, time: F64) -> F64 { @progress_at(max(time, @start_time)) }

// Each time is worked out from the start, and not from the hit before, so errors don't add up.
fn Playback.time_of(self, tick: Size) -> F64 {
  doublings = timing.progress_at(@tune.gearing(), tick) - @start_progress
  @start_time + doublings * F64(@tune.pace.seconds)
}

fn Playback.first_tick_from(self, time: F64) -> Size {
  timing.first_tick_from(@tune.gearing(), @stopping_point(time))
}

pub fn Playback.first_tick_time_from(self, time: F64) -> F64 { @time_of(@first_tick_from(time)) }

// One cue for each hit that the score has at this tick, in the layers that are being listened to.
spec fn Playback.scored_at(self, tick: Size) -> [Cue] {
  Layer.all.flat_map(layer => @scored_for(layer, tick))
}

spec fn Playback.scored_for(self, layer: Layer, tick: Size) -> [Cue] {
  if @mix is :alone(chosen) and layer != chosen { return [] }
  hit = @tune.hit_at(layer, tick) else return []
  [Cue { time: @time_of(tick), note: notes.note_for(hit, @tune.gearing(), @mix) }]
}

// Returns the cues before `until` that haven't been taken yet. If the caller has fallen behind,
// those before `earliest` are dropped, since playing them late would shift them.
pub fn Playback.take_cues(edit self, earliest: F64, until: F64) -> List<Cue> {
  // The cues are just what the score has for a run of ticks. Each run starts where the last one
  // ended, unless that's already past, so no tick is taken twice.
  spec from = max(old @next_tick, (old self).first_tick_from(earliest))
  claim @next_tick == max(from, (old self).first_tick_from(until))
  claim identical(result, range_list(from, @next_tick).flat_map(tick => @scored_at(tick)))
  claim identical(self, Playback { ..old self, next_tick: @next_tick })

  first = max(@next_tick, @first_tick_from(earliest))
  @next_tick = max(first, @first_tick_from(until))

  var cues = List<Cue>()
  for tick in first..@next_tick {
    invariant identical(cues, range_list(first, tick).flat_map(done => @scored_at(done)))

    spec earlier = cues
    for at, layer in Layer.all {
      invariant identical(cues, earlier + Layer.all[..at].flat_map(done => @scored_for(done, tick)))

      if not @mix.has(layer) { continue }
      hit = @tune.hit_at(layer, tick) else continue
      cues.push(Cue { time: @time_of(tick), note: notes.note_for(hit, @tune.gearing(), @mix) })
    }
  }

  cues
}
