// A speaker for page tests, which remembers what it was asked to play.
import test_tabs { wait }
import ../rules/playback { Cue, Playback }
import ../rules/score { Tune }
import ../state/speaker { Speaker }

pub port Ear {
  // The cues that have started, and weren't taken back first.
  heard() -> List<Cue>

  // Moves the speaker's clock on at once, as it would while the page was asleep. It then stands
  // still until the page's clock has caught up.
  skip(time: Duration)
}

// A cue has to cross to the audio thread, which works ahead of the clock. So one that's given with
// less lead time than this may start late.
const least_lead_time = 0.05

pub data FakeSpeaker {
  born: Moment,
  is_awake: Bool = false,
  skipped_to: Duration = 0s,
  cues: List<Cue> = [],
}

pub fn FakeSpeaker.new() -> FakeSpeaker { FakeSpeaker { born: Clock.now() } }

fn FakeSpeaker.elapsed(self) -> Duration { max(Clock.now() - @born, @skipped_to) }

fn FakeSpeaker.seconds(self) -> F64 { F64(@elapsed().ms()) / 1000.0 }

pub FakeSpeaker is Speaker {
  fn wake(edit self) -> Bool {
    @is_awake = true
    true
  }

  fn now(self) -> F64 { @seconds() }
  fn heard_time(self) -> F64 { @seconds() }

  fn play(edit self, cue: Cue) {
    if not @is_awake { panic("the real speaker is silent until it's woken") }
    if cue.time < @seconds() + least_lead_time { panic("a cue came too late to be played on time") }
    @cues.push(cue)
  }

  fn cancel_from(edit self, time: F64) { @cues.retain(cue => cue.time < time) }
}

pub FakeSpeaker is Ear {
  fn heard(self) -> List<Cue> {
    now = @seconds()
    @cues.filter(cue => cue.time <= now)
  }

  fn skip(edit self, time: Duration) { @skipped_to = @elapsed() + time }
}

// This is the player's lead time, so it's when the first note sounds.
pub const first_note = 0.06

// What was heard in these seconds of the music, timed from the first of them. A hit that falls just
// at their end belongs to the next, whichever way it's rounded.
pub fn heard_for(seconds: F64, from: F64 = 0.0) -> List<Cue> {
  Ear.heard()
    .map(cue => Cue { ..cue, time: cue.time - first_note - from })
    .filter(cue => -0.001 < cue.time < seconds - 0.001)
}

// What a tune plays, undisturbed, up to a time on the speaker's clock.
pub fn undisturbed(tune: Tune, until: F64) -> List<Cue> {
  var playing = Playback(tune, first_note, 0.0)
  playing.take_cues(0.0, until)
}

pub fn expect_same(heard: [Cue], expected: [Cue]) {
  expect not heard.is_empty()
  expect heard.map(cue => cue.note) == expected.map(cue => cue.note)
  for index, cue in heard { expect cue.time.is_near(expected[index].time, 1e-9) }
}

// The fake speaker's clock only catches up with the page's when a wait ends, so this waits in
// steps.
pub fn listen(time: Duration) {
  for _ in 0..time.ms() / 250 { wait(250ms) }
}

// The sound goes on for this long, and the page only wakes at the end of it.
pub fn doze(time: Duration) {
  Ear.skip(time)
  wait(time)
}
