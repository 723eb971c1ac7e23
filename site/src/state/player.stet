// Whether the room is turning, and how far it has got. The picture follows the speaker's clock.
import widgets/toasts
import ../rules/notes
import ../rules/playback { Cue, Playback }
import ../rules/rhythm { Setting }
import ./editor
import ./speaker { Speaker }
import ./trick

// To start a note on time, the speaker has to be given it this many seconds beforehand.
const lead_time = 0.06

// Notes are queued this many seconds ahead, since a hidden tab may only wake once a second.
const lookahead = 1.5

pub var is_playing = false
pub var progress = 0.0

const until_cut_off = F64.infinity()

// A playback, and the time at which it stops sounding.
data Stretch { playing: Playback, until: F64 = until_cut_off }

// These are in the order that they sound. There are several just after a change, since a cut is
// made `lead_time` ahead.
var stretches: List<Stretch> = []

pub fn toggle() {
  if @is_playing { pause_at(Speaker.now() + lead_time) } else { play() }
}

pub fn play() {
  @is_playing = Speaker.wake()
  if not @is_playing { toasts.show("This browser can't make sound.", kind: :error) }
}

// The button pauses a little ahead. If the sound has already stopped, `time` is where it did.
fn pause_at(time: F64) {
  @progress = cut_off(time)
  @is_playing = false

  // If a start follows in the same instant, no task would see that there had been a pause.
  queue_notes.restart()
  pause_when_interrupted.restart()
}

// Taps one piece, if the room is quiet.
pub fn preview(setting: Setting) {
  if @is_playing or not Speaker.wake() { return }
  Speaker.play(Cue { time: Speaker.now() + lead_time, note: notes.single(setting) })
}

// Takes back whatever was to sound from `time` on, and returns the progress from which to carry on.
fn cut_off(time: F64) -> F64 {
  Stretch { playing, until } = @stretches.first_where(stretch => stretch.until > time) else {
    Speaker.cancel_from(time)
    return @progress
  }

  // This goes by the tick from which the next playback starts. Going by `time`, rounding could
  // repeat or lose a hit that falls just at the cut. A later stretch may begin before that tick.
  Speaker.cancel_from(min(playing.first_tick_time_from(time), until))
  now = Speaker.now()
  @stretches.retain(stretch => now < stretch.until <= time)
  @stretches.push(Stretch { playing, until: time })
  playing.stopping_point(time)
}

task queue_notes {
  run while @is_playing
  restart on editor.tune, trick.mix

  start_time = Speaker.now() + lead_time
  var playing = Playback(editor.tune, start_time, cut_off(start_time), mix: trick.mix)
  @stretches.push(Stretch { playing })
  var earliest = start_time
  loop {
    for cue in playing.take_cues(earliest, Speaker.now() + lookahead) { Speaker.play(cue) }
    await sleep(200ms)
    earliest = Speaker.now() + lead_time
  }
}

task follow_sound {
  run while @is_playing

  loop {
    _ = await Window.next_frame()
    current = @stretches.last_where(stretch => stretch.until == until_cut_off) else continue

    // The room waits for the first notes to reach the ear, and never turns back.
    @progress = max(@progress, current.playing.progress_at(Speaker.heard_time()))
  }
}

task pause_when_interrupted {
  run while @is_playing

  sound = speaker.real_sound() else return
  await sound.wait_for_interruption()
  pause_at(Speaker.now())
}

// A browser that keeps the page would give its sound back on return, ringing notes and all.
task pause_when_left {
  loop {
    await Window.wait_for(["pagehide"])
    sound = speaker.real_sound() else continue
    sound.rest()
    pause_at(Speaker.now())
  }
}
