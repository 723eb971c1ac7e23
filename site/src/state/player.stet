// Whether the room is turning, and how far it has got. The picture follows the speaker's clock.
import widgets/toasts
import ../rules/notes
import ../rules/playback { Cue, Playback }
import ../rules/rhythm { Setting }
import ./editor
import ./speaker { Speaker }
import ./trick

// The speaker needs this many seconds' notice to start a note on time.
const notice = 0.06

// Notes are queued this many seconds ahead, since a hidden tab may only wake once a second.
const lookahead = 1.5

pub var is_playing = false
pub var progress = 0.0

var current: Playback? = none

// A playback that has been cut off goes on sounding until `time`.
data Ending { playing: Playback, time: F64 }

var endings: List<Ending> = []

pub fn toggle() {
  if @is_playing { pause_at(Speaker.now() + notice) } else { play() }
}

pub fn play() {
  @is_playing = Speaker.wake()
  if not @is_playing { toasts.show("This browser can't make sound.", kind: :error) }
}

fn pause_at(time: F64) {
  @progress = cut_off(time)
  @is_playing = false

  // If a start follows in the same instant, no task would see that there had been a pause.
  queue_notes.restart()
  pause_when_interrupted.restart()
}

// Taps one piece, if the room is quiet.
pub fn preview(setting: Setting) {
  if @is_playing or not Speaker.wake() { return }
  Speaker.play(Cue { time: Speaker.now() + notice, note: notes.single(setting) })
}

// Ends the current playback at `time`, and returns the progress from which to carry on.
fn cut_off(time: F64) -> F64 {
  ended = @current.take() else {
    Speaker.cancel_from(time)
    return @progress
  }

  // This goes by the tick from which the next playback starts. Going by `time`, rounding could
  // repeat or lose a hit that falls just at the cut.
  Speaker.cancel_from(ended.first_tick_time_from(time))
  now = Speaker.now()
  @endings.retain(ending => ending.time > now)
  @endings.push(Ending { playing: ended, time })
  ended.stopping_point(time)
}

task queue_notes {
  run while @is_playing
  restart on editor.tune, trick.mix

  start_time = Speaker.now() + notice
  var playing = Playback(editor.tune, start_time, cut_off(start_time), mix: trick.mix)
  @current = playing
  var earliest = start_time
  loop {
    for cue in playing.take_cues(earliest, Speaker.now() + lookahead) { Speaker.play(cue) }
    await sleep(200ms)
    earliest = Speaker.now() + notice
  }
}

task follow_sound {
  run while @is_playing

  loop {
    _ = await Window.next_frame()
    playing = @current else continue

    // The room waits for the first notes to reach the ear, and never turns back.
    @progress = max(@progress, playing.progress_at(Speaker.heard_time()))
  }
}

task pause_when_interrupted {
  run while @is_playing

  if await speaker.wait_for_interruption() { pause_where_stopped() }
}

// A browser that keeps the page would give its sound back on return, ringing notes and all.
task pause_when_left {
  loop {
    await Window.wait_for(["pagehide"])
    if speaker.rest() { pause_where_stopped() }
  }
}

fn pause_where_stopped() {
  now = Speaker.now()

  // Just after a change, the sound has stopped in an earlier playback than the current one.
  if @endings.first_where(ending => ending.time > now) is some(sounding) {
    Speaker.cancel_from(sounding.time)
    @current = sounding.playing
    @endings.clear()
  }

  pause_at(now)
}
