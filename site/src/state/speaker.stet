// The way out to the loudspeaker. It's a port, so that tests can listen to what the page plays.
import browser
import ../rules/playback { Cue }
import ../rules/rhythm { Piece }
import ../rules/synth

pub port Speaker {
  // Returns false if this browser can't make sound. Browsers only allow it after a click or a key.
  wake() -> Bool

  // The clock that cues go by, in seconds.
  now() -> F64

  // The time of the sound that's reaching the ear, which is a little behind `now`.
  heard_time() -> F64

  // Drops a cue whose time has passed, since playing it late would shift it.
  play(cue: Cue)

  // Takes back the cues that were to start at `time` or later.
  cancel_from(time: F64)
}

const dry_level = 0.4
const echo_level = 0.16

data Voice { time: F64, source: AudioBufferSourceNode }

data Rig { context: AudioContext, input: AudioNode, sounds: List<AudioBuffer> }

var built_rig: Rig? = none
var upcoming: List<Voice> = []

pub data WebSpeaker {}

pub WebSpeaker is Speaker {
  fn wake(self) -> Bool {
    if not window.supports("AudioContext") { return false }
    rig = speaker.built_rig else build_rig()
    speaker.built_rig = rig
    resume(rig.context)
    true
  }

  fn now(self) -> F64 {
    rig = speaker.built_rig else return 0.0
    rig.context.current_time
  }

  fn heard_time(self) -> F64 {
    rig = speaker.built_rig else return 0.0
    now = rig.context.current_time
    stamp = rig.context.get_output_timestamp()
    since_stamp = (window.performance.now() - (stamp.performance_time else 0.0)) / 1000.0
    heard = (stamp.context_time else 0.0) + since_stamp

    // The stamp means nothing unless sound is flowing, and nothing is heard before it's played.
    if now - 0.5 <= heard <= now { heard } else { now }
  }

  fn play(self, cue: Cue) {
    rig = speaker.built_rig else return
    now = rig.context.current_time
    if cue.time < now { return }
    speaker.upcoming.retain(voice => voice.time >= now)
    speaker.upcoming.push(rig.start(cue))
  }

  fn cancel_from(self, time: F64) {
    for voice in speaker.upcoming {
      if voice.time >= time { voice.source.stop() }
    }

    speaker.upcoming.retain(voice => voice.time < time)
  }
}

// Sound may begin suspended, and a phone suspends it for a call.
action resume(context: AudioContext) {
  restart if running

  await context.resume()
}

// The browser's own sound, which can stop without the Pause button. It isn't in the port, since a
// page that's being left can't reach a test's fake, and a call that waits for a fake takes time,
// and so shifts every note.
pub type RealSound { context: AudioContext }

// This is none before the first `wake`, and under a test's fake speaker.
pub fn real_sound() -> RealSound? { @built_rig.map(rig => RealSound { context: rig.context }) }

// Waits until the sound has begun, and then until the browser stops it, which stops its clock too.
pub fn RealSound.wait_for_interruption(self) {
  while @context.state != :running { _ = await @context.next_statechange() }
  while @context.state == :running { _ = await @context.next_statechange() }
}

// Stops the sound and its clock until the next `wake`.
pub fn RealSound.rest(self) { suspend(@context) }

action suspend(context: AudioContext) {
  restart if running

  await context.suspend()
}

fn build_rig() -> Rig {
  context = AudioContext(sample_rate: synth.sample_rate)

  // All five layers can strike at once, and the limiter keeps that from clipping.
  limiter = DynamicsCompressorNode(context, threshold: -8, knee: 6, ratio: 12, attack: 0.001)
  limiter.connect(context.destination)

  input = GainNode(context, gain: dry_level)
  echo = ConvolverNode(context, buffer: buffer_of([synth.room_echo(1), synth.room_echo(2)]))
  echo_gain = GainNode(context, gain: echo_level / dry_level)
  input.connect(limiter)
  input.connect(echo)
  echo.connect(echo_gain)
  echo_gain.connect(limiter)

  Rig { context, input, sounds: Piece.all.map(piece => buffer_of([synth.sound_of(piece)])) }
}

fn buffer_of(channels: [List<F32>]) -> AudioBuffer {
  buffer = AudioBuffer(
    length: channels[0].size,
    number_of_channels: channels.size,
    sample_rate: synth.sample_rate,
  )
  for index, samples in channels { buffer.copy_to_channel(samples, index) }
  buffer
}

fn Rig.start(self, cue: Cue) -> Voice {
  source = AudioBufferSourceNode(@context, buffer: @sounds[Int(cue.note.piece)])
  envelope = GainNode(@context, gain: cue.note.loudness)
  envelope.gain.set_target_at_time(0, cue.time, cue.note.damping)
  panner = StereoPannerNode(@context, pan: cue.note.pan)
  source.connect(envelope)
  envelope.connect(panner)
  panner.connect(@input)
  source.start(cue.time)
  Voice { time: cue.time, source }
}
