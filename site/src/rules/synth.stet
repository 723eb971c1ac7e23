// The sound of each piece. A struck glass or plate rings at a few frequencies, each of which dies
// away at its own rate, after a short burst of noise from the spoon.
import math { tau }
import random
import ./rhythm { Piece }

pub const sample_rate = 44_100

const sound_seconds = 1.5
const attack_seconds = 0.001
const peak = 0.9

// `decay` is the seconds that it takes to fall to 1/e.
data Partial { hertz: F64, level: F64, decay: F64 }

fn partial(hertz: F64, level: F64, decay: F64) -> Partial { Partial { hertz, level, decay } }

// The pieces are tuned to a D major chord, since the layers will play them in every combination.
fn partials(piece: Piece) -> List<Partial> {
  match piece {
    :plate => [
      partial(146.8, 1.0, 0.13),
      partial(293.7, 0.7, 0.1),
      partial(697.0, 0.4, 0.05),
      partial(1310.0, 0.3, 0.03),
      partial(2140.0, 0.15, 0.02),
    ]
    :saucer => [
      partial(440.0, 0.7, 0.05),
      partial(1174.7, 1.0, 0.06),
      partial(1930.0, 0.7, 0.04),
      partial(3070.0, 0.5, 0.03),
      partial(4610.0, 0.3, 0.015),
    ]
    :tumbler => glass(587.3, 0.14)
    :wine => glass(880.0, 0.22)
    :flute => glass(1480.0, 0.16)
  }
}

// No glass is quite round, so its lowest note comes as a close pair, which shimmers.
fn glass(hertz: F64, decay: F64) -> List<Partial> {
  [
    partial(hertz, 1.0, decay),
    partial(hertz * 1.004, 0.3, decay),
    partial(hertz * 2.42, 0.5, decay * 0.45),
    partial(hertz * 4.35, 0.22, decay * 0.2),
    partial(hertz * 6.7, 0.1, decay * 0.1),
  ]
}

table clatter_seconds(piece: Piece) -> F64 {
  :plate                      => 0.005
  :saucer                     => 0.018
  :tumbler or :wine or :flute => 0.0015
}

pub fn sample_count(seconds: F64) -> Int { (seconds * F64(sample_rate)).to_int_clamped() }

pub fn seconds_at(sample: Int) -> F64 { F64(sample) / F64(sample_rate) }

pub fn sound_of(piece: Piece) -> List<F32> {
  tones = partials(piece)
  var noise = random.new(1), samples = List<F64>()
  for index in 0..sample_count(sound_seconds) {
    time = seconds_at(index)
    ring =
      tones.sum(tone => tone.level * (tau * tone.hertz * time).sin() * (-time / tone.decay).exp())
    clatter = (2.0 * noise.float() - 1.0) * (-time / clatter_seconds(piece)).exp()
    samples.push((ring + clatter) * min(time / attack_seconds, 1.0))
  }

  normalized(samples)
}

// Scales a sound so that it's nearly as loud as it can be without clipping. Silence stays silent.
pub fn normalized(samples: [F64]) -> List<F32> {
  var loudest = 0.0
  for sample in samples { loudest = max(loudest, sample.abs()) }
  scale = if loudest > 0.0 { peak / loudest } else { 0.0 }
  samples.map(sample => F32(sample * scale))
}

const echo_decay = 0.22

// The room's answer to a single click. Each ear gets its own seed, which makes the room sound wide.
pub fn room_echo(seed: u8) -> List<F32> {
  var noise = random.new(seed), samples = List<F64>()
  for index in 0..sample_count(sound_seconds) {
    samples.push((2.0 * noise.float() - 1.0) * (-seconds_at(index) / echo_decay).exp())
  }

  normalized(samples)
}
