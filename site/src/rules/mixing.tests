// A plain model of a loop, which works out each sample by itself from the notes that are ringing.
import ./playback { Cue }
import ./rhythm { Piece }
import ./synth

const samples_a_second = 44_100.0

// Checks every `stride`th sample. The loop may be louder or softer as a whole, and each sample may
// be out by one step of a 16-bit file.
pub fn expect_loop_of(cues: [Cue], samples: [F64], stride: Int) {
  var expected = List.filled(samples.size / stride, 0.0)
  for piece in Piece.all {
    sound = synth.sound_of(piece)
    for cue in cues.filter(cue => cue.note.piece == piece) {
      start = (cue.time * samples_a_second).floor().to_int() else panic("not a time")
      for index in 0..expected.size {
        since = (index * stride - start).floor_mod(samples.size)
        sample = sound.get(since) else continue
        fade = (-F64(since) / samples_a_second / cue.note.damping).exp()
        expected[index] += F64(sample) * cue.note.loudness * fade
      }
    }
  }

  found = List.filled_by(expected.size, index => samples[index * stride])
  gain = if cues.is_empty() { 1.0 } else { found.sum(x => x.abs()) / expected.sum(x => x.abs()) }
  expect gain > 0.0
  for index, sample in found {
    expect sample.is_near(gain * expected[index], 1.0 / 32_767.0)
  }
}
