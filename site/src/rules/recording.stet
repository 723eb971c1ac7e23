// One doubling as a sound file. A doubling ends as it began, so the file speeds up forever when
// it's played in a loop.
import ./playback { Cue, Playback }
import ./rhythm { Piece }
import ./score { Tune }
import ./synth

pub fn loop_of(tune: Tune) -> List<F32> {
  sounds = Piece.all.map(piece => synth.sound_of(piece))
  var track = List.filled(tune.pace.seconds * synth.sample_rate, 0.0)
  var playing = Playback(tune, 0.0, 0.0)
  for cue in playing.take_cues(0.0, F64(tune.pace.seconds)) {
    mix_in(edit track, cue, sounds[Int(cue.note.piece)])
  }

  synth.normalized(track)
}

// A note that's still ringing at the end goes on at the start, which hides the join.
fn mix_in(edit track: List<F64>, cue: Cue, sound: [F32]) {
  start = synth.sample_count(cue.time)
  kept_per_sample = (-synth.seconds_at(1) / cue.note.damping).exp()
  var level = cue.note.loudness
  for index, sample in sound {
    track[(start + index) % track.size] += F64(sample) * level
    level *= kept_per_sample
  }
}

const bytes_per_sample = 2
const plain_samples = 1
const channel_count = 1

// The samples as a 16-bit WAV file with one channel.
pub fn wav(samples: [F32]) -> List<u8> {
  var format = List<u8>()
  format.put_le16(plain_samples)
  format.put_le16(channel_count)
  format.put_le32(synth.sample_rate)
  format.put_le32(synth.sample_rate * bytes_per_sample)
  format.put_le16(bytes_per_sample)
  format.put_le16(8 * bytes_per_sample)

  var sound = List<u8>()
  for sample in samples {
    sound.put_le16(u16.wrap((F64(sample) * 32_767.0).round().to_int_clamped(-32_767, 32_767)))
  }

  chunk("RIFF", concat(["WAVE", chunk("fmt ", format), chunk("data", sound)]))
}

fn chunk(name: Str, contents: [u8]) -> List<u8> {
  var bytes = concat([name])
  bytes.put_le32(u32(contents.size))
  bytes.extend(contents)
  bytes
}
