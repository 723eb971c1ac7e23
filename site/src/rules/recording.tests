import ./bar { common_time }
import ./mixing { expect_loop_of }
import ./notation
import ./rhythm { Rhythm }

fn peak_between(samples: [F32], from: F64, until: F64) -> F64 {
  var peak = 0.0
  for sample in samples[synth.sample_count(from)..synth.sample_count(until)] {
    peak = max(peak, F64(sample).abs())
  }

  peak
}

test "a hit is recorded on time, and the last ones ring on into the start" {
  samples = loop_of(Tune { rhythm: notation.known("--".repeat(15) + "w3"), pace: :frantic })
  expect samples.size == 8 * 44_100

  // The fastest layer is first to its last table, after 8 × log2(271 / 256) = 0.657 seconds.
  expect peak_between(samples, 0.657, 0.662) > 10.0 * peak_between(samples, 0.652, 0.657)
  expect peak_between(samples, 0.0, 0.005).is_near(peak_between(samples, 7.995, 8.0), 0.05)
  expect peak_between(samples, 0.0, 0.005) > 0.1
}

test "a loop has each note of a doubling, with its own sound, loudness and damping" (tune: Tune) {
  set_time_limit(120s)
  samples = loop_of(tune).map(sample => F64(sample))
  expect samples.size == tune.pace.seconds * 44_100

  var playing = Playback(tune, 0.0, 0.0)
  expect_loop_of(playing.take_cues(0.0, F64(tune.pace.seconds)), samples, 997)
}

test "a loop is loud but doesn't clip, however heavy or light the rhythm" {
  rhythm = notation.known(each("p3".repeat(16), "f1" + "--".repeat(15)))
  samples = loop_of(Tune { rhythm, pace: :frantic, limit: 16 })
  expect peak_between(samples, 0.0, 8.0).is_near(0.9, 1e-6)
}

test "bare tables record silence" {
  expect loop_of(Tune { rhythm: Rhythm.bare(common_time), pace: :frantic })
    .all(sample => sample == 0.0)
}

test "a WAV file has the standard header, and signed samples" {
  file = wav([0.0, 1.0, -1.0])
  expect file.starts_with("RIFF") and file.le32(4) == 42 and file[8..].starts_with("WAVEfmt ")
  expect file.le32(16) == 16 and file.le16(20) == 1 and file.le16(22) == 1
  expect file.le32(24) == 44_100 and file.le32(28) == 88_200
  expect file.le16(32) == 2 and file.le16(34) == 16
  expect file[36..].starts_with("data") and file.le32(40) == 6
  expect file[44..] == [0, 0, 0xff, 0x7f, 0x01, 0x80]
}

test "a WAV file keeps quiet samples in proportion, and doesn't wrap loud ones round" {
  expect wav([0.25, -0.25, 2.0, -2.0])[44..] == [0, 0x20, 0, 0xe0, 0xff, 0x7f, 0x01, 0x80]
}
