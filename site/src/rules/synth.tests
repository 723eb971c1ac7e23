// How much of one frequency the first tenth of a second holds.
fn strength(samples: [F32], hertz: F64) -> F64 {
  var sine = 0.0, cosine = 0.0
  for index, sample in samples[..4410] {
    angle = tau * hertz * F64(index) / 44_100.0
    sine += F64(sample) * angle.sin()
    cosine += F64(sample) * angle.cos()
  }

  sine.hypot(cosine)
}

test "each sound starts and ends in silence, and doesn't clip" {
  for piece in Piece.all {
    samples = sound_of(piece)
    expect samples[0] == 0.0
    expect samples[samples.size - 500..].all(sample => sample.abs() < 0.001)
    expect samples.all(sample => sample.abs() < 1.0) and samples.any(sample => sample.abs() > 0.8)
  }
}

test "each piece rings at its own note" {
  notes = [146.8, 1174.7, 587.3, 880.0, 1480.0]
  for index, piece in Piece.all {
    samples = sound_of(piece)
    own = strength(samples, notes[index])
    expect notes.count(hertz => strength(samples, hertz) > own / 4.0) == 1
  }
}
