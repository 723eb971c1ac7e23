// How a hit sounds.
import ./layers { Gearing, Layer }
import ./rhythm { Accent, Piece, Setting }
import ./score { Hit }
import ./timing

// `damping` is the seconds in which the note is hushed to 1/e, and `pan` runs from -1 on the left
// to 1 on the right.
pub data Note { piece: Piece, loudness: F64, damping: F64, pan: F64 }

// A note rings for about this much of a turn, so that fast layers stay crisp.
const turns_of_ringing = 3.0 / 16.0

const stereo_width = 0.8

pub type Mix = together | alone(Layer)

// A layer that's heard alone is never fainter than this, or there'd be nothing to hear.
const least_volume_alone = 0.35

pub fn Mix.has(self, layer: Layer) -> Bool { self == :together or self == :alone(layer) }

// The volume of a layer that's in the mix.
pub fn Mix.volume(self, age: F64) -> F64 {
  match self {
    :together => timing.volume(age)
    :alone(_) => max(timing.volume(age), least_volume_alone)
  }
}

pub table accent_loudness(accent: Accent) -> F64 {
  :soft   => 0.3
  :medium => 0.58
  :strong => 1.0
}

// The accents that thinning takes first are the ones that sound weakest.
claim 0.0 < accent_loudness(:soft) < accent_loudness(:medium) < accent_loudness(:strong)

pub fn note_for(hit: Hit, gearing: Gearing, mix: Mix) -> Note {
  claim result.piece == hit.setting.piece

  age = timing.age_at_mileage(gearing, hit.mileage)
  Note {
    piece: hit.setting.piece,
    loudness: accent_loudness(hit.setting.accent) * mix.volume(age),
    damping: turns_of_ringing / timing.turns_per_second(age),
    pan: stereo_width * (age / timing.lifetime - 0.5),
  }
}

// A piece that's tapped by itself, and left to ring.
pub fn single(setting: Setting) -> Note {
  Note { piece: setting.piece, loudness: accent_loudness(setting.accent), damping: 1.0, pan: 0.0 }
}
