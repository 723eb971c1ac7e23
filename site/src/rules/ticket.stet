// A whole tune as one word, for links and for saving: its rhythm, pace and limit, joined by dots.
import ./layers { Pace }
import ./notation
import ./score { Tune }
import ./thinning { HitLimit }

pub fn write(tune: Tune) -> Text {
  "{notation.write(tune.rhythm)}.{tune.pace.name}.{tune.limit}"
}

pub fn parse(text: Str) -> Tune? {
  [rhythm, pace, limit] = text.split('.').list() else return none
  Tune {
    rhythm: try notation.parse(rhythm),
    pace: try Pace.from_name(pace),
    limit: try HitLimit.of(try limit.to_int()),
  }
}
