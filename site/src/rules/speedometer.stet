// How fast the rhythm would be by now, if the rush were real.
import ./bar { Bar, common_time }
import ./timing

// Beyond this many beats a minute, there are too many digits to read.
const largest_shown = 999_999_999_999

table comparison(per_minute: Int) -> Str? {
  0..=1_299               => none
  1_300..=4_999           => "a hummingbird's heart"
  5_000..=14_999          => "a hummingbird's wings"
  15_000..=49_999         => "a bee's wings"
  50_000..=499_999        => "a mosquito's wings"
  500_000..=1_999_999     => "a dentist's drill"
  2_000_000..=119_999_999 => "the quartz in a watch"
  else                    => "AM radio"
}

pub fn reading(bar: Bar, progress: F64) -> Text {
  tempo = timing.beats_per_minute(bar, timing.lifetime / 2.0 + progress)
  per_minute = tempo.round().to_int(0, largest_shown)
    else return "It has doubled {timing.whole_doublings(progress).with_commas()} times."

  shown = "If the rush were real: {per_minute.with_commas()} bpm"
  if comparison(per_minute) is some(rival) { "{shown}, faster than {rival}." } else { "{shown}." }
}

expect reading(common_time, 0.0) == "If the rush were real: 118 bpm."

expect reading(common_time, 4.0)
  == "If the rush were real: 1,882 bpm, faster than a hummingbird's heart."

expect reading(common_time, 5000.5) == "It has doubled 5,000 times."
expect reading(Bar { beats: 3, tables_per_beat: 2 }, 0.0) == "If the rush were real: 88 bpm."
