import ./notation

fn ticks_struck(tune: Tune, layer: Layer, until: Int) -> List<Int> {
  List.filled_by(until, tick => tick).filter(tick => tune.hit_at(layer, tick) is not none)
}

test "each layer plays the rhythm in half the ticks of the one before" {
  tune = Tune { rhythm: notation.known("p3----w2 -------- -------- --------") }
  expect ticks_struck(tune, :amber, 64) == [0, 48]
  expect ticks_struck(tune, :rose, 64) == [0, 24]
  expect ticks_struck(tune, :violet, 64) == [0, 12]
  expect ticks_struck(tune, :sky, 64) == [0, 6, 32, 38]
  expect ticks_struck(tune, :jade, 64) == [0, 3, 16, 19, 32, 35, 48, 51]
}

test "a crowded layer keeps its strongest accents where they were" {
  rhythm = notation.known("p3f1f1w2 f1f1s3f1 f1f1w2f1 f1f1f1f1")

  // Jade's first turn takes 0.7 seconds, so six hits a second leave room for four.
  expect ticks_struck(Tune { rhythm, limit: 6 }, :jade, 16) == [0, 3, 6, 10]
  expect ticks_struck(Tune { rhythm, limit: 3 }, :jade, 16) == [0, 6]
  expect ticks_struck(Tune { rhythm, limit: 3 }, :amber, 256).size == 16
}
