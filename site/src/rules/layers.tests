import ./bar { common_time }

fn positions(tick: Size, bar: Bar = common_time) -> List<Int> {
  Layer.all.map(layer => layer.position(Gearing { pace: :frantic, bar }, tick))
}

test "the layers hand on their places at the end of a doubling" {
  expect positions(0) == [256, 512, 1024, 2048, 4096]
  expect positions(255) == [511, 1022, 2044, 4088, 8176]
  expect positions(256) == [512, 1024, 2048, 4096, 256]
}

test "a bar with fewer tables makes the same turns in fewer ticks" {
  waltz = Bar { beats: 3, tables_per_beat: 2 }
  expect positions(0, bar: waltz) == [96, 192, 384, 768, 1536]
  expect positions(96, bar: waltz) == [192, 384, 768, 1536, 96]
}

test "after five doublings, each layer is back where it began" (gearing: Gearing, layer: Layer) {
  expect layer.position(gearing, 5 * gearing.ticks()) == layer.position(gearing, 0)
}
