fn positions(tick: Size) -> List<Int> { Layer.all.map(layer => layer.position(:frantic, tick)) }

test "the layers hand on their places at the end of a doubling" {
  expect positions(0) == [256, 512, 1024, 2048, 4096]
  expect positions(255) == [511, 1022, 2044, 4088, 8176]
  expect positions(256) == [512, 1024, 2048, 4096, 256]
}

test "after five doublings, each layer is back where it began" (pace: Pace, layer: Layer) {
  expect layer.position(pace, 5 * pace.ticks()) == layer.position(pace, 0)
}
