const phone = Extent { width: 320, height: 568 }
const refusal = Extent { width: 288, height: 100 }

// The tops of a pile of notices, from the oldest, when the tables lie between these two heights.
fn tops_of(count: Int, top: Int, bottom: Int) -> List<Int> {
  var placed = List<Area>()
  for _ in 0..count {
    placed.push(spot_for(refusal, phone, Area { left: 24, top, right: 296, bottom }, placed))
  }

  placed.map(spot => spot.top)
}

test "notices pile up from the foot of the screen, and part round the tables" {
  expect tops_of(3, 900, 1020) == [452, 344, 236]
  expect tops_of(3, 440, 560) == [16, 124, 232]
  expect tops_of(5, 224, 344) == [452, 344, 16, 124, 452]
}

test "a notice gives up its margin before it covers a table, and then covers as little as it can" {
  expect tops_of(1, 100, 500) == [0]
  expect tops_of(1, 90, 500) == [0]
  expect tops_of(1, 60, 480) == [468]
}
