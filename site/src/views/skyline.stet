// The city, which stands still all round the restaurant.
import random

const building_count = 84
const ground = 428

data Building { degrees: F64, outline: Text, windows: Text, is_far: Bool }

const buildings: List<Building> = plan_city()

fn plan_city() -> List<Building> {
  var rng = random.new(7), city = List<Building>()
  for index in 0..building_count {
    floors = 2 + rng.below(6)
    var windows = ""
    for floor in 1..=floors {
      for x in [-10, -2, 6] {
        if rng.below(5) < 2 { windows.add("M{x} {-ground - 5 - floor * 8}h4v4h-4z") }
      }
    }

    city.push(Building {
      degrees: 360.0 * F64(index) / F64(building_count),
      outline: "M-15 {-ground}v{-11 - floors * 8}h30V{-ground}z",
      windows,
      is_far: rng.below(3) == 0,
    })
  }

  city
}

pub view Skyline() {
  <svg viewBox="-500 -500 1000 1000" aria-hidden="true">
    for index, building in buildings key index {
      <g transform="rotate({building.degrees})" opacity={if building.is_far { 0.5 } else { 1.0 }}>
        <path d={building.outline} fill="#0b0a1c"/>
        <path d={building.windows} fill="#f3c46e" opacity="0.8"/>
      </g>
    }
  </svg>
}
