// Fingers on the room, whose tables move on between a finger's landing and its lifting.
import math { tau }
import random
import test_tabs { BrowserTab, css }
import ./rules/layers { Layer }
import ./rules/ticket
import ./state/speaker { Speaker }
import ./support/changes { random_tune }
import ./support/fake_speaker { Ear, FakeSpeaker, doze }
import ./support/opening { open_phone }
import ./support/readings { choices, laid_tables, saved }

with test_tabs, Speaker, Ear = FakeSpeaker()

// The middle of a table in the room, in the floor's own units.
fn middle_of(tab: BrowserTab, layer: Str, number: Int) -> (F64, F64) {
  floor = tab.bounding_box(css(".floor"))
  found = tab.bounding_box(css("[data-layer={layer}] [data-table='{number}'] .cloth"))
  (
    (found.x + found.width / 2.0 - floor.x) * 1000.0 / floor.width - 500.0,
    (found.y + found.height / 2.0 - floor.y) * 1000.0 / floor.height - 500.0,
  )
}

fn tap_floor(tab: BrowserTab, point: (F64, F64), held: Duration) {
  tab.finger_down(css(".floor"), point.0, point.1)
  doze(held)
  tab.finger_up()
}

fn start(tab: BrowserTab) {
  tab.tap("Start the room")
  doze(500ms)
}

test "a tap on the turning room presses table 11, where it landed, once" {
  set_time_limit(120s)
  (layer, pace, held) = each(
    ("violet", "16 s", 75ms),
    ("violet", "16 s", 200ms),
    ("sky", "16 s", 75ms),
    ("violet", "8 s", 75ms),
  )
  tab = open_phone(390, 844)
  tab.tap(pace)
  house = laid_tables(tab)
  start(tab)
  tap_floor(tab, middle_of(tab, layer, 11), held)
  expect laid_tables(tab)
    == house.map(name => name.replace("Table 11: strong plate", "Table 11: strong wine glass"))
  tab.tap("Undo")
  expect choices(tab)[0] == "House special" and tab.is_disabled("Undo")
}

test "with the card in hand, that tap reserves table 11" {
  set_time_limit(120s)
  tab = open_phone(390, 844)
  tab.tap("Reserved card")
  start(tab)
  tap_floor(tab, middle_of(tab, "violet", 11), 75ms)
  expect tab.is_visible("Table 11: strong plate, reserved")
}

test "a swipe that starts on a table scrolls the page, and changes nothing" {
  set_time_limit(120s)
  tab = open_phone(390, 844)
  if each(true, false) { start(tab) }
  floor = tab.bounding_box(css(".floor"))
  (x, y) = middle_of(tab, "violet", 11)
  tab.finger_down(css(".floor"), x, y)
  tab.finger_move(css(".floor"), x, y - 120.0 * 1000.0 / floor.height)
  tab.finger_up()
  expect tab.bounding_box(css(".floor")).y < floor.y - 60.0
  expect choices(tab)[0] == "House special" and tab.is_disabled("Undo")
}

test "on any ring, bar and pace, and with anything in hand, just the table landed on changes" {
  set_time_limit(120s)
  var rng = random.new(each(0..4))
  var tune = random_tune(edit rng)
  tab = open_phone(390, 844)
  tab.store(:local, "tune", ticket.write(tune))
  start(tab)
  tab.set_frame_rate(1)
  doze(1s * rng.below(tune.pace.seconds))
  tab.set_frame_rate(20)
  for layer in Layer.all {
    for tool in ["Flute", "Nothing", "Reserved card"] {
      doze(50ms)
      tab.tap(tool)
      place = rng.below(tune.rhythm.tables.size)
      (x, y) = middle_of(tab, layer.name, place + 1)

      // The slowest ring may still be under the windows.
      if x * x + y * y > 420.0 * 420.0 { continue }
      if rng.below(4) == 0 {
        tab.point_at(css(".floor"), x, y)
        tab.pointer_down()
        doze(200ms)
        tab.pointer_up()
      } else {
        tap_floor(tab, (x, y), 50ms * (1 + rng.below(5)))
      }

      match tool {
        "Flute" => tune.rhythm.press(place, :flute)
        "Nothing" => tune.rhythm.press(place, none)
        else => if tune.rhythm.reserved == place {
          tune.rhythm.reserved = none
        } else {
          _ = tune.rhythm.reserve(place)
        }
      }

      expect saved(tab) == tune
    }
  }
}

test "a finger that lands between tables changes none, whichever arrives or was touched before" {
  set_time_limit(120s)
  tab = open_phone(390, 844, "/?tune=2x4_{"p3".repeat(8)}.brisk.7")
  start(tab)
  for held in 1..=6 {
    (x, y) = middle_of(tab, "violet", held)
    tab.finger_down(css(".floor"), x, y)
    tab.cancel_touch()

    // This is halfway round to the next table, too far from any to count as a near miss.
    (sine, cosine) = ((tau / 16.0).sin(), (tau / 16.0).cos())
    tap_floor(tab, (x * cosine - y * sine, x * sine + y * cosine), 50ms * held)
    expect laid_tables(tab).all(name => name.ends_with("strong plate"))
  }
}

test "a tap that lands outside the room and ends in it doesn't press the table last touched" {
  set_time_limit(120s)
  tab = open_phone(390, 844)
  (x, y) = middle_of(tab, "violet", 11)
  tab.finger_down(css(".floor"), x, y)
  tab.cancel_touch()

  // The room gets the end of a tap if what was landed on, such as a notice, moves off it meanwhile.
  tab.finger_down(css("h1"), 5.0, 5.0)
  tab.fire_event(css(".room"), "mousedown")
  tab.finger_up()
  expect tab.is_disabled("Undo")
}
