// Starting and pausing, and what's heard and shown as the room turns.
import test_tabs { css, open_tab, wait }
import ./rules/score { Tune }
import ./state/speaker { Speaker }
import ./support/controls { slide_limit }
import ./support/fake_speaker { Ear, FakeSpeaker, doze, expect_same, listen, undisturbed }
import ./support/idle_usher { IdleUsher }
import ./support/readings { ring_transform }
import ./support/tunes { house }
import ./views/notices { Usher }

with test_tabs, Speaker, Ear = FakeSpeaker(), Usher = IdleUsher {}

test "the page is silent until it's started, and then plays on past a doubling" {
  tab = open_tab("/")
  tab.set_frame_rate(2)
  expect Speaker.play.calls.is_empty()
  tab.click("Start the room")
  listen(20s)
  expect_same(Ear.heard(), undisturbed(house, 20.0))
}

test "a pause is silent and still, and no note is lost or repeated across it" {
  tab = open_tab("/")
  tab.click("Start the room")
  listen(2s)
  tab.click("Pause")
  paused = ring_transform(tab, "rose")
  listen(3s)
  expect ring_transform(tab, "rose") == paused
  expect Ear.heard().all(cue => cue.time < 2.07)
  tab.click("Start the room")
  listen(2s)
  expect Ear.heard().map(cue => cue.note) == undisturbed(house, 4.0).map(cue => cue.note)
}

test "hammering the button doesn't double the sound" {
  tab = open_tab("/")
  for _ in 0..5 { tab.click(css(".play")) }
  listen(2s)
  expect_same(Ear.heard(), undisturbed(house, 2.0))
}

test "a hidden tab goes on playing" {
  tab = open_tab("/")
  tab.click("Start the room")
  tab.hide()
  listen(10s)
  expect_same(Ear.heard(), undisturbed(house, 10.0))
}

test "a hidden tab that only wakes once a second misses nothing, even if it wakes a little late" {
  tab = open_tab("/")
  tab.click("Start the room")
  tab.hide()
  for _ in 0..8 {
    doze(1s)
    doze(1250ms)
  }

  expect_same(Ear.heard(), undisturbed(house, 18.0))
}

test "after a stall, a hit that's too close to start on time is dropped too" {
  tab = open_tab("/")
  tab.click("Start the room")
  tab.hide()

  // The page wakes 10 milliseconds before all five layers strike their first tables.
  doze(16_050ms)
  listen(2s)
  rest = undisturbed(house, 18.05).filter(cue => cue.time >= 16.11)
  expect_same(Ear.heard(), undisturbed(house, 1.5) + rest)
}

test "a change at the very instant of a hit neither repeats it nor loses it" {
  tab = open_tab("/")
  tab.set_frame_rate(1)
  tab.click("8 s")

  // From the last two starts, seconds and progress round to opposite sides of that hit.
  wait(each(0ms, 230ms, 7970ms))
  tab.click("Start the room")
  listen(8s)
  slide_limit(tab, 8)
  listen(250ms)

  // Only a layer that's just entering is silent, so there's one such hit in each doubling.
  expect Ear.heard().count(cue => cue.note.loudness == 0.0) == 2
}

test "each ring turns twice as far as the one outside it, and then takes the next one's place" {
  tab = open_tab("/")
  tab.set_frame_rate(2)
  violet_at_start = ring_transform(tab, "violet")
  tab.click("Start the room")
  listen(8s)
  tab.click("Pause")

  // In half a doubling, Amber passes 32 × (√2 − 1) tables of 22.5 degrees.
  expect ring_transform(tab, "amber") == "scale(4.3301) rotate(-298.23)"
  expect ring_transform(tab, "rose") == "scale(3.2476) rotate(-236.47)"
  expect ring_transform(tab, "violet") == "scale(2.4357) rotate(-112.94)"
  tab.click("Start the room")
  listen(8s)
  tab.click("Pause")
  expect ring_transform(tab, "rose") == violet_at_start
}

test "a browser with no sound says so" {
  tab = open_tab("/")
  Speaker.wake.answer_next(false)
  tab.click("Start the room")
  expect tab.is_visible("This browser can't make sound.") and tab.is_visible("Start the room")
}

test "a crowded ring covers its weakest pieces" {
  tab = open_tab("/")

  // Jade's first turn takes 0.7 seconds, so it keeps only the four strong accents.
  numbers = List.filled_by(16, index => index + 1)
  covered = numbers.filter(
    number => tab.count(css("[data-layer=jade] [data-table='{number}'] .cloche")) == 1
  )
  expect covered == [3, 4, 7, 8, 9, 12, 15, 16]
  expect tab.count(css("[data-layer=violet] .cloche")) == 0
}

test "a chime is drawn round the table that was just struck" {
  tab = open_tab("/")
  tab.click("Start the room")
  listen(1s)
  wait(20ms)

  // Rose passes 2.8 tables a second, so its third table was struck 0.2 seconds ago.
  chime = tab.attribute(css("[data-layer=rose] .chime"), "transform")
  expect chime == tab.attribute(css("[data-layer=rose] [data-table='3']"), "transform")
  tab.click("Pause")
  expect tab.count(css(".chime")) == 0
}

test "tightening the limit in the middle drops hits, and shifts none" {
  tab = open_tab("/")
  tab.click("Start the room")
  listen(1s)
  slide_limit(tab, 3)
  listen(2s)
  expect tab.is_visible("3 hits a second")
  after = undisturbed(Tune { ..house, limit: 3 }, 3.0).filter(cue => cue.time >= 1.06)
  expect_same(Ear.heard(), undisturbed(house, 1.06) + after)
}

test "a new pace carries on from the same tempo" {
  tab = open_tab("/")
  tab.set_frame_rate(2)
  violet_at_start = ring_transform(tab, "violet")
  tab.click("Start the room")

  // These are a quarter of a doubling, and then the other three quarters.
  listen(4s)
  tab.click("8 s")
  listen(6s)
  tab.click("Pause")
  expect ring_transform(tab, "rose") == violet_at_start
  expect tab.texts(css(".paces [aria-pressed=true]")) == ["8 s"]
}

test "the speedometer doubles with the room" {
  tab = open_tab("/")
  tab.set_frame_rate(1)
  tab.click("Start the room")
  listen(16s)
  tab.click("Pause")
  expect tab.texts(css(".speedometer")) == ["If the rush were real: 235 bpm."]
}

test "the table that's being struck is the one under the spoon" {
  set_time_limit(120s)
  tab = open_tab("/")
  tab.set_frame_rate(1)
  tab.click("Start the room")

  // Rose reaches its fifth table after 16 × log2(68 / 64) seconds.
  wait(1399ms)
  tab.click("Pause")
  struck = tab.bounding_box(css("[data-layer=rose] [data-table='5'] .cloth"))
  hub = tab.bounding_box(css(".hub"))
  expect (struck.x + struck.width / 2.0).is_near(hub.x + hub.width / 2.0, 1.0)
  expect struck.y < hub.y
}

test "with reduced motion, the tables don't turn, but the music plays" {
  set_time_limit(120s)
  tab = open_tab("/")
  tab.set_reduced_motion(true)
  tab.set_frame_rate(1)
  tab.click("Start the room")
  listen(1s)
  tab.click("Pause")
  first = tab.bounding_box(css("[data-layer=rose] [data-table='1'] .cloth"))
  hub = tab.bounding_box(css(".hub"))
  expect (first.x + first.width / 2.0).is_near(hub.x + hub.width / 2.0, 1.0)
  expect_same(Ear.heard(), undisturbed(house, 1.0))
}

test "a ring is dark as it enters, and fully lit in the middle" {
  tab = open_tab("/")
  rings = ["amber", "rose", "violet", "sky", "jade"].map(name => css(".ring[data-layer={name}]"))
  expect rings.filter_map(ring => tab.attribute(ring, "opacity"))
    == ["0.00", "0.83", "1.00", "1.00", "0.83"]
}
