// The reveal: hearing one layer at a time, with its figures and the chart.
import math { tau }
import test_tabs { BrowserTab, css, open_tab }
import ./rules/layers { Layer }
import ./state/speaker { Speaker }
import ./support/controls { choose_bar }
import ./support/fake_speaker { Ear, FakeSpeaker, expect_same, first_note, listen, undisturbed }
import ./support/idle_usher { IdleUsher }
import ./support/opening { open_and_click }
import ./support/tunes { house }
import ./views/notices { Usher }

with test_tabs, Speaker, Ear = FakeSpeaker(), Usher = IdleUsher {}

test "the reveal gives each layer's tempo, volume and hits" {
  tab = open_tab("/")
  tab.set_frame_rate(1)
  expect tab.count(css(".tempo")) == 0
  tab.click("Reveal the trick")
  expect tab.texts(css(".tempo")) == ["21 bpm", "42 bpm", "83 bpm", "166 bpm", "333 bpm"]
  expect tab.texts(css(".kept"))
    == ["12/12 hits", "12/12 hits", "12/12 hits", "9/12 hits", "4/12 hits"]

  tab.click("Start the room")
  listen(24s)
  tab.click("Pause")
  expect tab.texts(css(".tempo")) == ["59 bpm", "118 bpm", "235 bpm", "471 bpm", "29 bpm"]
  expect tab.texts(css(".volume")) == ["65% loud", "100% loud", "65% loud", "10% loud", "10% loud"]
}

test "the reveal begins with the loudest layer" {
  tab = open_tab("/")
  tab.set_frame_rate(1)
  tab.click("Reveal the trick")
  expect tab.has_text(css(".story"), "You're hearing only Violet. It's the loudest now")
  tab.click("Start the room")
  listen(18s)
  expect tab.has_text(css(".story"), "You're hearing only Violet. It's getting too fast")
  tab.click("Reveal the trick")
  tab.click("Reveal the trick")
  expect tab.has_text(css(".story"), "You're hearing only Rose. It's the loudest now")
}

test "the words under the buttons say where the chosen layer is in its life" {
  tab = open_and_click(["32 s", "Reveal the trick"])
  tab.set_frame_rate(1)
  for (layer, words) in [
    ("amber", "You're hearing only Amber. It has slipped in at a crawl."),
    ("rose", "You're hearing only Rose. It's gathering speed and getting louder"),
    ("jade", "You're hearing only Jade. It's racing off into silence"),
  ] {
    tab.click(css("button[data-layer={layer}]"))
    listen(1s)
    expect tab.texts(css(".story"))[0].starts_with(words)
  }

  tab.click("Hear all five")
  expect tab.texts(css(".story"))[0].starts_with(
    "Each layer runs at exactly twice the speed of the one behind it. After 32 seconds"
  )
}

test "choosing a layer plays just that one, loudly enough to hear" {
  tab = open_tab("/")
  tab.click("Reveal the trick")
  tab.click(css("button[data-layer=amber]"))
  listen(3s)
  heard = Ear.heard()
  expect heard.map(cue => cue.note.piece) == [:plate, :flute, :wine, :saucer]
  expect heard[3].time.is_near(first_note + 16.0 * (36.0 / 32.0).log2(), 1e-9)
  expect heard[0].note.loudness == 0.35
  expect tab.attribute(css(".ring[data-layer=violet]"), "opacity") == "0.20"
  expect tab.count(css(".ring:not([data-layer=amber]) .chime")) == 0
}

test "all five come back in step, by the button or by the switch" {
  tab = open_tab("/")
  tab.click("Reveal the trick")
  tab.click(css("button[data-layer=jade]"))
  listen(1s)
  tab.click(each("Hear all five", "Reveal the trick"))
  listen(2s)
  expect_same(
    Ear.heard().filter(cue => cue.time >= 1.06),
    undisturbed(house, 3.0).filter(cue => cue.time >= 1.06),
  )
}

test "the chart has a stroke for each hit, and a marker for each layer" {
  tab = open_tab("/")
  tab.click("Reveal the trick")
  tab.click("8 s")
  tab.click("Clear all")
  tab.click("Table 1: bare")
  tab.click("Table 1: strong wine glass")

  // A layer makes 1 + 2 + 4 + 8 + 16 turns. Its second hit is 0.58 × 35% of the height of 90.
  path = tab.attribute(css(".hits.medium"), "d") else ""
  expect path.bytes.count(byte => byte == 'M') == 31
  expect path.starts_with("M0.0 0v-0.0M100.0 0v-18.0M158.5 ")
  expect tab.attribute(css(".hits.strong"), "d") == ""

  tab.click("Start the room")
  listen(2s)
  tab.click("Pause")
  expect tab.attribute(css(".marker[data-layer=sky]"), "transform") == "translate(325.0)"
  expect tab.attribute(css(".marker:not(.silent)"), "data-layer") == "violet"
}

fn volumes(tab: BrowserTab) -> Text { tab.texts(css(".volume")).join(" ").replace(" loud", "") }

test "a lone layer's button has the volume that's heard, and the chart has that among the five" {
  tab = open_tab("/")
  tab.set_frame_rate(1)
  tab.click("Reveal the trick")
  tab.click(css("button[data-layer=amber]"))
  expect volumes(tab) == "35% 35% 90% 90% 35%"
  expect (tab.attribute(css(".marker[data-layer=amber] circle"), "cy") else "").to_float() == 0.0
  tab.click("Hear all five")
  expect volumes(tab) == "0% 35% 90% 90% 35%"

  listen(24s)
  tab.click("Pause")
  tab.click(css("button[data-layer=jade]"))
  expect volumes(tab) == "65% 100% 65% 10% 35%"
}

test "a lone layer that has just entered has all its tables inside the windows" {
  set_time_limit(120s)
  (beats, count) = each((4, 4), (2, 2), (7, 4))
  tab = open_tab("/")
  choose_bar(tab, beats, count)
  tab.click("Reveal the trick")
  tab.click(css("button[data-layer=amber]"))
  windows = tab.bounding_box(css(".windows"))
  cloths = tab.bounding_boxes(css(".ring[data-layer=amber] .cloth"))
  expect cloths.size == beats * count

  // A table that's turned has a wider box, so this goes by the first one's.
  for cloth in cloths {
    across = cloth.x + cloth.width / 2.0 - (windows.x + windows.width / 2.0)
    down = cloth.y + cloth.height / 2.0 - (windows.y + windows.height / 2.0)
    expect across.hypot(down) + cloths[0].width / 2.0 < windows.width / 2.0
  }
}

fn ring_figure(tab: BrowserTab, layer: Layer, attribute: Str) -> F64 {
  text = tab.attribute(css(".ring[data-layer={layer.name}]"), attribute) else ""
  text.replace("scale(", "").replace(")", "").to_float() else panic("not a number")
}

// These are radii. A ring's parts are multiplied by its scale.
const hub_edge = 92.0
const wall_edge = 426.5
const carpet_span = (87.5, 114.85)
const widest_chime_edge = 123.7

test "all its life, a lone layer is in view, lit, clear of the others and as loud as it says" {
  set_time_limit(120s)
  lone = Layer.all[each(0..Layer.all.size)]
  tab = open_tab("/")
  tab.set_frame_rate(1)
  for label in ["8 s", "Reveal the trick"] { tab.click(label) }
  for step in 1..=32 {
    tab.click(css("button[data-layer={lone.name}]"))
    listen(1250ms)
    tab.click("Pause")

    scale = ring_figure(tab, lone, "transform")
    expect hub_edge < carpet_span.0 * scale and widest_chime_edge * scale < wall_edge
    expect ring_figure(tab, lone, "opacity") == 1.0
    for other in Layer.all.filter(layer => layer != lone) {
      other_scale = ring_figure(tab, other, "transform")
      expect carpet_span.1 * min(scale, other_scale) < carpet_span.0 * max(scale, other_scale)
      expect ring_figure(tab, other, "opacity") <= 0.2
    }

    expected = Layer.all.map(layer => {
      life = (F64(Int(layer)) + 1.25 * F64(step) / 8.0) / 5.0
      percent = max(50.0 - 50.0 * (tau * life).cos(), if layer == lone { 35.0 } else { 0.0 })
      "{percent.to_fixed(0)}%"
    })

    expect volumes(tab) == expected.join(" ")
  }
}
