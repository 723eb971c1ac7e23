// Setting the tables, and what's heard as they change.
import test_tabs { css, open_tab }
import ./rules/menu { Dish }
import ./rules/score { Tune }
import ./state/speaker { Speaker }
import ./support/controls { table_button }
import ./support/fake_speaker { Ear, FakeSpeaker, expect_same, listen, undisturbed }
import ./support/idle_usher { IdleUsher }
import ./support/readings { laid_tables }
import ./support/tunes { house }
import ./views/notices { Usher }

with test_tabs, Speaker, Ear = FakeSpeaker(), Usher = IdleUsher {}

test "pieces are laid, softened and cleared, in every ring of the room" {
  tab = open_tab("/")
  tab.click("Clear all")
  tab.click("Table 2: bare")
  tab.click("Plate")
  tab.click("Table 16: bare")
  tab.click("Table 16: strong plate")
  expect laid_tables(tab) == ["Table 2: strong wine glass", "Table 16: medium plate"]
  expect tab.texts(css(".tables button")).filter(text => text.contains("•")) == ["2•••", "16••"]
  expect tab.count(css(".ring .piece")) == 10
  expect tab.count(css(".ring [data-table='2'] [data-piece=wine]")) == 5
  expect tab.count(css(".ring [data-table='16'] .cloth.medium")) == 5

  tab.click("Nothing")
  tab.click(table_button(2))
  expect laid_tables(tab) == ["Table 16: medium plate"]
}

test "a table can be set in the room itself" {
  tab = open_tab("/")
  tab.click(css(".ring[data-layer=violet] [data-table='6']"))
  expect tab.name_of(table_button(6)) == "Table 6: strong wine glass"
}

test "the menu replaces the rhythm, and Undo brings it back" {
  tab = open_tab("/")
  expect tab.is_disabled("Undo")
  tab.click(table_button(2))
  mine = laid_tables(tab)

  // Choosing it twice is only one step.
  tab.click("Havana")
  tab.click("Havana")
  expect laid_tables(tab).size == 7
  expect tab.texts(css(".dishes [aria-pressed=true]")) == ["Havana"]
  tab.click("Undo")
  expect laid_tables(tab) == mine
  tab.click("Redo")
  expect laid_tables(tab).size == 7 and tab.is_disabled("Redo")
}

test "each surprise is new, and has a downbeat" {
  tab = open_tab("/")
  tab.click("Surprise me")
  first = laid_tables(tab)
  tab.click("Surprise me")
  expect laid_tables(tab) != first and first[0] == "Table 1: strong plate"
}

test "a change is heard at once, without the room missing a step" {
  tab = open_tab("/")
  tab.click("Start the room")
  listen(2s)
  tab.click("Havana")
  listen(2s)
  before = undisturbed(house, 2.06)
  after = undisturbed(Tune { rhythm: Dish.clave.rhythm() }, 4.0).filter(cue => cue.time >= 2.06)
  expect_same(Ear.heard(), before + after)
}

test "a bare room is silent, and says why" {
  tab = open_tab("/")
  tab.click("Clear all")
  tab.click("Start the room")
  listen(2s)
  expect Ear.heard() == []
  expect tab.is_visible("The tables are bare, so the spoon has nothing to strike.")
}

test "a piece is tapped as it's laid, unless that would add a stray hit to the music" {
  tab = open_tab("/")
  tab.click("Flute")
  for _ in 0..4 { tab.click(table_button(2)) }
  listen(1s)
  expect Ear.heard().map(cue => cue.note.loudness) == [1.0, 1.0, 0.58, 0.3]
  expect Ear.heard().all(cue => cue.note.piece == :flute)

  tab.click("Havana")
  tab.click("Start the room")
  tab.click("Flute")
  listen(1s)
  expect Ear.heard().count(cue => cue.note.piece == :flute) == 4
}

test "the hint says what a press would do with what's in hand, and picking that up isn't a step" {
  tab = open_tab("/")
  hint = css(".tables + .hint")
  softening = "Press again to soften it, until it's gone."
  expect tab.texts(hint) == ["Press a table to lay a wine glass. {softening}"]
  tab.click("Saucer")
  expect tab.texts(hint) == ["Press a table to lay a saucer. {softening}"]
  tab.click("Nothing")
  expect tab.texts(hint) == ["Press a table to clear it."]
  tab.click("Reserved card")
  expect tab.texts(hint)
    == ["Press a table to keep its piece uncovered. Press again to take the card off."]
  expect tab.is_disabled("Undo")
}
