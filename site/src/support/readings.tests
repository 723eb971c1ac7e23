// Ways to read back what the page shows, says and saves.
import test_tabs { BrowserTab, css }
import ../rules/score { Tune }
import ../rules/ticket
import ./controls { table_button }
import ./tunes { house }

// The ready-made rhythm if one is lit, then the doubling time, and then the limit.
pub fn choices(tab: BrowserTab) -> List<Text> {
  tab.texts(css(".dishes [aria-pressed=true], .paces [aria-pressed=true], .motor b"))
}

pub fn laid_tables(tab: BrowserTab) -> List<Text> {
  names =
    List.filled_by(tab.count(css(".tables button")), index => tab.name_of(table_button(index + 1)))
  names.filter(name => not name.ends_with("bare"))
}

pub const all_tables = List.filled_by(28, place => place + 1)

// The numbers of the tables on a layer's ring that have this part, such as ".piece".
pub fn tables_with(tab: BrowserTab, layer: Str, part: Str) -> List<Int> {
  all_tables.filter(
    number => tab.count(css("[data-layer={layer}] [data-table='{number}'] {part}")) == 1
  )
}

pub fn ring_transform(tab: BrowserTab, layer: Str) -> Text {
  parts = [css(".ring[data-layer={layer}]"), css("[data-layer={layer}] .turntable")]
  parts.filter_map(part => tab.attribute(part, "transform")).join(" ")
}

// The newest comes first.
pub fn notices_shown(tab: BrowserTab) -> List<Text> { tab.texts(css(".toast span")) }

// The notice for a link that has replaced your rhythm and both of these settings.
pub fn all_replaced(seconds: Int, limit: Int) -> Text {
  "This replaces your saved rhythm, your doubling time of {seconds} s and your limit of {limit}. "
    + "Undo twice to get just the rhythm back."
}

pub fn saved(tab: BrowserTab) -> Tune? {
  ticket.parse(tab.stored(:local, "tune") else return house)
}
