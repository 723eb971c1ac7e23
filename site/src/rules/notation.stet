// A rhythm as text. Each table is a piece's letter and an accent's strength, or two dashes if it's
// bare, so a rhythm may begin "p3--w1--". The bar comes before that, as "3x2_" for 3 beats of 2.
// It's left out for 4 beats of 4, which is all that older links and saves could hold. A card
// comes before both, as "r11_" for table 11.
import ./bar { Bar, Beats, Place, TablesPerBeat, common_time }
import ./rhythm { Accent, Piece, Rhythm, Setting }

const bare_table = "--"

fn write_setting(setting: Setting) -> Text {
  "{setting.piece.name.first_bytes(1)}{setting.accent.strength}"
}

fn write_bar(bar: Bar) -> Text { "{bar.beats}x{bar.tables_per_beat}" }

pub fn write(rhythm: Rhythm) -> Text {
  tables = rhythm.tables
    .map(found => if found is some(setting) { write_setting(setting) } else { Text(bare_table) })
    .join("")
  laid = if rhythm.bar == common_time { tables } else { "{write_bar(rhythm.bar)}_{tables}" }
  if rhythm.reserved is some(place) { "r{place + 1}_{laid}" } else { laid }
}

fn parse_setting(code: [u8]) -> Setting? {
  for piece in Piece.all {
    for accent in Accent.all {
      setting = Setting { piece, accent }
      if write_setting(setting).bytes == code { return setting }
    }
  }

  none
}

fn parse_bar(text: Str) -> Bar? {
  (beats, some(tables_per_beat)) = text.cut('x') else return none
  Bar {
    beats: try Beats.of(try beats.to_int()),
    tables_per_beat: try TablesPerBeat.of(try tables_per_beat.to_int()),
  }
}

// Spaces are ignored, so that a rhythm can be written in beats.
fn parse_tables(bar: Bar, text: Str) -> Rhythm? {
  var tables = List<Setting?>()
  for code in text.replace(" ", "").bytes.chunks(2) {
    if code == bare_table.bytes { tables.push(none) } else { tables.push(try parse_setting(code)) }
  }

  if tables.size != bar.table_count() { return none }
  Rhythm { bar, tables }
}

fn parse_without_card(text: Str) -> Rhythm? {
  (named_bar, some(tables)) = text.cut('_') else return parse_tables(common_time, text)
  parse_tables(try parse_bar(named_bar), tables)
}

pub fn parse(text: Str) -> Rhythm? {
  after_mark = text.strip_prefix("r") else return parse_without_card(text)
  (written_number, some(laid)) = after_mark.cut('_') else return none
  number = try Size.of(try written_number.to_int())
  var rhythm = try parse_without_card(laid)
  if rhythm.reserve(try Place.of(number - 1)) is not none { return none }
  rhythm
}

// This is for rhythms that are written in the source.
pub fn known(text: Str) -> Rhythm { parse(text) else panic("not a rhythm") }
