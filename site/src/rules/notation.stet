// A rhythm as text. Each table is a piece's letter and an accent's strength, or two dashes if it's
// bare, so a rhythm may begin "p3--w1--".
import ./rhythm { Accent, Piece, Rhythm, Setting, table_count }

const bare_table = "--"

fn write_setting(setting: Setting) -> Text {
  "{setting.piece.name.first_bytes(1)}{setting.accent.strength}"
}

pub fn write(rhythm: Rhythm) -> Text {
  rhythm.tables
    .map(found => if found is some(setting) { write_setting(setting) } else { Text(bare_table) })
    .join("")
}

fn parse_setting(code: [u8]) -> Setting? {
  for piece in Piece.all {
    for accent in Accent.all {
      setting = Setting { piece, accent }
      if write_setting(setting).bytes == code { return setting }
    }
  }

  none
}

// Spaces are ignored, so that a rhythm can be written in beats.
pub fn parse(text: Str) -> Rhythm? {
  var tables = List<Setting?>()
  for code in text.replace(" ", "").bytes.chunks(2) {
    if code == bare_table.bytes { tables.push(none) } else { tables.push(try parse_setting(code)) }
  }

  if tables.size != table_count { return none }
  Rhythm { tables }
}

// This is for rhythms that are written in the source.
pub fn known(text: Str) -> Rhythm { parse(text) else panic("not a rhythm") }
