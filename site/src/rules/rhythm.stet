// A rhythm is a bar, what stands on each of its tables, and which one has the "Reserved" card.
import ./bar { Bar, Place }

pub table Piece | label: Str {
  plate         | "Plate"
  saucer        | "Saucer"
  tumbler       | "Tumbler"
  wine          | "Wine glass"
  flute         | "Flute"
}

pub table Accent | strength: Int {
  soft           | 1
  medium         | 2
  strong         | 3
}

// The claims about thinning go by strength, so it has to match the names that people see.
claim Accent.soft.strength < Accent.medium.strength < Accent.strong.strength

pub data Setting { piece: Piece, accent: Accent }

pub data Rhythm { bar: Bar, tables: List<Setting?>, reserved: Place? = none }
  where tables.size == bar.table_count() and may_have_card(tables, reserved)

// Why a table can't be reserved.
pub type Refusal = bare | outranked

// A reserved piece outlasts all the others. If one of those were stronger, it would be thinned out
// before a weaker one.
fn refusal(tables: [Setting?], place: Place) -> Refusal? {
  some(some(own)) = tables.get(place) else return :bare
  if tables.any(other => (other?.accent.strength else 0) > own.accent.strength) {
    return :outranked
  }

  none
}

fn may_have_card(tables: [Setting?], card: Place?) -> Bool {
  place = card else return true
  refusal(tables, place) is none
}

pub fn Rhythm.bare(bar: Bar) -> Rhythm {
  Rhythm { bar, tables: List.filled(bar.table_count(), none) }
}

pub fn Rhythm.piece_count(self) -> Int { @tables.count(setting => setting is not none) }

// The table has a piece, and no other is stronger.
spec fn Rhythm.has_strongest(self, place: Place) -> Bool {
  place < @tables.size and @tables[place] is some(own) and every found in @tables {
    if found is some(other) { other.accent.strength <= own.accent.strength }
  }
}

// Moves the card to a table, or says why not.
pub fn Rhythm.reserve(edit self, place: Place) -> Refusal? {
  claim (result is none) == (old self).has_strongest(place)
  claim @reserved == if result is none { some(place) } else { old @reserved }
  claim @bar == old @bar and @tables == old @tables

  if refusal(@tables, place) is some(why) { return why }
  @reserved = place
  none
}

// Presses a table with a piece in hand, or with none to clear it.
pub fn Rhythm.press(edit self, place: Place, in_hand: Piece?) {
  require place < @tables.size

  claim @bar == old @bar
  claim every other in 0..@tables.size { other == place or @tables[other] == old @tables[other] }
  claim if @tables[place] is some(setting) { in_hand == setting.piece }

  // A press only leaves a table bare if the hand is empty, or that piece was already at its
  // softest.
  claim (@tables[place] is none)
    == (in_hand is none
      or (old @tables[place]) is some(was) and in_hand == was.piece and was.accent == :soft)

  // The card stays just when the same kind of piece is under it, and no other is stronger.
  claim @reserved is none or @reserved == old @reserved
  claim if (old @reserved) is some(held) {
    (@reserved is not none)
      == (@has_strongest(held) and @tables[held]?.piece == (old @tables[held])?.piece)
  }

  card = @reserved.take()
  after = after_press(@tables[place], in_hand)
  is_same_piece = after?.piece == @tables[place]?.piece
  @tables[place] = after

  // The card goes back to its own piece, unless another is now stronger.
  if card is some(held) and (held != place or is_same_piece) { _ = @reserve(held) }
}

// A new piece starts strong, and each further press weakens it until it's gone.
fn after_press(before: Setting?, in_hand: Piece?) -> Setting? {
  piece = try in_hand
  if before is some(setting) and setting.piece == piece {
    return Setting { piece, accent: try weaker(setting.accent) }
  }

  Setting { piece, accent: :strong }
}

table weaker(accent: Accent) -> Accent? {
  :strong => :medium
  :medium => :soft
  :soft   => none
}
