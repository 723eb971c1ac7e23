// How one turn of a ring is divided into beats, and those into tables.

pub type Beats = Int where 2 <= it <= 7
pub type TablesPerBeat = Int where 2 <= it <= 4

pub data Bar { beats: Beats, tables_per_beat: TablesPerBeat }

pub const common_time = Bar { beats: 4, tables_per_beat: 4 }

pub const most_tables = 28

// A table's place in the ring. People see these numbered from 1.
pub type Place = Int where 0 <= it < most_tables

pub fn Bar.table_count(self) -> Int { @beats * @tables_per_beat }

pub fn Bar.places(self) -> List<Place> {
  claim never panics
  claim result == range_list(0, @table_count())

  List.filled_by(@table_count(), place => place)
}

// Where a table comes in its beat. The heavier parts do more to carry the pulse.
pub table Part | weight: Int {
  on_beat      | 3
  halfway      | 2
  late         | 1
  early        | 0
}

pub fn Bar.part_at(self, place: Place) -> Part {
  part_of_beat(@tables_per_beat, place % @tables_per_beat)
}

table part_of_beat(tables_per_beat: TablesPerBeat, tables_in: Int) -> Part {
  _ | 0 => :on_beat
  2 | 1 => :halfway
  4 | 2 => :halfway
  _ | 1 => :early
  _ | _ => :late
}
