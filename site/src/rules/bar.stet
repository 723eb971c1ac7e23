// How one turn of a ring is divided into beats, and those into tables.

pub type Beats = Int where 2 <= it <= 7
pub type TablesPerBeat = Int where 2 <= it <= 4

pub data Bar { beats: Beats, tables_per_beat: TablesPerBeat }

pub const common_time = Bar { beats: 4, tables_per_beat: 4 }

pub fn Bar.table_count(self) -> Int { @beats * @tables_per_beat }
