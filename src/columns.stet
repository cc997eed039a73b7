// Finds the columns that the program uses, by the titles in the file's header.
import ./names { name_key }
import ./refusal

// Each case's name is its title. A header's faults are reported in this order.
pub type Column = instrument | key | low_hz | high_hz | tone

pub type Header {
  pub readonly width: Size,                // how many cells a row has, used or not
  pub readonly places: Map<Column, Size>,  // where each used column is in a row
}

// The `tone` column is only used if `with_tones` is true.
pub fn Header.parse(cells: [Text], with_tones: Bool, line: Int) -> Header {
  titles = cells.map(cell => name_key(cell))
  used = Column.all.filter(column => with_tones or column is not :tone)
  for column in used {
    if titles.count(title => title == column.name) > 1 {
      fail refusal.on_line(line, "two columns are named {column.name}")
    }
  }

  var places = Map<Column, Size>()
  for column in used {
    places[column] = titles.find_where(title => title == column.name)
      else fail refusal.on_line(line, "there's no column named {column.name}")
  }

  Header { width: cells.size, places }
}

pub fn Header.has(self, column: Column) -> Bool { @places.has(column) }

pub fn Header.is_used_at(self, place: Size) -> Bool { @places.any((_, used) => used == place) }

// A row's cell in one of the used columns.
pub fn Header.cell(self, cells: [Text], column: Column) -> Str {
  cells[@places.get(column) else panic("the column is used")]
}
