// Rule 10: a file is refused if stray quote marks seem to have hidden one of its rows.
//
// Two stray quote marks, such as dittos, make one cell of all that's between them. If they're on
// different rows, the file may still be good CSV, with a pair missing. An honest cell can have the
// very same bytes, so this goes by what a cell looks like.
import ./columns { Header }
import ./names { name_key }
import ./refusal
import ./ruler { to_reading }

const separators = ascii_set(",\n")

fn count_pitches(cell: Str) -> Int {
  cell.split_in(separators).count(part => to_reading(name_key(part)) is not none)
}

// A cell that has swallowed a row has its line break, its commas and its two pitches. No honest
// name or pitch is likely to, so in a used column that's enough.
fn has_parts_of_a_row(cell: Str, width: Size) -> Bool {
  cell.has('\n') and cell.count(",") >= width - 1 and count_pitches(cell) >= 2
}

// How many lines of this cell could be rows if its quote marks are stray. Such a line has enough
// commas for a pair, or is as wide as a row along with the cells beside it.
fn count_possible_rows(cell: Str, place: Size, width: Size) -> Int {
  lines = cell.split('\n').list()
  var rows = 0
  for i, line in lines {
    commas = line.count(",")
    before = if i == 0 { place } else { 0 }
    after = if i == lines.size - 1 { width - 1 - place } else { 0 }
    if commas >= 3 or before + commas + after >= width - 1 { rows += 1 }
  }

  rows
}

// An honest note may well have the parts of a row, so in an unused column they also have to be laid
// out as rows.
fn is_laid_out_as_rows(cell: Str, place: Size, width: Size) -> Bool {
  has_parts_of_a_row(cell, width) and count_possible_rows(cell, place, width) >= 2
}

fn refuse(line: Int) {
  fail refusal.on_line(line, "a quote mark hides the next row inside a cell")
}

// A title that has swallowed a row is no used column's, so each is judged as an unused cell is.
// That lets this run before the columns are looked for, and blame the quote marks for one that's
// missing.
pub fn check_header(titles: [Text], line: Int) {
  for place, title in titles {
    if is_laid_out_as_rows(title, place, titles.size) { refuse(line) }
  }
}

pub fn check_row(cells: [Text], header: Header, line: Int) {
  for place, cell in cells {
    if not cell.has('\n') { continue }  // This is most cells, and a row may be very wide.
    hides_a_row = if header.is_used_at(place) {
      has_parts_of_a_row(cell, header.width)
    } else {
      is_laid_out_as_rows(cell, place, header.width)
    }

    if hides_a_row { refuse(line) }
  }
}
