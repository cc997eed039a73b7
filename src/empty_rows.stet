// Rule 13: an empty row is ignored wherever it is.
import ./names { is_blank }

// Some spreadsheets quote every cell, even in an empty row.
fn is_empty_row(row: Str) -> Bool {
  row.split(',').all(cell => is_blank(cell.strip_prefix(`"`)?.strip_suffix(`"`) else cell))
}

// Spreadsheets write an empty row as a line of commas, but the CSV reader only skips an empty
// line. So this empties their lines, and doesn't remove them, which keeps the line numbers right.
pub fn clear(text: Str) -> Text {
  var lines = text.trim_prefix("\u{feff}").lines(), first = 0, quote_marks = 0
  for last in 0..lines.size {
    // A row goes on while a quote is open, and a line inside it may be part of a name.
    quote_marks += lines[last].count(`"`)
    if quote_marks % 2 == 1 { continue }
    if is_empty_row(lines[first..last + 1].join("\n")) {
      for i in first..=last { lines[i] = "" }
    }

    first = last + 1
  }

  lines.join("\n")
}
