// Reads the tuner's measurements, which are CSV with a row for each pair of matching keys.
import csv
import unicode
import ./names { is_blank, is_ditto, name_key }
import ./pairs { Pair }
import ./ruler { Hertz, Reading, to_reading }

// Two rows have the same tone if its `key` is the same, however each spells it.
pub data ToneName { spelling: Text, key: Text }

// A row with no tone stands alone.
pub data Row { instrument: Text, key: Text, pair: Pair, tone: ToneName? = none }

pub spec fn has_distinct_names(rows: [Row]) -> Bool {
  every i, a in rows {
    every j, b in rows {
      if a.instrument == b.instrument and a.key == b.key { i == j }
    }
  }
}

pub spec fn has_no_dittos(rows: [Row]) -> Bool {
  every row in rows {
    not is_ditto(row.instrument)
      and not is_ditto(row.key)
      and if row.tone is some(tone) { not is_ditto(tone.spelling) }
  }
}

pub data BadReadings { message: Text }

// Where each used column is in a row. `tone` is none if tones are ignored.
data Columns { instrument: Size, key: Size, low_hz: Size, high_hz: Size, tone: Size? }

const no_pairs = "there are no pairs to tune"

const separators = ascii_set(",\n")

fn parse_name(cell: Str, column: Str, line: Int) -> Text {
  claim if succeeds { not is_ditto(result) }

  name = unicode.trim(cell)
  if is_blank(name) {
    fail BadReadings { message: "line {line}: {column} is blank" }
  }

  if is_ditto(name) {
    fail BadReadings { message: "line {line}: {column} is a ditto mark, so write it out" }
  }

  name
}

fn parse_tone(cell: Str, line: Int) -> ToneName? {
  if is_blank(cell) { return none }
  ToneName { spelling: parse_name(cell, "tone", line), key: name_key(cell) }
}

fn parse_reading(cell: Str, column: Str, line: Int) -> Reading {
  to_reading(cell) else fail BadReadings {
    message: "line {line}: {column} must be from 20 to 20000, with at most two decimals",
  }
}

// How many lines of this cell could be rows if its quote marks are stray. Such a line has enough
// commas for a pair, or is as wide as a row along with the cells beside it.
fn count_possible_rows(cell: Str, column: Size, width: Size) -> Int {
  lines = cell.split('\n').list()
  var rows = 0
  for i, line in lines {
    commas = line.count(",")
    before = if i == 0 { column } else { 0 }
    after = if i == lines.size - 1 { width - 1 - column } else { 0 }
    if commas >= 3 or before + commas + after >= width - 1 { rows += 1 }
  }

  rows
}

// Two stray quote marks, such as dittos, make one cell of all that's between them. If they're on
// different rows, that cell has a line break, and a row's commas and readings. An honest note may
// have all those, so in a column that isn't `used`, its lines have to look like rows too.
fn refuse_hidden_row(cells: [Text], used: [Size], line: Int) {
  for column, cell in cells {
    if cell.has('\n')
        and cell.count(",") >= cells.size - 1
        and cell.split_in(separators).count(part => to_reading(name_key(part)) is not none) >= 2
        and (used.has(column) or count_possible_rows(cell, column, cells.size) >= 2) {
      fail BadReadings { message: "line {line}: a quote mark hides the next row inside a cell" }
    }
  }
}

fn Columns.used(self) -> List<Size> {
  var used: List<Size> = [@instrument, @key, @low_hz, @high_hz]
  if @tone is some(tone) { used.push(tone) }
  used
}

fn find_column(titles: [Text], column: Str, line: Int) -> Size {
  titles.find_where(title => title == column)
    else fail BadReadings { message: "line {line}: there's no column named {column}" }
}

fn parse_header(cells: [Text], with_tones: Bool, line: Int) -> Columns {
  titles = cells.map(cell => name_key(cell))
  for column in ["instrument", "key", "low_hz", "high_hz", "tone"] {
    is_used = with_tones or column != "tone"
    if is_used and titles.count(title => title == column) > 1 {
      fail BadReadings { message: "line {line}: two columns are named {column}" }
    }
  }

  Columns {
    instrument: find_column(titles, "instrument", line),
    key: find_column(titles, "key", line),
    low_hz: find_column(titles, "low_hz", line),
    high_hz: find_column(titles, "high_hz", line),
    tone: if with_tones { find_column(titles, "tone", line) } else { none },
  }
}

fn parse_row(cells: [Text], columns: Columns, line: Int) -> Row {
  // Each reading is the number in its own column.
  claim if succeeds {
    Hertz.read(cells[columns.low_hz].trim()) == Hertz.units(result.pair.low)
      and Hertz.read(cells[columns.high_hz].trim()) == Hertz.units(result.pair.high)
  }

  Row {
    instrument: parse_name(cells[columns.instrument], "instrument", line),
    key: parse_name(cells[columns.key], "key", line),
    pair: Pair {
      low: parse_reading(cells[columns.low_hz], "low_hz", line),
      high: parse_reading(cells[columns.high_hz], "high_hz", line),
    },
    tone: if columns.tone is some(tone) { parse_tone(cells[tone], line) } else { none },
  }
}

// Two rows are of one instrument if this is the same, however each spells it.
pub fn Row.instrument_key(self) -> Text { name_key(@instrument) }

fn Row.name(self) -> (Text, Text) { (@instrument_key(), name_key(@key)) }

// Some spreadsheets quote every cell, even in an empty row.
fn is_empty_row(row: Str) -> Bool {
  row.split(',').all(cell => is_blank(cell.strip_prefix(`"`)?.strip_suffix(`"`) else cell))
}

// Spreadsheets write an empty row as a line of commas, but the reader only skips an empty line.
fn clear_empty_rows(text: Str) -> Text {
  var lines = text.trim_prefix("\u{feff}").lines(), first = 0, quote_marks = 0
  for last in 0..lines.size {
    // A row goes on while a quote is open, and a line inside it may be part of a name.
    quote_marks += lines[last].count(`"`)
    if quote_marks % 2 == 1 { continue }
    if is_empty_row(lines[first..last + 1].join("\n")) {
      for i in first..=last { lines[i] = "" }
    }

    first = last + 1
  }

  lines.join("\n")
}

// Reads the next row, if there is one. It has to be as wide as the header.
fn next_row(edit reader: csv.Reader, width: Size) -> Bool {
  reader.max_cells = width
  has_row = reader.next() catch csv.ParseError { line, kind: :too_many_cells } {
    fail csv.ParseError { line, kind: :wrong_cell_count }
  }

  if has_row and reader.row.size < width {
    fail csv.ParseError { line: reader.line, kind: :wrong_cell_count }
  }

  has_row
}

fn parse_rows(text: Str, with_tones: Bool) -> List<Row> {
  claim if succeeds { has_distinct_names(result) and has_no_dittos(result) }
  claim if succeeds {
    every row in result { not row.pair.is_skipped }
  }

  cleared = clear_empty_rows(text)

  // A named_reader would refuse two unused columns with one title.
  var reader = csv.reader(cleared, ',')
  if not reader.next() { return [] }
  refuse_hidden_row(reader.row, used: [], line: reader.line)
  columns = parse_header(reader.row, with_tones, reader.line)
  used = columns.used()
  width = reader.row.size

  var rows = List<Row>(), lines = Map<(Text, Text), Int>(), tone_lines = Map<(Text, Text), Int>()
  while next_row(edit reader, width) {
    invariant every row in rows { lines.has(row.name()) }

    line = reader.line
    refuse_hidden_row(reader.row, used, line)
    row = parse_row(reader.row, columns, line)

    // A key that's listed twice would be filed twice.
    name = row.name()
    if lines.get(name) is some(earlier) {
      fail BadReadings {
        message: "line {line}: {row.instrument} {row.key} is already on line {earlier}",
      }
    }

    if row.tone is some(tone) {
      if tone_lines.get((name.0, tone.key)) is some(earlier) {
        fail BadReadings {
          message: "line {line}: {row.instrument} already has the tone {tone.spelling}, on line {earlier}",
        }
      }

      tone_lines[(name.0, tone.key)] = line
    }

    lines[name] = line
    rows.push(row)
  }

  rows
}

// The `tone` column is needed if `with_tones` is true, and otherwise it's ignored.
pub fn parse(text: Str, with_tones: Bool = false) -> List<Row> {
  claim if succeeds {
    not result.is_empty() and has_distinct_names(result) and has_no_dittos(result)
  }

  claim if succeeds {
    every row in result { not row.pair.is_skipped }
  }

  rows = parse_rows(text, with_tones) catch e {
    match e {
      BadReadings(problem) => fail problem
      csv.ParseError(problem) => fail BadReadings { message: "{problem}" }
    }
  }

  if rows.is_empty() { fail BadReadings { message: no_pairs } }
  rows
}

spec fn is_named(row: Row, instruments: [Text]) -> Bool {
  any name in instruments { name_key(name) == row.instrument_key() }
}

pub spec fn has_instruments(rows: [Row], instruments: [Text]) -> Bool {
  every name in instruments {
    any row in rows { row.instrument_key() == name_key(name) }
  }
}

// The rows of these instruments are skipped and have no tone, and nothing else has changed.
pub spec fn are_marked(marked: [Row], rows: [Row], instruments: [Text]) -> Bool {
  marked.size == rows.size and every i, row in rows {
    marked[i]
      == if is_named(row, instruments) {
        Row { ..row, pair: Pair { ..row.pair, is_skipped: true }, tone: none }
      } else {
        row
      }
  }
}

// Marks the pairs of these instruments as skipped. Each then stands alone, so none has to match it.
pub fn skip(rows: [Row], instruments: [Text]) -> List<Row> {
  claim if succeeds { are_marked(result, rows, instruments) }
  claim succeeds
    == (has_instruments(rows, instruments)
      and any row in rows { not row.pair.is_skipped and not is_named(row, instruments) })

  in_file = Set.of(rows.map(row => row.instrument_key()))
  for name in instruments {
    if not in_file.has(name_key(name)) {
      fail BadReadings { message: "--skip: the file has no instrument named \"{name}\"" }
    }
  }

  skipped = Set.of(instruments.map(name => name_key(name)))
  marked = rows.map(row => {
    if skipped.has(row.instrument_key()) {
      Row { ..row, pair: Pair { ..row.pair, is_skipped: true }, tone: none }
    } else {
      row
    }
  })

  if marked.all(row => row.pair.is_skipped) { fail BadReadings { message: no_pairs } }
  marked
}

spec fn have_same_tone(a: Row, b: Row) -> Bool {
  a.tone is some(first) and b.tone is some(second) and first.key == second.key
}

pub spec fn are_tones_of(numbers: [Int], rows: [Row]) -> Bool {
  numbers.size == rows.size and every i, a in rows {
    every j, b in rows {
      (numbers[i] == numbers[j]) == (i == j or have_same_tone(a, b))
    }
  }
}

// For each row, the index of the first row of its tone, or its own if it stands alone.
pub fn tone_numbers(rows: [Row]) -> List<Int> {
  claim are_tones_of(result, rows)

  var numbers = List<Int>(), firsts = Map<Text, Int>()
  for i, row in rows {
    invariant numbers.size == i
    invariant every key, first in firsts {
      0 <= first < i and rows[first].tone is some(tone) and tone.key == key
    }

    invariant every j, number in numbers {
      if rows[j].tone is some(tone) { firsts.get(tone.key) == number } else { number == j }
    }

    numbers.push(if row.tone is some(tone) { firsts.get_or_insert(tone.key, i) } else { i })
  }

  numbers
}
