// Reads the tuner's measurements, which are CSV with a row for each pair of matching keys.
import csv
import unicode
import ./columns { Column, Header }
import ./empty_rows
import ./hidden_rows
import ./names { is_blank, is_ditto, name_key }
import ./pairs { Pair }
import ./refusal { BadReadings }
import ./rows { Row, ToneName, has_distinct_names, has_no_dittos }
import ./ruler { Hertz, Reading, to_reading }

fn parse_name(cells: [Text], header: Header, column: Column, line: Int) -> Text {
  claim if succeeds { not is_ditto(result) }

  name = unicode.trim(header.cell(cells, column))
  if is_blank(name) { fail refusal.on_line(line, "{column.name} is blank") }
  if is_ditto(name) {
    fail refusal.on_line(line, "{column.name} is a ditto mark, so write it out")
  }

  name
}

fn parse_tone(cells: [Text], header: Header, line: Int) -> ToneName? {
  cell = header.cell(cells, :tone)
  if is_blank(cell) { return none }
  ToneName { spelling: parse_name(cells, header, :tone, line), key: name_key(cell) }
}

fn parse_reading(cells: [Text], header: Header, column: Column, line: Int) -> Reading {
  to_reading(header.cell(cells, column)) else fail refusal.on_line(
    line,
    "{column.name} must be from 20 to 20000, with at most two decimals",
  )
}

fn parse_row(cells: [Text], header: Header, line: Int) -> Row {
  // Each reading is the number in its own column.
  claim if succeeds {
    header.places.get(:low_hz) is some(low_place)
      and header.places.get(:high_hz) is some(high_place)
      and Hertz.read(cells[low_place].trim()) == Hertz.units(result.pair.low)
      and Hertz.read(cells[high_place].trim()) == Hertz.units(result.pair.high)
  }

  Row {
    instrument: parse_name(cells, header, :instrument, line),
    key: parse_name(cells, header, :key, line),
    pair: Pair {
      low: parse_reading(cells, header, :low_hz, line),
      high: parse_reading(cells, header, :high_hz, line),
    },
    tone_name: if header.has(:tone) { parse_tone(cells, header, line) } else { none },
  }
}

// Reads the next row, if there is one. It has to be as wide as the header.
fn next_row(edit reader: csv.Reader, width: Size) -> Bool {
  reader.max_cells = width
  has_row = reader.next() catch csv.ParseError { line, kind: :too_many_cells } {
    fail csv.ParseError { line, kind: :wrong_cell_count }
  }

  if has_row and reader.row.size < width {
    fail csv.ParseError { line: reader.line, kind: :wrong_cell_count }
  }

  has_row
}

fn parse_rows(text: Str, with_tones: Bool) -> List<Row> {
  claim if succeeds { has_distinct_names(result) and has_no_dittos(result) }
  claim if succeeds {
    every row in result { not row.pair.is_skipped }
  }

  cleared = empty_rows.clear(text)

  // A named_reader would refuse two unused columns with one title.
  var reader = csv.reader(cleared, ',')
  if not reader.next() { return [] }
  hidden_rows.check_header(reader.row, reader.line)
  header = Header.parse(reader.row, with_tones, reader.line)

  var rows = List<Row>(), lines = Map<(Text, Text), Int>(), tone_lines = Map<(Text, Text), Int>()
  while next_row(edit reader, header.width) {
    invariant every row in rows { lines.has(row.name()) }

    line = reader.line
    hidden_rows.check_row(reader.row, header, line)
    row = parse_row(reader.row, header, line)

    // A key that's listed twice would be filed twice.
    name = row.name()
    if lines.get(name) is some(earlier) {
      fail refusal.on_line(line, "{row.instrument} {row.key} is already on line {earlier}")
    }

    if row.tone_name is some(tone_name) {
      if tone_lines.get((name.0, tone_name.key)) is some(earlier) {
        fail refusal.on_line(
          line,
          "{row.instrument} already has the tone {tone_name.spelling}, on line {earlier}",
        )
      }

      tone_lines[(name.0, tone_name.key)] = line
    }

    lines[name] = line
    rows.push(row)
  }

  rows
}

// The `tone` column is needed if `with_tones` is true, and otherwise it's ignored.
pub fn parse(text: Str, with_tones: Bool = false) -> List<Row> {
  claim if succeeds {
    not result.is_empty() and has_distinct_names(result) and has_no_dittos(result)
  }

  claim if succeeds {
    every row in result { not row.pair.is_skipped }
  }

  rows = parse_rows(text, with_tones) catch e {
    match e {
      BadReadings(problem) => fail problem
      csv.ParseError(problem) => fail BadReadings { message: "{problem}" }
    }
  }

  if rows.is_empty() { fail refusal.no_pairs() }
  rows
}
