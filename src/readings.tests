import random
import ./helpers {
  complaint, could_hide_a_row, header, hidden_row, notes_header, saved, tone_header,
}
import ./skipping { skip }

const sample: Str = embed "../samples/gong-kebyar.csv"

test "the sample gamelan has 30 pairs" { expect parse(sample).size == 30 }

test "a spreadsheet's export is read, with its columns in any order" {
  text =
    "\u{feff}Key, High_Hz ,notes,low_hz,instrument\r\n ding ,287,new, 280.25,jublag\r\n,,,,\r\n"
  expect parse(text)
    == [Row { instrument: "jublag", key: "ding", pair: Pair { low: 28_025, high: 28_700 } }]
}

test "any two readings are read back as they were written" (low: Reading, high: Reading) {
  text = "{header}a,b,{Hertz.units(low)},{Hertz.units(high)}"
  expect parse(text)[0].pair == Pair { low, high }
}

test "a pitch that's out of range or isn't a number is refused" {
  pitch = each("", "x", "nan", "-440", "0", "19.99", "20000.01", "440.001", "1e99")
  expect complaint("{header}a,b,{pitch},440")
    == "line 2: low_hz must be from 20 to 20000, with at most two decimals"
  expect complaint("{header}a,b,440,{pitch}")
    == "line 2: high_hz must be from 20 to 20000, with at most two decimals"
}

test "a long row, missing columns and empty files are refused" {
  expect complaint("{header}jublag,ding,280,5,287,5").contains("line 2")
  expect complaint("instrument,key,low_hz\na,b,280").contains("high_hz")
  expect complaint(each(header, "")) == "there are no pairs to tune"
}

test "a damaged file is read or refused, and never panics" (position: u16, new_byte: u8?) {
  var damaged = copy sample.bytes
  index = Int(position) % damaged.size
  if new_byte is some(byte) { damaged[index] = byte } else { damaged.truncate(index) }
  expect not complaint(damaged.utf8_lossy(), each(false, true)).is_empty()
}

// The claims begin at the rows, so they wouldn't notice one that was lost or misnamed here.
test "every row is read, in order, whatever the order of the columns" (
  pairs: List<(Reading, Reading, Bool)>,
  seed: u64,
) {
  var order: List<Int> = [0, 1, 2, 3, 4], rng = random.new(seed)
  rng.shuffle(edit order)
  titles: List<Text> = ["instrument", "key", "low_hz", "high_hz", "notes"]
  var text = order.map(column => titles[column]).join(",") + "\n", expected = List<Row>()
  for i, (low, high, follows_gap) in pairs {
    row = Row { instrument: "Gangsa {i % 3}", key: "Ding {i / 3}", pair: Pair { low, high } }
    cells: List<Text> = [row.instrument, row.key, "{Hertz.units(low)}", "{Hertz.units(high)}", ""]
    if follows_gap { text += ",,,,\n\n" }
    text += order.map(column => cells[column]).join(",") + "\n"
    expected.push(row)
  }

  if pairs.is_empty() {
    expect complaint(text) == "there are no pairs to tune"
  } else {
    expect parse(text) == expected
  }
}

test "a used column can't be given twice" {
  title = each("instrument", "key", "low_hz", "high_hz", "tone")
  text = "\ninstrument,key,low_hz,high_hz,tone,{title.upper_ascii()}\na,b,300,306,c,200"
  expect complaint(text, with_tones: true) == "line 2: two columns are named {title}"
  expect complaint(text)
    == if title == "tone" { "accepted" } else { complaint(text, with_tones: true) }
}

table UnusedTitle | title: Str {
  blank           | ""
  notes           | "notes"
  respelled       | " Notes\u{202c}"
  ditto           | `"`
  tone            | "tone"
}

type NotePart = typed(Text) | pitches | line_break

fn NotePart.written(self) -> Text {
  match self {
    :typed(text) => text
    :pitches => ",300,306,"
    :line_break => "\n"
  }
}

test "unused columns change nothing, unless a cell could hide a row" (
  added: List<(u8, UnusedTitle, List<NotePart>)>,
  with_tones: Bool,
) {
  text = "{tone_header}a,1,280,287,dong\nb,2,300,307,"
  var lines = csv.rows(text, ',')
  for (place, unused, parts) in added {
    if with_tones and unused is :tone { continue }
    cell = parts.map(part => part.written()).join("")
    for i, edit cells in lines {
      cells.insert(Int(place) % (cells.size + 1), if i == 0 { unused.title } else { cell })
    }
  }

  if could_hide_a_row(lines[1]) {
    expect complaint(saved(lines), with_tones) == hidden_row
  } else {
    expect parse(saved(lines), with_tones) == parse(text, with_tones)
  }
}

test "a row needs a cell for each column, used or not, and no more" {
  row = each("a,1,280", "a,1,280,287", "a,1,280,287,,", "a,1,280,5,287,5", "a,1,280,287,,\"")
  expect complaint("{notes_header}{row}")
    == "a row has a different number of cells than the header, on line 2"
}

test "every pair of the sample has a tone" {
  expect parse(sample, with_tones: true).all(row => row.tone is not none)
}

test "an instrument may have any number of blank tones" {
  blank = each("", " ", "\u{200b}")
  rows = parse("{tone_header}a,1,280,287,{blank}\na,2,300,307,{blank}", with_tones: true)
  expect rows.size == 2 and rows.all(row => row.tone is none)
}

test "an instrument can't have a tone twice, unless tones are ignored" {
  text = "{tone_header}pemade,1,280,287,dong\njublag,1,280,287,dong\nPemade,6,560,567,DONG"
  expect complaint(text, with_tones: true) == "line 4: Pemade already has the tone DONG, on line 2"
  expect parse(text).all(row => row.tone is none)
}

test "a missing tone column is refused by name" {
  expect complaint("{header}a,1,280,287", with_tones: true).contains("tone")
}

test "any header is refused for the first column that it lacks, whatever is below it" {
  needed: List<Text> = ["instrument", "key", "low_hz", "high_hz", "tone"]
  var titles: List<Text> = ["notes"]
  for title in reverse needed {
    if each(false, true) { titles.push(title) }
  }

  with_tones = each(false, true)
  missing = needed.first_where(title => not titles.has(title) and (with_tones or title != "tone"))
  row = titles.map(_ => "280").join(",")
  for line in 1..=3 {
    top = ",\n".repeat(line - 1) + titles.join(",") + "\n"
    if missing is some(title) {
      for below in [row, "\n\n{row}", "x", ""] {
        expect complaint(top + below, with_tones) == "line {line}: there's no column named {title}"
      }
    } else {
      expect complaint(top + row, with_tones) == "accepted"
    }
  }
}

fn three_instruments() -> List<Row> {
  lines = "Old Ugal,1,280,287,a\nugal,1,281,288,a\nold  ugal,2,300,307,b\nugal B,1,282,289,"
  parse(tone_header + lines, with_tones: true)
}

test "an instrument is skipped by its whole name, compared as names are" {
  name = each("Old Ugal", " OLD  ugal", "old\u{a0}ugal", "o\u{200b}ld ugal")
  expect skip(three_instruments(), [name]).map(row => row.pair.is_skipped)
    == [true, false, true, false]
  expect skip(three_instruments(), ["ugal"]).map(row => row.pair.is_skipped)
    == [false, true, false, false]
}

test "a skipped row loses its tone, and nothing else changes" {
  var expected = three_instruments()
  expect skip(three_instruments(), []) == expected

  expected[1] = Row {
    instrument: "ugal",
    key: "1",
    pair: Pair { low: 28_100, high: 28_800, is_skipped: true },
  }

  expect skip(three_instruments(), ["ugal"]) == expected
  expect skip(three_instruments(), ["ugal", "UGAL"]) == expected
}

test "a name that no instrument has can't be skipped, even if all the others are" {
  name = each("old", "ugal C", "oldugal", "\u{43e}ld ugal", "ugal,ugal B", "1", "")
  message = "--skip: the file has no instrument named \"{name}\""
  expect skip(three_instruments(), [name]) fails BadReadings { message }
  expect skip(three_instruments(), ["ugal", "ugal B", "old ugal", name]) fails BadReadings {
    message,
  }
}

test "the instruments can't all be skipped" {
  expect skip(three_instruments(), ["ugal", "ugal B", "old ugal"]) fails BadReadings {
    message: "there are no pairs to tune",
  }
}
