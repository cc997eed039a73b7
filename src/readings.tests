import random
import ./helpers { complaint, header, notes_header, tone_header }

const sample: Str = embed "../samples/gong-kebyar.csv"

// A good file is read as it was written.

test "the sample gamelan has 30 pairs" { expect parse(sample).size == 30 }

test "a spreadsheet's export is read, with its columns in any order" {
  text =
    "\u{feff}Key, High_Hz ,notes,low_hz,instrument\r\n ding ,287,new, 280.25,jublag\r\n,,,,\r\n"
  expect parse(text)
    == [Row { instrument: "jublag", key: "ding", pair: Pair { low: 28_025, high: 28_700 } }]
}

test "any two readings are read back as they were written" (low: Reading, high: Reading) {
  text = "{header}a,b,{Hertz.units(low)},{Hertz.units(high)}"
  expect parse(text)[0].pair == Pair { low, high }
}

// The claims begin at the rows, so they wouldn't notice one that was lost or misnamed here.
test "every row is read, in order, whatever the order of the columns" (
  pairs: List<(Reading, Reading, Bool)>,
  seed: u64,
) {
  var order: List<Int> = [0, 1, 2, 3, 4], rng = random.new(seed)
  rng.shuffle(edit order)
  titles: List<Text> = ["instrument", "key", "low_hz", "high_hz", "notes"]
  var text = order.map(column => titles[column]).join(",") + "\n", expected = List<Row>()
  for i, (low, high, follows_gap) in pairs {
    row = Row { instrument: "Gangsa {i % 3}", key: "Ding {i / 3}", pair: Pair { low, high } }
    cells: List<Text> = [row.instrument, row.key, "{Hertz.units(low)}", "{Hertz.units(high)}", ""]
    if follows_gap { text += ",,,,\n\n" }
    text += order.map(column => cells[column]).join(",") + "\n"
    expected.push(row)
  }

  if pairs.is_empty() {
    expect complaint(text) == "there are no pairs to tune"
  } else {
    expect parse(text) == expected
  }
}

// A bad file is refused.

test "a pitch that's out of range or isn't a number is refused" {
  pitch = each("", "x", "nan", "-440", "0", "19.99", "20000.01", "440.001", "1e99")
  expect complaint("{header}a,b,{pitch},440")
    == "line 2: low_hz must be from 20 to 20000, with at most two decimals"
  expect complaint("{header}a,b,440,{pitch}")
    == "line 2: high_hz must be from 20 to 20000, with at most two decimals"
}

test "a row needs a cell for each column, used or not, and no more" {
  row = each("a,1,280", "a,1,280,287", "a,1,280,287,,", "a,1,280,5,287,5", "a,1,280,287,,\"")
  expect complaint("{notes_header}{row}")
    == "a row has a different number of cells than the header, on line 2"
}

test "a file with no pairs is refused" {
  expect complaint(each(header, "")) == "there are no pairs to tune"
}

test "a damaged file is read or refused, and never panics" (position: u16, new_byte: u8?) {
  var damaged = copy sample.bytes
  index = Int(position) % damaged.size
  if new_byte is some(byte) { damaged[index] = byte } else { damaged.truncate(index) }
  expect not complaint(damaged.utf8_lossy(), each(false, true)).is_empty()
}

// Tones are read if they're asked for.

test "every pair of the sample has a tone" {
  expect parse(sample, with_tones: true).all(row => row.tone_name is not none)
}

test "an instrument may have any number of blank tones" {
  blank = each("", " ", "\u{200b}")
  rows = parse("{tone_header}a,1,280,287,{blank}\na,2,300,307,{blank}", with_tones: true)
  expect rows.size == 2 and rows.all(row => row.tone_name is none)
}

test "an instrument can't have a tone twice, unless tones are ignored" {
  text = "{tone_header}pemade,1,280,287,dong\njublag,1,280,287,dong\nPemade,6,560,567,DONG"
  expect complaint(text, with_tones: true) == "line 4: Pemade already has the tone DONG, on line 2"
  expect parse(text).all(row => row.tone_name is none)
}
