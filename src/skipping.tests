import ./helpers { tone_header }
import ./readings { parse }

fn three_instruments() -> List<Row> {
  lines = "Old Ugal,1,280,287,a\nugal,1,281,288,a\nold  ugal,2,300,307,b\nugal B,1,282,289,"
  parse(tone_header + lines, with_tones: true)
}

test "an instrument is skipped by its whole name, compared as names are" {
  name = each("Old Ugal", " OLD  ugal", "old\u{a0}ugal", "o\u{200b}ld ugal")
  expect skip(three_instruments(), [name]).map(row => row.pair.is_skipped)
    == [true, false, true, false]
  expect skip(three_instruments(), ["ugal"]).map(row => row.pair.is_skipped)
    == [false, true, false, false]
}

test "a skipped row loses its tone, and nothing else changes" {
  var expected = three_instruments()
  expect skip(three_instruments(), []) == expected

  expected[1] = Row {
    instrument: "ugal",
    key: "1",
    pair: Pair { low: 28_100, high: 28_800, is_skipped: true },
  }

  expect skip(three_instruments(), ["ugal"]) == expected
  expect skip(three_instruments(), ["ugal", "UGAL"]) == expected
}

test "a name that no instrument has can't be skipped, even if all the others are" {
  name = each("old", "ugal C", "oldugal", "\u{43e}ld ugal", "ugal,ugal B", "1", "")
  message = "--skip: the file has no instrument named \"{name}\""
  expect skip(three_instruments(), [name]) fails BadReadings { message }
  expect skip(three_instruments(), ["ugal", "ugal B", "old ugal", name]) fails BadReadings {
    message,
  }
}

test "the instruments can't all be skipped" {
  expect skip(three_instruments(), ["ugal", "ugal B", "old ugal"]) fails BadReadings {
    message: "there are no pairs to tune",
  }
}
