// Applies --skip to the rows that were read.
import ./names { name_key }
import ./pairs { Pair }
import ./refusal { BadReadings }
import ./rows { Row }

spec fn is_named(row: Row, instruments: [Text]) -> Bool {
  any name in instruments { name_key(name) == row.instrument_key() }
}

pub spec fn has_instruments(rows: [Row], instruments: [Text]) -> Bool {
  every name in instruments {
    any row in rows { row.instrument_key() == name_key(name) }
  }
}

// The rows of these instruments are skipped and have no tone, and nothing else has changed.
pub spec fn are_marked(marked: [Row], rows: [Row], instruments: [Text]) -> Bool {
  marked.size == rows.size and every i, row in rows {
    marked[i]
      == if is_named(row, instruments) {
        Row { ..row, pair: Pair { ..row.pair, is_skipped: true }, tone_name: none }
      } else {
        row
      }
  }
}

// Marks the pairs of these instruments as skipped. Each then stands alone, so none has to match it.
pub fn skip(rows: [Row], instruments: [Text]) -> List<Row> {
  claim if succeeds { are_marked(result, rows, instruments) }
  claim succeeds
    == (has_instruments(rows, instruments)
      and any row in rows { not row.pair.is_skipped and not is_named(row, instruments) })

  in_file = Set.of(rows.map(row => row.instrument_key()))
  for name in instruments {
    if not in_file.has(name_key(name)) {
      fail BadReadings { message: "--skip: the file has no instrument named \"{name}\"" }
    }
  }

  skipped = Set.of(instruments.map(name => name_key(name)))
  marked = rows.map(row => {
    if skipped.has(row.instrument_key()) {
      Row { ..row, pair: Pair { ..row.pair, is_skipped: true }, tone_name: none }
    } else {
      row
    }
  })

  if marked.all(row => row.pair.is_skipped) { fail refusal.no_pairs() }
  marked
}
