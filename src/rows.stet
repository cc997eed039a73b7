// A row of the tuner's file once it has been read, and which rows share an instrument or a tone.
import ./names { is_ditto, name_key }
import ./pairs { Pair }

// Two rows have the same tone if its `key` is the same, however each spells it.
pub data ToneName { spelling: Text, key: Text }

// A row with no tone stands alone.
pub data Row { instrument: Text, key: Text, pair: Pair, tone_name: ToneName? = none }

// Two rows are of one instrument if this is the same, however each spells it.
pub fn Row.instrument_key(self) -> Text { name_key(@instrument) }

// Two rows are of one pair if this is the same.
pub fn Row.name(self) -> (Text, Text) { (@instrument_key(), name_key(@key)) }

pub spec fn has_distinct_names(rows: [Row]) -> Bool {
  every i, a in rows {
    every j, b in rows {
      if a.instrument == b.instrument and a.key == b.key { i == j }
    }
  }
}

pub spec fn has_no_dittos(rows: [Row]) -> Bool {
  every row in rows {
    not is_ditto(row.instrument)
      and not is_ditto(row.key)
      and if row.tone_name is some(tone_name) { not is_ditto(tone_name.spelling) }
  }
}

spec fn have_same_tone(a: Row, b: Row) -> Bool {
  a.tone_name is some(first) and b.tone_name is some(second) and first.key == second.key
}

pub spec fn are_tones_of(numbers: [Int], rows: [Row]) -> Bool {
  numbers.size == rows.size and every i, a in rows {
    every j, b in rows {
      (numbers[i] == numbers[j]) == (i == j or have_same_tone(a, b))
    }
  }
}

// For each row, the index of the first row of its tone, or its own if it stands alone.
pub fn tone_numbers(rows: [Row]) -> List<Int> {
  claim are_tones_of(result, rows)

  var numbers = List<Int>(), firsts = Map<Text, Int>()
  for i, row in rows {
    invariant numbers.size == i
    invariant every key, first in firsts {
      0 <= first < i and rows[first].tone_name is some(tone_name) and tone_name.key == key
    }

    invariant every j, number in numbers {
      if rows[j].tone_name is some(tone_name) {
        firsts.get(tone_name.key) == number
      } else {
        number == j
      }
    }

    numbers.push(
      if row.tone_name is some(tone_name) { firsts.get_or_insert(tone_name.key, i) } else { i }
    )
  }

  numbers
}
