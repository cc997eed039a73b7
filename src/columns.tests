import csv
import ./helpers { complaint, could_hide_a_row, hidden_row, saved, tone_header }
import ./readings { parse }

// Each used column has to be there once.

test "any header is refused for the first column that it lacks, whatever is below it" {
  needed: List<Text> = ["instrument", "key", "low_hz", "high_hz", "tone"]
  var titles: List<Text> = ["notes"]
  for title in reverse needed {
    if each(false, true) { titles.push(title) }
  }

  with_tones = each(false, true)
  missing = needed.first_where(title => not titles.has(title) and (with_tones or title != "tone"))
  row = titles.map(_ => "280").join(",")
  for line in 1..=3 {
    top = ",\n".repeat(line - 1) + titles.join(",") + "\n"
    if missing is some(title) {
      for below in [row, "\n\n{row}", "x", ""] {
        expect complaint(top + below, with_tones) == "line {line}: there's no column named {title}"
      }
    } else {
      expect complaint(top + row, with_tones) == "accepted"
    }
  }
}

test "a used column can't be given twice" {
  title = each("instrument", "key", "low_hz", "high_hz", "tone")
  text = "\ninstrument,key,low_hz,high_hz,tone,{title.upper_ascii()}\na,b,300,306,c,200"
  expect complaint(text, with_tones: true) == "line 2: two columns are named {title}"
  expect complaint(text)
    == if title == "tone" { "accepted" } else { complaint(text, with_tones: true) }
}

// Rule 14: an unused column changes nothing.

table UnusedTitle | title: Str {
  blank           | ""
  notes           | "notes"
  respelled       | " Notes\u{202c}"
  ditto           | `"`
  tone            | "tone"
}

type NotePart = typed(Text) | pitches | line_break

fn NotePart.written(self) -> Text {
  match self {
    :typed(text) => text
    :pitches => ",300,306,"
    :line_break => "\n"
  }
}

test "unused columns change nothing, unless a cell could hide a row" (
  added: List<(u8, UnusedTitle, List<NotePart>)>,
  with_tones: Bool,
) {
  text = "{tone_header}a,1,280,287,dong\nb,2,300,307,"
  var lines = csv.rows(text, ',')
  for (place, unused, parts) in added {
    if with_tones and unused is :tone { continue }
    cell = parts.map(part => part.written()).join("")
    for i, edit cells in lines {
      cells.insert(Int(place) % (cells.size + 1), if i == 0 { unused.title } else { cell })
    }
  }

  if could_hide_a_row(lines[1]) {
    expect complaint(saved(lines), with_tones) == hidden_row
  } else {
    expect parse(saved(lines), with_tones) == parse(text, with_tones)
  }
}
