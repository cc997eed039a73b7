import csv
import ./helpers {
  blank_chars, complaint, could_hide_a_row, header, hidden_row, notes_header, saved,
}
import ./readings { parse }

// A hidden row is noticed.

// To CSV, all that's between the two marks is one quoted cell.
test "ditto marks can't hide a row" {
  text = """
    instrument,key,low_hz,high_hz,notes
    jublag,ding,280,286,worn
    jublag,dong,300,306,"
    jublag,deng,330,337,"
    """
  expect complaint(text) == "line 3: a quote mark hides the next row inside a cell"
}

test "a hidden row is noticed, whatever can't be seen in it" {
  for c in blank_chars() {
    expect complaint("{header}\",1,280{c},286\n\",2,300,306") == hidden_row
  }
}

test "a hidden row is noticed even if it's too short, too long or lacks a pitch" {
  hidden = each(
    "a,2,300,306\na,3,330,337",
    "a,2,300,306\n,,,,",
    "a,2,300,5,306,5,",
    "a,2,300,,\na,3,330,,",
  )

  expect complaint("{notes_header}a,1,280,286,\"\n{hidden}\"") == hidden_row
}

test "a row that's hidden in the header isn't taken for a missing column" {
  expect complaint("instrument,key,low_hz,\"high_hz\na,1,280,286\"\na,2,300,306")
    == "line 1: a quote mark hides the next row inside a cell"
}

test "wherever two stray quote marks are typed, every row is read or the file is refused" {
  var lines: List<List<Text>> = [["instrument", "key", "low_hz", "high_hz", "notes"]]
  for key in 1..=3 { lines.push(["jublag", "{key}", "280", " 286.5", ""]) }
  notes_column = each(0..5)
  for edit cells in lines { cells.swap(notes_column, 4) }

  line_end = each("\n", "\r\n")
  for opening in 0..20 {
    for closing in opening..20 {
      var typed = copy lines
      typed[opening / 5][opening % 5].insert(0, `"`)
      typed[closing / 5][closing % 5].add(`"`)
      rows = parse(typed.map(cells => cells.join(",")).join(line_end)) catch _ { continue }
      expect rows.size == 3
    }
  }
}

// An honest note isn't taken for one.

test "a quoted note may have commas, pitches and several lines" {
  note = each(
    "worn, cracked, filed in 2019,\nask Wayan, Made or Ketut",
    "it was\n281, 287",
    "281, 287, 282, 288, 283",
  )

  text = "{notes_header}a,1,280,286,\"{note}\"\na,2,300,307,"
  expect parse(text).size == 2
}

test "a note isn't taken for a hidden row if only one line could be a row" {
  text = each(
    "{notes_header}a,1,280,286,\"was 281, 287,\nthen 280, 286, worn\"",
    "notes,instrument,key,low_hz,high_hz,tone\n\",\n,,30,37,\",a,1,280,286,dong",
  )

  expect parse(text) == parse("{header}a,1,280,286")
}

test "a note of any shape, in any column, is refused only if it could hide a row" {
  text = "{header}a,1,280,287"
  place = each(0..=4)
  for shape in 0..6.pow(3) {
    widths = [shape / 36, shape / 6 % 6, shape % 6].filter(width => width > 0)
    var lines = csv.rows(text, ',')
    lines[0].insert(place, "notes")
    lines[1].insert(place, widths.map(width => "300" + ",306".repeat(width - 1)).join("\n"))
    if could_hide_a_row(lines[1]) {
      expect complaint(saved(lines)) == hidden_row
    } else {
      expect parse(saved(lines)) == parse(text)
    }
  }
}
