import ./helpers { complaint, header }
import ./readings { parse }

// These are the files of past bugs.
test "a row of commas, spaces or quoted empty cells is ignored, even above the header" {
  row = "jublag,ding,280,287"
  text = each(
    ",,,\n{header}{row}",
    "{header}{row}\n \n",
    header + `"","","",""` + "\n{row}",
    `"","","",""` + "\n{header}{row}",
  )

  expect parse(text) == parse(header + row)
}

// Wherever `gap` is put in a good file, it changes nothing but the line numbers.
fn expect_ignored(gap: Str, byte_order_mark: Str = "", line_end: Str = "\n") {
  var lines: List<Text> = [header.trim(), "a,1,280,287", "a,2,300,307"]
  expected = parse(lines.join("\n"))
  lines.insert(each(0..=3), gap)
  text = byte_order_mark + lines.join(line_end)
  expect parse(text) == expected
  expect complaint("{text}\na,,330,337") == "line {5 + gap.count("\n")}: key is blank"
}

test "an empty row changes nothing but the line numbers, wherever it is" {
  gap = each("", " ", "\t", ",", ",,,", " , ,, ", ",,,,,,")
  expect_ignored(gap, byte_order_mark: each("", "\u{feff}"), line_end: each("\n", "\r\n"))
}

table EmptyCell | csv: Str {
  bare          | ""
  spaces        | " \t"
  unseen        | "\u{202c}"
  quoted        | `""`
  quoted_unseen | "\"\u{a0}\u{2068}\""
  wrapped       | "\" \n\r\n\""
}

test "empty rows of any width and quoting are ignored, and their lines are counted" (
  rows: List<List<EmptyCell>>,
) {
  expect_ignored(rows.map(cells => cells.map(cell => cell.csv).join(",")).join("\n"))
}

test "a row isn't empty if a cell holds a comma or a quote mark" {
  cell = each(`","`, `""""`, `" "","" "`)
  expect complaint("{header}a,1,280,287\n,,,{cell}") == "line 3: instrument is blank"
}

test "a row that's partly filled in is refused, and not skipped" {
  var cells: List<Text> = ["", "", "", ""]
  cells[each(0..4)] = "280"
  expect complaint("{header}jublag,ding,280,287\n{cells.join(",")}").starts_with("line 3: ")
}
