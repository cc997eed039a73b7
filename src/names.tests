import ./helpers { blank_chars, chars_with, complaint, header, saved, tone_header }
import ./readings { parse }
import ./rows { tone_numbers }
import ./skipping { skip }

// Rule 11: a name is what can be seen of it.

// The name with each invisible character all through it, and with each kind of space.
fn spellings_of(name: Str) -> List<Text> {
  var spellings = List<Text>()
  for c in chars_with("Default_Ignorable_Code_Point") {
    spellings.push("{c} " + unicode.nfd(name).char_list().map(seen => "{seen}{c}").join(""))
  }

  for space in chars_with("White_Space").map(c => "{c}") + ["\r\n"] {
    spellings.extend([" {name} ".replace(" ", space), name.replace(" ", space + space)])
  }

  spellings
}

test "a name is what can be seen of it, wherever it's used" {
  // Wrapped at its spaces, this has a line that looks like an empty row.
  name = "1 , dèng"
  for spelling in spellings_of(name) {
    (plain, odd) = ("\"{name}\"", "\"{spelling}\"")
    expect complaint("{header}{plain},a,280,286\n{odd},a,281,288").ends_with("already on line 2")
    expect complaint("{header}a,{odd},280,286\na,{plain},281,288").ends_with("already on line 2")

    lines = "{plain},1,280,286,a\n{odd},2,300,306,{odd}\nb,1,300,306,{plain}"
    rows = parse(tone_header + lines, with_tones: true)
    expect tone_numbers(rows) == [0, 1, 1]
    expect skip(rows, [name]).map(row => row.pair.is_skipped) == [true, true, false]
    expect skip(rows, [spelling]) == skip(rows, [name])
  }
}

test "a title is what can be seen of it" {
  for title in spellings_of("low_hz") {
    expect parse("instrument,key,\"{title}\",high_hz\na,b,300,306")[0].pair.low == 30_000
    expect complaint("instrument,key,low_hz,high_hz,\"{title}\"\na,b,300,306,200")
      == "line 1: two columns are named low_hz"
  }
}

test "a key can't be listed twice, however it's capitalized" {
  expect complaint("{header}jublag,ding,280,287\npemade,ding,560,567\nJublag,DING,281,288")
    == "line 4: Jublag DING is already on line 2"
}

// Text that's pasted into a spreadsheet can bring these marks along, and the sheet leaves them out.
test "a key can't be listed twice by way of an invisible direction mark" {
  mark = each("\u{200e}", "\u{200f}", "\u{61c}")
  for (instrument, key) in [("jublag", "ding{mark}"), ("{mark}jublag", "ding")] {
    expect complaint("{header}jublag,ding,280,287\n{instrument},{key},281,288")
      == "line 3: {instrument} {key} is already on line 2"
  }
}

test "a key can't be listed twice with a zero-width space, or another kind of space" {
  key = each("1 ding\u{200b}", "\u{feff}1 ding", "1\u{a0}ding", "1  ding")
  expect complaint("{header}jublag,1 ding,280,286\njublag,{key},280,286")
    == "line 3: jublag {key} is already on line 2"
}

test "tones are compared as names are, and keep their spelling" {
  spelling = each("Dong 2", "dong  2", "dong\u{a0}2", "do\u{200b}ng 2")
  text = "{tone_header}a,1,280,287,dong 2\nb,1,280,287, {spelling} \nc,1,280,287,d\u{43e}ng 2"
  rows = parse(text, with_tones: true)
  expect rows[1].tone_name?.spelling == spelling
  expect rows[1].tone_name?.key == rows[0].tone_name?.key
    and rows[2].tone_name?.key != rows[0].tone_name?.key
}

test "names that can be told apart are different keys" {
  keys = ["1", "1\u{307}", "1\u{323}", "11", "1 1", "deng", "dèng", "ᬤᬶᬂ", "ᬤᬸᬂ"]
  expect parse(header + keys.map(key => "jublag,{key},280,286\n").join("")).size == keys.size
}

test "a name with nothing to see is blank, wherever it's used" {
  for c in blank_chars() {
    expect complaint("{header}\"{c} {c}\",a,280,286") == "line 2: instrument is blank"
    expect complaint("{header}a,\"{c}\",280,286") == "line 2: key is blank"
    expect parse("{tone_header}a,b,280,286,\"{c}\"", with_tones: true)[0].tone_name is none
    expect parse("{c},\n{header}\"{c}\",,,\na,b,280,286").size == 1
  }
}

test "a bare cell that's empty, a space or an invisible character is blank" {
  blank = each("", " ", "\u{200e}", "\u{200b}")
  expect complaint("{header}{blank},ding,280,286") == "line 2: instrument is blank"
  expect complaint("{header}jublag,{blank},280,286") == "line 2: key is blank"
}

// Rule 12: a ditto mark isn't taken for a name.

// A file of one good row, but for `cell`.
fn file_with(column: Str, cell: Str) -> Text {
  titles: List<Text> = ["instrument", "key", "low_hz", "high_hz", "tone", "notes"]
  row: List<Text> = titles.map(title => if title == column { "{cell}" } else { "280" })
  saved([titles, row])
}

test "a name of only ditto marks is refused, and no other cell that has them" {
  mark = each("\"", "'", "“", "”", "‘", "’", "\u{3003}")
  ditto =
    each("*", "**", " * ' ", "*\t*\n*", "\u{202a}*\u{202c}", "*\u{a0}\u{fe0f}*").replace("*", mark)
  for column in ["instrument", "key", "tone"] {
    expect complaint(file_with(column, ditto), with_tones: true)
      == "line 2: {column} is a ditto mark, so write it out"
    for name in ["1{ditto}", "{ditto}a{ditto}", "{ditto}-"] {
      expect complaint(file_with(column, name), with_tones: true) == "accepted"
    }
  }

  expect complaint(file_with("notes", ditto), with_tones: true) == "accepted"
  expect complaint(file_with("tone", ditto)) == "accepted"
}
