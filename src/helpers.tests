// Makes and reads files, for the tests of readings.stet and of the modules that it uses.
import unicode
import ./names { name_key }
import ./readings
import ./ruler { to_reading }

pub const header = "instrument,key,low_hz,high_hz\n"
pub const tone_header = "instrument,key,low_hz,high_hz, Tone\n"
pub const notes_header = "instrument,key,low_hz,high_hz,notes\n"
pub const hidden_row = "line 2: a quote mark hides the next row inside a cell"

// Why the file is refused, or else "accepted".
pub fn complaint(text: Str, with_tones: Bool = false) -> Text {
  _ = readings.parse(text, with_tones) catch e { return e.message }
  "accepted"
}

fn quoted(cell: Str) -> Text { `"` + cell.replace(`"`, `""`) + `"` }

// The file that a spreadsheet saves if it quotes every cell.
pub fn saved(lines: [List<Text>]) -> Text {
  lines.map(cells => cells.map(cell => quoted(cell)).join(",")).join("\n")
}

pub fn chars_with(property: Str) -> List<Char> {
  ranges = unicode.property_ranges(property) else panic("that's a property")
  var chars = List<Char>()
  for range in ranges.chunks(2) {
    for code in range[0]..=range[1] {
      if Char.of(u32(code)) is some(c) { chars.push(c) }
    }
  }

  chars
}

pub fn blank_chars() -> List<Char> {
  chars_with("Default_Ignorable_Code_Point") + chars_with("White_Space")
}

// A slow model of rule 10 for unused cells, which writes each in turn without its quote marks.
pub fn could_hide_a_row(cells: [Text]) -> Bool {
  for column, cell in cells {
    bare = "x,".repeat(column) + cell + ",x".repeat(cells.size - 1 - column)
    var rows = 0, pitches = 0
    for i, line in cell.split('\n').list() {
      parts = line.split(',').list()
      if parts.size >= 4 or bare.split('\n').list()[i].split(',').count() >= cells.size {
        rows += 1
      }

      pitches += parts.count(part => to_reading(name_key(part)) is not none)
    }

    if rows >= 2 and pitches >= 2 and cell.count(",") >= cells.size - 1 { return true }
  }

  false
}
