// How the names of instruments, keys, tones and columns are shown and compared.
import unicode

const ditto_marks: List<Char> = ['"', '\'', '“', '”', '‘', '’', '\u{3003}']

// A name as the sheet shows it: a tab or a line break is a space, a direction mark is left out, and
// any other control character is U+FFFD. Reading a file has already made each CR LF one LF.
pub fn printable(name: Str) -> Text {
  var text = ""
  for c in name.chars {
    if not c.is_unsafe_to_print() {
      text.push_char(c)
    } else if c.is_space() {
      text.push(' ')
    } else if not unicode.is_default_ignorable(c) {
      text.push_char('\u{fffd}')
    }
  }

  text
}

// Rule 11: names are compared by the words that the sheet shows, since that's all that the tuner
// has to go by.
pub fn name_key(name: Str) -> Text {
  var seen = ""
  for c in printable(name).chars {
    if not unicode.is_default_ignorable(c) { seen.push_char(c) }
  }

  unicode.name_key(unicode.words(seen).join(" "))
}

pub fn is_blank(cell: Str) -> Bool {
  cell.chars.all(c => c.is_space() or unicode.is_default_ignorable(c))
}

// Rule 12.
pub fn is_ditto(name: Str) -> Bool {
  not is_blank(name) and name_key(name).chars.all(c => c == ' ' or ditto_marks.has(c))
}
