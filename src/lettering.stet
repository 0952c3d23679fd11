// What becomes of a name's characters on the diagram and in the tables.
import unicode

const placeholder: Char = '\u{fffd}'

// XML has no way to write some characters, even with an escape.
pub fn printable(words: Str) -> Text {
  var shown = ""
  for char in words.chars {
    is_unwritable = char.is_unsafe_to_print() or char is '\u{fffe}' | '\u{ffff}'
    shown.push_char(if is_unwritable { placeholder } else { char })
  }

  shown
}

// All that a reader can tell a name by. That leaves out extra spaces, characters that are invisible
// or can't be printed, and whether an accented letter is one character or two.
pub fn visible_part(name: Str) -> Text {
  var kept = ""
  for char in printable(name).chars {
    if char != placeholder and not unicode.is_default_ignorable(char) { kept.push_char(char) }
  }

  unicode.nfc(unicode.words(kept).join(" "))
}
