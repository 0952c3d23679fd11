// What becomes of a name's characters on the diagram and in the tables.
import unicode

const placeholder: Char = '\u{fffd}'

// XML has no way to write some characters, even with an escape.
pub fn printable(words: Str) -> Text {
  var shown = ""
  for char in words.chars {
    is_unwritable = char.is_unsafe_to_print() or char is '\u{fffe}' | '\u{ffff}'
    shown.push_char(if is_unwritable { placeholder } else { char })
  }

  shown
}

// All that a reader can tell a name by. That leaves out extra spaces, characters that are invisible
// or can't be printed, and whether an accented letter is one character or two.
pub fn visible_part(name: Str) -> Text {
  var kept = ""
  for char in printable(name).chars {
    if char != placeholder and not unicode.is_default_ignorable(char) { kept.push_char(char) }
  }

  unicode.nfc(unicode.words(kept).join(" "))
}

// The widths of printable ASCII in DejaVu Sans, in percent of the font's size. Each is rounded up,
// and includes the most that kerning adds after it.
const normal_widths = [
  32, 41, 46, 84, 64, 96, 78, 28, 40, 40, 50, 84, 32, 42, 32, 34,   // space to /
  64, 64, 64, 64, 64, 64, 64, 64, 64, 64, 34, 34, 84, 84, 84, 54,   // 0 to ?
  100, 72, 69, 70, 78, 64, 58, 78, 76, 30, 30, 66, 59, 87, 75, 82,  // @ to O
  61, 82, 70, 66, 62, 74, 69, 99, 69, 62, 69, 40, 34, 40, 84, 50,   // P to _
  50, 62, 64, 55, 64, 62, 36, 64, 64, 28, 28, 58, 28, 98, 64, 64,   // ` to o
  64, 64, 42, 53, 40, 64, 60, 82, 60, 60, 53, 64, 34, 64, 84,       // p to ~
]

const bold_widths = [
  35, 46, 53, 84, 70, 101, 88, 31, 46, 46, 53, 84, 38, 42, 38, 37,   // space to /
  70, 70, 70, 70, 70, 70, 70, 70, 70, 70, 40, 40, 84, 84, 84, 59,    // 0 to ?
  100, 80, 77, 76, 85, 69, 69, 83, 84, 38, 38, 78, 64, 100, 84, 87,  // @ to O
  76, 87, 79, 73, 71, 82, 78, 111, 78, 73, 73, 46, 37, 46, 84, 50,   // P to _
  50, 68, 72, 60, 72, 68, 44, 72, 72, 35, 35, 67, 35, 105, 72, 69,   // ` to o
  72, 72, 50, 60, 48, 72, 66, 93, 65, 66, 59, 72, 37, 72, 84,        // p to ~
]

// Any other character counts as the bold placeholder, which is wider than all of those.
const other_width = 112

// The most room that some words take in DejaVu Sans, if they're ASCII, in percent of its size.
pub fn dejavu_width(words: Str, is_bold: Bool) -> Int {
  widths = if is_bold { bold_widths } else { normal_widths }
  printable(words).char_list().sum(char => widths.get(Int(char) - Int(' ')) else other_width)
}
