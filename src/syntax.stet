// The pieces of text that the options, the recipe, the log and the script have in common.
import ./readings { Id, Temperature, letters }

pub data Line { number: Int, text: Str }

pub type FileKind = recipe | log | script

// The first mistake in a file. Every reader fails with this.
pub data InvalidLine { file: FileKind, number: Int, message: Text }

// Leaves out comments, blank lines and the byte-order mark that some editors write. A line ends at
// LF, CR or CR LF.
pub fn filled_lines(text: Str) -> List<Line> {
  var lines = List<Line>(), number = 0

  // `Str.lines` takes care of LF and CR LF, so any CR that's left stands alone.
  for stretch in text.trim_prefix("\u{feff}").lines() {
    for line in stretch.split('\r') {
      number += 1
      (before_comment, _) = line.cut('#')
      content = before_comment.trim()
      if not content.is_empty() { lines.push(Line { number, text: content }) }
    }
  }

  lines
}

// The line that's blamed for something that's missing at the end of a file.
pub fn number_after(lines: [Line]) -> Int { (lines.last()?.number else 0) + 1 }

pub fn read_letter(word: Str) -> Id? {
  try letters.find_where(letter => letter.equals_no_case_ascii(word))
}

pub const degrees_rule = "degrees run from -999.9 to 9999.9, with at most one decimal place"

// Reads the degrees in a log or a script.
pub fn read_degrees(word: Str) -> Temperature? {
  // `Temperature.read` would also take an exponent.
  if word.has('e') or word.has('E') { return none }
  degrees = try Temperature.read(word)
  if -999.9 <= degrees <= 9999.9 { degrees } else { none }
}
