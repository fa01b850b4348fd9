// The pieces of text that the options, the recipe, the log and the script have in common.
//
// Numbers have two spellings. A recipe and the options take the freer one, and a log and a script
// take only the strict one.
import ./readings { Id, Temperature, letters }
import ./rounds { RoundRange, Rounds }

pub data Line { number: Int, text: Str }

pub type FileKind = recipe | log | script

// The first mistake in a file. Every reader fails with this.
pub data InvalidLine { file: FileKind, number: Int, message: Text }

// Leaves out comments, blank lines and the byte-order mark that some editors write. A line ends at
// LF, CR or CR LF.
pub fn filled_lines(text: Str) -> List<Line> {
  var lines = List<Line>(), number = 0

  // `Str.lines` takes care of LF and CR LF, so any CR that's left stands alone.
  for stretch in text.trim_prefix("\u{feff}").lines() {
    for line in stretch.split('\r') {
      number += 1
      (before_comment, _) = line.cut('#')
      content = before_comment.trim()
      if not content.is_empty() { lines.push(Line { number, text: content }) }
    }
  }

  lines
}

// The line that's blamed for something that's missing at the end of a file.
pub fn number_after(lines: [Line]) -> Int { (lines.last()?.number else 0) + 1 }

pub fn read_letter(word: Str) -> Id? {
  try letters.find_where(letter => letter.equals_no_case_ascii(word))
}

// Takes a plus sign.
pub fn read_rounds(word: Str) -> Rounds? { Rounds.of(try word.to_int()) }

// Takes nothing but digits.
pub fn read_strict_rounds(word: Str) -> Rounds? { Rounds.of(try word.parse_digits(10)) }

// Reads one round such as 30, or a range such as 30-37, with either of those two as `read_end`.
pub fn read_range(word: Str, read_end: fn(Str) -> Rounds?) -> RoundRange? {
  (from, to) = word.cut('-')
  first = try read_end(from)
  last = try read_end(to else from)
  if first <= last { RoundRange { first, last } } else { none }
}

// Takes an exponent, as in 1.16e2, and any size that a Temperature can hold.
pub fn read_degrees(word: Str) -> Temperature? { Temperature.read(word) }

pub const strict_degrees_rule = "degrees run from -999.9 to 9999.9, with at most one decimal place"

// Takes no exponent, and nothing outside that rule's range.
pub fn read_strict_degrees(word: Str) -> Temperature? {
  if word.has('e') or word.has('E') { return none }
  degrees = try read_degrees(word)
  if -999.9 <= degrees <= 9999.9 { degrees } else { none }
}
