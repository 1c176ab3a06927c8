// Some programs end a line at a character other than CR or LF. Others show it within the line.
import unicode

const ascii_breaks = ascii_set("\u{b}\u{c}")

// True if such a character has text on both sides, so that `line` might be several rows.
pub fn may_be_several_lines(line: Str) -> Bool {
  if line.bytes.is_ascii() and line.bytes.find_in(ascii_breaks) is none { return false }
  unicode.trim(line).chars
    .any(char => char is '\u{b}' | '\u{c}' | '\u{85}' | '\u{2028}' | '\u{2029}')
}
