// The two kinds of line break. CR and LF are the usual ones. Some programs also end a line at a
// character such as a form feed, and others show it within the line.
import unicode

pub fn has_cr_or_lf(text: Str) -> Bool { text.has('\n') or text.has('\r') }

const ascii_breaks = ascii_set("\u{b}\u{c}")

// True if a break other than CR or LF has text on both sides, so that `line` might be several rows.
pub fn has_unusual_break(line: Str) -> Bool {
  if line.bytes.is_ascii() and line.bytes.find_in(ascii_breaks) is none { return false }
  unicode.trim(line).chars
    .any(char => char is '\u{b}' | '\u{c}' | '\u{85}' | '\u{2028}' | '\u{2029}')
}

pub fn has_any_break(text: Str) -> Bool { has_cr_or_lf(text) or has_unusual_break(text) }
