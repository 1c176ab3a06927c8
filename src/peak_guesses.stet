// Guesses that a peak list doesn't mean what it seems to. Each one makes the reader refuse the
// list, and none changes which peaks it gives.
part of peak_file

// True if one name seems to be several of the header's words, as "RT min" and RT (min) are.
fn has_split_name(header: Str) -> Bool {
  var is_in_quotes = false
  for word in header.words() {
    if word.starts_with("(") or word.starts_with("[") { return true }
    if is_in_quotes and word.has('"') { return true }
    if word.starts_with("\"") and word.count("\"") % 2 == 1 { is_in_quotes = true }
  }

  false
}

// A line may end in a form feed, as a page break, and that mustn't hide its last word.
const between_words = ascii_set(" \t\u{c},\"#")

fn ends_in_mz_name(comment: Str) -> Bool {
  comment.split_in(between_words).last_where(word => not word.is_empty()) is some(last)
    and is_mz_name(last.lower_ascii())
}

// Over two columns, a comment may be a header that puts the m/z second, as "# rt,mz" and "#,m/z"
// are. Its cells aren't counted, since a name may be several words.
fn Layout.may_have_header_in(self, lines_above: [Str]) -> Bool {
  not @has_header and @width == 2 and lines_above.any(line => ends_in_mz_name(line))
}

// Where the m/z isn't the first column, a peak's row may start with a label such as #1 or #N/A.
// Only the m/z is looked at, since a fault in another cell doesn't make the row a comment.
fn Layout.may_be_peak(self, comment: Str) -> Bool {
  claim if succeeds and @hides_peak(comment) { result }

  if comment.trim_start().starts_with("# ") { return false }
  cells = split_cells(comment, @separator) catch _ {
    split_cells(comment.replace("\"", ""), @separator)
  }

  cells.get(@mz_column) is some(cell) and parse_mz(cell) is not none
}

// With no header, 195,0877 may be an m/z and an intensity, or just an m/z. A point in any m/z of
// the list settles it.
fn Layout.may_have_decimal_commas(self, lines: [Str]) -> Bool {
  not @has_header
    and @separator == ','
    and not lines.any(line => has_cells(line) and line.cut(',').0.has('.'))
}
