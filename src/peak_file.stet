// Reads a peak list, which has a peak on each line.
import csv
import ./elements { Mass }
import ./ions { Mz }
import ./line_breaks { may_be_several_lines }
import ./peaks { Peak, PeakList }

pub data BadLine { line: Int, problem: Problem }

pub type Problem =
  | bad_csv(csv.ErrorKind)
  | unusual_line_break
  | comment_or_peak
  | header_in_comment
  | needs_header
  | decimal_comma
  | space_in_name
  | several_mz_columns
  | wrong_width(Int)  // It holds the number of columns in the first row.
  | bad_mz(Text)
  | bad_intensity(Text)

pub BadLine is Shown {
  fn text(self) -> Text {
    reason = match @problem {
      :bad_csv(kind) => "{kind.message()}"
      :unusual_line_break => "lines have to end in LF, CR LF or CR"
      :comment_or_peak => "this may be a peak or a comment: remove the #, or put a space after it"
      :header_in_comment =>
        "a comment above calls the second column m/z: remove the # from it, or add a header"
      :needs_header => "more than two columns need a header that calls one of them mz or m/z, "
        + "and a header can't start with #"
      :decimal_comma =>
        "the comma may be a decimal comma: use a decimal point, or add the header mz,intensity"
      :space_in_name =>
        "a column's name seems to have a space in it: use tabs or commas between the cells"
      :several_mz_columns => "more than one column is called mz or m/z"
      :wrong_width(width) => "expected {width.with_noun("column", "columns")}, as in the first row"
      :bad_mz(cell) => "\"{cell}\" isn't an m/z"
      :bad_intensity(cell) => "\"{cell}\" isn't an intensity"
    }

    "line {@line}: {reason}"
  }
}

// What the first row says about all the rows. With no separator, cells are between spaces.
type Layout {
  separator: csv.Separator?,
  width: Size,
  has_header: Bool,
  mz_column: Size,
  intensity_column: Size?,
}

fn split_cells(line: Str, separator: csv.Separator?) -> List<Text> {
  between = separator else return line.words().map(word => Text(word))
  var reader = csv.reader(line, between)
  _ = reader.next() catch e { fail Problem.bad_csv(e.kind) }
  reader.row.map(cell => Text(cell.trim()))
}

fn is_mz_name(name: Str) -> Bool { name == "mz" or name == "m/z" }

// True if one name seems to be several of the header's words, as "RT min" and RT (min) are.
fn has_split_name(header: Str) -> Bool {
  var is_in_quotes = false
  for word in header.words() {
    if word.starts_with("(") or word.starts_with("[") { return true }
    if is_in_quotes and word.has('"') { return true }
    if word.starts_with("\"") and word.count("\"") % 2 == 1 { is_in_quotes = true }
  }

  false
}

// Only a row that names the m/z column is a header, so a mistyped first peak isn't skipped as one.
fn Layout.of(first_row: Str) -> Layout {
  claim if succeeds and result.has_header {
    split_cells(first_row, result.separator).any(cell => {
      name = cell.trim_chars("\"").lower_ascii()
      name == "mz" or name == "m/z"
    })
  }

  separator: csv.Separator? = if first_row.has('\t') {
    '\t'
  } else if first_row.has(',') {
    ','
  } else {
    none
  }

  names = split_cells(first_row, separator).map(cell => cell.trim_chars("\"").lower_ascii())
  width = names.size
  if names.find_where(name => is_mz_name(name)) is some(mz_column) {
    if separator is none and has_split_name(first_row) { fail Problem.space_in_name }
    if names.count(name => is_mz_name(name)) > 1 { fail Problem.several_mz_columns }
    intensity_column = names.find("intensity")
    return Layout { separator, width, has_header: true, mz_column, intensity_column }
  }

  if width > 2 { fail Problem.needs_header }
  intensity_column: Size? = if width == 2 { 1 } else { none }
  Layout { separator, width, has_header: false, mz_column: 0, intensity_column }
}

// It goes through a float, since programs export more digits than an m/z keeps.
fn parse_mz(cell: Str) -> Mz? { Mz.of(try Mass.from_float(try cell.to_float(), :half_even)) }

fn Layout.read_peak(self, row: Str, line: Int) -> Peak {
  cells = split_cells(row, @separator)
  if cells.size != @width { fail Problem.wrong_width(@width) }
  mz = parse_mz(cells[@mz_column]) else fail Problem.bad_mz(cells[@mz_column])

  column = @intensity_column else return Peak { line, mz, intensity: none }
  intensity = cells[column]
  if intensity.is_empty() { return Peak { line, mz, intensity: none } }
  if not peaks.is_intensity(intensity) { fail Problem.bad_intensity(intensity) }
  Peak { line, mz, intensity }
}

// With no header, 195,0877 may be an m/z and an intensity, or just an m/z. A point in any m/z of
// the list settles it.
fn Layout.may_have_decimal_comma(self, row: Str) -> Bool {
  not @has_header and @separator == ',' and not row.cut(',').0.has('.')
}

fn is_comment(line: Str) -> Bool { line.trim_start().starts_with("#") }

// Where the m/z isn't the first column, a peak's row may start with a label such as #1 or #N/A.
// Only the m/z is looked at, since a fault in another cell doesn't make the row a comment.
fn Layout.may_be_peak(self, comment: Str) -> Bool {
  claim if succeeds and @hides_peak(comment) { result }

  if comment.trim_start().starts_with("# ") { return false }
  cells = split_cells(comment, @separator) catch _ {
    split_cells(comment.replace("\"", ""), @separator)
  }

  cells.get(@mz_column) is some(cell) and parse_mz(cell) is not none
}

const between_words = ascii_set(" \t\u{c},\"#")

// Over two columns, such a comment may be a header that puts the m/z second, as "# rt,mz" and
// "#,m/z" are. Its cells aren't counted, since a name may be several words.
fn ends_in_mz_name(comment: Str) -> Bool {
  comment.split_in(between_words).last_where(word => not word.is_empty()) is some(last)
    and is_mz_name(last.lower_ascii())
}

const byte_order_mark = "\u{feff}"

const line_ends = ascii_set("\r\n")

pub proof fn lines_end_at_cr_or_lf(byte: u8) {
  claim line_ends.has(byte) == (byte == '\r' or byte == '\n')
}

fn is_inside_cr_lf(text: [u8], at: Int) -> Bool {
  text.get(at - 1) == '\r' and text.get(at) == '\n'
}

spec fn is_row(line: Str) -> Bool {
  not line.is_blank() and not line.trim_start().starts_with("#")
}

spec fn Layout.reads_as(self, rows: [Str], found: [Peak]) -> Bool {
  found.size == rows.size and every at, row in rows {
    @read_peak(row, found[at].line) returns peak and peak == found[at]
  }
}

// True if each row gives one of these peaks, in order, apart from a header in the first row.
spec fn are_peaks_of(found: [Peak], rows: [Str]) -> Bool {
  first = rows.first() else return found.size == 0
  Layout.of(first) returns layout and layout.reads_as(rows[Int(layout.has_header)..], found)
}

// True if the line starts with a # that no space follows, and has an m/z in the m/z column.
spec fn Layout.hides_peak(self, line: Str) -> Bool {
  not line.is_blank()
    and line.trim_start().starts_with("#")
    and not line.trim_start().starts_with("# ")
    and split_cells(line, @separator) returns cells
    and cells.get(@mz_column) is some(cell)
    and parse_mz(cell) is not none
}

// True if the line at `at` is such a line, by the columns of a first row that's above it.
spec fn is_hidden_peak(lines: [Str], at: Int) -> Bool {
  lines[..at].filter(is_row).first() is some(first)
    and Layout.of(first) returns layout
    and layout.hides_peak(lines[at])
}

spec fn are_by_line(found: [Peak]) -> Bool {
  every later in 0..found.size {
    every earlier in 0..later { found[earlier].line < found[later].line }
  }
}

// Returns the peaks in the order that they're written.
fn read_peaks(body: Str) -> List<Peak> {
  // No row is dropped, repeated or merged with another.
  claim if succeeds {
    are_peaks_of(result, body.split_in(line_ends).filter(is_row))
  }

  // No peak is skipped as a comment.
  claim if succeeds {
    every at, _ in body.split_in(line_ends) { not is_hidden_peak(body.split_in(line_ends), at) }
  }

  // No two peaks have the same line.
  claim if succeeds { are_by_line(result) }

  var found = List<Peak>(), layout: Layout? = none, end = -1, line_number = 0
  var doubtful_line: Int? = none  // It's the first peak's, while any comma may be a decimal one.
  lines = body.split_in(line_ends)
  for at, line in lines {
    spec rows = lines[..at].filter(is_row)

    invariant are_peaks_of(found, rows)
    invariant are_by_line(found) and every peak in found { peak.line <= line_number }
    invariant every done in 0..at { not is_hidden_peak(lines, done) }
    invariant (layout is none) == (rows.size == 0)
    invariant if layout is some(known) { Layout.of(rows[0]) returns first and first == known }

    start = end + 1
    end = start + line.size

    // A CR LF is one line ending, so what's between the two isn't a line.
    if line.is_empty() and is_inside_cr_lf(body.bytes, start) { continue }
    line_number += 1
    {
      if may_be_several_lines(line) { fail Problem.unusual_line_break }
      if line.is_blank() { continue }
      if is_comment(line) {
        if layout is some(known) and known.may_be_peak(line) { fail Problem.comment_or_peak }
      } else if layout is some(known) {
        found.push(known.read_peak(line, line_number))
        if not known.may_have_decimal_comma(line) { doubtful_line = none }
      } else {
        first = Layout.of(line)
        if not first.has_header {
          if first.width == 2 and lines[..at].any(above => ends_in_mz_name(above)) {
            fail Problem.header_in_comment
          }

          found.push(first.read_peak(line, line_number))
          if first.may_have_decimal_comma(line) { doubtful_line = line_number }
        }

        layout = first
      }
    } catch problem {
      fail BadLine { line: line_number, problem }
    }
  }

  if doubtful_line is some(line) { fail BadLine { line, problem: :decimal_comma } }
  found
}

pub fn parse(text: Str) -> PeakList {
  claim if succeeds {
    is_permutation(result.peaks, read_peaks(text.trim_prefix("\u{feff}")))
  }

  PeakList.new(read_peaks(text.trim_prefix(byte_order_mark)))
}
