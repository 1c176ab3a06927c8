// Reads a peak list, which has a peak on each line.
import csv
import ./elements { Mass }
import ./ions { Mz }
import ./line_breaks { has_unusual_break }
import ./peaks { Peak, PeakList }

part peak_guesses, proofs/peak_file

pub data BadLine { line: Int, problem: Problem }

pub type Problem =
  | bad_csv(csv.ErrorKind)
  | unusual_line_break
  | comment_or_peak
  | header_in_comment
  | needs_header
  | decimal_comma
  | space_in_name
  | several_mz_columns
  | wrong_width(Int)  // It holds the number of columns in the first row.
  | bad_mz(Text)
  | bad_intensity(Text)

pub BadLine is Shown {
  fn text(self) -> Text {
    reason = match @problem {
      :bad_csv(kind) => "{kind.message()}"
      :unusual_line_break => "lines have to end in LF, CR LF or CR"
      :comment_or_peak => "this may be a peak or a comment: remove the #, or put a space after it"
      :header_in_comment =>
        "a comment above calls the second column m/z: remove the # from it, or add a header"
      :needs_header => "more than two columns need a header that calls one of them mz or m/z, "
        + "and a header can't start with #"
      :decimal_comma =>
        "the comma may be a decimal comma: use a decimal point, or add the header mz,intensity"
      :space_in_name =>
        "a column's name seems to have a space in it: use tabs or commas between the cells"
      :several_mz_columns => "more than one column is called mz or m/z"
      :wrong_width(width) => "expected {width.with_noun("column", "columns")}, as in the first row"
      :bad_mz(cell) => "\"{cell}\" isn't an m/z"
      :bad_intensity(cell) => "\"{cell}\" isn't an intensity"
    }

    "line {@line}: {reason}"
  }
}

// What the first row says about all the rows. With no separator, cells are between spaces.
type Layout {
  separator: csv.Separator?,
  width: Size,
  has_header: Bool,
  mz_column: Size,
  intensity_column: Size?,
}

fn split_cells(line: Str, separator: csv.Separator?) -> List<Text> {
  between = separator else return line.words().map(word => Text(word))
  var reader = csv.reader(line, between)
  _ = reader.next() catch e { fail Problem.bad_csv(e.kind) }
  reader.row.map(cell => Text(cell.trim()))
}

fn is_mz_name(name: Str) -> Bool { name == "mz" or name == "m/z" }

// Only a row that names the m/z column is a header, so a mistyped first peak isn't skipped as one.
fn Layout.of(first_row: Str) -> Layout {
  claim if succeeds and result.has_header {
    split_cells(first_row, result.separator).any(cell => {
      name = cell.trim_chars("\"").lower_ascii()
      name == "mz" or name == "m/z"
    })
  }

  separator: csv.Separator? = if first_row.has('\t') {
    '\t'
  } else if first_row.has(',') {
    ','
  } else {
    none
  }

  names = split_cells(first_row, separator).map(cell => cell.trim_chars("\"").lower_ascii())
  width = names.size
  if names.find_where(name => is_mz_name(name)) is some(mz_column) {
    if separator is none and has_split_name(first_row) { fail Problem.space_in_name }
    if names.count(name => is_mz_name(name)) > 1 { fail Problem.several_mz_columns }
    intensity_column = names.find("intensity")
    return Layout { separator, width, has_header: true, mz_column, intensity_column }
  }

  if width > 2 { fail Problem.needs_header }
  intensity_column: Size? = if width == 2 { 1 } else { none }
  Layout { separator, width, has_header: false, mz_column: 0, intensity_column }
}

// It goes through a float, since programs export more digits than an m/z keeps.
fn parse_mz(cell: Str) -> Mz? { Mz.of(try Mass.from_float(try cell.to_float(), :half_even)) }

fn Layout.read_peak(self, row: Str, line: Int) -> Peak {
  cells = split_cells(row, @separator)
  if cells.size != @width { fail Problem.wrong_width(@width) }
  mz = parse_mz(cells[@mz_column]) else fail Problem.bad_mz(cells[@mz_column])

  column = @intensity_column else return Peak { line, mz, intensity: none }
  intensity = cells[column]
  if intensity.is_empty() { return Peak { line, mz, intensity: none } }
  if not peaks.is_intensity(intensity) { fail Problem.bad_intensity(intensity) }
  Peak { line, mz, intensity }
}

fn is_comment(line: Str) -> Bool { line.trim_start().starts_with("#") }

// A line that's neither blank nor a comment is a header or a peak.
fn has_cells(line: Str) -> Bool { not line.is_blank() and not is_comment(line) }

// Returns none for a blank line or a comment.
fn Layout.read_line(self, line: Str, number: Int) -> Peak? {
  if has_unusual_break(line) { fail Problem.unusual_line_break }
  if has_cells(line) { return @read_peak(line, number) }
  if is_comment(line) and @may_be_peak(line) { fail Problem.comment_or_peak }
  none
}

// Returns the peaks from `lines[start]` on.
fn Layout.read_lines(self, lines: [Str], start: Size) -> List<Peak> {
  require start <= lines.size

  claim if succeeds {
    @reads_as(lines[start..].filter(is_row), result) and are_by_line(result)
  }

  claim if succeeds {
    every at in start..lines.size { not @hides_peak(lines[at]) }
  }

  var found = List<Peak>()
  for at in start..lines.size {
    invariant @reads_as(lines[start..at].filter(is_row), found)
    invariant are_by_line(found) and every peak in found { peak.line <= at }
    invariant every done in start..at { not @hides_peak(lines[done]) }

    peak = @read_line(lines[at], at + 1) catch problem { fail BadLine { line: at + 1, problem } }
    found.push(peak else continue)
  }

  found
}

// Returns the position of the header or the first peak, or none if there's neither.
fn find_first_row(lines: [Str]) -> Size? {
  claim if succeeds { result == lines.find_where(is_row) }

  for at, line in lines {
    if has_unusual_break(line) { fail BadLine { line: at + 1, problem: :unusual_line_break } }
    if has_cells(line) { return at }
  }

  none
}

// Returns the peaks in the order that they're written.
fn read_peaks(lines: [Str]) -> List<Peak> {
  // No row is dropped, repeated or merged with another.
  claim if succeeds { are_peaks_of(result, lines.filter(is_row)) }

  // No peak is skipped as a comment.
  claim if succeeds {
    every at, _ in lines { not is_hidden_peak(lines, at) }
  }

  // No two peaks have the same line.
  claim if succeeds { are_by_line(result) }

  first = find_first_row(lines) else return []
  proof rows_start_at(lines, first)

  line = first + 1
  layout = Layout.of(lines[first]) catch problem { fail BadLine { line, problem } }
  if layout.may_have_header_in(lines[..first]) {
    fail BadLine { line, problem: :header_in_comment }
  }

  found = layout.read_lines(lines, if layout.has_header { first + 1 } else { first })
  if layout.may_have_decimal_commas(lines) { fail BadLine { line, problem: :decimal_comma } }
  found
}

const byte_order_mark = "\u{feff}"
const line_ends = ascii_set("\r\n")

pub fn parse(text: Str) -> PeakList {
  claim if succeeds {
    is_permutation(
      result.peaks,
      read_peaks(text.trim_prefix("\u{feff}").replace("\r\n", "\n").split_in(line_ends)),
    )
  }

  // A CR LF ends only one line. A file with no CR needn't be copied for that.
  body = text.trim_prefix(byte_order_mark)
  if not body.has('\r') { return PeakList.new(read_peaks(body.split_in(line_ends))) }
  PeakList.new(read_peaks(body.replace("\r\n", "\n").split_in(line_ends)))
}
