// The terms and lemmas behind the claims of `read_peaks`.
part of peak_file

// No proof uses this. The claims and the code both split the text at `line_ends`, so without it
// they would still agree if that set lost the CR, and several rows passed for one line.
pub proof fn lines_end_at_cr_or_lf(byte: u8) {
  claim line_ends.has(byte) == (byte == '\r' or byte == '\n')
}

spec fn is_row(line: Str) -> Bool {
  not line.is_blank() and not line.trim_start().starts_with("#")
}

spec fn Layout.reads_as(self, rows: [Str], found: [Peak]) -> Bool {
  found.size == rows.size and every at, row in rows {
    @read_peak(row, found[at].line) returns peak and peak == found[at]
  }
}

// True if each row gives one of these peaks, in order, apart from a header in the first row.
spec fn are_peaks_of(found: [Peak], rows: [Str]) -> Bool {
  first = rows.first() else return found.size == 0
  Layout.of(first) returns layout and layout.reads_as(rows[Int(layout.has_header)..], found)
}

// True if the line starts with a # that no space follows, and has an m/z in the m/z column.
spec fn Layout.hides_peak(self, line: Str) -> Bool {
  not line.is_blank()
    and line.trim_start().starts_with("#")
    and not line.trim_start().starts_with("# ")
    and split_cells(line, @separator) returns cells
    and cells.get(@mz_column) is some(cell)
    and parse_mz(cell) is not none
}

// True if the line at `at` is such a line, by the columns of a first row that's above it.
spec fn is_hidden_peak(lines: [Str], at: Int) -> Bool {
  lines[..at].filter(is_row).first() is some(first)
    and Layout.of(first) returns layout
    and layout.hides_peak(lines[at])
}

spec fn are_by_line(found: [Peak]) -> Bool {
  every later in 0..found.size {
    every earlier in 0..later { found[earlier].line < found[later].line }
  }
}

proof fn rows_start_at(lines: [Str], first: Int) {
  require lines.find_where(is_row) == first

  claim lines.filter(is_row) == lines[first..].filter(is_row)
  claim lines.filter(is_row) == [lines[first]] + lines[first + 1..].filter(is_row)
  claim every at in 0..lines.size {
    lines[..at].filter(is_row).first() == if at > first { some(lines[first]) } else { none }
  }
}
