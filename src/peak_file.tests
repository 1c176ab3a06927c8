// What a peak's row says, wherever it is in the file.
data Reading { mz: Mz, intensity: Text? }

fn readings(text: Str) -> List<Reading> {
  parse(text).peaks.map(peak => Reading { mz: peak.mz, intensity: peak.intensity })
}

const two_peaks: List<Reading> = [
  Reading { mz: 138.0662, intensity: "40" },
  Reading { mz: 195.0877, intensity: "1.5e6" },
]

test "columns may be separated by spaces, tabs or commas" {
  text = each(
    "195.0877   1.5e6\n 138.0662 40",
    "195.0877\t1.5e6\r\n138.0662\t40\r\n",
    "\u{feff}# scan 12\n\n195.0877, 1.5e6\n  # weak\n138.0662, 40\n",
  )
  expect readings(text) == two_peaks
}

test "lines that end in a bare CR are rows of their own" {
  text = each("195.0877\r217.0696\r", "# c\r195.0877\r217.0696\r", "mz\r195.0877\r217.0696")
  expect readings(text)
    == [Reading { mz: 195.0877, intensity: none }, Reading { mz: 217.0696, intensity: none }]
}

test "a bad line has the same number whichever way lines end" {
  ending = each("\n", "\r\n", "\r")
  expect parse("\u{feff}# µ{ending}{ending}100{ending}x{ending}") fails BadLine { line: 4, .. }
  expect parse("100\r101\r\n102\n\rx") fails BadLine { line: 5, .. }
}

test "a peak's line counts the header, comments and blank lines, whichever way lines end" {
  rows: List<Text> = ["\u{feff}# µ", "mz", "300", "", "100", "# 200", "100"]
  expect parse(rows.join(each("\n", "\r\n", "\r"))).peaks.map(peak => peak.line) == [5, 7, 3]
}

test "rows that are split by another kind of line break are refused" {
  (first, second) = each(("195.0877", "217.0696"), ("# c", "195.0877"), ("mz,note", "195.0877,a"))
  other = each("\u{b}", "\u{c}", "\u{85}", "\u{2028}", "\u{2029}")
  expect parse("\n{first}{other}{second}") fails BadLine { line: 2, problem: :unusual_line_break }
}

test "a page break between lines hides no row" {
  expect readings("195.0877 1.5e6\n\u{c}\n\u{c}138.0662 40\u{c}") == two_peaks
}

test "a peak whose label starts with # isn't skipped as a comment" {
  row = each("#1,195.0877", "#N/A,195.0877", " #,195.0877")
  expect parse("id,mz\n{row}") fails BadLine { line: 2, problem: :comment_or_peak }
}

test "a peak whose label starts with # isn't skipped for a fault in another cell" {
  row = each("#N/A,195.0877,#N/A", "#1,195.0877", "#1,195.0877,5\"")
  expect parse("id,mz,intensity\n{row}") fails BadLine { line: 2, problem: :comment_or_peak }
}

test "a row can still be commented out" {
  text = each(
    "id,mz\n# 1,138.0662\n#a note\n#a \"note\", too\n2,195.0877",
    "mz,id\n#138.0662,1\n195.0877,2",
    "195.0877\n#138.0662",
  )
  expect readings(text) == [Reading { mz: 195.0877, intensity: none }]
}

test "a header says which columns to read" {
  text = each(
    "m/z Intensity\n195.0877 1.5e6\n138.0662 40",
    "\"mz\" \"intensity\"\n195.0877 1.5e6\n138.0662 40",
    "\"note\",\"intensity\",\"MZ\"\n\"a, b\",1.5e6,195.0877\n,40,138.0662",
  )
  expect readings(text) == two_peaks
}

test "names may have quotes and units, if spaces don't split them" {
  text = each(
    "\"rt\" \"mz\" \"intensity\"\n3.2 195.0877 15000\n",
    "RT(min) m/z intensity sample\n3.2 195.0877 15000 QC1\n",
    "RT (min)\tm/z\tintensity\t\"sample name\"\n3.2\t195.0877\t15000\tQC 1\n",
    "\"rt mz intensity\n3.2 195.0877 15000\n",
  )
  expect parse(text).peaks == [Peak { line: 2, mz: 195.0877, intensity: "15000" }]
}

test "a comment that ends in m/z stops two columns with no header from loading" {
  (line, text) = each(
    (2, "#\tm/z\n1\t195.0877\n"),
    (2, "# rt,mz\n3.2,195.0877\n"),
    (2, "#intensity mz\n1000 195.0877\n"),
    (2, "# \"rt\",\"mz\"\n3.2,195.0877\n"),
    (2, "#\trt\tmz\n3.2\t195.0877\n"),
    (3, "# rt\tMZ\t\n# QC 1\n3.2\t195.0877\n"),
    (2, "# RT (min)  m/z\n3.2  195.0877\n"),
    (2, "# rt mz\u{c}\n3.2 195.0877\n"),
    (2, "# sorted by m/z\n195.0877 15000\n"),
  )
  expect parse(text) fails BadLine { line: reported, problem: :header_in_comment }
    and reported == line
}

test "other comments that mention the m/z are skipped" {
  text = each(
    "# sorted by m/z\nmz intensity\n195.0877 15000\n",
    "# precursor m/z 195.1\n# m/z intensity\n195.0877 15000\n",
    "\n\n195.0877 15000\n# sorted by m/z\n",
  )
  expect parse(text).peaks == [Peak { line: 3, mz: 195.0877, intensity: "15000" }]
  expect parse("# sorted by m/z\n195.0877\n217.0700\n").peaks.size == 2
}

test "the intensity is optional" {
  expect readings(each("195.0877", "mz,intensity\n195.0877,", "rt,mz\n3.2,195.0877"))
    == [Reading { mz: 195.0877, intensity: none }]
}

test "extra digits are rounded away" {
  expect parse("1.950876543219999e+02").peaks[0].mz == 195.087654322
}

test "a file may have no peaks" { expect parse(each("", "# none", "mz\n")).peaks == [] }

test "an m/z has to be a positive number" {
  cell = each("0", "-5", "nan", "inf", "1e30", "19x.08", "195;100")
  expect parse("# first\n{cell}") fails BadLine { line: 2, problem: :bad_mz(_) }
}

test "a row that could be misread is refused" {
  expect parse("rt,mass\n3.2,195.1") fails BadLine { line: 1, problem: :bad_mz("rt") }
  expect parse("1 195.1 100") fails BadLine { line: 1, problem: :needs_header }
  expect parse("mz,m/z") fails BadLine { line: 1, problem: :several_mz_columns }
  expect parse("195.1 100\n196") fails BadLine { line: 2, problem: :wrong_width(2) }
  expect parse("195,0877\t100") fails BadLine { line: 1, problem: :bad_mz("195,0877") }
  expect parse("195,0877 100") fails BadLine { line: 1, problem: :bad_intensity("0877 100") }
  expect parse("195.1,\"100") fails BadLine { line: 1, problem: :bad_csv(:unclosed_quote) }
}

fn refusal(text: Str) -> Text {
  _ = parse(text) catch e { return "{e}" }
  panic("it should be refused")
}

test refusal {
  "1\u{c}2"     => "line 1: lines have to end in LF, CR LF or CR"
  "id,mz\n#1,2" => "line 2: this may be a peak or a comment: remove the #, or put a space after it"
  "mz,m/z"      => "line 1: more than one column is called mz or m/z"
  "1\n2 3"      => "line 2: expected 1 column, as in the first row"
  "1 high"      => "line 1: \"high\" isn't an intensity"
  "1,\"2"       => "line 1: {csv.ErrorKind.unclosed_quote.message()}"
}

test "a comment that may be a header can be made one, or be given one" {
  expect refusal("#,mz\n1,2")
    == "line 2: a comment above calls the second column m/z: remove the # from it, or add a header"
}

test "three columns need a header, which can't start with #" {
  expect refusal(each("\n1 2 3", "#,mz,intensity\n1,195.0877,40"))
    == "line 2: more than two columns need a header that calls one of them mz or m/z, "
      + "and a header can't start with #"
}

table Ending | text: Str {
  lf         | "\n"
  cr_lf      | "\r\n"
  cr         | "\r"
  cr_cr_lf   | "\r\r\n"
  blank_line | "\n \t\r"
  comment    | "\r# 100 5\r"
}

test "every row that's written is read" (rows: List<(u32, u16, Ending)>) {
  written = rows.map(((position, height, _)) => {
    Reading { mz: Mass.units(Int(position) * 1000 + 1), intensity: "{height}" }
  })

  separator = each(" ", "\t", ",")
  var text = each("", "mz{separator}intensity\r")
  for at, peak in written {
    text.add("{peak.mz}{separator}{peak.intensity else ""}{rows[at].2.text}")
  }

  expect readings(text) == written.sorted_by(peak => peak.mz)
}

test "a peak has the line that an error in its row would have" (endings: List<Ending>) {
  above = endings.map(ending => "100 5{ending.text}").join("")
  line = 1 + above.count("\n") + above.count("\r") - above.count("\r\n")
  expect parse("{above}200 5").peaks.last()?.line == line
  expect parse("{above}x 5") fails BadLine { line: reported, .. } and reported == line
}

type Position = Int where 1 <= it <= 50_000_000  // It's in units of 0.0001.
type Positions = List<Position> where it.size <= 6

test "an m/z with a decimal comma is never loaded as another number" (positions: Positions) {
  is_scientific = each(false, true)
  cells = positions.map(position => {
    if is_scientific {
      "0,{position.zero_pad(8)}E+04"
    } else {
      "{position / 10_000},{(position % 10_000).zero_pad(4)}"
    }
  })

  above = each("", "# run 1.5\n", "mz\n", "# mz,intensity\n")
  intensity = each("", ",40", ",0.5", "\t40", " 40", ";40")
  found = parse(above + cells.map(cell => "{cell}{intensity}\n").join("")) catch _ { return }
  expect found.peaks.map(peak => peak.mz.units)
    == positions.sorted().map(position => position * 100_000)
}

test "whole numbers load, unless every row could be one number with a decimal comma" (
  positions: Positions,
  pointed_row: u8?,
) {
  if positions.is_empty() { return }
  var cells = positions.map(position => "{position}")
  if pointed_row is some(row) { cells[Int(row) % cells.size].add(".0") }

  (has_header, separator) = (each(false, true), each(",", ", ", "\t", " "))
  header = if has_header { "mz{separator}intensity" } else { "# run 1.5" }
  intensity = each("877", "87.7")
  text = "{header}\n\n" + cells.map(cell => "{cell}{separator}{intensity}\n").join("")
  if separator.has(',') and not has_header and pointed_row is none {
    expect parse(text) fails BadLine { line: 3, .. }
  } else {
    expect parse(text).peaks.map(peak => peak.mz) == positions.sorted().map(whole => Mass(whole))
  }
}

test "the m/z is read from the column that the file calls so, or the file is refused" {
  (names, cells) = each(
    (["mz", "intensity"], ["195.0877", "40"]),
    (["intensity", "mz"], ["40", "195.0877"]),
    (["rt", "\"M/Z\""], ["3.2", "195.0877"]),
    (["#", "m/z"], ["1", "195.0877"]),
  )
  (mark, between_names) = (each("", "#", "# ", " ## "), each(" ", "\t", ","))
  between_cells = each(" ", "\t", ",")
  header = mark + names.join(between_names)

  // A note that ends in m/z could itself be a header that puts the m/z second.
  (note, may_be_header) = each(("# sorted by m/z", true), ("# m/z is sorted", false))

  // With its header in a comment, the list has none. Then it has to load if the m/z is first, as
  // it's taken to be, and no other comment puts that in doubt.
  has_plain_header = not header.has('#') and between_names == between_cells
  needs_no_header = mark != "" and names[0] == "mz" and not may_be_header
  found = parse("# run 7\n{header}\n{note}\n{cells.join(between_cells)}") catch _ {
    expect not has_plain_header and not needs_no_header
    return
  }

  expect found.peaks.map(peak => peak.mz) == [195.0877]
}

table Word   | text: Str   | is_mz: Bool {
  mz         | "mz"        | true
  slashed    | "m/z"       | true
  capitals   | "M/Z"       | true
  mixed_case | "Mz"        | true
  time       | "rt"        | false
  unit       | "(min)"     | false
  intensity  | "intensity" | false
  longer     | "mzML"      | false
  joined     | "exact_mz"  | false
}

table Mark | text: Str {
  space    | " "
  tab      | "\t"
  comma    | ","
  quote    | "\""
  hash     | "#"
}

type Gap = List<Mark> where it.size <= 3

data Comment { start: Gap, words: Words, end: Gap }

// Each word after the first is written after its mark and its gap.
type Words = List<(Word, Mark, Gap)> where it.size <= 3
type Comments = List<Comment> where it.size <= 3

fn gap_text(gap: Gap) -> Text { gap.map(mark => mark.text).join("") }

fn Comment.line(self) -> Text {
  var line = "#{gap_text(@start)}"
  for at, (word, mark, gap) in @words {
    if at > 0 { line.add(mark.text + gap_text(gap)) }
    line.add(word.text)
  }

  line + gap_text(@end) + "\n"
}

test "a list is refused just when a comment above may call its second column m/z" (
  comments: Comments,
) {
  text = comments.map(comment => comment.line()).join("")
  separator = each(" ", "\t", ",")
  row = "3.2{separator}195.0877\n"
  if comments.any(comment => comment.words.last() is some((word, _, _)) and word.is_mz) {
    expect parse(text + row) fails BadLine { line, problem: :header_in_comment }
      and line == comments.size + 1
  } else {
    expect readings(text + row) == [Reading { mz: 3.2, intensity: "195.0877" }]
  }

  // With a header, one column or no comment above, the m/z isn't in doubt.
  clear = each("{text}rt{separator}mz\n{row}", "{text}195.0877", "195.0877{separator}40\n{text}")
  expect parse(clear).peaks.map(peak => peak.mz) == [195.0877]
}

// A bare name of two words, such as Ret time, isn't here, since nothing tells it from two names.
table Column   | heading: Str {
  plain        | "rt"
  quoted       | "\"rt\""
  with_unit    | "RT(min)"
  quoted_unit  | "\"(min)\""
  quoted_words | "\"RT min\""
  quoted_mz    | "\"mz error\""
  space_first  | "\" rt\""
  space_last   | "\"rt \""
  inner_quotes | "\"5\"\" tube no\""
  parentheses  | "RT (min)"
  brackets     | "RT  [min]"
}

table Value | text: Str {
  number    | "3.2"
  quoted    | "\"QC 1\""
  date      | "2027-01-07 14:30"
  phrase    | "1 of 2"
}

type OtherColumns = List<(Column, Value)> where it.size <= 3

test "a table gives the m/z and intensity that are under those names, or is refused" (
  others: OtherColumns,
  mz_place: u8,
  intensity_place: u8,
) {
  var columns = others.map(((column, value)) => (Text(column.heading), Text(value.text)))
  columns.insert(Int(mz_place) % (columns.size + 1), (each("m/z", "\"mz\""), "195.0877"))
  columns.insert(Int(intensity_place) % (columns.size + 1), ("intensity", "15000"))
  (names, cells) = (columns.map(column => column.0), columns.map(column => column.1))
  separator = each(" ", "\t", ",")

  // Some programs number the rows, and give that column no name.
  row_number = each("", "1{separator}")
  has_split_name = separator == " " and names.any(name => name.has(' '))
  has_split_cell = separator == " " and cells.any(cell => cell.has(' '))
  found = parse("{names.join(separator)}\n{row_number}{cells.join(separator)}") catch _ {
    expect has_split_name or has_split_cell or row_number != ""
    return
  }

  expect found.peaks == [Peak { line: 2, mz: 195.0877, intensity: "15000" }]
}

test "a name with a space is refused at the header, whatever the rows hold" {
  name = each(Column.all.filter(column => column.heading.has(' '))).heading
  expect parse("\n{each("mz {name}", "{name} mz")}\n{each("", "1 2", "1 2 3")}") fails BadLine {
    line: 2,
    problem: :space_in_name,
  }
}

test "a row that has an m/z is read or refused, whatever its other cells hold" {
  label = each("a", "#", "#1", "#N/A", " #N/A", "\"#1\"")
  rest = each<List<Text>>([], [""], ["40"], ["#N/A"], ["4\"0"], ["\"40"], ["40", "more"])
  separator = each(" ", "\t", ",")
  row = ([Text(label), "195.0877"] + rest).join(separator)
  if row.starts_with("# ") { return }  // That's always a comment.

  found = parse("id{separator}mz{separator}intensity\n{row}") catch _ { return }
  expect found.peaks.map(peak => peak.mz) == [195.0877]
}

table CellPiece | text: Str {
  hash          | "#"
  hash_space    | "# "
  space         | " "
  digit         | "2"
  word          | "see"
}

type Cell = List<CellPiece> where it.size <= 4

test "a # line with an m/z is refused, unless a space follows its first #" (
  label: Cell,
  note: Cell,
) {
  (indent, separator) = (each("", " "), each(",", "\t"))
  (after_hash, last) =
    (label.map(piece => piece.text).join(""), note.map(piece => piece.text).join(""))
  mz = each("195.0877", "none")
  rows: List<List<Text>> = [
    ["id", "mz", "note"],
    ["1", "217.0700", ""],
    ["{indent}#{after_hash}", mz, last],
  ]
  text = rows.map(row => row.join(separator)).join("\n")
  if mz == "none" or label.first() == :space {
    expect parse(text).peaks.map(peak => peak.mz) == [217.0700]
  } else {
    expect parse(text) fails BadLine { line: 3, problem: :comment_or_peak }
  }
}

test "any text is read or refused without a panic" (text: Text) {
  _ = parse(text) catch _ { return }
}
