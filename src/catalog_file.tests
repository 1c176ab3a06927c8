import ./composition { Composition }
import ./formula { Formula }

fn names(compounds: Catalog) -> List<Text> { compounds.all().map(compound => compound.name) }

fn formulas(compounds: Catalog) -> List<Formula> {
  compounds.all().map(compound => compound.formula)
}

fn problems(text: Str) -> List<Text> {
  _ = parse(text) catch e { return e.rows.map(row => "{row}") }
  []
}

test "a catalog is CSV or TSV, and may have other columns" {
  text = each(
    "name,formula\n\"2,3-Butanediol\", C4H10O2\n",
    "id\tFormula\tName\r\n7\tC4H10O2\t2,3-Butanediol\r\n",
  )
  expect parse(text).named("2,3-butanediol")
    == [Compound { name: "2,3-Butanediol", formula: formula.parse("C4H10O2") }]
}

type Padding = plain | quoted | blank_line_after | cr_lf

test "every row that's written is read, with its own formula" (rows: List<(u8, Padding)>) {
  var text = each("", "\u{feff}") + "note,formula,name\n"
  for at, (extra, padding) in rows {
    row = "C{Int(extra) + 1},#{at % 3}"
    text.add(match padding {
      :plain => ",{row}\n"
      :quoted => "\"two,\nlines\",{row}\n"
      :blank_line_after => ",{row}\n\n"
      :cr_lf => ",{row}\r\n"
    })
  }

  compounds = parse(text)
  expect names(compounds) == List.filled_by(rows.size, at => "#{at % 3}")
  expect formulas(compounds) == rows.map(((extra, _)) => formula.parse("C{Int(extra) + 1}"))
}

test "every bad row is reported" {
  expect problems("name,formula\nA,C2Xx\nB,H2O\n ,H2O\nC,C0\nD,\nE,C5000000H5000001\nF,G,H\n") == [
    "line 2: Xx isn't in the table of elements",
    "line 4: the name is blank",
    "line 5: 0 isn't a valid count",
    "line 6: the formula is empty",
    "line 7: the formula has more than 10,000,000 atoms",
    "line 8: {csv.ErrorKind.wrong_cell_count.message()}",
  ]
}

// What spreadsheets, R, pandas, databases and people write where they have no value.
const missing_values: List<Text> = [
  "", "-", "?", ".", "0", "NA", "N/A", "n/a", "#N/A", "<NA>", "NaN", "nan", "NAN", "ND", "n.d.",
  "NULL", "null", "None", "NONE", "TBD", "UNK", "unk", "UNKNOWN", "Unknown",
]

test "a mark for a missing value never loads as a formula" {
  (mark, separator) = (each(missing_values), each(",", "\t"))
  cell = each("{mark}", " {mark} ", "\"{mark}\"")
  text = "name,formula\nA,{cell}\nWater,H2O\nB,{cell}\n".replace(",", separator)
  expect parse(text) fails BadCatalog { rows } and rows.map(row => row.line) == [2, 4]
}

test "a mark that spells elements is called a missing formula" {
  mark = each("NaN", "ND", "UNK", "UNKNOWN")
  expect problems("name,formula\nA,{mark}") == ["line 2: {mark} looks like a missing formula"]
}

test "a formula loads even if it has such a mark in it, or the same atoms" {
  mark = each("NaN", "ND", "UNK", "UNKNOWN")
  text = each("{mark}1", "{mark}3", "{mark}O", "C{mark}", "{mark}{mark}")
  expect formulas(parse("name,formula\n{mark},{text}")) == [formula.parse(text)]
}

test "counts that add up past an Int are refused" {
  expect problems("name,formula\nA,C9223372036854775807C9223372036854775807")
    == ["line 2: the formula has more than 10,000,000 atoms"]
}

test "the header is required" {
  expect problems(each("", "Water,H2O\n", "name,mass\n"))
    == ["line 1: expected a header with the columns name and formula"]
}

test "a line that ends in a bare CR is refused" {
  bare_cr = csv.ErrorKind.bare_cr.message()
  expect problems("name,formula\rA,H2O\rB,CO2\r") == ["line 1: {bare_cr}"]
  expect problems("name,formula\nA,H2O\rB,CO2\n") == ["line 2: {bare_cr}"]
}

test "rows that are split by another kind of line break are refused" {
  other = each("\u{b}", "\u{c}", "\u{85}", "\u{2028}", "\u{2029}")
  expect problems("name,formula,note{other}A,H2O,wet")
    == ["line 1: lines have to end in LF or CR LF"]
  expect problems("name,formula,note\nA,H2O,wet{other}B,CO2,dry")
    == ["line 2: {csv.ErrorKind.wrong_cell_count.message()}"]
}

const rows_in_quotes =
  "line 2: a quote takes in the next rows: remove it, or keep the cell on one line"

test "two stray quotes don't hide the rows between them" {
  text = each(
    "name,formula,vendor\nA,H2O,\"\nB,CO2,\"\n",
    "name,formula\n\"A,H2O\nB,CO2\nC\",CH4\n",
    "name,source,formula\nCholine,\",C5H14NO+\nCaffeine,\",C8H10N4O2\n",
  )
  expect problems(text) == [rows_in_quotes]
}

test "stray quotes never lose a compound, or give it another's formula" {
  var rows: List<List<Text>> = [
    ["id", "name", "formula", "note"],
    ["1", "Water", "H2O", "wet"],
    ["2", "Argon", "Ar", ""],
    ["", "Methane", " CH4", ""],
  ]
  edit opened = rows[each(0..4)][each(0..4)]
  opened = "\"{opened}"
  rows[each(0..4)][each(0..4)].add("\"")

  separator = each(",", "\t")
  text = rows.map(row => row.join(separator)).join(each("\n", "\r\n"))
  compounds = parse(text) catch _ { return }
  expect names(compounds) == ["Water", "Argon", "Methane"]
  expect formulas(compounds).map(found => found.write()) == ["H2O", "Ar", "CH4"]
}

test "a catalog with stray quotes loads only as it would without them" {
  formula_text = each("H2O", "C5H14NO+", "")
  var rows: List<List<Text>> = [
    ["name", "source", "formula", "note"],
    ["First", "", formula_text, ""],
    ["Second", "", "Ar", ""],
  ]
  rows.truncate(each(2, 3))
  (separator, ending) = (each(",", "\t", ";", "|"), each("\n", "\r\n"))
  plain = rows.map(row => row.join(separator)).join(ending)

  edit opened = rows[each(0..rows.size)][each(0..4)]
  opened = "\"{opened}"
  rows[each(0..rows.size)][each(0..4)].add("\"")

  compounds = parse(rows.map(row => row.join(separator)).join(ending)) catch _ { return }
  expect problems(plain) == [] and compounds == parse(plain)
}

table NotePiece | text: Str {
  word          | "tea"
  formula       | "N2"
  lf            | "\n"
  cr_lf         | "\r\n"
  cr            | "\r"
  form_feed     | "\u{c}"
  line_break    | "\u{2028}"
}

type SmallCount = Int where 0 <= it <= 4

test "a note loads, unless it has several lines and as many separators as a row" (
  more_columns: SmallCount,
  separators_before: SmallCount,
  separators_after: SmallCount,
  pieces: List<NotePiece>,
) {
  separator = each(",", "\t")
  middle = "a{pieces.map(piece => piece.text).join("")}b"
  note = separator.repeat(separators_before) + middle + separator.repeat(separators_after)
  more = separator.repeat(more_columns)
  header = ["name", "formula", "note"].join(separator) + more
  text = "{header}\n{["Water", "H2O", "\"{note}\""].join(separator)}{more}\n"

  is_one_line = pieces.all(piece => piece is :word | :formula)
  if is_one_line or note.count(separator) < header.count(separator) {
    expect names(parse(text)) == ["Water"]
  } else {
    expect problems(text) == [rows_in_quotes]
  }
}

test "a note may have several lines" {
  note = each("wet,\ncold and clear", "stored under\r\nN2", "H2O, or D2O, CO2")
  expect names(parse("name,formula,note\nWater,H2O,\"{note}\"\nArgon,Ar,")) == ["Water", "Argon"]
}

test "a column's name may have several lines, unless it leaves no rows" {
  expect names(parse("name,formula,\"vendor's\nnote\"\nWater,H2O,")) == ["Water"]
  expect names(parse("name,formula,note\n")) == []
  expect problems("\nname,formula,\"note\nWater,H2O,wet\nArgon\",Ar,dry\n") == [rows_in_quotes]
}

test "any rows are read or refused without a panic" (rows: Text) {
  _ = problems("name,formula\n{rows}")
}

// Published monoisotopic masses. Don't work them out from compounds.csv, which they check.
const known_masses: List<(Text, F64)> = [
  ("Acetaminophen", 151.0633),
  ("Acetylcarnitine", 203.1158),
  ("Adenine", 135.0545),
  ("Adenosine", 267.0968),
  ("Adenosine diphosphate (ADP)", 427.0294),
  ("Adenosine monophosphate (AMP)", 347.0631),
  ("Adenosine triphosphate (ATP)", 506.9957),
  ("Alanine", 89.0477),
  ("Angiotensin II", 1045.5345),
  ("Arginine", 174.1117),
  ("Ascorbic acid", 176.0321),
  ("Asparagine", 132.0535),
  ("Aspartic acid", 133.0375),
  ("Aspirin", 180.0423),
  ("Atrazine", 215.0938),
  ("Betaine", 117.0790),
  ("Biotin", 244.0882),
  ("2,3-Bisphosphoglyceric acid", 265.9593),
  ("Bradykinin", 1059.5614),
  ("Caffeic acid", 180.0423),
  ("Caffeine", 194.0804),
  ("Caffeine-d9", 203.1369),
  ("Carbamazepine", 236.0950),
  ("Carnitine", 161.1052),
  ("Cholesterol", 386.3549),
  ("Cholic acid", 408.2876),
  ("Citric acid", 192.0270),
  ("Cortisol", 362.2093),
  ("Creatine", 131.0695),
  ("Creatinine", 113.0589),
  ("Cysteine", 121.0197),
  ("Diclofenac", 295.0167),
  ("Dopamine", 153.0790),
  ("Fluoxetine", 309.1340),
  ("Folic acid", 441.1397),
  ("Fructose", 180.0634),
  ("Glucose", 180.0634),
  ("Glucose 6-phosphate", 260.0297),
  ("Glutamic acid", 147.0532),
  ("Glutamine", 146.0691),
  ("Glutathione", 307.0838),
  ("Glycine", 75.0320),
  ("Hippuric acid", 179.0582),
  ("Histidine", 155.0695),
  ("Ibuprofen", 206.1307),
  ("Insulin (human)", 5803.6377),
  ("Isoleucine", 131.0946),
  ("Lactic acid", 90.0317),
  ("Leucine", 131.0946),
  ("Leucine enkephalin", 555.2693),
  ("Lysine", 146.1055),
  ("Methionine", 149.0510),
  ("Nicotine", 162.1157),
  ("Oleic acid", 282.2559),
  ("Palmitic acid", 256.2402),
  ("Perfluorooctanoic acid (PFOA)", 413.9737),
  ("Phenylalanine", 165.0790),
  ("Proline", 115.0633),
  ("Quercetin", 302.0427),
  ("Reserpine", 608.2734),
  ("Riboflavin", 376.1383),
  ("Serine", 105.0426),
  ("Serotonin", 176.0950),
  ("Succinic acid", 118.0266),
  ("Sucrose", 342.1162),
  ("Taurine", 125.0147),
  ("Testosterone", 288.2089),
  ("Theobromine", 180.0647),
  ("Theophylline", 180.0647),
  ("Threonine", 119.0582),
  ("Thyroxine", 776.6867),
  ("Tryptophan", 204.0899),
  ("Tyrosine", 181.0739),
  ("Uric acid", 168.0283),
  ("Valine", 117.0790),
  ("Verapamil", 454.2832),
]

test "each built-in compound has its published mass" {
  compounds = built_in()
  expect names(compounds) == known_masses.map(((name, _)) => name)

  wrong = known_masses.filter(((name, published)) => {
    mass = Composition.of(compounds.named(name)[0].formula).mass()
    (F64(mass) - published).abs() >= 0.0001
  })

  expect wrong == []
}
