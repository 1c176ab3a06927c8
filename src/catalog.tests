fn names(compounds: [Compound]) -> List<Text> { compounds.map(compound => compound.name) }

fn problems(text: Str) -> List<Text> {
  _ = parse(text) catch e { return e.rows.map(row => "{row}") }
  []
}

test "a catalog is CSV or TSV, and may have other columns" {
  text = each(
    "name,formula\n\"2,3-Butanediol\", C4H10O2\n",
    "id\tFormula\tName\r\n7\tC4H10O2\t2,3-Butanediol\r\n",
  )
  expect parse(text).named("2,3-butanediol")
    == [Compound { name: "2,3-Butanediol", formula: formula.parse("C4H10O2") }]
}

type Padding = plain | quoted | blank_line_after | cr_lf

test "every row that's written is read, with its own formula" (rows: List<(u8, Padding)>) {
  var text = each("", "\u{feff}") + "note,formula,name\n"
  for at, (extra, padding) in rows {
    row = "C{Int(extra) + 1},#{at % 3}"
    text.add(match padding {
      :plain => ",{row}\n"
      :quoted => "\"two,\nlines\",{row}\n"
      :blank_line_after => ",{row}\n\n"
      :cr_lf => ",{row}\r\n"
    })
  }

  catalog = parse(text)
  expect catalog.names == List.filled_by(rows.size, at => "#{at % 3}")
  expect catalog.formulas == rows.map(((extra, _)) => formula.parse("C{Int(extra) + 1}"))
}

test "every bad row is reported" {
  expect problems("name,formula\nA,C2Xx\nB,H2O\n ,H2O\nC,C0\nD,\nE,C5000000H5000001\nF,G,H\n") == [
    "line 2: Xx isn't in the table of elements",
    "line 4: the name is blank",
    "line 5: 0 isn't a valid count",
    "line 6: the formula is empty",
    "line 7: the formula has more than 10,000,000 atoms",
    "line 8: {csv.ErrorKind.wrong_cell_count.message()}",
  ]
}

test "counts that add up past an Int are refused" {
  expect problems("name,formula\nA,C9223372036854775807C9223372036854775807")
    == ["line 2: the formula has more than 10,000,000 atoms"]
}

test "the header is required" {
  expect problems(each("", "Water,H2O\n", "name,mass\n"))
    == ["line 1: expected a header with the columns name and formula"]
}

test "a line that ends in a bare CR is refused" {
  bare_cr = csv.ErrorKind.bare_cr.message()
  expect problems("name,formula\rA,H2O\rB,CO2\r") == ["line 1: {bare_cr}"]
  expect problems("name,formula\nA,H2O\rB,CO2\n") == ["line 2: {bare_cr}"]
}

test "rows that are split by another kind of line break are refused" {
  other = each("\u{b}", "\u{c}", "\u{85}", "\u{2028}", "\u{2029}")
  expect problems("name,formula,note{other}A,H2O,wet")
    == ["line 1: lines have to end in LF or CR LF"]
  expect problems("name,formula,note\nA,H2O,wet{other}B,CO2,dry")
    == ["line 2: {csv.ErrorKind.wrong_cell_count.message()}"]
}

test "part of a name finds it, in any case" {
  matches = built_in().search(each("caff", "CAFF", " cAff "), 10)
  expect names(matches.best) == ["Caffeine", "Caffeine-d9", "Caffeic acid"]
}

test "letters may be skipped, and words may be in any order" {
  expect names(built_in().search("trptphn", 10).best) == ["Tryptophan"]
  expect names(built_in().search("acid citr", 10).best) == ["Citric acid"]
  expect built_in().search("zzz", 10) == Matches { best: [], total: 0 }
}

test "matches that aren't returned are still counted" {
  matches = built_in().search("adenosine", 2)
  expect matches.best.size == 2 and matches.total == 4
}

test "names needn't be ASCII" {
  catalog = parse("name,formula\nβ-Alanine,C3H7NO2\nΔ9-THC,C21H30O2\n")
  expect names(catalog.search("β-ala", 10).best) == ["β-Alanine"]
  expect names(catalog.search(each("Δ9", "δ9"), 10).best) == ["Δ9-THC"]
}

test "any rows are read or refused without a panic" (rows: Text) {
  _ = problems("name,formula\n{rows}")
}
