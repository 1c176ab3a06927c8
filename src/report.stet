// The tables that the shell prints or saves.
import csv
import printf
import unicode
import ./annotation { AnnotatedPeak, Explanation }
import ./catalog { Compound, SearchResult }
import ./composition { Composition }
import ./elements { Mass }
import ./floors { LoadedPeaks, SiftedPeaks }
import ./formula
import ./ions { Ion }
import ./isotopes { Match }
import ./peaks { Peak, PeakList, Ppm, Tolerance }

type ShownMass = Decimal(5)

// True if the text is the nearest number that has five places.
spec fn shows_mass(text: Str, mass: Mass) -> Bool {
  ShownMass.read(text) is some(shown) and (shown.units * 10_000 - mass.units).abs() <= 5_000
}

fn mass_text(mass: Mass) -> Text {
  claim shows_mass(result, mass)

  shown = ShownMass.from_decimal(mass, :half_even) else panic("fewer places always fit")
  shown.text()
}

pub fn choices(found: SearchResult) -> Text {
  var rows = List<List<Text>>()
  for at, compound in found.best {
    rows.push(["{at + 1}", compound.name, compound.formula.write()])
  }

  hidden = found.total - found.best.size
  advice = if hidden > 0 {
    ", or more of the name to see the other {hidden.with_commas()}"
  } else {
    ""
  }

  unicode.format_table(rows, [:right]) + "Type a number to pick one{advice}.\n"
}

pub fn heading(compound: Compound) -> Text {
  mass = mass_text(Composition.of(compound.formula).mass())
  "{printf.replace_control_chars(compound.name)}: {compound.formula.write()}, {mass} Da\n"
}

fn ion_cells(ion: Ion) -> List<Text> {
  claim result.size == 3 and shows_mass(result[2], ion.mz)
  claim formula.parse(result[1]) == ion.atoms.hill_formula()

  [ion.recipe.label(), ion.atoms.hill_formula().write(), mass_text(ion.mz)]
}

pub fn ion_table(expected: [Ion]) -> Text {
  var rows: List<List<Text>> = [["ion", "formula", "m/z"]]
  for ion in expected { rows.push(ion_cells(ion)) }
  unicode.format_table(rows, [:left, :left, :right])
}

pub fn tolerance_text(tolerance: Tolerance) -> Text {
  "{tolerance.text().without_trailing_zeros()} ppm"
}

fn error_text(error: Ppm) -> Text {
  if error > 0 { "+{error}" } else { "{error}" }
}

fn hit_cells(found: Match) -> List<Text> {
  claim result.size == 4 and shows_mass(result[0], found.hit.peak.mz)
  claim Ppm.read(result[1].trim_prefix("+")) == found.hit.error
  claim result[3] == found.evidence.label

  hit = found.hit
  [mass_text(hit.peak.mz), error_text(hit.error), hit.peak.intensity else "", found.evidence.label]
}

// There's a row for each pair of an ion and a peak, since either may match several of the other.
fn hit_rows(expected: [Ion], observed: PeakList, tolerance: Tolerance) -> List<List<Text>> {
  claim result == expected.flat_map(ion => {
    isotopes.own_matches(ion, observed, tolerance).map(found => ion_cells(ion) + hit_cells(found))
  })

  // There are as many rows as there are pairs within the tolerance.
  claim result.size == expected.sum(ion => {
    observed.peaks.count(peak => peaks.is_within(peak.mz, ion.mz, tolerance))
  })

  var rows = List<List<Text>>()
  for ion in expected {
    for found in isotopes.own_matches(ion, observed, tolerance) {
      rows.push(ion_cells(ion) + hit_cells(found))
    }
  }

  rows
}

// Returns the part of a line of counts that says what was searched.
fn scope_text(loaded: LoadedPeaks, tolerance: Tolerance) -> Text {
  "within {tolerance_text(tolerance)} in {loaded.name}"
}

// Returns the end of a line of counts.
fn ignored_text(sifted: SiftedPeaks) -> Text {
  if sifted.floor is :off { return "" }
  ", ignoring {sifted.ignored_count().with_noun("peak", "peaks")} under {sifted.floor}"
}

fn hit_summary(hit_count: Int, loaded: LoadedPeaks, tolerance: Tolerance) -> Text {
  "{hit_count.with_noun("hit", "hits")} {scope_text(loaded, tolerance)}"
    + "{ignored_text(loaded.sifted)}\n"
}

fn format_hits(take rows: List<List<Text>>) -> Text {
  rows.insert(0, ["ion", "formula", "m/z", "observed", "ppm", "intensity", "13C"])
  unicode.format_table(rows, [:left, :left, :right, :right, :right, :right, :left])
}

pub fn hit_table(expected: [Ion], loaded: LoadedPeaks, tolerance: Tolerance) -> Text {
  claim if hit_rows(expected, loaded.sifted.kept.value, tolerance) returns rows {
    result
      == hit_summary(rows.size, loaded, tolerance)
        + if rows.size > 0 { format_hits(rows) } else { "" }
  }

  rows = hit_rows(expected, loaded.sifted.kept.value, tolerance)
  summary = hit_summary(rows.size, loaded, tolerance)
  if rows.is_empty() { return summary }
  summary + format_hits(rows)
}

const annotation_header: List<Text> = [
  "line", "observed", "intensity", "compound", "ion", "formula", "expected", "ppm", "13C",
]

fn peak_cells(peak: Peak) -> List<Text> {
  claim result.size == 3 and result[0] == "{peak.line}" and shows_mass(result[1], peak.mz)

  ["{peak.line}", mass_text(peak.mz), peak.intensity else ""]
}

fn explanation_cells(explanation: Explanation) -> List<Text> {
  claim result.size == 6 and result[0] == explanation.compound
  claim formula.parse(result[2]) == explanation.ion.atoms.hill_formula()
  claim shows_mass(result[3], explanation.found.expected)
  claim Ppm.read(result[4].trim_prefix("+")) == explanation.found.hit.error
  claim result[5] == explanation.found.evidence.label

  Explanation { compound, ion, found } = explanation
  [
    compound,
    ion.recipe.label(),
    ion.atoms.hill_formula().write(),
    mass_text(found.expected),
    error_text(found.hit.error),
    found.evidence.label,
  ]
}

fn explained_rows(annotated: AnnotatedPeak) -> List<List<Text>> {
  claim result.size == annotated.explanations.size
    and every at, explanation in annotated.explanations {
      result[at] == peak_cells(annotated.peak) + explanation_cells(explanation)
    }

  annotated.explanations.map(
    explanation => peak_cells(annotated.peak) + explanation_cells(explanation)
  )
}

fn annotation_summary(run: [AnnotatedPeak], loaded: LoadedPeaks, tolerance: Tolerance) -> Text {
  kept = loaded.sifted.kept.peaks.size
  explained = run.count(annotated => not annotated.explanations.is_empty())
  with_carbon_13 = run.count(annotated => {
    annotated.explanations.any(explanation => explanation.found.evidence.has_carbon_13)
  })

  "{explained.with_commas()} of {kept.with_noun("peak", "peaks")} explained "
    + "{scope_text(loaded, tolerance)}, {with_carbon_13.with_commas()} with 13C"
    + "{ignored_text(loaded.sifted)}\n"
}

fn format_annotation(take rows: List<List<Text>>) -> Text {
  rows.insert(0, annotation_header)
  unicode.format_table(rows, [:right, :right, :right, :left, :left, :left, :right, :right, :left])
}

pub fn annotation_table(run: [AnnotatedPeak], loaded: LoadedPeaks, tolerance: Tolerance) -> Text {
  claim if run.flat_map(annotated => explained_rows(annotated)) returns rows {
    result
      == (if rows.size > 0 { format_annotation(rows) } else { "" })
        + annotation_summary(run, loaded, tolerance)
  }

  rows = run.flat_map(annotated => explained_rows(annotated))
  summary = annotation_summary(run, loaded, tolerance)
  if rows.is_empty() { return summary }
  format_annotation(rows) + summary
}

// The header isn't counted.
pub data CsvFile { text: Text, row_count: Size }

fn saved_rows(annotated: AnnotatedPeak) -> List<List<Text>> {
  // No peak is left out, even if nothing explains it.
  claim result.size == max(annotated.explanations.size, 1)
  claim every row in result { row.size == 9 and row[..3] == peak_cells(annotated.peak) }
  claim if annotated.explanations.size > 0 { result == explained_rows(annotated) }

  if not annotated.explanations.is_empty() { return explained_rows(annotated) }
  [peak_cells(annotated.peak) + ["", "", "", "", "", ""]]
}

spec fn csv_line(cells: [Text]) -> [u8] { csv.format_row(cells, cells.size, ',') + "\n".bytes }

pub fn annotation_csv(run: [AnnotatedPeak]) -> CsvFile {
  claim if run.flat_map(annotated => saved_rows(annotated)) returns rows {
    result.row_count == rows.size
      and result.text.bytes == csv_line(annotation_header) + rows.flat_map(row => csv_line(row))
  }

  rows = run.flat_map(annotated => saved_rows(annotated))

  // The cells aren't marked for a spreadsheet, since names have to read back as they are.
  var text = ""
  csv.add_exact_row(edit text, annotation_header, ',', :lf)
  for row in rows { csv.add_exact_row(edit text, row, ',', :lf) }
  CsvFile { text, row_count: rows.size }
}
