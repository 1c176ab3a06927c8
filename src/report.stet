// The tables that the shell prints.
import printf
import unicode
import ./catalog { Compound, Matches }
import ./composition { Composition }
import ./elements { Mass }
import ./ions { Ion }
import ./peaks { Hit, PeakList, Tolerance }

type ShownMass = Decimal(5)

fn mass_text(mass: Mass) -> Text {
  shown = ShownMass.from_decimal(mass, :half_even) else panic("fewer places always fit")
  shown.text()
}

pub fn choices(matches: Matches) -> Text {
  var rows = List<List<Text>>()
  for at, compound in matches.best {
    rows.push(["{at + 1}", compound.name, compound.formula.write()])
  }

  hidden = matches.total - matches.best.size
  advice = if hidden > 0 { ", or more of the name to see the other {hidden}" } else { "" }
  unicode.format_table(rows, [:right]) + "Type a number to pick one{advice}.\n"
}

pub fn heading(compound: Compound) -> Text {
  mass = mass_text(Composition.of(compound.formula).mass())
  "{printf.replace_control_chars(compound.name)}: {compound.formula.write()}, {mass} Da\n"
}

fn ion_cells(ion: Ion) -> List<Text> {
  [ion.recipe.label(), ion.atoms.hill_formula().write(), mass_text(ion.mz)]
}

pub fn ion_table(expected: [Ion]) -> Text {
  var rows: List<List<Text>> = [["ion", "formula", "m/z"]]
  for ion in expected { rows.push(ion_cells(ion)) }
  unicode.format_table(rows, [:left, :left, :right])
}

pub fn tolerance_text(tolerance: Tolerance) -> Text {
  "{tolerance.text().without_trailing_zeros()} ppm"
}

fn hit_cells(hit: Hit) -> List<Text> {
  error = if hit.error > 0 { "+{hit.error}" } else { "{hit.error}" }
  [mass_text(hit.peak.mz), error, hit.peak.intensity else ""]
}

// There's a row for each pair of an ion and a peak, since either may match several of the other.
pub fn hit_table(expected: [Ion], observed: PeakList, tolerance: Tolerance, source: Str) -> Text {
  var rows: List<List<Text>> = [["ion", "formula", "m/z", "observed", "ppm", "intensity"]]
  for ion in expected {
    for hit in observed.hits(ion.mz, tolerance) { rows.push(ion_cells(ion) + hit_cells(hit)) }
  }

  hit_count = rows.size - 1
  summary = "{hit_count.with_noun("hit", "hits")} within {tolerance_text(tolerance)} in {source}\n"
  if hit_count == 0 { return summary }
  summary + unicode.format_table(rows, [:left, :left, :right, :right, :right, :right])
}
