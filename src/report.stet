// The tables that the shell prints.
import unicode
import ./elements { Mass }
import ./ions { Ion }

type ShownMass = Decimal(5)

pub fn mass_text(mass: Mass) -> Text {
  shown = ShownMass.from_decimal(mass, :half_even) else panic("fewer places always fit")
  shown.text()
}

fn ion_cells(ion: Ion) -> List<Text> {
  [ion.recipe.label(), ion.atoms.hill_formula().write(), mass_text(ion.mz)]
}

pub fn ion_table(expected: [Ion]) -> Text {
  var rows: List<List<Text>> = [["ion", "formula", "m/z"]]
  for ion in expected { rows.push(ion_cells(ion)) }
  unicode.format_table(rows, [:left, :left, :right])
}
