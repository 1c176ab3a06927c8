import ./catalog_file
import ./model { Atoms }

type SmallCount = Int where 0 <= it <= 3

test "the printed ions are the model's" (
  counts: [SmallCount; 4],
  extra_charges: SmallCount,
  is_positive: Bool,
) {
  var text = "", compound = Atoms { counts: [0.0; 7] }
  for at, symbol in ["C", "H", "N", "O"] {
    if counts[at] > 0 { text.add("{symbol}{counts[at]}") }
    compound.counts[at] = F64(counts[at])
  }

  if text.is_empty() { return }
  polarity: Polarity = if is_positive { :positive } else { :negative }
  settings = Settings { max_charge: 1 + extra_charges, polarity, tolerance: 5, floor: :off }
  var shell = Session(catalog_file.parse("name,formula\nSample,{text}"), settings)
  reply = shell.search("sample")
  printed = reply.lines()[3..].map(row => row.words().list())

  modeled = model.ions(compound, 1 + extra_charges, is_positive)
  expect printed.size == modeled.size
  for at, ion in modeled {
    [label, formula, mz] = printed[at] else panic("a row has three cells")
    expect label == ion.label and formula == ion.atoms.hill_formula()

    // Printing rounds to five places, and the table's masses are rounded to nine.
    expect mz.to_float() is some(shown) and (shown - ion.mz).abs() <= 0.5e-5 + 2e-8
  }
}
