// Compares the printed ions with a model that has its own masses and arithmetic, in floats.

type SmallCount = Int where 0 <= it <= 3

// Counts of C, H, N, O, Na, K and Cl.
data Atoms { counts: [F64; 7] }

Atoms is vector

const model_masses: [F64; 7] = [
  12.0, 1.00782503223, 14.00307400443, 15.99491461957, 22.989769282, 38.9637064864, 34.968852682,
]

const model_electron = 0.000548579909

table Piece | atoms: Atoms {
  nothing   | Atoms { counts: [0, 0, 0, 0, 0, 0, 0] }
  h         | Atoms { counts: [0, 1, 0, 0, 0, 0, 0] }
  na        | Atoms { counts: [0, 0, 0, 0, 1, 0, 0] }
  k         | Atoms { counts: [0, 0, 0, 0, 0, 1, 0] }
  nh4       | Atoms { counts: [0, 4, 1, 0, 0, 0, 0] }
  cl        | Atoms { counts: [0, 0, 0, 0, 0, 0, 1] }
  hcoo      | Atoms { counts: [1, 1, 0, 2, 0, 0, 0] }
  ch3coo    | Atoms { counts: [2, 3, 0, 2, 0, 0, 0] }
  h2o       | Atoms { counts: [0, 2, 0, 1, 0, 0, 0] }
  nh3       | Atoms { counts: [0, 3, 1, 0, 0, 0, 0] }
  co2       | Atoms { counts: [1, 0, 0, 2, 0, 0, 0] }
}

fn model_mz(compound: Atoms, max_charge: Int, is_positive: Bool) -> List<F64> {
  sign = if is_positive { 1.0 } else { -1.0 }
  carriers: [Piece; 3] = if is_positive { [:na, :k, :nh4] } else { [:cl, :hcoo, :ch3coo] }
  var found = List<F64>()
  for molecules in 1..=3 {
    for charges in 1..=max_charge {
      var adducts: List<(Piece, Int)> = [(:nothing, 0)]
      for carrier in carriers {
        for count in 1..=charges { adducts.push((carrier, count)) }
      }

      for (carrier, count) in adducts {
        for loss in [Piece.nothing, :h2o, :nh3, :co2] {
          ion = compound * F64(molecules)
            + carrier.atoms * F64(count)
            + Piece.h.atoms * (sign * F64(charges - count))
            - loss.atoms
          var mass = 0.0
          for at, atom_count in ion.counts { mass += atom_count * model_masses[at] }
          if mass == 0 or ion.counts.any(left => left < 0) { continue }
          if carrier == :nh4 and loss == :nh3 { continue }
          found.push(mass / F64(charges) - sign * model_electron)
        }
      }
    }
  }

  found
}

test "the printed m/z values are the model's" (
  counts: [SmallCount; 4],
  extra_charges: SmallCount,
  is_positive: Bool,
) {
  var text = "", compound = Piece.nothing.atoms
  for at, symbol in ["C", "H", "N", "O"] {
    if counts[at] > 0 { text.add("{symbol}{counts[at]}") }
    compound.counts[at] = F64(counts[at])
  }

  if text.is_empty() { return }
  polarity: Polarity = if is_positive { :positive } else { :negative }
  settings = Settings { max_charge: 1 + extra_charges, polarity, tolerance: 5 }
  var shell = Session(catalog.parse("name,formula\nSample,{text}"), settings)
  reply = shell.search("sample")
  printed = reply.lines()[3..].map(row => row.cut_last(' ').1?.to_float() else panic("it's an m/z"))

  modeled = model_mz(compound, 1 + extra_charges, is_positive)
  expect printed.size == modeled.size

  // Printing rounds to five places, and the table's masses are rounded to nine.
  for at, mz in printed { expect (mz - modeled[at]).abs() <= 0.5e-5 + 2e-8 }
}
