// A plain model of the ions, in floats. It has its own masses and uses none of the program's code.

const symbols: List<Text> = ["C", "H", "N", "O", "Na", "K", "Cl"]

// Counts of the elements in `symbols`.
pub data Atoms { counts: [F64; 7] }

pub Atoms is vector

const masses: [F64; 7] = [
  12.0, 1.00782503223, 14.00307400443, 15.99491461957, 22.989769282, 38.9637064864, 34.968852682,
]

const electron = 0.000548579909

pub fn Atoms.mass(self) -> F64 {
  var mass = 0.0
  for at, count in @counts { mass += count * masses[at] }
  mass
}

pub fn Atoms.hill_formula(self) -> Text {
  order = if @counts[0] > 0 { [0, 1, 6, 5, 2, 4, 3] } else { [0, 6, 1, 5, 2, 4, 3] }
  order
    .filter(at => @counts[at] > 0)
    .map(at => if @counts[at] == 1 { symbols[at] } else { "{symbols[at]}{@counts[at]}" })
    .join("")
}

table Piece | label: Str | atoms: Atoms {
  nothing   | ""         | Atoms { counts: [0, 0, 0, 0, 0, 0, 0] }
  h         | "H"        | Atoms { counts: [0, 1, 0, 0, 0, 0, 0] }
  na        | "Na"       | Atoms { counts: [0, 0, 0, 0, 1, 0, 0] }
  k         | "K"        | Atoms { counts: [0, 0, 0, 0, 0, 1, 0] }
  nh4       | "NH4"      | Atoms { counts: [0, 4, 1, 0, 0, 0, 0] }
  cl        | "Cl"       | Atoms { counts: [0, 0, 0, 0, 0, 0, 1] }
  hcoo      | "HCOO"     | Atoms { counts: [1, 1, 0, 2, 0, 0, 0] }
  ch3coo    | "CH3COO"   | Atoms { counts: [2, 3, 0, 2, 0, 0, 0] }
  h2o       | "H2O"      | Atoms { counts: [0, 2, 0, 1, 0, 0, 0] }
  nh3       | "NH3"      | Atoms { counts: [0, 3, 1, 0, 0, 0, 0] }
  co2       | "CO2"      | Atoms { counts: [1, 0, 0, 2, 0, 0, 0] }
}

fn times(count: Int, what: Str) -> Text {
  if count == 1 { what } else { "{count}{what}" }
}

fn Piece.in_label(self, sign: Str, count: Int) -> Text {
  if self == :nothing or count == 0 { "" } else { "{sign}{times(count, @label)}" }
}

pub data Ion { label: Text, atoms: Atoms, mz: F64, molecules: Int, charges: Int, has_loss: Bool }

pub fn Ion.m_plus_one(self) -> F64? {
  if @atoms.counts[0] > 0 { @mz + 1.003354835 / F64(@charges) } else { none }
}

pub fn ions(compound: Atoms, max_charge: Int, is_positive: Bool) -> List<Ion> {
  (sign, sign_text) = if is_positive { (1.0, "+") } else { (-1.0, "-") }
  carriers: [Piece; 3] = if is_positive { [:na, :k, :nh4] } else { [:cl, :hcoo, :ch3coo] }
  var found = List<Ion>()
  for molecules in 1..=3 {
    for charges in 1..=max_charge {
      var adducts: List<(Piece, Int)> = [(:nothing, 0)]
      for carrier in carriers {
        for count in 1..=charges { adducts.push((carrier, count)) }
      }

      for (carrier, count) in adducts {
        for loss in [Piece.nothing, :h2o, :nh3, :co2] {
          atoms = compound * F64(molecules)
            + carrier.atoms * F64(count)
            + Piece.h.atoms * (sign * F64(charges - count))
            - loss.atoms
          if atoms.mass() == 0 or atoms.counts.any(left => left < 0) { continue }
          if carrier == :nh4 and loss == :nh3 { continue }
          changes = Piece.h.in_label(sign_text, charges - count)
            + carrier.in_label("+", count)
            + loss.in_label("-", 1)
          found.push(Ion {
            label: "[{times(molecules, "M")}{changes}]{times(charges, sign_text)}",
            atoms,
            mz: atoms.mass() / F64(charges) - sign * electron,
            molecules,
            charges,
            has_loss: loss != :nothing,
          })
        }
      }
    }
  }

  found
}
