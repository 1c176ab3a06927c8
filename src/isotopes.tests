import ./composition { Composition }
import ./formula
import ./peak_file
import ./recipes { Polarity }

fn ion_of(compound: Str, label: Str) -> Ion {
  atoms = Composition.of(formula.parse(compound))
  Polarity.all
      .flat_map(polarity => ions.expected(atoms, 2, polarity))
      .first_where(ion => ion.recipe.label() == label)
    else panic("it should be listed")
}

// Returns the evidence for the peak on the first line.
fn first_evidence(ion: Ion, peak_text: Str, tolerance: Tolerance = 5) -> Evidence {
  found = own_matches(ion, peak_file.parse(peak_text), tolerance)
  found.first_where(each => each.hit.peak.line == 1)?.evidence else panic("it should be a hit")
}

test "the spacing tells an ion from its doubly charged twin" {
  (single, twin) = (ion_of("C8H10N4O2", "[M+H]+"), ion_of("C8H10N4O2", "[2M+2H]2+"))
  expect first_evidence(single, "195.0877\n196.0910") == :confirmed
  expect first_evidence(twin, "195.0877\n196.0910") == :unconfirmed
  expect first_evidence(single, "195.0877\n195.5893") == :unconfirmed
  expect first_evidence(twin, "195.0877\n195.5893") == :confirmed
}

test "the carbon of adducts and losses counts" {
  expect first_evidence(ion_of("H3PO4", "[M-H]-"), "96.9696\n97.9730") == :no_carbon
  expect first_evidence(ion_of("H3PO4", "[M+HCOO]-"), "142.9751\n143.9785") == :confirmed
  expect first_evidence(ion_of("CH2O2", "[M+Na-CO2]+"), "25.0049\n26.0082") == :no_carbon
}

test "the tolerance is taken of the M+1's own m/z" {
  formate = ion_of("H3PO4", "[M+HCOO]-")
  expect formate.m_plus_one() == 143.978453261
  expect first_evidence(formate, "142.9751\n143.979173153") == :confirmed
  expect first_evidence(formate, "142.9751\n143.979173154") == :unconfirmed
}

test "a peak is no evidence for itself, but one just like it on another line is" {
  ion = ion_of("C8H10N4O2", "[M+H]+")
  expect first_evidence(ion, "195.5890 10", 3000) == :unconfirmed
  expect first_evidence(ion, "195.5890 10\n195.5890 10", 3000) == :confirmed
}
