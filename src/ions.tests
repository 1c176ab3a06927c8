import ./formula

fn ions_of(text: Str, max_charge: ChargeLimit = 3) -> List<Ion> {
  compound = Composition.of(formula.parse(text))
  Polarity.all.flat_map(polarity => expected(compound, max_charge, polarity))
}

fn find(text: Str, label: Str) -> Ion? {
  ions_of(text).first_where(ion => ion.recipe.label() == label)
}

test "m/z agrees with the offsets in published adduct tables" {
  (label, molecules, charges, offset) = each(
    ("[M+H]+", 1.0, 1.0, 1.007276),
    ("[M+Na]+", 1.0, 1.0, 22.989221),
    ("[M+K]+", 1.0, 1.0, 38.963158),
    ("[M+NH4]+", 1.0, 1.0, 18.033826),
    ("[M+2H]2+", 1.0, 2.0, 1.007276),
    ("[M+H+Na]2+", 1.0, 2.0, 11.998249),
    ("[M+3H]3+", 1.0, 3.0, 1.007276),
    ("[2M+Na]+", 2.0, 1.0, 22.989221),
    ("[3M+H]+", 3.0, 1.0, 1.007276),
    ("[M+H-H2O]+", 1.0, 1.0, -17.003288),
    ("[M+H-NH3]+", 1.0, 1.0, -16.019273),
    ("[M-H]-", 1.0, 1.0, -1.007276),
    ("[M-2H]2-", 1.0, 2.0, -1.007276),
    ("[M+Cl]-", 1.0, 1.0, 34.969401),
    ("[M+HCOO]-", 1.0, 1.0, 44.998203),
    ("[M+CH3COO]-", 1.0, 1.0, 59.013853),
    ("[M-H-CO2]-", 1.0, 1.0, -44.997106),
  )
  caffeine = 194.0803756
  ion = find("C8H10N4O2", label) else panic("it should be listed")
  expect (F64(ion.mz) - (caffeine * molecules / charges + offset)).abs() < 1e-6
}

test "an ion that would lose atoms it doesn't have isn't listed" {
  expect find("C6H12O6", "[M+H-NH3]+") is none
  expect find("C6H6", "[M+H-H2O]+") is none
  expect find("CCl4", "[M-H]-") is none
  expect find("CH4O", "[M+H-CO2]+") is none
}

test "atoms from a second molecule or from an adduct can be lost" {
  expect find("CH4O", "[2M+H-CO2]+") is not none
  expect find("C6H6", "[M+HCOO-CO2]-") is not none
}

test "a count may fall to zero, but bare electrons aren't an ion" {
  expect find("HCl", "[M-H]-")?.atoms == Composition.of(formula.parse("Cl"))
  expect find("H2", "[M-2H]2-") is none
}
