fn atoms(text: Str) -> Composition { Composition.of(formula.parse(text)) }

test "a repeated element is added up" {
  expect atoms("CH3COOH") == atoms("C2H4O2")
  expect atoms("CH3COOH").count(:hydrogen) == 4
}

test "masses agree with published monoisotopic ones" {
  (text, published) = each(
    ("H2O", "18.01056"),
    ("C8H10N4O2", "194.08038"),
    ("C10H16N5O13P3", "506.99575"),
    ("C5H11NO2S", "149.05105"),
    ("C15H11I4NO4", "776.68670"),
    ("C17H18F3NO", "309.13405"),
    ("C8H14ClN5", "215.09377"),
    ("C34H32FeN4O4", "616.17729"),
  )
  expect F64(atoms(text).mass()).to_fixed(5) == published
}

test "Hill notation puts carbon and hydrogen first only if there's carbon" {
  expect atoms("BrCH2COOH").hill_formula().write() == "C2H3BrO2"
  expect atoms("HBr").hill_formula().write() == "BrH"
  expect atoms("NaCl").hill_formula().write() == "ClNa"
}

test "Hill notation keeps every atom" (first: Element, rest: List<(Element, u8)>) {
  terms = [Term { element: first, count: 1 }]
    + rest.map(((element, extra)) => Term { element, count: Int(extra) + 1 })
  original = Composition.of(Formula { terms })
  expect atoms(original.hill_formula().write()) == original
}

test "removing too much leaves something impossible" {
  var left = atoms("C2H6O")
  left.add(atoms("H2O"), -1)
  expect left == atoms("C2H4") and left.is_possible()

  left.add(atoms("H2O"), -1)
  expect left.count(:oxygen) == -1 and not left.is_possible()
  expect not Composition.empty().is_possible()
}
