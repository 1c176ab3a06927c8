test "a formula is read as its terms" {
  expect parse("C2H5Cl").terms == [
    Term { element: :carbon, count: 2 },
    Term { element: :hydrogen, count: 5 },
    Term { element: :chlorine, count: 1 },
  ]
}

test "case tells cobalt from carbon monoxide" {
  expect parse("Co").terms.map(term => term.element) == [:cobalt]
  expect parse("CO").terms.map(term => term.element) == [:carbon, :oxygen]
}

test "an element has to be in the table" {
  expect parse("C2Xx") fails :unknown_element("Xx")
  expect parse("Clx") fails :unknown_element("Clx")
  expect parse("h2o") fails :unexpected("h2o")
  expect parse("") fails :empty
}

test "a count has to be a positive integer" {
  expect parse("C0") fails :bad_count("0")
  expect parse("C02") fails :bad_count("02")
  expect parse("C-1") fails :unexpected("-1")
  expect parse("C1.5") fails :unexpected(".5")
  expect parse("C99999999999999999999") fails :bad_count("99999999999999999999")
}

test "charges, groups and other characters are refused" {
  expect parse("C5H14NO+") fails :unexpected("+")
  expect parse("Ca(OH)2") fails :unexpected("(OH)2")
  expect parse("H₂O") fails :unexpected("₂O")
  expect parse("2H2O") fails :unexpected("2H2O")
}

test "a formula is written as it was read, without counts of 1" {
  expect parse("CH3COOH").write() == "CH3COOH"
  expect parse("C1H4").write() == "CH4"
}

test "a written formula reads back" (formula: Formula) {
  if not formula.terms.is_empty() { expect parse(formula.write()) == formula }
}
