import ./catalog_file { built_in, parse }

fn names(compounds: [Compound]) -> List<Text> { compounds.map(compound => compound.name) }

test "part of a name finds it, in any case" {
  found = built_in().search(each("caff", "CAFF", " cAff "), 10)
  expect names(found.best) == ["Caffeine", "Caffeine-d9", "Caffeic acid"]
}

test "letters may be skipped, and words may be in any order" {
  expect names(built_in().search("trptphn", 10).best) == ["Tryptophan"]
  expect names(built_in().search("acid citr", 10).best) == ["Citric acid"]
  expect built_in().search("zzz", 10) == SearchResult { best: [], total: 0 }
}

test "matches that aren't returned are still counted" {
  found = built_in().search("adenosine", 2)
  expect found.best.size == 2 and found.total == 4
}

test "names needn't be ASCII" {
  catalog = parse("name,formula\nβ-Alanine,C3H7NO2\nΔ9-THC,C21H30O2\n")
  expect names(catalog.search("β-ala", 10).best) == ["β-Alanine"]
  expect names(catalog.search(each("Δ9", "δ9"), 10).best) == ["Δ9-THC"]
}
