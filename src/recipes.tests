import ./elements { Element }
import ./model

fn labels(recipes: [Recipe]) -> Text { recipes.map(recipe => recipe.label()).join(" ") }

fn plain_monomers(polarity: Polarity) -> List<Recipe> {
  up_to(2, polarity).filter(recipe => {
    recipe.molecules == 1 and recipe.changes.all(change => change.group.charge != 0)
  })
}

test "positive adducts" {
  expect labels(plain_monomers(:positive))
    == "[M+H]+ [M+Na]+ [M+K]+ [M+NH4]+ [M+2H]2+ [M+H+Na]2+ [M+2Na]2+ [M+H+K]2+ [M+2K]2+ "
      + "[M+H+NH4]2+ [M+2NH4]2+"
}

test "negative adducts" {
  expect labels(plain_monomers(:negative))
    == "[M-H]- [M+Cl]- [M+HCOO]- [M+CH3COO]- [M-2H]2- [M-H+Cl]2- [M+2Cl]2- [M-H+HCOO]2- "
      + "[M+2HCOO]2- [M-H+CH3COO]2- [M+2CH3COO]2-"
}

test "each adduct is followed by its losses, up to trimers" {
  all = up_to(1, :positive)
  expect labels(all.first_items(4)) == "[M+H]+ [M+H-H2O]+ [M+H-NH3]+ [M+H-CO2]+"
  expect labels(all.last_items(3)) == "[3M+NH4]+ [3M+NH4-H2O]+ [3M+NH4-CO2]+"
}

test "every charge up to the limit is there, with the polarity's sign" {
  polarity = each(Polarity.all)
  limit = each(1..=5)
  charges = up_to(limit, polarity).map(recipe => recipe.charge() * polarity.sign)
  expect Set.of(charges) == Set.of(List.filled_by(limit, at => at + 1))
}

test "no two recipes make the same ion" {
  all = up_to(4, each(Polarity.all))
  ions = all.map(recipe => {
    var gained = Composition.empty()
    for change in recipe.changes { gained.add(change.group.atoms, change.count) }
    (recipe.molecules, recipe.charge(), Element.all.map(element => gained.count(element)))
  })

  expect Set.of(ions).size == all.size
}

test "at the highest charge, the recipes are the model's" {
  polarity = each(Polarity.all)
  large = model.Atoms { counts: [200, 200, 200, 200, 0, 0, 0] }
  expect up_to(100, polarity).map(recipe => recipe.label())
    == model.ions(large, 100, polarity == :positive).map(ion => ion.label)
}
