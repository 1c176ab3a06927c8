// The ways in which a compound can become an ion, whatever the compound is.
import ./composition { Composition }
import ./formula

fn atoms_of(text: Str) -> Composition {
  Composition.of(formula.parse(text) catch e { panic("a group's formula is wrong: {e}") })
}

// Something that a molecule can gain or lose.
pub table Group  | label: Str | charge: Int | atoms: Composition {
  proton         | "H"        | 1           | atoms_of("H")
  sodium         | "Na"       | 1           | atoms_of("Na")
  potassium      | "K"        | 1           | atoms_of("K")
  ammonium       | "NH4"      | 1           | atoms_of("NH4")
  chloride       | "Cl"       | -1          | atoms_of("Cl")
  formate        | "HCOO"     | -1          | atoms_of("HCOO")
  acetate        | "CH3COO"   | -1          | atoms_of("CH3COO")
  water          | "H2O"      | 0           | atoms_of("H2O")
  ammonia        | "NH3"      | 0           | atoms_of("NH3")
  carbon_dioxide | "CO2"      | 0           | atoms_of("CO2")
}

// `carriers` are the groups that can take the place of a proton that's gained or lost.
pub table Polarity | sign: Int | carriers: [Group] {
  positive         | 1         | [:sodium, :potassium, :ammonium]
  negative         | -1        | [:chloride, :formate, :acetate]
}

const neutral_losses: List<Group> = [:water, :ammonia, :carbon_dioxide]

// Monomers, dimers and trimers.
const max_molecules = 3

// The number of recipes grows as the square of this, and is about 170,000 at 100.
pub type ChargeLimit = Int where 1 <= it <= 100, "must be from 1 to 100"

// A negative count is a loss.
pub data Change { group: Group, count: Int }

pub data Recipe { molecules: Int, changes: List<Change> }

// The charge that a change adds. This doesn't read Group's column, so that it checks it.
pub spec fn charge_from(change: Change) -> Int {
  match change.group {
    :proton | :sodium | :potassium | :ammonium => change.count
    :chloride | :formate | :acetate => -change.count
    :water | :ammonia | :carbon_dioxide => 0
  }
}

pub spec fn net_charge(changes: [Change]) -> Int { changes.sum(change => charge_from(change)) }

pub fn Recipe.charge(self) -> Int {
  claim result == net_charge(@changes)

  @changes.sum(change => change.count * change.group.charge)
}

// True if it loses a neutral group. The proton that [M-H]- gives up is how it gets its charge.
pub fn Recipe.has_loss(self) -> Bool { @changes.any(change => neutral_losses.has(change.group)) }

// Returns the usual notation, such as [2M+H+Na-H2O]2+.
pub fn Recipe.label(self) -> Text {
  changes = @changes.map(change => {
    "{sign_text(change.count)}{multiplier_text(change.count)}{change.group.label}"
  })

  charge = @charge()
  "[{multiplier_text(@molecules)}M{changes.join("")}]{multiplier_text(charge)}{sign_text(charge)}"
}

fn sign_text(number: Int) -> Str {
  if number < 0 { "-" } else { "+" }
}

fn multiplier_text(number: Int) -> Text {
  if number.abs() == 1 { "" } else { "{number.abs()}" }
}

// True of a monomer, dimer or trimer whose charge has the polarity's sign and is within the limit.
pub spec fn is_allowed(recipe: Recipe, max_charge: Int, polarity: Polarity) -> Bool {
  charge = net_charge(recipe.changes)
  1 <= recipe.molecules <= 3 and match polarity {
    :positive => 1 <= charge <= max_charge
    :negative => -max_charge <= charge <= -1
  }
}

// Returns each way to get this many charges from protons and at most one other kind of carrier.
fn adducts(polarity: Polarity, charges: Int) -> List<List<Change>> {
  claim every adduct in result { net_charge(adduct) == polarity.sign * charges }
  claim result.size > 0

  var found: List<List<Change>> = [[Change { group: :proton, count: polarity.sign * charges }]]
  for carrier in polarity.carriers {
    for count in 1..=charges {
      protons = Change { group: :proton, count: polarity.sign * (charges - count) }
      carried = Change { group: carrier, count }
      found.push(if count == charges { [carried] } else { [protons, carried] })
    }
  }

  found
}

// An ammonium that loses ammonia is just a proton, so [M+NH4-NH3]+ would repeat [M+H]+.
fn repeats_another(adduct: [Change], loss: Group) -> Bool {
  loss == :ammonia and adduct.any(change => change.group == :ammonium)
}

// Returns the recipes with this many molecules and charges, with each adduct before its losses.
fn of_size(molecules: Int, charges: Int, polarity: Polarity) -> List<Recipe> {
  claim result.size > 0
  claim every recipe in result {
    recipe.molecules == molecules and net_charge(recipe.changes) == polarity.sign * charges
  }

  var found = List<Recipe>()
  for adduct in adducts(polarity, charges) {
    found.push(Recipe { molecules, changes: adduct })
    for loss in neutral_losses {
      if repeats_another(adduct, loss) { continue }
      found.push(Recipe { molecules, changes: adduct + [Change { group: loss, count: -1 }] })
    }
  }

  found
}

spec fn has_size(recipes: [Recipe], molecules: Int, charges: Int) -> Bool {
  any recipe in recipes {
    recipe.molecules == molecules and net_charge(recipe.changes).abs() == charges
  }
}

// Returns the recipes by number of molecules and then by charge.
pub fn up_to(max_charge: ChargeLimit, polarity: Polarity) -> List<Recipe> {
  claim every recipe in result { is_allowed(recipe, max_charge, polarity) }

  // A monomer, a dimer and a trimer are tried at every charge up to the limit.
  claim every molecules in 1..=3 {
    every charges in 1..=max_charge { has_size(result, molecules, charges) }
  }

  var found = List<Recipe>()
  for molecules in 1..max_molecules + 1 {
    for charges in 1..max_charge + 1 { found.append(of_size(molecules, charges, polarity)) }
  }

  found
}
