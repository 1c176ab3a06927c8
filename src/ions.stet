// The ions that a compound is expected to give, and their m/z.
import ./composition { Composition }
import ./elements { Element, Mass, electron_mass }
import ./recipes { Change, ChargeLimit, Polarity, Recipe }

// Daltons for each unit of charge.
pub type Mz = Mass where it > 0

// How much heavier carbon-13 is than carbon-12.
const carbon_13_excess: Mass = 1.003354835

pub type Ion { pub readonly recipe: Recipe, pub readonly atoms: Composition, pub readonly mz: Mz }
  claim every element: Element { @atoms.count(element) >= 0 }
  claim recipes.net_charge(@recipe.changes) != 0

pub spec fn gained(changes: [Change], element: Element) -> Int {
  changes.sum(change => change.count * change.group.atoms.count(element))
}

// How many atoms of the element are left once the recipe's groups are added and removed.
pub spec fn atoms_left(compound: Composition, recipe: Recipe, element: Element) -> Int {
  recipe.molecules * compound.count(element) + gained(recipe.changes, element)
}

// True if the recipe leaves an atom, and no negative count.
pub spec fn is_possible(compound: Composition, recipe: Recipe) -> Bool {
  (every element: Element { atoms_left(compound, recipe, element) >= 0 })
    and (any element: Element { atoms_left(compound, recipe, element) > 0 })
}

// True if `mz` is the m/z, to the nearest billionth, of atoms of this mass that have lost an
// electron for each positive charge or gained one for each negative charge.
pub spec fn is_mz_of(mz: Mass, mass: Mass, charge: Int) -> Bool {
  charges = if charge > 0 { charge } else { -charge }
  electrons = 548_580 * charges
  ion_mass = if charge > 0 { mass.units - electrons } else { mass.units + electrons }
  charge != 0 and -charges <= 2 * (mz.units * charges - ion_mass) <= charges
}

fn mass_to_charge(mass: Mass, charge: Int) -> Mass {
  require charge != 0

  claim is_mz_of(result, mass, charge)

  // A cation is never as heavy as its neutral atoms, and an anion is never as light.
  claim if 0 < charge <= 100 { result * charge < mass }
  claim if -100 <= charge < 0 { result * -charge > mass }

  (mass - electron_mass * charge).div(charge.abs(), :half_even)
}

fn apply(compound: Composition, recipe: Recipe) -> Composition {
  claim every element: Element {
    result.count(element) == atoms_left(compound, recipe, element)
  }

  var atoms = Composition.empty()
  atoms.add(compound, recipe.molecules)
  for at, change in recipe.changes {
    invariant every element: Element {
      atoms.count(element)
        == recipe.molecules * compound.count(element) + gained(recipe.changes[..at], element)
    }

    atoms.add(change.group.atoms, change.count)
  }

  atoms
}

// Returns none if the recipe takes away atoms that aren't there, or leaves none at all.
pub fn Ion.of(compound: Composition, recipe: Recipe) -> Ion? {
  require recipe.charge() != 0

  claim (result is not none) == is_possible(compound, recipe)
  claim if result is some(ion) {
    ion.recipe == recipe
      and is_mz_of(ion.mz, ion.atoms.mass(), recipe.charge())
      and every element: Element {
        ion.atoms.count(element) == atoms_left(compound, recipe, element)
      }
  }

  atoms = apply(compound, recipe)
  if not atoms.is_possible() { return none }

  Ion { recipe, atoms, mz: mass_to_charge(atoms.mass(), recipe.charge()) }
}

// Returns the m/z of the same ion with one carbon-13, or none if it has no carbon.
pub fn Ion.m_plus_one(self) -> Mz? {
  claim (result is none) == (@atoms.count(:carbon) == 0)
  claim if result is some(mz) { is_mz_of(mz, @atoms.mass() + 1.003354835, @recipe.charge()) }

  if @atoms.count(:carbon) == 0 { return none }
  mass_to_charge(@atoms.mass() + carbon_13_excess, @recipe.charge())
}

pub fn expected(compound: Composition, max_charge: ChargeLimit, polarity: Polarity) -> List<Ion> {
  claim every ion in result {
    is_mz_of(ion.mz, ion.atoms.mass(), ion.recipe.charge()) and every element: Element {
      0 <= ion.atoms.count(element) == atoms_left(compound, ion.recipe, element)
    }
  }

  claim every ion in result { recipes.is_allowed(ion.recipe, max_charge, polarity) }

  // No possible ion is left out.
  claim every recipe in recipes.up_to(max_charge, polarity) {
    if Ion.of(compound, recipe) returns some(ion) { result.has(ion) }
  }

  // Each possible recipe gives one ion, since a repeated ion would repeat its hits too.
  claim result.map(ion => ion.recipe)
    == recipes.up_to(max_charge, polarity).filter(recipe => is_possible(compound, recipe))

  recipes.up_to(max_charge, polarity).filter_map(recipe => Ion.of(compound, recipe))
}
