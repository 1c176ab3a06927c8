// Matches a whole peak list against a whole catalog.
import ./catalog { Catalog, Compound }
import ./composition { Composition }
import ./floors { SiftedPeaks }
import ./ions { Ion }
import ./isotopes { Match }
import ./peaks { Peak, PeakList, Ppm, Tolerance }
import ./recipes { ChargeLimit, Polarity, Recipe }

// An ion is large, so all of its matches share it.
pub data Explanation { compound: Text, ion: Frozen<Ion>, found: Match }

// The best explanation is first, and an unexplained peak has none.
pub data AnnotatedPeak { peak: Peak, explanations: List<Explanation> }

spec fn Explanation.is_backed(self, observed: PeakList, tolerance: Tolerance) -> Bool {
  @found.evidence is not :confirmed | :m_plus_one
    or isotopes.is_in_pair(@found.hit.peak, @ion.value, observed, tolerance)
}

fn explain_by_ion(
  compound: Compound,
  ion: Ion,
  observed: PeakList,
  tolerance: Tolerance,
) -> List<Explanation> {
  claim result.map(explanation => explanation.found) == isotopes.matches(ion, observed, tolerance)
  claim every explanation in result {
    explanation.compound == compound.name
      and explanation.ion.value == ion
      and explanation.is_backed(observed, tolerance)
  }

  claim every explanation in result { observed.peaks.has(explanation.found.hit.peak) }

  matches = isotopes.matches(ion, observed, tolerance)
  if matches.is_empty() { return [] }

  shared_ion = Frozen.of(ion)
  matches.map(found => Explanation { compound: compound.name, ion: shared_ion, found })
}

// Returns the explanations in the catalog's order, with each ion before its M+1.
fn explain(
  compounds: Catalog,
  max_charge: ChargeLimit,
  polarity: Polarity,
  observed: PeakList,
  tolerance: Tolerance,
) -> List<Explanation> {
  // Each compound is matched by the ions that picking it would list.
  claim result == compounds.all().flat_map(compound => {
    ions.expected(Composition.of(compound.formula), max_charge, polarity)
      .flat_map(ion => explain_by_ion(compound, ion, observed, tolerance))
  })

  claim every explanation in result { explanation.is_backed(observed, tolerance) }
  claim every explanation in result { observed.peaks.has(explanation.found.hit.peak) }

  compounds.all().flat_map(compound => {
    ions.expected(Composition.of(compound.formula), max_charge, polarity)
      .flat_map(ion => explain_by_ion(compound, ion, observed, tolerance))
  })
}

// The lowest rank is the best. `places` has each recipe's place in the order of the ion table.
fn Explanation.rank(self, places: Map<Recipe, Size>) -> (Bool, Int, Int, Bool, Ppm, Size) {
  recipe = @ion.recipe
  (
    not @found.evidence.has_carbon_13,
    recipe.molecules,
    recipe.charge().abs(),
    recipe.has_loss(),
    @found.hit.error.abs(),
    places.get(recipe) else panic("every ion is made by a listed recipe"),
  )
}

// Returns every peak, by m/z and then by line. One that's under the floor has no explanations.
pub fn annotate(
  compounds: Catalog,
  max_charge: ChargeLimit,
  polarity: Polarity,
  sifted: SiftedPeaks,
  tolerance: Tolerance,
) -> List<AnnotatedPeak> {
  claim result.map(annotated => annotated.peak) == sifted.all.peaks

  // Each peak has all of its own explanations, and no others.
  claim every annotated in result {
    is_permutation(
      annotated.explanations,
      explain(compounds, max_charge, polarity, sifted.kept.value, tolerance)
        .filter(explanation => explanation.found.hit.peak == annotated.peak),
    )
  }

  // I'm never shown yes or M+1 without two different peaks, of the ion and of its M+1.
  claim every annotated in result {
    every explanation in annotated.explanations {
      explanation.found.hit.peak == annotated.peak
        and explanation.is_backed(sifted.kept.value, tolerance)
    }
  }

  // Nothing explains a peak that's under my floor.
  claim every annotated in result {
    if sifted.floor.ignores(annotated.peak) { annotated.explanations.is_empty() }
  }

  var places = Map<Recipe, Size>()
  for place, recipe in recipes.up_to(max_charge, polarity) { places[recipe] = place }

  by_peak = explain(compounds, max_charge, polarity, sifted.kept.value, tolerance)
    .group_by(explanation => explanation.found.hit.peak)
  sifted.all.peaks.map(peak => {
    explanations = by_peak.get(peak) else return AnnotatedPeak { peak, explanations: [] }

    // The sort is stable, so equal ranks stay in the order that `explain` gives.
    AnnotatedPeak { peak, explanations: explanations.sorted_by(each => each.rank(places)) }
  })
}
