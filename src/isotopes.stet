// What carbon-13 says about a hit. Only m/z is judged, and not intensity or retention time.
import ./ions { Ion, Mz }
import ./peaks { Hit, Peak, PeakList, Tolerance }

// What the column 13C says of a peak and an ion.
pub table Evidence | label: Str | has_carbon_13: Bool {
  confirmed        | "yes"      | true
  unconfirmed      | "no"       | false
  no_carbon        | "n/a"      | false
  m_plus_one       | "M+1"      | true
}

// A peak that an ion explains. `expected` is the ion's m/z, or its M+1's.
pub data Match { expected: Mz, hit: Hit, evidence: Evidence }

// Returns the evidence for a peak that's a hit for an ion whose M+1 is `heavier`.
fn evidence(heavier: Mz?, peak: Peak, observed: PeakList, tolerance: Tolerance) -> Evidence {
  mz = heavier else return :no_carbon
  if observed.has_other_hit(peak, mz, tolerance) { :confirmed } else { :unconfirmed }
}

// Returns a match for each hit of the ion itself.
pub fn own_matches(ion: Ion, observed: PeakList, tolerance: Tolerance) -> List<Match> {
  claim result.map(found => found.hit) == observed.hits(ion.mz, tolerance)
  claim every found in result {
    found.expected == ion.mz
      and found.evidence == match ion.m_plus_one() {
        none => :no_carbon
        some(heavier) if observed.is_other_within(found.hit.peak, heavier, tolerance) => :confirmed
        else => :unconfirmed
      }
  }

  own = observed.hits(ion.mz, tolerance)
  if own.is_empty() { return [] }  // Most ions have none, and their M+1 needn't be worked out.

  heavier = ion.m_plus_one()
  own.map(hit => {
    Match { expected: ion.mz, hit, evidence: evidence(heavier, hit.peak, observed, tolerance) }
  })
}

// True if the peak is one of two, on different lines, that are within the tolerance of the ion and
// of its M+1.
pub spec fn is_in_pair(peak: Peak, ion: Ion, observed: PeakList, tolerance: Tolerance) -> Bool {
  heavier = ion.m_plus_one() else return false
  observed.peaks.has(peak)
    and ((peaks.is_within(peak.mz, ion.mz, tolerance)
        and observed.is_other_within(peak, heavier, tolerance))
      or (peaks.is_within(peak.mz, heavier, tolerance)
        and observed.is_other_within(peak, ion.mz, tolerance)))
}

// Returns a match for each hit of the ion's M+1, if another peak is the ion itself.
fn m_plus_one_matches(ion: Ion, observed: PeakList, tolerance: Tolerance) -> List<Match> {
  claim every found in result {
    found.evidence == :m_plus_one and found.expected == ion.m_plus_one()
  }

  claim result.map(found => found.hit) == match ion.m_plus_one() {
    none => []
    some(heavier) => observed.hits(heavier, tolerance)
      .filter(hit => observed.is_other_within(hit.peak, ion.mz, tolerance))
  }

  heavier = ion.m_plus_one() else return []
  observed.hits(heavier, tolerance)
    .filter(hit => observed.has_other_hit(hit.peak, ion.mz, tolerance))
    .map(hit => Match { expected: heavier, hit, evidence: :m_plus_one })
}

pub fn matches(ion: Ion, observed: PeakList, tolerance: Tolerance) -> List<Match> {
  claim result
    == own_matches(ion, observed, tolerance) + m_plus_one_matches(ion, observed, tolerance)

  claim every found in result { observed.peaks.has(found.hit.peak) }

  // One peak alone never passes for carbon-13.
  claim every found in result {
    if found.evidence is :confirmed | :m_plus_one {
      is_in_pair(found.hit.peak, ion, observed, tolerance)
    }
  }

  own = own_matches(ion, observed, tolerance)

  // Most ions have no hit, and so can have no M+1.
  if own.is_empty() { return own }
  own + m_plus_one_matches(ion, observed, tolerance)
}
