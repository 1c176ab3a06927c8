// What carbon-13 says about a hit. Only m/z is judged, and not intensity or retention time.
import ./ions { Ion }
import ./peaks { Peak, PeakList, Tolerance }

// What the column 13C says of a peak and an ion.
pub table Evidence | label: Str {
  confirmed        | "yes"
  unconfirmed      | "no"
  no_carbon        | "n/a"
}

// Returns the evidence for a peak that's a hit for the ion.
pub fn evidence(ion: Ion, peak: Peak, observed: PeakList, tolerance: Tolerance) -> Evidence {
  claim match ion.m_plus_one() {
    none => result == :no_carbon
    some(heavier) => result
      == if observed.is_other_within(peak, heavier, tolerance) { :confirmed } else { :unconfirmed }
  }

  heavier = ion.m_plus_one() else return :no_carbon
  if observed.has_other_hit(peak, heavier, tolerance) { :confirmed } else { :unconfirmed }
}
