// Observed peaks, and matching an expected m/z against them.
import ./ions { Mz }

// Parts per million of the expected m/z.
pub type Ppm = Decimal(2)
pub type Tolerance = Ppm where 0 < it <= 1_000_000, "must be from 0.01 to 1000000"

// The number of a Ppm's units that make up the whole of the expected m/z.
const ppm_units_in_whole = 100_000_000

// The line is the peak's in its file, counted from 1, and tells it from another that's just like
// it. The intensity is kept as it was written, since that's how it's shown.
pub data Peak { line: Int, mz: Mz, intensity: Text? }

pub fn is_intensity(text: Str) -> Bool { text.to_float() is not none }

// The error is positive if the peak is above the expected m/z.
pub data Hit { peak: Peak, error: Ppm }

pub type PeakList { pub readonly peaks: List<Peak> }
  claim every i in 0..@peaks.size {
    every j in i..@peaks.size { @peaks[i].mz <= @peaks[j].mz }
  }

pub fn PeakList.new(take peaks: List<Peak>) -> PeakList {
  claim is_permutation(result.peaks, old peaks)

  peaks.sort_by_int(peak => peak.mz.units)
  PeakList { peaks }
}

pub fn PeakList.filter(self, keep: fn(Peak) -> Bool) -> PeakList {
  PeakList { peaks: @peaks.filter(keep) }
}

// |observed - expected| / expected * 1,000,000 <= tolerance, with nothing rounded.
pub spec fn is_within(observed: Mz, expected: Mz, tolerance: Tolerance) -> Bool {
  distance = max(observed.units - expected.units, expected.units - observed.units)
  distance * 1_000_000 * 100 <= tolerance.units * expected.units
}

// True if `error` is (observed - expected) / expected * 1,000,000, to the nearest hundredth.
pub spec fn is_error_of(error: Ppm, observed: Mz, expected: Mz) -> Bool {
  slack = error.units * expected.units - (observed.units - expected.units) * 1_000_000 * 100
  -expected.units <= 2 * slack <= expected.units
}

// Returns every peak within the tolerance, lowest m/z first.
pub fn PeakList.hits(self, expected: Mz, tolerance: Tolerance) -> List<Hit> {
  // Each peak within the tolerance is there once, even if another is just like it, and no other is.
  claim result.map(hit => hit.peak)
    == @peaks.filter(peak => is_within(peak.mz, expected, tolerance))

  // This follows from the claim above, but without it the proof of `isotopes.m_plus_one_matches`
  // takes a long search.
  claim every hit in result {
    @peaks.has(hit.peak) and is_within(hit.peak.mz, expected, tolerance)
  }

  claim every hit in result { is_error_of(hit.error, hit.peak.mz, expected) }

  // Rounding never makes a hit look as if it's out of tolerance.
  claim every hit in result { -tolerance <= hit.error <= tolerance }

  @near(expected, tolerance).map(peak => Hit { peak, error: error_of(peak.mz, expected) })
}

// True if a peak on another line than this one's is within the tolerance.
pub spec fn PeakList.is_other_within(self, peak: Peak, expected: Mz, tolerance: Tolerance) -> Bool {
  any other in @peaks {
    other.line != peak.line and is_within(other.mz, expected, tolerance)
  }
}

pub fn PeakList.has_other_hit(self, peak: Peak, expected: Mz, tolerance: Tolerance) -> Bool {
  claim result == @is_other_within(peak, expected, tolerance)

  @near(expected, tolerance).any(other => other.line != peak.line)
}

fn PeakList.near(self, expected: Mz, tolerance: Tolerance) -> [Peak] {
  margin = expected.mul_div(tolerance.units, ppm_units_in_whole, :floor) else never
  start = @peaks.partition_point(peak => expected - peak.mz > margin)
  end = @peaks.partition_point(peak => peak.mz - expected <= margin)
  @peaks[start..end]
}

fn error_of(observed: Mz, expected: Mz) -> Ppm {
  units = (observed - expected).units.mul_div(ppm_units_in_whole, expected.units, :half_even)
    else panic("a hit's error is at most a million ppm")
  Ppm.units(units)
}
