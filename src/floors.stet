// The intensity under which a peak is ignored.
import decimal { Unbounded }
import ./ions { Mz }
import ./peaks { Peak, PeakList, Tolerance }

// It's shown as it was typed. The value is exact, since a float could round a peak up to the floor.
pub type Level { typed: Text, value: Unbounded }

pub type Floor = off | at(Level)

pub Floor is Shown {
  fn text(self) -> Text {
    match self {
      :off => "off"
      :at(level) => level.typed
    }
  }
}

pub Floor is FromText {
  misfit = "must be off, or a number that isn't negative"

  fn read(text: Str) -> Floor? {
    if text == "off" { return :off }
    if not peaks.is_intensity(text) { return none }
    value = exact_value(text)
    if value.is_negative { none } else { :at(Level { typed: text, value }) }
  }
}

fn exact_value(intensity: Str) -> Unbounded {
  Unbounded.read(intensity) else panic("an intensity is a decimal number")
}

pub fn Floor.ignores(self, peak: Peak) -> Bool {
  claim if self is :off or peak.intensity is none { not result }

  :at(level) = self else return false
  intensity = peak.intensity else return false
  exact_value(intensity).compare(level.value) < 0
}

// A peak list under a floor. Only the kept peaks are matched. The others are still held, for a
// lower floor and for the saved file.
pub type SiftedPeaks {
  pub readonly all: Frozen<PeakList>,
  pub readonly floor: Floor,
  pub readonly kept: Frozen<PeakList>,
}
  claim @kept.peaks == @all.peaks.filter(peak => not @floor.ignores(peak))
  claim every peak in @all.peaks { @floor.ignores(peak) or @kept.peaks.has(peak) }
  claim if @floor is :off { @kept == @all }

pub fn SiftedPeaks.new(all: Frozen<PeakList>, floor: Floor) -> SiftedPeaks {
  claim result.all == all and result.floor == floor

  // With no floor the list is shared, so a large one isn't held twice.
  kept = if floor is :off { all } else { Frozen.of(all.filter(peak => not floor.ignores(peak))) }
  SiftedPeaks { all, floor, kept }
}

pub fn SiftedPeaks.ignored_count(self) -> Int {
  claim result == @all.peaks.count(peak => @floor.ignores(peak))

  @all.peaks.size - @kept.peaks.size
}

// A peak list as the shell holds it, with the name that replies call it by.
pub data LoadedPeaks { name: Text, sifted: SiftedPeaks }

// A peak under my floor is never a hit, and no other peak within my tolerance is missed.
pub proof fn hits_are_not_ignored(sifted: SiftedPeaks, expected: Mz, tolerance: Tolerance) {
  claim sifted.kept.hits(expected, tolerance).map(hit => hit.peak)
    == sifted.all.peaks.filter(peak => {
      not sifted.floor.ignores(peak) and peaks.is_within(peak.mz, expected, tolerance)
    })

  filter_twice(sifted.all.peaks, sifted.floor, expected, tolerance)
}

proof fn filter_twice(all: [Peak], floor: Floor, expected: Mz, tolerance: Tolerance) {
  claim all
      .filter(peak => not floor.ignores(peak))
      .filter(peak => peaks.is_within(peak.mz, expected, tolerance))
    == all.filter(peak => not floor.ignores(peak) and peaks.is_within(peak.mz, expected, tolerance))

  if all.size > 0 {
    filter_twice(all[..all.size - 1], floor, expected, tolerance)
  }
}

// Nor is it evidence for a hit, as any other peak may be.
pub proof fn evidence_is_not_ignored(
  sifted: SiftedPeaks,
  peak: Peak,
  expected: Mz,
  tolerance: Tolerance,
) {
  claim sifted.kept.is_other_within(peak, expected, tolerance) == any other in sifted.all.peaks {
    not sifted.floor.ignores(other)
      and other.line != peak.line
      and peaks.is_within(other.mz, expected, tolerance)
  }
}
