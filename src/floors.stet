// The intensity under which a peak is ignored.
import decimal { Unbounded }
import ./peaks { Peak, PeakList }

// It's shown as it was typed. The value is exact, since a float could round a peak up to the floor.
pub type Level { typed: Text, value: Unbounded }

pub type Floor = off | at(Level)

pub Floor is Shown {
  fn text(self) -> Text {
    match self {
      :off => "off"
      :at(level) => level.typed
    }
  }
}

pub Floor is FromText {
  misfit = "must be off, or a number that isn't negative"

  fn read(text: Str) -> Floor? {
    if text == "off" { return :off }
    if not peaks.is_intensity(text) { return none }
    value = exact_value(text)
    if value.is_negative { none } else { :at(Level { typed: text, value }) }
  }
}

fn exact_value(intensity: Str) -> Unbounded {
  Unbounded.read(intensity) else panic("an intensity is a decimal number")
}

pub fn Floor.ignores(self, peak: Peak) -> Bool {
  :at(level) = self else return false
  intensity = peak.intensity else return false
  exact_value(intensity).compare(level.value) < 0
}

// A peak list under a floor. Only the kept peaks are matched. The others are still held, for a
// lower floor and for the saved file.
pub type SiftedPeaks {
  pub readonly all: Frozen<PeakList>,
  pub readonly floor: Floor,
  pub readonly kept: Frozen<PeakList>,
}

pub fn SiftedPeaks.new(all: Frozen<PeakList>, floor: Floor) -> SiftedPeaks {
  // With no floor the list is shared, so a large one isn't held twice.
  kept = if floor is :off { all } else { Frozen.of(all.filter(peak => not floor.ignores(peak))) }
  SiftedPeaks { all, floor, kept }
}

pub fn SiftedPeaks.ignored_count(self) -> Int { @all.peaks.size - @kept.peaks.size }
