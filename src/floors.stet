// The intensity under which a peak is ignored.
import decimal { Unbounded }
import ./peaks { Peak }

// It's shown as it was typed. The value is exact, since a float could round a peak up to the floor.
pub type Level { typed: Text, value: Unbounded }

pub type Floor = off | at(Level)

pub Floor is Shown {
  fn text(self) -> Text {
    match self {
      :off => "off"
      :at(level) => level.typed
    }
  }
}

pub Floor is FromText {
  misfit = "must be off, or a number that isn't negative"

  fn read(text: Str) -> Floor? {
    if text == "off" { return :off }
    if not peaks.is_intensity(text) { return none }
    value = exact_value(text)
    if value.is_negative { none } else { :at(Level { typed: text, value }) }
  }
}

fn exact_value(intensity: Str) -> Unbounded {
  Unbounded.read(intensity) else panic("an intensity is a decimal number")
}

pub fn Floor.ignores(self, peak: Peak) -> Bool {
  :at(level) = self else return false
  intensity = peak.intensity else return false
  exact_value(intensity).compare(level.value) < 0
}
