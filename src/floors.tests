fn is_ignored(intensity: Text?, floor: Str) -> Bool {
  (Floor.read(floor) else panic("it should be a floor")).ignores(Peak {
    line: 1,
    mz: 100,
    intensity,
  })
}

test "a floor is shown as it was typed" {
  typed = each("off", "1000", "0.50", "2E+04", "0", "-0", "+5", ".5", "5.", "007", "1e-400")
  expect Floor.read(typed) is some(floor) and "{floor}" == typed
}

test "a negative number or anything else isn't a floor" {
  typed = each("-1", "-1e-400", "", "OFF", "high", "nan", "inf", "1,000", "1 2", "1e", ".", "1e999")
  expect Floor.read(typed) is none
}

test is_ignored {
  "999.9", "1000"                        => true
  "1000.0", "1000"                       => false
  "1e3", "1000"                          => false
  "900", "1000"                          => true
  "15000", "2E+03"                       => false
  "-4", "0"                              => true
  "-0.0", "0"                            => false
  "0", "-0"                              => false
  "999.99999999999999999", "1000"        => true
  "9007199254740992", "9007199254740993" => true
  "0", "1e-400"                          => true
  "1e-99999999999999999999", "0.5"       => true
  none, "1e6"                            => false
  "-4", "off"                            => false
}

// Returns one of several ways to write a number of hundredths.
fn spelled(hundredths: Int) -> Text {
  (sign, size) = (if hundredths < 0 { "-" } else { "" }, hundredths.abs())
  each(
    "{sign}{size / 100}.{(size % 100).zero_pad(2)}",
    "{hundredths}e-2",
    "{sign}00{size}00.E-04",
    "{sign}.{size.zero_pad(5)}e+3",
  )
}

test "intensities are compared as numbers, however they're written" (floor: u16, other: i16) {
  intensity = each(Int(other), Int(floor) - 1, Int(floor), Int(floor) + 1)
  expect is_ignored(spelled(intensity), spelled(floor)) == (intensity < floor)
}

test "whatever may be an intensity can be compared with a floor" {
  text = each("", "+", "-")
    + each("", "0", "12")
    + each("", ".", ".5", "_0")
    + each("", "e", "e3", "E+03", "e-99999999999999999999", "e99999999999999999999")
  if peaks.is_intensity(text) { expect is_ignored(text, "0") == (Floor.read(text) is none) }
}
