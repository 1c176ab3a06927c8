import ./catalog_file
import ./peak_file

// Returns each peak's line, with the compound, the ion and the 13C of each of its explanations.
fn annotated(
  catalog_rows: Str,
  peak_text: Str,
  max_charge: ChargeLimit = 1,
  polarity: Polarity = :positive,
  tolerance: Tolerance = 5,
) -> List<Text> {
  compounds = catalog_file.parse("name,formula\n{catalog_rows}")
  sifted = SiftedPeaks(Frozen.of(peak_file.parse(peak_text)), :off)
  annotate(compounds, max_charge, polarity, sifted, tolerance).map(row => {
    explanations = row.explanations.map(explanation => {
      " {explanation.compound} {explanation.ion.recipe.label()} {explanation.found.evidence.label}"
    })

    "{row.peak.line}:{explanations.join(",")}"
  })
}

test "every peak is there, by m/z and then by line" {
  expect annotated("A,Ar", "500\n40.9697\n7\n40.9697")
    == ["3:", "2: A [M+H]+ n/a", "4: A [M+H]+ n/a", "1:"]
  expect annotated("", "500") == ["1:"]
  expect annotated("A,Ar", "") == []
}

test "an M+1 explains a peak only if another peak is the ion itself" {
  expect annotated("A,C8H10N4O2", "196.0910") == ["1:"]
  expect annotated("A,C8H10N4O2", "196.0910\n195.0877") == ["2: A [M+H]+ yes", "1: A [M+H]+ M+1"]
  expect annotated("A,C8H10N4O2", "195.5890", tolerance: 3000) == ["1: A [M+H]+ no"]
}

test "an M+1 has one row, however many peaks are the ion itself" {
  expect annotated("A,C8H10N4O2", "195.0877\n195.0876\n196.0910")
    == ["2: A [M+H]+ yes", "1: A [M+H]+ yes", "3: A [M+H]+ M+1"]
}

test "carbon-13 comes first, and then the fewest molecules" {
  expect annotated("Lactic,C3H6O3\nGlucose,C6H12O6", "203.0526\n203.5543", 2)[0]
    == "1: Glucose [2M+2Na]2+ yes, Glucose [M+Na]+ no, Lactic [2M+Na]+ no"
}

test "fewer molecules come before a lower charge, and that before having no loss" {
  expect annotated("Half,CH2O\nDouble,C4H8O4\nWet,C2H6O3", "61.0284", 2)
    == ["1: Wet [M+H-H2O]+ no, Double [M+2H]2+ no, Half [2M+H]+ no"]
}

test "no loss comes before a loss, even with a larger error, and a lost proton isn't a loss" {
  expect annotated("Wet,C2H6O3\nFar,C3H8O", "59.0139", polarity: :negative, tolerance: 1000)
    == ["1: Far [M-H]- no, Wet [M-H-H2O]- no"]
}

test "the smaller error comes first, whatever its sign" {
  expect annotated("Low,CO\nHigh,C2H4", "29.0300", tolerance: 1000)
    == ["1: High [M+H]+ no, Low [M+H]+ no"]
  expect annotated("High,C2H4\nLow,CO", "29.0120", tolerance: 1000)
    == ["1: Low [M+H]+ no, High [M+H]+ no"]
}

test "equal errors go by the ion table's order, and then by the catalog's" {
  expect annotated("Acid,C2H4O2\nZ,C2H7NO2\nA,C2H7NO2\nZ,C2H7NO2", "78.0550")
    == ["1: Z [M+H]+ no, A [M+H]+ no, Z [M+H]+ no, Acid [M+NH4]+ no"]
}

test "an ion comes before its M+1 if their errors are shown alike" {
  // The errors are +2564.9534 and -2564.9524, so the M+1 would be first if they weren't rounded.
  expect annotated("A,C8H10N4O2", "195.588042767\n195.588042767", tolerance: 3000)[0]
    == "1: A [M+H]+ yes, A [M+H]+ M+1"
}
