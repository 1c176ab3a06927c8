fn peak_list(positions: [Mz]) -> PeakList {
  PeakList.new(List.filled_by(positions.size, at => Peak {
    line: at + 1,
    mz: positions[at],
    intensity: none,
  }))
}

fn errors(positions: [Mz], expected: Mz, tolerance: Tolerance) -> List<Ppm> {
  peak_list(positions).hits(expected, tolerance).map(hit => hit.error)
}

test "a peak exactly at the tolerance is a hit, and one just past it isn't" {
  expect errors([199.999, 200.001], 200, 5) == [-5, 5]
  expect errors([199.998999999, 200.001000001], 200, 5) == []
}

test "the tolerance grows with the m/z" {
  expect errors([100.004], 100, 5) == []
  expect errors([1000.004], 1000, 5) == [4]
}

test "unsorted and repeated peaks are all found" {
  expect errors([200.0004, 900, 199.9998, 50, 200.0004], 200, 5) == [-1, 2, 2]
}

test "no peaks give no hits" { expect errors([], 200, 5) == [] }

test "any peaks and tolerance give the hits that a full scan does" (
  positions: List<Mz>,
  expected: Mz,
  tolerance: Tolerance,
) {
  scanned = positions.sorted().filter(mz => {
    i128((mz - expected).abs().units) * 100_000_000 <= i128(expected.units) * tolerance.units
  })

  expect peak_list(positions).hits(expected, tolerance).map(hit => hit.peak.mz) == scanned
}
