import ./helpers { at }

test "lines exactly one resolution apart are two peaks, and closer ones are one" {
  expect blur([at(110), at(100)], 10) == [at(100), at(110)]
  expect blur([at(109), at(100)], 10) == [Band { low: 100, high: 109 }]
}

test "a chain of close lines is one peak" {
  expect blur([at(100), at(118), at(109), at(140)], 10) == [Band { low: 100, high: 118 }, at(140)]
}

test "a line inside a wide band doesn't shorten it" {
  wide = Band { low: 100, high: 200 }
  expect blur([wide, at(120), at(205)], 10) == [Band { low: 100, high: 205 }]
}

expect blur([], 10).is_empty()

// The slow way: paint each line on the axis, and start a new peak after each wide enough gap.
fn painted(lines: [Band], resolution: Int) -> List<Band> {
  var peaks = List<Band>(), gap = resolution
  for point in 0..300 {
    gap += 1
    if not lines.any(line => line.low <= point <= line.high) { continue }
    start = if gap < resolution { (peaks.pop() else panic("a peak has begun")).low } else { point }
    peaks.push(Band { low: start, high: point })
    gap = 0
  }

  peaks
}

test "nothing is blurred that the instrument could resolve" (
  spans: List<(u8, u8)>,
  coarseness: u8,
) {
  lines = spans.map(((low, width)) => Band { low: Int(low), high: Int(low) + width % 8 })
  resolution = 2 + Int(coarseness % 16)
  expect blur(lines, resolution) == painted(lines, resolution)
}
