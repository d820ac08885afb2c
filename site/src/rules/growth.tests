import ./samples { sound }

// Points at 0, 1, 2 microhertz and so on.
fn ramp(heights: [F64]) -> List<Point> {
  List.filled_by(heights.size, n => Point { frequency: n, height: heights[n] })
}

fn top_of(heights: [F64], healthy: [F64], low: Microhertz, high: Microhertz) -> (Int, F64)? {
  top = try Comparison(ramp(heights), ramp(healthy), 1).top(Band { low, high })
  (top.point.frequency, top.growth)
}

test "a zone's top is the point that grew most, not the tallest, and the lowest on ties" {
  expect top_of([9.0, 1.0, 1.0, 3.0, 3.0], [6.0, 1.0, 1.0, 1.0, 1.0], 0, 4) == (3, 3.0)
  expect top_of([0.3, 0.0, 0.0, 3.0], [0.1, 0.1, 0.1, 1.0], 0, 3) == (0, 3.0)
  expect top_of([0.3], [0.2], 0, 0) == (0, 1.5)
}

test "a zone has no top unless both charts cover it, and the healthy one has a height all over it" {
  (three, four) = (List.filled(3, 1.0), List.filled(4, 1.0))
  expect top_of(four, four, 0, 3) == (0, 1.0)
  expect top_of(three, four, 0, 3) is none and top_of(four, three, 0, 3) is none
  expect top_of(four, [1.0, 1.0, 0.0, 0.0], 0, 3) is none
  expect top_of(four, [1.0, 1.0, 0.0, 0.0], 0, 2) == (0, 1.0)
}

test "a sound chart hasn't grown from a healthy one at another speed" {
  healthy = sound(1680.0).chart().scaled(1680.0, 1800.0)
  expect Comparison(sound(1800.0).chart().points, healthy, 500_000).greatest(_ => true)?.growth
    == 1.0
}

fn spaced(rows: [(u8, u8)]) -> List<Point> {
  var points = List<Point>(), frequency = 0
  for (step, height) in rows {
    frequency += Int(step) % 8
    points.push(Point { frequency, height: F64(height) })
  }

  points
}

test "the sliding window finds what a look at every healthy point finds" (
  rows: List<(u8, u8)>,
  healthy_rows: List<(u8, u8)>,
  reach: u8,
) {
  (points, healthy, resolution) = (spaced(rows), spaced(healthy_rows), Int(reach) % 32)
  expect healthy_heights(points, healthy, resolution) == points.map(point => {
    near = healthy.filter(it => (it.frequency - point.frequency).abs() <= resolution)
    near.map(it => it.height).max() else 0.0
  })
}
