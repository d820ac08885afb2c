// How much each point of a chart has grown since the gearbox was healthy.
import ./bands { Band, Microhertz }
import ./chart { Point, covers, tidied }

pub type Growth = F64 where it >= 0.0

pub data Grown { point: Point, growth: Growth }

pub type Comparison {
  pub readonly points: List<Point>,
  // This has been scaled to the same speed.
  healthy: List<Point>,
  // One for each point, which is none where the healthy chart has no height to go by.
  growths: List<Growth?>,
}

pub fn Comparison.new(points: [Point], healthy: [Point], resolution: Microhertz) -> Comparison {
  heights = healthy_heights(points, healthy, resolution)
  growths = List.filled_by(points.size, n => growth_over(points[n].height, heights[n]))
  Comparison { points, healthy, growths }
}

fn growth_over(height: F64, healthy_height: F64) -> Growth? {
  if healthy_height > 0.0 { tidied(height / healthy_height) } else { none }
}

// For each point, the healthy chart's tallest within one resolution, or 0 if it has none there. A
// resolution can span thousands of points, so one window slides up the chart. It holds only
// those that are taller than every later one so far, which puts its tallest first.
fn healthy_heights(points: [Point], healthy: [Point], resolution: Microhertz) -> List<F64> {
  var heights = List<F64>(), window = Deque<Point>(), next = 0
  for point in points {
    while next < healthy.size and healthy[next].frequency - point.frequency <= resolution {
      while window.last() is some(last) and last.height <= healthy[next].height {
        window.pop_back()
      }

      window.push_back(healthy[next])
      next += 1
    }

    while window.first() is some(first) and point.frequency - first.frequency > resolution {
      window.pop_front()
    }

    heights.push(window.first()?.height else 0.0)
  }

  heights
}

// Of the points that pass a test and have a growth, the one that grew most. It's the lowest on
// ties.
pub fn Comparison.greatest(self, is_wanted: fn(Point) -> Bool) -> Grown? {
  var best: Grown? = none
  for n, point in @points {
    growth = @growths[n] else continue
    if best is some(leader) and leader.growth >= growth { continue }
    if is_wanted(point) { best = Grown { point, growth } }
  }

  best
}

// This is none unless both charts cover the whole zone, and each point in it has a growth.
pub fn Comparison.top(self, zone: Band) -> Grown? {
  if not covers(@points, zone) or not covers(@healthy, zone) { return none }
  for n, point in @points {
    if point.is_in(zone) and @growths[n] is none { return none }
  }

  @greatest(point => point.is_in(zone))
}
