// How much each point of a chart has grown since the gearbox was healthy.
import ./bands { Band, Microhertz }
import ./chart { Point, covers, tidied }

// Growth below the first is no peak, and from the second it's a raised one.
pub const doubtful_growth = 1.5
pub const raised_growth = 2.0

pub type Growth = F64 where it >= 0.0

pub data Grown { point: Point, growth: Growth }

pub type Comparison {
  pub readonly points: List<Point>,
  // This has been scaled to the same speed.
  pub readonly healthy: List<Point>,
  // One for each point, which is none where the healthy chart has no height to go by.
  growths: List<Growth?>,
  pub readonly resolution: Microhertz,
}
  claim @points.is_sorted_by(point => point.frequency)
  claim @growths.size == @points.size
  claim every n, point in @points {
    if @growths[n] is some(growth) { is_growth_of(point, growth, @healthy, @resolution) }
  }

// Whether a point is this many times as tall as some healthy point within one resolution. Its
// growth over the tallest of those can only be less.
pub spec fn is_growth_of(point: Point, growth: F64, healthy: [Point], resolution: Int) -> Bool {
  any base in healthy {
    (base.frequency - point.frequency).abs() <= resolution
      and base.height > 0.0
      and growth == tidied(point.height / base.height)
  }
}

pub fn Comparison.new(points: [Point], healthy: [Point], resolution: Microhertz) -> Comparison {
  proved require points.is_sorted_by(point => point.frequency)
  claim identical(result.points, points)
    and identical(result.healthy, healthy)
    and result.resolution == resolution

  heights = healthy_heights(points, healthy, resolution)
  growths = List.filled_by(points.size, n => growth_over(points[n].height, heights[n]))
  Comparison { points, healthy, growths, resolution }
}

fn growth_over(height: F64, healthy_height: F64) -> Growth? {
  if healthy_height > 0.0 { tidied(height / healthy_height) } else { none }
}

spec fn is_height_near(height: F64, point: Point, healthy: [Point], resolution: Int) -> Bool {
  height == 0.0 or any base in healthy {
    (base.frequency - point.frequency).abs() <= resolution and base.height == height
  }
}

// For each point, the healthy chart's tallest within one resolution, or 0 if it has none there. A
// resolution can span thousands of points, so one window slides up the chart. It holds the places
// of those that are taller than every later one so far, which puts its tallest first.
fn healthy_heights(points: [Point], healthy: [Point], resolution: Microhertz) -> List<F64> {
  proved require points.is_sorted_by(point => point.frequency)
  claim result.size == points.size
  claim every n, point in points { is_height_near(result[n], point, healthy, resolution) }

  var heights = List<F64>(), window = Deque<Int>(), next = 0
  for at, point in points {
    invariant every i in 0..next {
      at > 0 and healthy[i].frequency - points[at - 1].frequency <= resolution
    }

    while next < healthy.size and healthy[next].frequency - point.frequency <= resolution {
      invariant every k in 0..window.size { 0 <= window[k] < next }

      while window.last() is some(last) and healthy[last].height <= healthy[next].height {
        window.pop_back()
      }

      window.push_back(next)
      next += 1
    }

    while window.first() is some(first)
        and point.frequency - healthy[first].frequency > resolution {
      invariant every k in 0..window.size { 0 <= window[k] < next }

      window.pop_front()
    }

    heights.push(if window.first() is some(first) { healthy[first].height } else { 0.0 })
  }

  heights
}

// Whether the point at this place grew at least this much.
pub spec fn Comparison.has_grown_at(self, place: Int, least: F64) -> Bool {
  0 <= place < @growths.size and @growths[place] is some(growth) and growth >= least
}

// Whether any point of a zone grew at least this much.
pub spec fn Comparison.has_growth_in(self, zone: Band, least: F64) -> Bool {
  any n, point in @points {
    point.is_in(zone) and @growths[n] is some(growth) and growth >= least
  }
}

// Of the points that pass a test and have a growth, the one that grew most. It's the lowest on
// ties.
pub fn Comparison.greatest(self, is_wanted: pure fn(Point) -> Bool) -> Grown? {
  claim if result is some(top) { @points.has(top.point) and is_wanted(top.point) }
  claim every n, point in @points {
    if is_wanted(point) and @growths[n] is some(growth) {
      result is some(top) and growth <= top.growth
    }
  }

  var best: Grown? = none
  for n, point in @points {
    growth = @growths[n] else continue
    if best is some(leader) and leader.growth >= growth { continue }
    if is_wanted(point) { best = Grown { point, growth } }
  }

  best
}

// This is none unless both charts cover the whole zone, and each point in it has a growth.
pub fn Comparison.top(self, zone: Band) -> Grown? {
  claim if result is some(top) {
    covers(@points, zone)
      and covers(@healthy, zone)
      and @points.has(top.point)
      and top.point.is_in(zone)
      and every point in @points {
        if point.is_in(zone) {
          any base in @healthy {
            (base.frequency - point.frequency).abs() <= @resolution
              and base.height > 0.0
              and tidied(point.height / base.height) <= top.growth
          }
        }
      }
  }

  if not covers(@points, zone) or not covers(@healthy, zone) { return none }
  for n, point in @points {
    if point.is_in(zone) and @growths[n] is none { return none }
  }

  @greatest(point => point.is_in(zone))
}

// The top of as much of a zone as can be seen, if it has grown.
pub fn Comparison.grown_top(self, zone: Band) -> Grown? {
  top = try @greatest(point => point.is_in(zone))
  if top.growth >= doubtful_growth { top } else { none }
}
