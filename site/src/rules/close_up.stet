// What a close-up shows of her own charts.
import ./bands { Band }
import ./chart { Point }
import ./exports { Exports, Role }
import ./measurement { Measurement }
import ./spectrum { Zoom }

// The tallest thing that's asked about goes this far up a close-up.
const tallest_level = 0.9

// One of her charts, and the healthy one scaled to its speed. Either may be missing.
pub data Traces { today: List<Point>? = none, healthy: List<Point>? = none }

pub fn traces(files: Exports, role: Role, on: Measurement) -> Traces {
  Traces { today: files.get(role).map(it => copy it.points), healthy: files.healthy_at(role, on) }
}

// The height that a close-up of this zone needs room for, which is at least what would count as
// raised. A tooth line beside the zone may run off the top, rather than flatten what's in it.
pub fn Traces.tallest(self, zone: Band) -> F64 {
  max(tallest_in(@today else [], zone), 2.0 * tallest_in(@healthy else [], zone))
}

fn tallest_in(points: [Point], zone: Band) -> F64 {
  points.filter(point => point.is_in(zone)).map(point => point.height).max() else 0.0
}

// Pairs of a frequency and a level from 0 to 1, with one point beyond each edge if there is one.
pub fn curve(points: [Point], zoom: Zoom, tallest: F64) -> List<(F64, F64)> {
  from = points.partition_point(point => bands.in_hertz(point.frequency) < zoom.from)
  to = points.partition_point(point => bands.in_hertz(point.frequency) <= zoom.to)
  if from == points.size or to == 0 { return [] }
  points[max(0, from - 1)..min(points.size, to + 1)].map(point => {
    level = if point.height == 0.0 {
      0.0
    } else {
      min(1.0, tallest_level * (point.height / tallest))
    }

    (bands.in_hertz(point.frequency), level)
  })
}
