// Growth on the first chart where no part has a line. There are two rules on it, which can pick
// different points.
import ./bands { Band }
import ./chart { Point, has_half_of }
import ./exports { Exports }
import ./growth { Comparison, Grown }
import ./measurement { Measurement }

const least_stray_growth = 3.0
const least_blocking_growth = 3.0

// The point that gets a note. It's the one that grew most of those a whole resolution from every
// peak, and it may be a hum.
pub fn stray_point(first: Comparison, peaks: [Band]) -> Grown? {
  top = try first.greatest(
    point => peaks.all(peak => peak.distance_to(point.frequency) >= first.resolution)
  )
  if top.growth >= least_stray_growth { top } else { none }
}

// Whether a point of the first file is in no peak's zone, and isn't a hum. A hum is a point that
// the two speeds would move by a resolution, but that's still there on the second file.
pub spec fn could_be_damage(point: Point, peaks: [Band], files: Exports, on: Measurement) -> Bool {
  resolution = on.resolution.units
  (every peak in peaks { 2 * peak.distance_to(point.frequency) > resolution })
    and not (files.second is some(second)
      and on.second_speed is some(speed)
      and point.frequency * (speed.units - on.speed.units).abs() >= resolution * on.speed.units
      and any other in second.points {
        2 * (other.frequency - point.frequency).abs() <= resolution
          and 2.0 * other.height >= point.height
      })
}

// The point that holds back the all-clear. It's the one that grew most of those that could be
// damage, so it may be only just outside a zone, but it's never a hum.
pub fn blocking_growth(
  first: Comparison,
  peaks: [Band],
  files: Exports,
  on: Measurement,
) -> Grown? {
  claim if result is some(top) {
    top.growth >= 3.0 and could_be_damage(top.point, peaks, files, on)
  }

  claim every n, point in first.points {
    if first.has_grown_at(n, 3.0) and could_be_damage(point, peaks, files, on) {
      result is not none
    }
  }

  top = try first.greatest(
    point => not is_hum(point, files, on)
      and not peaks.any(peak => point.is_in(peak.zone(on.resolution.units)))
  )
  if top.growth >= least_blocking_growth { top } else { none }
}

fn is_hum(point: Point, files: Exports, on: Measurement) -> Bool {
  second = files.second else return false
  on.can_follow(point.surroundings(0))
    and has_half_of(point, second.points, point.surroundings(on.resolution.units / 2))
}
