// How the page reads each peak off her files.
import ./bands { Band }
import ./chart { Point, covers, has_half_of, tidied }
import ./evidence { Answer }
import ./exports { Exports, Role }
import ./gearbox { Gearbox }
import ./growth { Comparison, doubtful_growth, raised_growth }
import ./measurement { Measurement }
import ./outside_zones
import ./survey { Finding, Survey }
import ./suspects
import ./true_speed

// How far a hum is taken to wander between two charts.
const drift_percent = 1

// Whether the first and the healthy file both reach right across a peak's zone.
spec fn is_spanned(peak: Band, files: Exports, on: Measurement) -> Bool {
  (some(first), some(healthy), some(healthy_speed)) =
    (files.first, files.healthy, on.healthy_speed) else return false
  (resolution, to, from) = (on.resolution.units, on.speed.units, healthy_speed.units)
  (low, high) = (max(0, peak.low - resolution / 2), peak.high + resolution / 2)
  (any point in first.points { point.frequency <= low })
    and (any point in first.points { point.frequency >= high })
    and (any base in healthy.points { base.frequency * to / from <= low })
    and (any base in healthy.points { base.frequency * to / from >= high })
}

// Whether both files reach right across a peak's zone, and each point in it is under 1.5 times as
// tall as a healthy point within one resolution, and so as the tallest.
spec fn is_seen_ungrown(peak: Band, files: Exports, on: Measurement) -> Bool {
  (some(first), some(healthy), some(healthy_speed)) =
    (files.first, files.healthy, on.healthy_speed) else return false
  (resolution, to, from) = (on.resolution.units, on.speed.units, healthy_speed.units)
  (low, high) = (max(0, peak.low - resolution / 2), peak.high + resolution / 2)
  is_spanned(peak, files, on) and every point in first.points {
    if low <= point.frequency <= high {
      any base in healthy.points {
        (base.frequency * to / from - point.frequency).abs() <= resolution
          and base.height > 0.0
          and tidied(point.height / base.height) < 1.5
      }
    }
  }
}

// Whether the top is a point of the first file, and the second file reaches across half a
// resolution to each side of it. Within 1% of it, or one resolution, nothing may stand out on that
// file: no point is even half as tall, and none grew 1.5 or more.
spec fn is_seen_gone(top: Point, files: Exports, on: Measurement) -> Bool {
  (some(first), some(second), some(seen)) =
    (files.first, files.second, files.compare(:second, on)) else return false
  resolution = on.resolution.units
  first.points.has(top)
    and (any point in second.points { point.frequency <= max(0, top.frequency - resolution / 2) })
    and (any point in second.points { point.frequency >= top.frequency + resolution / 2 })
    and every n, point in second.points {
      distance = (point.frequency - top.frequency).abs()
      if 100 * distance <= top.frequency or distance <= resolution {
        not (2.0 * point.height >= top.height or seen.has_grown_at(n, 1.5))
      }
    }
}

// Whether the top of a peak's moved zone is higher than its own at a faster speed, and lower at a
// slower one.
spec fn went_with_the_speed(found: Finding, files: Exports, on: Measurement) -> Bool {
  (some(seen), some(moved), some(second_speed)) =
    (files.compare(:second, on), on.moved(found.peak), on.second_speed) else return false
  there = seen.top(moved.zone(on.resolution.units)) else return false
  (from, to) = (found.top.point.frequency, there.point.frequency)
  if second_speed > on.speed { to > from } else { to < from }
}

pub fn survey(files: Exports, gearbox: Gearbox, on: Measurement) -> Survey {
  // It never answers "No peak" for a zone that it can't wholly see, or that grew 1.5 or more.
  claim every found in result.findings {
    found.answer != :absent or is_seen_ungrown(found.peak, files, on)
  }

  // It never answers "moves" for a peak that still stands out near its old place.
  claim every found in result.findings {
    found.answer != :moves or is_seen_gone(found.top.point, files, on)
  }

  // Nor does it for one that went against the shaft's speed.
  claim every found in result.findings {
    found.answer != :moves or went_with_the_speed(found, files, on)
  }

  // It gives no answer at all for a zone that either file cuts off.
  claim every found in result.findings { found.answer is none or is_spanned(found.peak, files, on) }

  // If it can answer, it passes over no peak with a point that grew, however little of it is seen.
  claim if result.obstacles.is_empty() and files.compare(:first, on) is some(seen) {
    every peak in evidence.peaks_of(suspects.line_up(gearbox, on), on.resolution) {
      if seen.has_growth_in(peak.zone(on.resolution.units), 1.5) {
        any found in result.findings { found.peak == peak and found.top.growth >= 1.5 }
      }
    }
  }

  // Nor does it pass over a point outside every zone that grew 3 or more, and isn't a hum.
  claim if result.obstacles.is_empty() and files.compare(:first, on) is some(seen) {
    all_peaks = evidence.peaks_of(suspects.line_up(gearbox, on), on.resolution)
    every n, point in seen.points {
      if seen.has_grown_at(n, 3.0) and outside_zones.could_be_damage(point, all_peaks, files, on) {
        result.blocking_growth is not none
      }
    }
  }

  claim result.findings.is_empty() or files.obstacles(gearbox, on).is_empty()

  file_names = Role.all.filter_map(role => files.get(role).map(chart => (role, copy chart.name)))
  obstacles = files.obstacles(gearbox, on)
  if not obstacles.is_empty() { return Survey { file_names, obstacles } }
  first = files.compare(:first, on) else return Survey { file_names }
  second = files.compare(:second, on)
  peaks = evidence.peaks_of(suspects.line_up(gearbox, on), on.resolution)
  teeth = true_speed.tooth_lines(gearbox, on)
  var findings = List<Finding>()
  for at, peak in peaks {
    invariant every found in findings { found.answer is none or is_spanned(found.peak, files, on) }
    invariant every done in peaks[..at] {
      if first.has_growth_in(done.zone(on.resolution.units), 1.5) {
        any found in findings { found.peak == done and found.top.growth >= 1.5 }
      }
    }

    invariant every found in findings {
      found.answer != :absent or is_seen_ungrown(found.peak, files, on)
    }

    invariant every found in findings {
      found.answer != :moves or is_seen_gone(found.top.point, files, on)
    }

    invariant every found in findings {
      found.answer != :moves or went_with_the_speed(found, files, on)
    }

    found = read_peak(peak, first, second, teeth, on) else continue
    prove found.answer != :absent or is_seen_ungrown(found.peak, files, on)
    findings.push(found)
  }

  Survey {
    file_names,
    findings,
    stray_point: outside_zones.stray_point(first, peaks),
    blocking_growth: outside_zones.blocking_growth(first, peaks, files, on),
  }
}

fn read_peak(
  peak: Band,
  first: Comparison,
  second: Comparison?,
  teeth: [Band],
  on: Measurement,
) -> Finding? {
  resolution = on.resolution.units
  zone = peak.zone(resolution)
  top = first.top(zone) else {
    // Part of a zone is too little to answer from, but any growth there is put to her.
    return Finding { peak, top: try first.grown_top(zone), answer: none }
  }

  answer: Answer? = if top.growth < doubtful_growth {
    // The healthy height there could be the tooth line's, which would hide a small peak's growth.
    is_masked = teeth.any(line => not peak.holds(line) and peak.gap_to(line) <= 2 * resolution)
    if is_masked { none } else { :absent }
  } else if top.growth < raised_growth {
    none
  } else if not on.can_follow(peak) {
    :unchecked
  } else if second is some(it) {
    follow(peak, top.point, it, on)
  } else {
    none
  }

  Finding { peak, top, answer }
}

// Whether a raised peak moves or stays put, if the second chart makes that plain.
fn follow(peak: Band, top: Point, second: Comparison, on: Measurement) -> Answer? {
  resolution = on.resolution.units
  here = top.surroundings(resolution / 2)
  if not covers(second.points, here) { return none }
  there = try second.top((try on.moved(peak)).zone(resolution))
  if has_half_of(top, second.points, here) {
    return if there.growth < doubtful_growth { :stays } else { none }
  }

  // A hum can fade or drift, and another of its multiples can be in the moved zone.
  near = top.surroundings(max(top.frequency * drift_percent / 100, resolution))
  if has_half_of(top, second.points, near) or second.grown_top(near) is not none { return none }
  shift = there.point.frequency - top.frequency
  is_with_speed = if (try on.second_speed) > on.speed { shift > 0 } else { shift < 0 }
  if there.growth >= raised_growth and is_with_speed { :moves } else { none }
}
