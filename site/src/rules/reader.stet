// The answers that the page reads off her files.
import ./bands { Band, Microhertz }
import ./chart { Chart, Point, covers, tidied }
import ./evidence { Answer, Reading }
import ./exports { Exports, Obstacle, Role }
import ./gearbox { Gearbox }
import ./growth { Comparison, Grown }
import ./measurement { Measurement, Rpm }
import ./suspects
import ./true_speed

// Growth below the first is no peak, and from the second it's a raised one.
const doubtful_growth = 1.5
const raised_growth = 2.0
const stray_growth = 3.0

// How far a hum is taken to wander between two charts.
const drift_percent = 1

// A peak whose zone was wholly seen, or grew where it was seen. With no answer, it's left to her.
pub data Finding { peak: Band, top: Grown, answer: Answer? }

pub fn Finding.has_grown(self) -> Bool { @top.growth >= doubtful_growth }

// All that the page makes of her files. It has no findings if there's any obstacle.
pub data Survey {
  file_names: List<(Role, Text)> = [],
  obstacles: List<Obstacle> = [],
  findings: List<Finding> = [],
  // The point that grew most away from every peak, if that's enough to mention.
  stray: Grown? = none,
  // The point that grew most outside every zone and is no hum, if that's enough to hold back the
  // all-clear.
  unplaced: Grown? = none,
}

pub fn Survey.has_file(self, role: Role) -> Bool { @file_names.any(((it, _)) => it == role) }

pub fn Survey.readings(self) -> List<Reading> {
  claim every reading in result {
    any found in @findings {
      found.peak == reading.peak and found.answer == reading.answer
    }
  }

  @findings.filter_map(it => it.answer.map(answer => Reading { peak: it.peak, answer }))
}

// Those of its answers that she hasn't overruled with her own.
pub fn Survey.standing(self, own: [Reading]) -> List<Reading> {
  @readings().filter(reading => not own.any(it => it.peak == reading.peak))
}

pub fn Survey.finding_at(self, peak: Band) -> Finding? {
  @findings.first_where(it => it.peak == peak)
}

pub fn Survey.answer_at(self, peak: Band) -> Answer? { @finding_at(peak)?.answer }

// The top of a peak that the page has answered is raised.
pub fn Survey.raised_top(self, peak: Band) -> Grown? {
  found = try @finding_at(peak)
  if found.answer is none | some(:absent) { none } else { found.top }
}

// The peaks that need an answer, from the page or from her, before there's any verdict.
pub fn Survey.grown_peaks(self) -> List<Band> {
  @findings.filter(it => it.has_grown()).map(it => it.peak)
}

// Whether the first and the healthy file both reach right across a peak's zone.
spec fn is_spanned(peak: Band, files: Exports, on: Measurement) -> Bool {
  (some(first), some(healthy), some(healthy_speed)) =
    (files.first, files.healthy, on.healthy_speed) else return false
  (resolution, to, from) = (on.resolution.units, on.speed.units, healthy_speed.units)
  (low, high) = (max(0, peak.low - resolution / 2), peak.high + resolution / 2)
  (any point in first.points { point.frequency <= low })
    and (any point in first.points { point.frequency >= high })
    and (any base in healthy.points { base.frequency * to / from <= low })
    and (any base in healthy.points { base.frequency * to / from >= high })
}

// Whether both files reach right across a peak's zone, and each point in it is under 1.5 times as
// tall as a healthy point within one resolution, and so as the tallest.
spec fn is_seen_ungrown(peak: Band, files: Exports, on: Measurement) -> Bool {
  (some(first), some(healthy), some(healthy_speed)) =
    (files.first, files.healthy, on.healthy_speed) else return false
  (resolution, to, from) = (on.resolution.units, on.speed.units, healthy_speed.units)
  (low, high) = (max(0, peak.low - resolution / 2), peak.high + resolution / 2)
  is_spanned(peak, files, on) and every point in first.points {
    if low <= point.frequency <= high {
      any base in healthy.points {
        (base.frequency * to / from - point.frequency).abs() <= resolution
          and base.height > 0.0
          and tidied(point.height / base.height) < 1.5
      }
    }
  }
}

// Whether the top is a point of the first file, and the second file reaches across half a
// resolution to each side of it. Within 1% of it, or one resolution, nothing may stand out on that
// file: no point is even half as tall, and none grew 1.5 or more.
spec fn is_seen_gone(top: Point, files: Exports, on: Measurement) -> Bool {
  (some(first), some(second), some(seen)) =
    (files.first, files.second, compare(files, :second, on)) else return false
  resolution = on.resolution.units
  first.points.has(top)
    and (any point in second.points { point.frequency <= max(0, top.frequency - resolution / 2) })
    and (any point in second.points { point.frequency >= top.frequency + resolution / 2 })
    and every n, point in second.points {
      distance = (point.frequency - top.frequency).abs()
      if 100 * distance <= top.frequency or distance <= resolution {
        not (2.0 * point.height >= top.height or seen.has_grown_at(n, 1.5))
      }
    }
}

// Whether the top of a peak's moved zone is higher than its own at a faster speed, and lower at a
// slower one.
spec fn went_with_the_speed(found: Finding, files: Exports, on: Measurement) -> Bool {
  (some(seen), some(moved), some(second_speed)) =
    (compare(files, :second, on), on.moved(found.peak), on.second_speed) else return false
  there = seen.top(moved.zone(on.resolution.units)) else return false
  (from, to) = (found.top.point.frequency, there.point.frequency)
  if second_speed > on.speed { to > from } else { to < from }
}

// Whether a point of the first file is in no peak's zone, and isn't a hum. A hum is a point that
// the two speeds would move by a resolution, but that's still there on the second file.
spec fn is_unplaced(point: Point, peaks: [Band], files: Exports, on: Measurement) -> Bool {
  resolution = on.resolution.units
  (every peak in peaks { 2 * peak.distance_to(point.frequency) > resolution })
    and not (files.second is some(second)
      and on.second_speed is some(speed)
      and point.frequency * (speed.units - on.speed.units).abs() >= resolution * on.speed.units
      and any other in second.points {
        2 * (other.frequency - point.frequency).abs() <= resolution
          and 2.0 * other.height >= point.height
      })
}

pub fn survey(files: Exports, gearbox: Gearbox, on: Measurement) -> Survey {
  // It never answers "No peak" for a zone that it can't wholly see, or that grew 1.5 or more.
  claim every found in result.findings {
    found.answer != :absent or is_seen_ungrown(found.peak, files, on)
  }

  // It never answers "moves" for a peak that still stands out near its old place.
  claim every found in result.findings {
    found.answer != :moves or is_seen_gone(found.top.point, files, on)
  }

  // Nor does it for one that went against the shaft's speed.
  claim every found in result.findings {
    found.answer != :moves or went_with_the_speed(found, files, on)
  }

  // It gives no answer at all for a zone that either file cuts off.
  claim every found in result.findings { found.answer is none or is_spanned(found.peak, files, on) }

  // If it can answer, it passes over no peak with a point that grew, however little of it is seen.
  claim if result.obstacles.is_empty() and compare(files, :first, on) is some(seen) {
    every peak in evidence.peaks_of(suspects.line_up(gearbox, on), on.resolution) {
      if seen.has_growth_in(peak.zone(on.resolution.units), 1.5) {
        any found in result.findings { found.peak == peak and found.top.growth >= 1.5 }
      }
    }
  }

  // Nor does it pass over a point outside every zone that grew 3 or more, and isn't a hum.
  claim if result.obstacles.is_empty() and compare(files, :first, on) is some(seen) {
    all_peaks = evidence.peaks_of(suspects.line_up(gearbox, on), on.resolution)
    every n, point in seen.points {
      if seen.has_grown_at(n, 3.0) and is_unplaced(point, all_peaks, files, on) {
        result.unplaced is not none
      }
    }
  }

  claim result.findings.is_empty() or files.obstacles(gearbox, on).is_empty()

  file_names = Role.all.filter_map(role => files.get(role).map(chart => (role, copy chart.name)))
  obstacles = files.obstacles(gearbox, on)
  if not obstacles.is_empty() { return Survey { file_names, obstacles } }
  first = compare(files, :first, on) else return Survey { file_names }
  second = compare(files, :second, on)
  peaks = evidence.peaks_of(suspects.line_up(gearbox, on), on.resolution)
  teeth = true_speed.tooth_lines(gearbox, on)
  var findings = List<Finding>()
  for at, peak in peaks {
    invariant every found in findings { found.answer is none or is_spanned(found.peak, files, on) }
    invariant every done in peaks[..at] {
      if first.has_growth_in(done.zone(on.resolution.units), 1.5) {
        any found in findings { found.peak == done and found.top.growth >= 1.5 }
      }
    }

    invariant every found in findings {
      found.answer != :absent or is_seen_ungrown(found.peak, files, on)
    }

    invariant every found in findings {
      found.answer != :moves or is_seen_gone(found.top.point, files, on)
    }

    invariant every found in findings {
      found.answer != :moves or went_with_the_speed(found, files, on)
    }

    found = read_peak(peak, first, second, teeth, on) else continue
    prove found.answer != :absent or is_seen_ungrown(found.peak, files, on)
    findings.push(found)
  }

  resolution = on.resolution.units
  stray =
    first.greatest(point => peaks.all(peak => peak.distance_to(point.frequency) >= resolution))
  Survey {
    file_names,
    findings,
    stray: if stray is some(it) and it.growth >= stray_growth { it } else { none },
    unplaced: unplaced_growth(first, peaks, files, on),
  }
}

fn unplaced_growth(first: Comparison, peaks: [Band], files: Exports, on: Measurement) -> Grown? {
  claim if result is some(top) {
    top.growth >= 3.0 and is_unplaced(top.point, peaks, files, on)
  }

  claim every n, point in first.points {
    if first.has_grown_at(n, 3.0) and is_unplaced(point, peaks, files, on) { result is not none }
  }

  top = try first.greatest(
    point => not is_hum(point, files, on)
      and not peaks.any(peak => point.is_in(peak.zone(on.resolution.units)))
  )
  if top.growth >= stray_growth { top } else { none }
}

fn is_hum(point: Point, files: Exports, on: Measurement) -> Bool {
  second = files.second else return false
  on.can_follow(point.surroundings(0))
    and has_half_of(point, second.points, point.surroundings(on.resolution.units / 2))
}

// If any file is new, these are the peaks with growth. That's a reason to doubt an earlier "No
// peak" even if part of the zone is unseen, or if the files aren't good enough to answer from. At
// another speed the healthy file gives other growths, so then it counts as new.
pub fn outgrown(
  old_files: Exports,
  was: Measurement,
  files: Exports,
  on: Measurement,
  gearbox: Gearbox,
) -> List<Band> {
  has_new_file = Role.all.any(role => files.get(role) is some(it) and old_files.get(role) != it)
  if not has_new_file and on.healthy_speed == was.healthy_speed { return [] }
  first = compare(files, :first, on) else return []
  peaks = evidence.peaks_of(suspects.line_up(gearbox, on), on.resolution)
  peaks.filter(peak => grown_top(peak.zone(first.resolution), first) is not none)
}

// The top of as much of a zone as can be seen, if it has grown.
fn grown_top(zone: Band, seen: Comparison) -> Grown? {
  top = try seen.greatest(point => point.is_in(zone))
  if top.growth >= doubtful_growth { top } else { none }
}

// Whether this sets one of her files beside the healthy one, scaled to its speed.
spec fn is_comparison_of(it: Comparison, files: Exports, role: Role, on: Measurement) -> Bool {
  (some(chart), some(healthy), some(to), some(from)) =
    (files.get(role), files.healthy, role.speed(on), on.healthy_speed) else return false
  identical(it.points, chart.points)
    and it.resolution == on.resolution.units
    and it.healthy.size == healthy.points.size
    and every n, base in it.healthy {
      base.frequency == healthy.points[n].frequency * to.units / from.units
        and identical(base.height, healthy.points[n].height)
    }
}

fn compare(files: Exports, role: Role, on: Measurement) -> Comparison? {
  claim if result is some(it) { is_comparison_of(it, files, role, on) }

  chart = try files.get(role)
  Comparison(chart.points, try files.healthy_at(role, on), on.resolution.units)
}

fn read_peak(
  peak: Band,
  first: Comparison,
  second: Comparison?,
  teeth: [Band],
  on: Measurement,
) -> Finding? {
  resolution = on.resolution.units
  zone = peak.zone(resolution)
  top = first.top(zone) else {
    // Part of a zone is too little to answer from, but any growth there is put to her.
    return Finding { peak, top: try grown_top(zone, first), answer: none }
  }

  answer: Answer? = if top.growth < doubtful_growth {
    // The healthy height there could be the tooth line's, which would hide a small peak's growth.
    is_masked = teeth.any(line => not peak.holds(line) and peak.gap_to(line) <= 2 * resolution)
    if is_masked { none } else { :absent }
  } else if top.growth < raised_growth {
    none
  } else if not on.can_follow(peak) {
    :unchecked
  } else if second is some(it) {
    follow(peak, top.point, it, on)
  } else {
    none
  }

  Finding { peak, top, answer }
}

// Whether a raised peak moves or stays put, if the second chart makes that plain.
fn follow(peak: Band, top: Point, second: Comparison, on: Measurement) -> Answer? {
  resolution = on.resolution.units
  here = top.surroundings(resolution / 2)
  if not covers(second.points, here) { return none }
  there = try second.top((try on.moved(peak)).zone(resolution))
  if has_half_of(top, second.points, here) {
    return if there.growth < doubtful_growth { :stays } else { none }
  }

  // A hum can fade or drift, and another of its multiples can be in the moved zone.
  near = top.surroundings(max(top.frequency * drift_percent / 100, resolution))
  if has_half_of(top, second.points, near) or grown_top(near, second) is not none { return none }
  shift = there.point.frequency - top.frequency
  is_with_speed = if (try on.second_speed) > on.speed { shift > 0 } else { shift < 0 }
  if there.growth >= raised_growth and is_with_speed { :moves } else { none }
}

// Whether any of these points is in a zone, and at least half as tall as the top.
fn has_half_of(top: Point, points: [Point], zone: Band) -> Bool {
  proved require points.is_sorted_by(point => point.frequency)
  claim result == any point in points { point.is_in(zone) and 2.0 * point.height >= top.height }

  // This may be asked of every point of a chart, so it only looks in the zone.
  from = points.partition_point(point => point.frequency < zone.low)
  to = points.partition_point(point => point.frequency <= zone.high)
  points[from..to].any(point => 2.0 * point.height >= top.height)
}
