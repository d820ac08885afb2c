// The reader against a plain model of README.md's rules for reading files, and against the harms
// that it must not do.
import ./bands { Band }
import ./chart { Chart, Point }
import ./evidence { Answer }
import ./examples { three_stage }
import ./exports { Exports, Role }
import ./helpers { after }
import ./interview { Interview }
import ./measurement { Measurement, Rpm }
import ./reader
import ./report
import ./samples { sampled, sound }
import ./survey { Survey }
import ./suspects { Suspect }
import ./verdict

const step = 250_000
const resolution = 500_000

table Speed | rpm: Rpm {
  slow      | 1440.0
  near      | 1785.0
  fast      | 2000.0
}

// Every height is a whole number, so that the model's comparisons are exact.
data Plain { tenths: Int, heights: List<Int> }

fn plain(rpm: Rpm) -> Plain {
  heights = sound(F64(rpm.units) / 10.0).heights.map(height => if height > 1.0 { 80 } else { 4 })
  Plain { tenths: rpm.units, heights }
}

fn Plain.chart(self) -> Frozen<Chart> {
  points = List.filled_by(@heights.size, n => Point {
    frequency: n * step,
    height: F64(@heights[n]) / 10.0,
  })

  Frozen.of(Chart { name: "plain.csv", points, finest: 2 * step })
}

fn Plain.set(edit self, place: Int, height: Int) {
  if 0 <= place < @heights.size { @heights[place] = height }
}

// The places of the points within half a resolution of a band, or none if the chart ends too soon.
fn Plain.zone(self, band: Band) -> List<Int>? {
  (low, high) = (band.low - resolution / 2, band.high + resolution / 2)
  if high > (@heights.size - 1) * step { return none }
  List.filled_by(high / step - low.ceil_div(step) + 1, n => low.ceil_div(step) + n)
}

data Top { place: Int, height: Int, healthy: Int }

fn Top.reaches(self, tenths: Int) -> Bool { 10 * @height >= tenths * @healthy }

// The healthy chart's tallest within one resolution of a point of another, or 0 if it has none.
fn healthy_height(chart: Plain, healthy: Plain, place: Int) -> Int {
  var tallest = 0
  middle = place * healthy.tenths / chart.tenths
  for n in max(0, middle - 9)..min(healthy.heights.size, middle + 9) {
    if (n * chart.tenths - place * healthy.tenths).abs() * step <= resolution * healthy.tenths {
      tallest = max(tallest, healthy.heights[n])
    }
  }

  tallest
}

fn top_of(chart: Plain, healthy: Plain, band: Band) -> Top? {
  if (band.high + resolution / 2) * healthy.tenths
      > (healthy.heights.size - 1) * step * chart.tenths {
    return none
  }

  var best: Top? = none
  for place in try chart.zone(band) {
    tallest = healthy_height(chart, healthy, place)
    if tallest == 0 { return none }
    if best is some(it) and it.height * tallest >= chart.heights[place] * it.healthy { continue }
    best = Top { place, height: chart.heights[place], healthy: tallest }
  }

  best
}

data Visit { first: Plain, second: Plain, healthy: Plain, on: Measurement }

fn visit(second: Speed, healthy: Speed) -> Visit {
  Visit {
    first: plain(1800.0),
    second: plain(second.rpm),
    healthy: plain(healthy.rpm),
    on: Measurement { ..sampled, second_speed: second.rpm, healthy_speed: healthy.rpm },
  }
}

fn Visit.survey(self, has_second: Bool = true) -> Survey {
  second = if has_second { some(@second.chart()) } else { none }
  files = Exports { first: @first.chart(), second, healthy: @healthy.chart() }
  reader.survey(files, three_stage, @on)
}

fn Visit.answer(self, peak: Band, teeth: [Band]) -> Answer? {
  top = try top_of(@first, @healthy, peak)
  if not top.reaches(15) {
    is_beside_tooth_line = teeth.any(line => 0 < peak.distance_to(line.low) <= 2 * resolution)
    return if is_beside_tooth_line { none } else { :absent }
  }

  if not top.reaches(20) { return none }
  if peak.low * (@second.tenths - 18_000).abs() < resolution * 18_000 { return :unchecked }
  here = try @second.zone(Band { low: top.place * step, high: top.place * step })
  moved = Band {
    low: peak.low * @second.tenths / 18_000,
    high: peak.high * @second.tenths / 18_000,
  }

  there = try top_of(@second, @healthy, moved)
  if here.any(place => 2 * @second.heights[place] >= top.height) {
    return if there.reaches(15) { none } else { :stays }
  }

  is_backward = (there.place - top.place) * (@second.tenths - 18_000) < 0
  if there.reaches(20) and not is_backward and not @lingers(top) { :moves } else { none }
}

// Whether the second chart has a point within 1% of a top, or one resolution, that's half as tall
// or grew 1.5 or more.
fn Visit.lingers(self, top: Top) -> Bool {
  for place, height in @second.heights {
    distance = (place - top.place).abs()
    if 100 * distance > top.place and distance * step > resolution { continue }
    healthy = healthy_height(@second, @healthy, place)
    if 2 * height >= top.height or (healthy > 0 and 10 * height >= 15 * healthy) { return true }
  }

  false
}

// Whether any point of a peak's zone grew 1.5 or more, however little of that zone is seen.
fn Visit.has_grown(self, peak: Band) -> Bool {
  low = (peak.low - resolution / 2).ceil_div(step)
  for place in low..min(@first.heights.size, (peak.high + resolution / 2) / step + 1) {
    healthy = healthy_height(@first, @healthy, place)
    if healthy > 0 and 10 * @first.heights[place] >= 15 * healthy { return true }
  }

  false
}

// New heights round one edge of a peak: on the first chart, at both places on the second, and on
// the healthy one. The second may get one more, up to 2% to either side.
data Bump {
  peak: u8,
  is_upper: Bool,
  offset: u8,
  first: u8,
  here: u8,
  there: u8,
  healthy: u8?,
  drifted: (u8, u8)?,
}

type Bumps = List<Bump> where it.size <= 30

test "the page's answers are the plain model's" (
  second: Speed,
  healthy: Speed,
  bumps: Bumps,
  ends: (u8, u8, u8),
) {
  set_time_limit(120s)
  var now = visit(second, healthy)
  blank = after(now.on, [])
  for bump in bumps {
    peak = blank.peaks[Int(bump.peak) % blank.peaks.size]
    place = (if bump.is_upper { peak.high } else { peak.low }) / step + Int(bump.offset) % 5 - 2
    now.first.set(place, 4 + Int(bump.first) % 12)
    now.second.set(place + Int(bump.here) / 8 % 3, Int(bump.here) % 8)
    now.second.set(place * now.second.tenths / 18_000, 4 + Int(bump.there) % 6)
    if bump.drifted is some((drift, height)) {
      now.second.set(place + place * (Int(drift) - 128) / 6400, 4 + Int(height) % 8)
    }

    if bump.healthy is some(height) {
      for n in -2..=2 {
        now.healthy.set(place * now.healthy.tenths / 18_000 + n, Int(height) % 6)
      }
    }
  }

  now.first.heights.truncate(8001 - 28 * Int(ends.0))
  now.second.heights.truncate(8001 - 28 * Int(ends.1))
  now.healthy.heights.truncate(8001 - 28 * Int(ends.2))
  survey = now.survey()
  teeth =
    blank.suspects.filter(it => it.part is :mesh(_)).flat_map(it => it.lines.map(line => line.band))
  for peak in blank.peaks {
    expect survey.answer_at(peak)
      == if survey.obstacles.is_empty() { now.answer(peak, teeth) } else { none }
  }

  expect survey.grown_peaks()
    == blank.peaks.filter(peak => survey.obstacles.is_empty() and now.has_grown(peak))
}

// Of the points outside every zone that grew 3 or more and aren't hums, the one that grew most.
fn Visit.blocking_growth(self, peaks: [Band], has_second: Bool) -> Top? {
  var best: Top? = none
  for place, height in @first.heights {
    top = Top { place, height, healthy: healthy_height(@first, @healthy, place) }
    if top.healthy == 0 or not top.reaches(30) { continue }
    if peaks.any(peak => 2 * peak.distance_to(place * step) <= resolution) { continue }
    would_move = place * step * (@second.tenths - 18_000).abs() >= resolution * 18_000
    is_there = @second.heights[max(0, place - 1)..place + 2].any(other => 2 * other >= height)
    if has_second and would_move and is_there { continue }
    if best is some(it) and it.height * top.healthy >= height * it.healthy { continue }
    best = top
  }

  best
}

// A taller point near one edge of a peak, and a new height near the same place on the second chart.
data Spike { peak: u8, is_upper: Bool, offset: u8, first: u8, shift: u8, second: u8 }
type Spikes = List<Spike> where it.size <= 6

test "the all-clear is held back just by growth that's outside every zone and is no hum" (
  second: Speed,
  healthy: Speed,
  has_second: Bool,
  spikes: Spikes,
) {
  set_time_limit(120s)
  var now = visit(second, healthy)
  peaks = after(now.on, []).peaks
  for spike in spikes {
    peak = peaks[Int(spike.peak) % peaks.size]
    place = (if spike.is_upper { peak.high } else { peak.low }) / step + Int(spike.offset) % 9 - 4
    now.first.set(place, 10 + Int(spike.first) % 6)
    now.second.set(place + Int(spike.shift) % 5 - 2, 5 + Int(spike.second) % 4)
  }

  // She sees nothing in any zone, whatever she's told.
  survey = now.survey(has_second: has_second)
  var interview = Interview { measurement: now.on }
  for peak in peaks { interview.record(peak, :absent, survey) }
  written = report.write(interview.evidence(three_stage, survey), three_stage, false)
  if survey.obstacles.is_empty() and now.blocking_growth(peaks, has_second) is some(top) {
    expect written.starts_with("Not all checked: Damage can't be ruled out\n")
    expect written.lines()[1].contains(" at {(F64(top.place) / 4.0).to_fixed(2)} Hz, ")
    expect written.contains("Take a second chart") == not has_second
  } else {
    expect written.starts_with("Nothing found: ")
  }
}

// Makes each of a part's lines taller on a chart, where they'd be at a speed in tenths of an rpm.
fn Plain.raise(edit self, part: Suspect, tenths: Int, times: Int) {
  before = copy @heights
  for line in part.lines {
    place = (line.band.middle() * tenths / 18_000 + step / 2) / step
    if place < before.size { @heights[place] = before[place] * times }
  }
}

test "hums that mimic a part get nothing blamed, however they fade" {
  set_time_limit(120s)
  var now = visit(each(Speed.all), :near)
  part = after(now.on, []).suspects[each(0..25)]
  now.first.raise(part, 18_000, 10)
  now.second.raise(part, 18_000, each(1, 4, 10))
  evidence = Interview { measurement: now.on }.evidence(three_stage, now.survey())
  expect verdict.judge(evidence) is not :named(_) | :overlap(_, _) | :tied(_)
}

test "a part whose lines have tripled isn't passed over" {
  set_time_limit(120s)
  var now = visit(each(Speed.all), each(Speed.all))
  part = after(now.on, []).suspects[each(0..25)]
  now.first.raise(part, 18_000, 3)
  now.second.raise(part, now.second.tenths, 3)
  survey = now.survey()
  expect survey.obstacles.is_empty()

  // She says "Yes" only where the page has told her of growth, and "No peak" otherwise.
  var interview = Interview { measurement: now.on }
  while interview.question(interview.evidence(three_stage, survey)) is some(peak) {
    interview.record(peak, if survey.grown_peaks().has(peak) { :moves } else { :absent }, survey)
  }

  expect interview.evidence(three_stage, survey).raised_count(part) > 0
}
