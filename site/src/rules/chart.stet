// One chart as her analyzer exported it, and how that file is read.
import json { Json }
import ./bands { Band, Microhertz, microhertz_per_hertz }
import ./measurement { Rpm }

pub const fewest_points = 16
pub const most_points = 26_000

// This is far beyond any analyzer, and leaves a frequency room to be scaled for any speed.
const highest_frequency = 1_000_000_000 * microhertz_per_hertz

pub type Height = F64 where 0.0 <= it <= F64.max_value()

// The names are short so that three full charts fit in the browser's storage.
pub data Point { frequency: Microhertz, height: Height }

pub Point is Json {
  frequency as "f"
  height as "h"
}

pub data Chart is Json {
  name: Text,
  points: List<Point>,
  // The finest resolution that it has, which is twice its widest step.
  finest: Microhertz,
}
  where fewest_points <= points.size <= most_points,
    points.is_sorted_by(point => point.frequency),
    points[points.size - 1].frequency <= highest_frequency

pub type Flaw = not_two_numbers | negative | too_high | not_rising
pub type Refusal = bad_line(number: Int, Flaw) | too_few(points: Int) | too_many

pub fn parse(name: Str, text: Str) -> Chart {
  var points = List<Point>(), previous: F64? = none, widest_step = 0.0
  for index, line in text.lines() {
    if line.is_blank() or (points.is_empty() and is_heading(line)) { continue }
    (hertz, height) = two_numbers(line) else fail Refusal.bad_line(index + 1, :not_two_numbers)
    if hertz < 0.0 or height < 0.0 { fail Refusal.bad_line(index + 1, :negative) }
    frequency = (hertz * F64(microhertz_per_hertz)).round().to_int(low: 0, high: highest_frequency)
      else fail Refusal.bad_line(index + 1, :too_high)
    if previous is some(last) {
      if hertz <= last { fail Refusal.bad_line(index + 1, :not_rising) }
      widest_step = max(widest_step, hertz - last)
    }

    if points.size == most_points { fail Refusal.too_many }
    points.push(Point { frequency, height })
    previous = hertz
  }

  if points.size < fewest_points { fail Refusal.too_few(points.size) }
  Chart { name, points, finest: twice(widest_step) }
}

// A step such as 0.0390625 Hz is no whole number of microhertz, so it's doubled before it's rounded
// up. The first rounding only takes off the noise of subtracting two floats.
fn twice(step: F64) -> Microhertz {
  (2.0 * step * F64(microhertz_per_hertz)).round_to(3).ceil().to_int(low: 0)
    else panic("no step is wider than the highest frequency")
}

fn two_numbers(line: Str) -> (F64, F64)? {
  separated = line.replace(";", ",")
  fields = if separated.has(',') { separated.split(',').list() } else { separated.words().list() }
  [frequency, height] = fields else return none
  (try frequency.trim().to_float(), try height.trim().to_float())
}

// "1,800 rpm" is a heading, but "0;abc" and "0,25;1" are spoiled points.
fn is_heading(line: Str) -> Bool {
  spaced = line.replace(";", " ").replace(",", " ")
  are_numbers = spaced.words().list().map(word => word.to_float() is not none)
  if are_numbers == [true, false] { return spaced == line }
  are_numbers.size < 2 or are_numbers.has(false)
}

// Where its points would be at another speed.
pub fn Chart.scaled(self, from: Rpm, to: Rpm) -> List<Point> {
  @points.map(point => Point {
    ..point,
    frequency: Int(i128(point.frequency) * i128(to.units) / i128(from.units)),
  })
}

pub fn Point.is_in(self, zone: Band) -> Bool { zone.low <= @frequency <= zone.high }

// The band that reaches this far to each side of it.
pub fn Point.surroundings(self, reach: Microhertz) -> Band {
  Band { low: max(0, @frequency - reach), high: @frequency + reach }
}

pub fn covers(points: [Point], zone: Band) -> Bool {
  not points.is_empty()
    and points[0].frequency <= zone.low
    and zone.high <= points[points.size - 1].frequency
}

// Whether any of these points is in a zone, and at least half as tall as the top.
pub fn has_half_of(top: Point, points: [Point], zone: Band) -> Bool {
  proved require points.is_sorted_by(point => point.frequency)
  claim result == any point in points { point.is_in(zone) and 2.0 * point.height >= top.height }

  // This may be asked of every point of a chart, so it only looks in the zone.
  from = points.partition_point(point => point.frequency < zone.low)
  to = points.partition_point(point => point.frequency <= zone.high)
  points[from..to].any(point => 2.0 * point.height >= top.height)
}

pub fn Chart.median(self) -> F64 {
  heights = @points.map(point => point.height).sorted()
  heights[(heights.size - 1) / 2] / 2.0 + heights[heights.size / 2] / 2.0
}

// The taller of two that are equally near. It's none if the frequency is over a step off the
// chart's end, or one tall point there would stand for everything beyond it.
pub fn Chart.nearest(self, frequency: Microhertz) -> Point? {
  above = @points.partition_point(point => point.frequency < frequency)
  neighbors = @points[max(0, above - 1)..min(@points.size, above + 1)]
  point = try neighbors.min_by(point => ((point.frequency - frequency).abs(), -point.height))
  if 2 * (point.frequency - frequency).abs() <= @finest { point } else { none }
}

// Heights are written as decimals, which floats only come near, so that 0.3 / 0.2 is a hair under
// 1.5. This keeps 12 digits of what was worked out from them, which puts it back where it should
// be.
pub fn tidied(value: F64) -> F64 {
  (digits, exponent) = value.decimal_digits() else return value
  spare = max(0, "{digits}".size - 12)
  unit = 10.pow(spare)
  F64.from_decimal((digits + unit / 2) / unit, exponent + spare)
}
