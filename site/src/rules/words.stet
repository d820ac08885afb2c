// How frequencies, lines and answers are put into words.
import ./bands { Band, Microhertz }
import ./chart { Flaw, Refusal }
import ./evidence { Answer, Evidence }
import ./exports { Obstacle }
import ./gearbox { Gearbox, Gears }
import ./growth { Grown }
import ./measurement { Measurement, Millionths, Resolution, Rpm }
import ./origins { Origin }
import ./parts { Part }
import ./suspects { Shape, Suspect }

// It has enough decimals that two peaks which the instrument resolves never read the same.
pub fn number(frequency: Microhertz, on: Measurement) -> Text {
  places = if on.resolution >= 0.05 { 2 } else if on.resolution >= 0.005 { 3 } else { 4 }
  bands.in_hertz(frequency).to_fixed(places)
}

pub fn hertz(band: Band, on: Measurement) -> Text {
  if is_one_line(band) { return "{number(band.low, on)} Hz" }
  "{number(band.low, on)} to {number(band.high, on)} Hz"
}

// As in "a peak at 660.00 Hz".
pub fn place(band: Band, on: Measurement) -> Text {
  if is_one_line(band) { return "at {number(band.low, on)} Hz" }
  "between {number(band.low, on)} and {number(band.high, on)} Hz"
}

// An exact frequency lies between two neighboring microhertz.
fn is_one_line(band: Band) -> Bool { band.high - band.low <= 1 }

pub fn rpm(speed: Rpm) -> Text {
  written = "{speed}".with_commas()
  "{written.strip_suffix(".0") else written} rpm"
}

pub fn resolution(gap: Resolution) -> Text { "{bands.in_hertz(gap.units)} Hz".replace(".0 ", " ") }

pub fn charts(measurement: Measurement) -> Text {
  second = measurement.second_speed.map(speed => " and {rpm(speed)}") else ""
  "{rpm(measurement.speed)}{second}, resolving {resolution(measurement.resolution)}"
}

pub fn tooth_counts(gears: Gears) -> Text {
  match gears {
    :planetary(set) => "sun {set.sun} · planet {set.planet} · ring {set.ring}"
    :parallel(pair) => "wheel {pair.wheel} · pinion {pair.pinion}"
  }
}

pub fn titles(suspects: [Suspect], layout: Gearbox, between: Str = " or ") -> Text {
  suspects.map(suspect => suspect.part.title(layout)).join(between)
}

pub fn each_once(texts: [Text]) -> List<Text> {
  var found = List<Text>()
  for text in Set.of(texts) { found.push(text) }
  found
}

pub table finding(answer: Answer) -> Str {
  :moves     => "Raised, and moves"
  :unchecked => "Raised, speed not checked"
  :absent    => "No peak"
  :stays     => "Raised, but stays put"
  :unsure    => "Couldn't tell"
}

// It's rounded down, so that a growth which falls short of a threshold never reads as reaching it.
pub fn times(growth: F64) -> Text {
  if growth >= 1e6 { return "over a million times" }
  hundredths = chart.tidied(growth * 100.0).floor()
  "{"{hundredths / 100.0}".with_commas()} times"
}

pub fn growth_at(top: Grown, on: Measurement) -> Text {
  "Your first chart grew {times(top.growth)} at {number(top.point.frequency, on)} Hz"
}

// What follows an answer of the page's, in both the list and the report. A raised peak has a top.
pub fn page_mark(evidence: Evidence, peak: Band, top: Grown?, layout: Gearbox) -> Text {
  Grown { point, growth } = top else return " (read by the page)"
  at = number(point.frequency, evidence.measurement)
  lines = sources(origins.nearest(evidence, peak, point.frequency), layout)
    .map(source => "{source.who}: {source.what}")
  from = if lines.is_empty() { "" } else { ", from {lines.join(" or ")}" }
  " (read by the page: top at {at} Hz, grew {times(growth)}{from})"
}

pub fn refusal(file: Str, why: Refusal) -> Text {
  reason = match why {
    :bad_line(line, flaw) => "line {line} {trouble(flaw)}"
    :too_few(points) =>
      "it has {points.with_noun("point", "points")}, and needs at least {chart.fewest_points}"
    :too_many => "it has over {chart.most_points.with_commas()} points"
  }

  "{file} wasn't loaded: {reason}."
}

table trouble(flaw: Flaw) -> Str {
  :not_two_numbers => "isn't a frequency and a height"
  :negative        => "has a negative number"
  :too_high        => "has a frequency that's too high to be one"
  :not_rising      => "has a frequency that doesn't rise"
}

pub fn obstacle(what: Obstacle) -> Text {
  match what {
    :missing(role) => "There's no file for the {role.title.lower_ascii()}."
    :no_speed(file) => "No speed is given for {file}."
    :misfit(file, typed) =>
      "{file} doesn't fit this gearbox near {rpm(typed)}: fewer than three tooth lines show."
    :wrong_speed(file, typed, true_speed) =>
      "The tooth lines of {file} put it at {rpm(true_speed)}, not {rpm(typed)}."
    :unlike_medians =>
      "The files' median heights differ by more than a factor of two, so they weren't taken alike."
    :too_coarse(file, finest) => match Resolution.of(Millionths.units(finest)) {
      some(enough) =>
        "The points of {file} are too far apart for this resolution. {resolution(enough)} would do."
      none => "The points of {file} are too far apart for any resolution up to 50 Hz, so replace or remove it."
    }
  }
}

pub fn shape(part: Part, line: Shape) -> Text {
  base = if part is :bearing(_, _) { "the knock rate" } else { "the tooth rate" }
  match line {
    :multiple(1) => base
    :multiple(times) => "{times} × {base}"
    :neighbor(steps) => {
      ordinal = if steps.abs() == 1 { "first" } else { "second" }
      "the {ordinal} neighbor {if steps > 0 { "above" } else { "below" }} {base}"
    }
  }
}

// Who could make a line, and which of its lines it would be.
pub data Source { who: Text, what: Text }

// The gears of a stage share their mesh's lines, so those come once.
pub fn sources(lines: [Origin], layout: Gearbox) -> List<Source> {
  var found = List<Source>()
  for origin in lines {
    source = Source {
      who: maker(origin.part, origin.line.shape, layout),
      what: shape(origin.part, origin.line.shape),
    }

    if not found.has(source) { found.push(source) }
  }

  found
}

fn maker(part: Part, line: Shape, layout: Gearbox) -> Text {
  match (part, line) {
    (:mesh(stage) | :gear(stage, _), :multiple(_)) => "Any gear of stage {stage + 1}"
    else => part.title(layout)
  }
}

expect rpm(1800.0) == "1,800 rpm" and rpm(1165.9) == "1,165.9 rpm"
expect resolution(2.0) == "2 Hz" and resolution(0.15625) == "0.15625 Hz"
expect times(1.999) == "1.99 times" and times(2.3) == "2.3 times" and times(1200.0) == "1,200 times"
expect times(F64.infinity()) == "over a million times"
expect resolution(0.001) == "0.001 Hz"

test "two peaks that are one resolution apart never read the same" (low: u32, on: Measurement) {
  expect number(Int(low), on) != number(Int(low) + on.resolution.units, on)
}
