import ./evidence { Answer, Reading }
import ./examples { three_stage }
import ./helpers { Charts, after, by_eye, peak_near, suspects_in, usual }
import ./measurement { Measurement }
import ./words

// What's said of the peak nearest to this top, once it has an answer.
fn said(top: F64, answer: Answer = :moves, on: Measurement = usual) -> List<Text> {
  evidence = after(on, [(top, answer)])
  frequency = (top * 1e6).round().to_int(low: 0) else panic("that's no frequency")
  found = nearest(evidence, peak_near(evidence, top), frequency)
  words.sources(found, three_stage).map(source => "{source.who}: {source.what}")
}

test "only a peak that could be a turning part's comes from one" {
  answer = each(Answer.all)
  expect said(232.5, answer: answer).join("") == match answer {
    :moves | :unchecked => "High-speed shaft bearing, outer race: the knock rate"
    :stays | :absent | :unsure => ""
  }
}

test "the top chooses among one part's lines" {
  (top, line) = each(
    (3.0, "the first neighbor below the knock rate"),
    (3.4, "the knock rate"),
    (3.75, "the first neighbor above the knock rate"),
  )

  expect said(top) == ["Main shaft bearing, rollers: {line}"]
}

test "a top that's inside two of a part's bands is as near to both" {
  wide = suspects.Suspect {
    part: :bearing(parts.Mount { seat: :shaft(0), index: 0 }, :rollers),
    lines: [
      Line { shape: :multiple(1), band: Band { low: 100, high: 200 } },
      Line { shape: :neighbor(1), band: Band { low: 190, high: 290 } },
    ],
  }

  peak = Band { low: 100, high: 290 }
  alone = by_eye([wide], usual, [Reading { peak, answer: :unchecked }])
  expect nearest(alone, peak, 190).map(it => it.line) == wide.lines
  expect nearest(alone, peak, 189).map(it => it.line) == [wide.lines[0]]
  expect nearest(alone, peak, 201).map(it => it.line) == [wide.lines[1]]
}

test "two gears that are closer than the resolution are both given, wherever the top is" {
  expect said(each(37.25, 37.5, 37.75)) == [
    "Stage 1 planet gear: the first neighbor above the tooth rate",
    "Stage 1 ring gear: the first neighbor above the tooth rate",
  ]
}

test "so are two bearings' bands that overlap, though the top is far inside just one" {
  expect said(each(608.0, 618.0, 628.0)) == [
    "High-speed shaft bearing, inner race: 2 × the knock rate",
    "High-speed shaft bearing, rollers: 3 × the knock rate",
  ]
}

test "each part that shares a peak is given by its own nearest line" {
  expect said(27.5) == [
    "Low-speed shaft bearing, rollers: the first neighbor below the knock rate",
    "Stage 1 planet bearing, inner race: 3 × the knock rate",
  ]
}

test "a tooth rate stands for all of its stage's gears, and a tie gives both lines" {
  // One peak has stage 2's tooth rate, 172.5 Hz, and its wheel's neighbors, 2.1 Hz apart.
  blurred = Measurement { ..usual, resolution: 2.5 }
  expect said(172.5, on: blurred) == ["Any gear of stage 2: the tooth rate"]
  expect said(174.5, on: blurred) == [
    "Any gear of stage 2: the tooth rate",
    "Stage 2 wheel: the first neighbor above the tooth rate",
  ]

  // Stage 3's is at 660 Hz, and its wheel's neighbors are 7.5 Hz apart.
  smeared = Measurement { ..usual, resolution: 8.0 }
  expect said(671.25, on: smeared) == [
    "Any gear of stage 3: the tooth rate",
    "Stage 3 wheel: the first neighbor above the tooth rate",
    "Stage 3 wheel: the second neighbor above the tooth rate",
  ]
}

test "it's just the nearest lines, in the list's order, unless those would leave a part out" (
  charts: Charts,
  place: u8,
  across: u8,
) {
  blank = after(charts.measurement(), [])
  peak = blank.peaks[Int(place) % blank.peaks.size]
  zone = peak.zone(blank.measurement.resolution.units)
  top = zone.low + (zone.high - zone.low) * Int(across) / 255
  evidence = by_eye(blank.suspects, blank.measurement, [Reading { peak, answer: :unchecked }])
  (given, inside) = (nearest(evidence, peak, top), possible(evidence, peak))
  nearest_of_all = inside.filter(
    it => inside.all(other => it.line.band.distance_to(top) <= other.line.band.distance_to(top))
  )

  sharing = suspects_in(evidence, peak).map(suspect => suspect.part)
  expect nearest_of_all.all(it => given.has(it))
  expect sharing.all(part => given.any(it => it.part == part))
  if sharing.all(part => nearest_of_all.any(it => it.part == part)) {
    expect given == nearest_of_all
  }

  worded = words.sources(given, three_stage)
  expect worded == words.sources(inside, three_stage).filter(source => worded.has(source))
}
