import ./examples { three_stage }
import ./helpers { after, coarse, fine, peak_near }

fn begun(measurement: Measurement, answers: [(F64, Answer)]) -> Interview {
  var interview = Interview { measurement }
  blank = after(measurement, [])
  for (hertz, answer) in answers { interview.record(peak_near(blank, hertz), answer) }
  interview
}

fn hertz(peak: Band) -> Text { bands.in_hertz(peak.middle()).to_fixed(2) }

fn Interview.asking(self) -> Text? { @question(@evidence(three_stage)).map(hertz) }

fn Interview.said(self) -> List<Text> {
  @readings.map(reading => "{hertz(reading.peak)} {reading.answer.name}")
}

test "a new answer for a peak replaces the old one" {
  interview = begun(coarse, [(660.0, :moves), (172.5, :absent), (660.0, :stays)])
  expect interview.said() == ["172.50 absent", "660.00 stays"]
}

test "going back asks the last question again, even one that was asked out of turn" {
  var interview = begun(coarse, [(660.0, :absent), (307.0, :moves)])
  interview.go_back()
  expect interview.asking() == "307.02" and interview.said() == ["660.00 absent"]
  interview.go_back()
  interview.go_back()
  expect interview.asking() == "660.00" and interview.said().is_empty()
}

test "a finer chart keeps what's still true, and asks about the pieces of a raised peak" {
  var interview =
    begun(coarse, [(36.45, :moves), (37.4, :moves), (38.4, :absent), (660.0, :unsure)])
  interview.remeasure(three_stage, fine)
  expect interview.said() == ["36.45 moves", "38.31 absent", "38.65 absent"]
  expect interview.asking() == "72.89"
}

test "a second speed brings back the unchecked peaks" {
  alone = Measurement { ..coarse, second_speed: none }
  var interview = begun(alone, [(660.0, :absent), (307.0, :unchecked)])
  interview.remeasure(three_stage, Measurement { ..alone, resolution: 0.4 })
  expect interview.said() == ["660.00 absent", "307.02 unchecked"]
  interview.remeasure(three_stage, coarse)
  expect interview.said() == ["660.00 absent"] and interview.asking() == "307.02"
}

test "a new speed starts afresh, from the leading suspect" {
  var interview = begun(coarse, [(660.0, :absent), (307.0, :moves)])
  interview.remeasure(three_stage, Measurement { ..coarse, speed: 900.0 })
  expect interview.said().is_empty() and interview.asking() == "153.51"
}

test "a frequency belongs to a peak only if it's within the resolution" {
  evidence = after(coarse, [])
  expect peak_at(evidence, 660_499_999).map(hertz) == "660.00"
  expect peak_at(evidence, 660_500_000) is none
}
