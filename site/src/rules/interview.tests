import ./examples { three_stage }
import ./helpers { Charts, after, fine, no_files, peak_near, usual }
import ./measurement { Rpm }
import ./reader
import ./report
import ./samples { loaded, moved_race, sampled, worn_race }
import ./standings

fn begun(
  measurement: Measurement,
  answers: [(F64, Answer)],
  survey: Survey = no_files,
) -> Interview {
  var interview = Interview { measurement }
  blank = after(measurement, [])
  for (hertz, answer) in answers { interview.record(peak_near(blank, hertz), answer, survey) }

  interview
}

fn hertz(peak: Band) -> Text { bands.in_hertz(peak.middle()).to_fixed(2) }

fn Interview.asking(self) -> Text? { @question(@evidence(three_stage, no_files)).map(hertz) }

fn Interview.said(self) -> List<Text> {
  @readings.map(reading => "{hertz(reading.peak)} {reading.answer.name}")
}

test "a new answer for a peak replaces the old one" {
  interview = begun(usual, [(660.0, :moves), (172.5, :absent), (660.0, :stays)])
  expect interview.said() == ["172.50 absent", "660.00 stays"]
}

test "going back asks the last question again, even one that was asked out of turn" {
  var interview = begun(usual, [(660.0, :absent), (307.0, :moves)])
  interview.go_back(no_files)
  expect interview.asking() == "307.02" and interview.said() == ["660.00 absent"]
  interview.go_back(no_files)
  interview.go_back(no_files)
  expect interview.asking() == "660.00" and interview.said().is_empty()
}

test "a finer chart keeps what's still true, and asks about the pieces of a raised peak" {
  var interview = begun(usual, [
    (36.45, :moves), (37.4, :moves), (38.4, :absent), (172.5, :absent), (660.0, :unsure),
  ])
  interview.remeasure(three_stage, fine, no_files, [])
  expect interview.said() == ["36.45 moves", "172.50 absent"]
  expect interview.asking() == "37.38"
}

test "a peak that stays put still does on new charts, unless they split it" {
  measurement = each(fine, Measurement { ..fine, second_speed: none })
  var interview = begun(usual, [(660.0, :stays), (37.4, :stays), (1320.0, :stays)])
  interview.remeasure(three_stage, measurement, no_files, [])
  expect interview.said() == ["660.00 stays", "1320.00 stays"]
}

test "a second speed brings back the unchecked peaks" {
  alone = Measurement { ..usual, second_speed: none }
  var interview = begun(alone, [(660.0, :absent), (307.0, :unchecked)])
  interview.remeasure(three_stage, Measurement { ..alone, resolution: 0.4 }, no_files, [])
  expect interview.said() == ["660.00 absent", "307.02 unchecked"]
  interview.remeasure(three_stage, usual, no_files, [])
  expect interview.said() == ["660.00 absent"] and interview.asking() == "307.02"
}

test "a new speed starts afresh, from the peak that was raised" {
  var interview = begun(usual, [(660.0, :absent), (307.0, :moves)])
  interview.remeasure(three_stage, Measurement { ..usual, speed: 900.0 }, no_files, [])
  expect interview.said().is_empty() and interview.asking() == "153.51"
}

test "a frequency belongs to a peak only if it's within the resolution" {
  evidence = after(usual, [])
  expect peak_at(evidence, 660_499_999).map(hertz) == "660.00"
  expect peak_at(evidence, 660_500_000) is none
}

type Step = answer_all | answer_one | go_back | new_charts(Charts)
type Steps = List<Step> where it.size <= 8

test "hums that mimic a whole signature are never blamed, whatever charts she goes through" (
  first: Charts,
  mimicked: u8,
  steps: Steps,
) {
  set_time_limit(120s)
  var interview = Interview { measurement: first.measurement() }
  line_up = interview.evidence(three_stage, no_files).suspects
  hums = line_up[Int(mimicked) % line_up.size].lines.map(line => line.band)
  for step in [Step.answer_all] + steps {
    match step {
      :answer_all => while interview.report_on(hums) {}
      :answer_one => _ = interview.report_on(hums)
      :go_back => interview.go_back(no_files)
      :new_charts(charts) => interview.remeasure(three_stage, charts.measurement(), no_files, [])
    }

    now = interview.evidence(three_stage, no_files)
    expect verdict.judge(now) is not :named(_) | :overlap(_, _) | :tied(_)
    expect verdict.second_faults(now).is_empty()

    // Every answer that's kept is true of the charts that she has now.
    for reading in interview.readings {
      expect now.peaks.has(reading.peak)
      expect (reading.answer != :absent) == hums.any(hum => reading.peak.holds(hum))
    }
  }
}

// Answers the question truthfully, on a sound gearbox with these hums. It's false if there's none.
fn Interview.report_on(edit self, hums: [Band]) -> Bool {
  peak = @question(@evidence(three_stage, no_files)) else return false
  seen: Answer = if @measurement.can_follow(peak) { :stays } else { :unchecked }
  @record(peak, if hums.any(hum => peak.holds(hum)) { seen } else { :absent }, no_files)
  true
}

// Where the chart has one of the gearbox's lines, which are in the same order at any speed.
fn Interview.line_at(self, place: u8) -> Band {
  lines = @evidence(three_stage, no_files).suspects.flat_map(suspect => suspect.lines)
  lines[Int(place) % lines.size].band
}

// What she says of a peak, if just this line is raised and it follows the shaft.
fn Interview.read(edit self, peak: Band, raised: Band) {
  seen: Answer = if @measurement.can_follow(peak) { :moves } else { :unchecked }
  @record(peak, if peak.holds(raised) { seen } else { :absent }, no_files)
}

type LaterCharts = List<(Charts, Bool)> where 1 <= it.size <= 3

test "something that she saw raised is found again, whatever charts she goes on with" (
  first: Charts,
  place: u8,
  later: LaterCharts,
) {
  set_time_limit(120s)
  var interview = Interview { measurement: first.measurement() }
  interview.read(interview.peak_with(place), interview.line_at(place))

  // She may change the charts several times before she answers anything more.
  for (charts, is_slower) in later {
    speed: Rpm = if is_slower { 1234.5 } else { 1800.0 }
    interview.remeasure(three_stage, Measurement { ..charts.measurement(), speed }, no_files, [])
  }

  raised = interview.line_at(place)
  while interview.question(interview.evidence(three_stage, no_files)) is some(peak) {
    interview.read(peak, raised)
  }

  end = interview.evidence(three_stage, no_files)
  expect end.peaks.any(peak => peak.holds(raised) and end.is_raised(peak))
}

fn Interview.peak_with(self, place: u8) -> Band {
  line = @line_at(place)
  @evidence(three_stage, no_files).peaks.first_where(peak => peak.holds(line))
    else panic("every line is in a peak")
}

fn Interview.clears_any_part_in(self, peak: Band) -> Bool {
  standings.members(@evidence(three_stage, no_files), :clear).any(suspect => suspect.rings_in(peak))
}

test "no part is clear while a line that she saw raised can't be read, on any run of charts" (
  first: Charts,
  place: u8,
  later: LaterCharts,
) {
  set_time_limit(120s)
  var interview = Interview { measurement: first.measurement() }
  interview.read(interview.peak_with(place), interview.line_at(place))
  for n, (charts, is_slower) in later {
    speed: Rpm = if is_slower { 1234.5 } else { 1800.0 }
    interview.remeasure(three_stage, Measurement { ..charts.measurement(), speed }, no_files, [])
    unread = interview.peak_with(place)

    // She answers on the first of these charts, and goes straight on from the others.
    if n == 0 {
      for peak in interview.evidence(three_stage, no_files).peaks {
        interview.record(peak, :absent, no_files)
      }

      interview.record(unread, :unsure, no_files)
    }

    expect not interview.clears_any_part_in(unread)
  }

  // Once she has read it, nothing is left of the doubt.
  for peak in interview.evidence(three_stage, no_files).peaks {
    interview.record(peak, :absent, no_files)
  }

  fresh = Interview { measurement: interview.measurement, readings: interview.readings }
  expect report.write(interview.evidence(three_stage, no_files), three_stage, false)
    == report.write(fresh.evidence(three_stage, no_files), three_stage, false)
}

// The page's reading of charts with a worn outer race, and of a peak at 690 Hz that's left to her.
fn race_survey() -> Survey {
  first = worn_race().spiked([690.0], height: 1.7)
  reader.survey(loaded(first: first, second: moved_race()), three_stage, sampled)
}

fn Interview.asking_with(self, survey: Survey) -> Text? {
  @question(@evidence(three_stage, survey)).map(hertz)
}

test "a peak that grew is put to her before the verdict, even if no verdict needs it" {
  survey = race_survey()
  expect verdict.judge(begun(sampled, []).evidence(three_stage, survey)) is :named(_)
  expect begun(sampled, []).asking_with(survey) == "690.00"
  expect begun(sampled, [(690.0, :absent)]).asking_with(survey) == "690.00"
  expect begun(sampled, [(690.0, :absent)], survey: survey).asking_with(survey) is none
}

test "her answer overrules the page's, which stands again once she takes hers back" {
  (survey, peak) = (race_survey(), peak_near(after(sampled, []), 465.0))
  var interview = begun(sampled, [(690.0, :absent), (465.0, :unsure)], survey: survey)
  expect interview.evidence(three_stage, survey).answer_at(peak) == :unsure
  interview.go_back(survey)
  expect interview.evidence(three_stage, survey).answer_at(peak) == :moves
  expect interview.asking_with(survey) is none
}

test "going back from a change to the page's answer takes back none of hers" {
  survey = race_survey()
  var interview = begun(sampled, each([], [(690.0, Answer.absent)]), survey: survey)
  before = copy interview
  interview.chosen = peak_near(after(sampled, []), 465.0)
  expect interview.can_go_back(survey)
  interview.go_back(survey)
  expect interview == before and interview.can_go_back(survey) == not before.readings.is_empty()
}

test "a peak that the page saw raised is looked for again without the files, unless she overruled it" {
  var interview = begun(sampled, [(232.5, :absent)], survey: race_survey())
  interview.remeasure(three_stage, sampled, race_survey(), [])
  expect interview.sightings.map(hertz) == ["465.97", "698.95"]
  expect interview.said() == ["232.98 absent"] and interview.asking() == "465.97"
}

test "growth in a new file drops her No peak there, and nothing else" {
  var interview = begun(sampled, [(660.0, :absent), (690.0, :absent), (720.0, :stays)])
  blank = after(sampled, [])
  interview.remeasure(three_stage, sampled, no_files, [
    peak_near(blank, 690.0),
    peak_near(blank, 720.0),
  ])
  expect interview.said() == ["660.00 absent", "720.00 stays"]
}

test "Back passes over a No peak that has been dropped" {
  survey = race_survey()
  var interview = begun(sampled, [(660.0, :absent), (720.0, :unsure), (690.0, :absent)])
  interview.go_back(survey)
  expect interview.said() == ["660.00 absent"]
}

test "a No peak that she gave once told outlasts a spell of going by eye, unless she gives it again" {
  (survey, is_given_again) = (race_survey(), each(false, true))
  var interview = begun(sampled, [(690.0, :absent)], survey: survey)
  interview.remeasure(three_stage, Measurement { ..sampled, second_speed: 1445.0 }, survey, [])
  if is_given_again {
    interview.record(peak_near(after(sampled, []), 690.0), :absent, no_files)
  }

  interview.remeasure(three_stage, sampled, no_files, [])
  expect (interview.asking_with(survey) == "690.00") == is_given_again
}
