import ./bands
import ./evidence { Reading }
import ./examples
import ./gearbox { Gearbox }
import ./helpers { after, by_eye, called, fine, title, usual }
import ./measurement { Measurement }

fn next_hertz(answers: [(F64, Answer)], is_thorough: Bool = false) -> Text? {
  next_peak(after(usual, answers), is_thorough)
    .map(peak => bands.in_hertz(peak.middle()).to_fixed(1))
}

// Answers every question as someone would whose chart shows just these parts' peaks.
fn interviewed(blank: Evidence, damaged: [Suspect], is_thorough: Bool = false) -> Evidence {
  answered(blank, damaged.flat_map(suspect => blank.peaks_for(suspect)), is_thorough: is_thorough)
}

fn answered(blank: Evidence, raised: [Band], is_thorough: Bool = false) -> Evidence {
  var readings = List<Reading>(), now = copy blank
  while next_peak(now, is_thorough) is some(peak) {
    readings.push(Reading { peak, answer: if raised.has(peak) { :moves } else { :absent } })
    now = by_eye(blank.suspects, blank.measurement, readings)
  }

  now
}

test "the meshes come first, from the fast end" {
  expect next_hertz([]) == "660.0"
  expect next_hertz([(660.0, :absent)]) == "172.5"
  expect next_hertz([(660.0, :absent), (172.5, :absent)]) == "36.4"
}

test "a raised peak is followed by its multiples and then its neighbors" {
  expect next_hertz([(660.0, :moves)]) == "1320.0"
  expect next_hertz([(660.0, :moves), (1320.0, :moves), (1980.0, :absent)]) == "690.0"
}

test "a quiet mesh doesn't clear its gears" {
  expect next_hertz([(660.0, :absent), (172.5, :absent), (36.4, :absent)]) == "690.0"
}

test "a peak that stays put isn't followed up, but the part gets one more look" {
  expect next_hertz([(660.0, :stays)]) == "1320.0"
  expect next_hertz([(660.0, :stays), (1320.0, :unsure)]) == "172.5"
  evidence = after(usual, [(660.0, :stays), (1320.0, :unsure)])
  expect screening(evidence, called(evidence, "Stage 3 mesh, worn evenly")) == :unreadable
}

test "a healthy gearbox is only called quiet once every part is clear" {
  end = interviewed(after(usual, []), [])
  expect verdict.judge(end) == :quiet
  expect end.suspects.all(suspect => screening(end, suspect) == :clear)
}

test "on a fine chart, every fault of both examples is found and named" {
  set_time_limit(120s)
  layout = each(examples.three_stage, examples.twin_planetary)
  sharp = Measurement { ..fine, resolution: 0.01 }
  blank = by_eye(suspects.line_up(layout, sharp), sharp, [])
  for damaged in blank.suspects {
    expect verdict.judge(interviewed(blank, [damaged])) == :named(damaged)
  }
}

test "on any chart of any gearbox, the damaged part is among those given" (
  layout: Gearbox,
  measurement: Measurement,
  choice: u8,
) {
  set_time_limit(120s)
  blank = by_eye(suspects.line_up(layout, measurement), measurement, [])
  damaged = blank.suspects[Int(choice) % blank.suspects.size]
  expect verdict.judge(interviewed(blank, [damaged])).suspects().has(damaged)
}

test "a thorough interview goes on to find a second fault" {
  blank = after(usual, [])
  damaged = [
    called(blank, "Stage 3 pinion"),
    called(blank, "Intermediate shaft bearing, inner race"),
  ]
  expect verdict.second_faults(interviewed(blank, damaged)).is_empty()

  end = interviewed(blank, damaged, is_thorough: true)
  expect verdict.judge(end) == :named(damaged[0])
  expect verdict.second_faults(end).map(title) == ["Intermediate shaft bearing, inner race"]
}

test "damage that's too small to show beside a tooth rate is never called clear" (
  layout: Gearbox,
  measurement: Measurement,
  choice: u8,
) {
  set_time_limit(120s)
  blank = by_eye(suspects.line_up(layout, measurement), measurement, [])
  parts = blank.suspects.filter(suspect => suspect.part is not :mesh(_))
  damaged = parts[Int(choice) % parts.size]
  tall = parts
    .filter(suspect => suspect.part is :gear(_, _))
    .flat_map(gear => gear.lines.filter(line => line.shape is :multiple(_)))
  showing = blank.peaks_for(damaged).filter(peak => not tall.any(line => peak.holds(line.band)))
  expect screening(answered(blank, showing), damaged) != :clear
}
