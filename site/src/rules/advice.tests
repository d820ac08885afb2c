import ./bands { Band }
import ./evidence { Reading }
import ./examples { three_stage }
import ./helpers { Charts, Hunch, after, after_hunches, by_eye, sends_her_to_inspect, title, usual }
import ./measurement { Rpm, Tenths }
import ./notes

test "speeds that are too alike get the same advice as a missing second chart" {
  alike =
    after(Measurement { ..usual, second_speed: 1799.0 }, [(660.0, :unchecked), (690.0, :unchecked)])
  expect on(verdict.judge(alike), alike, three_stage).steps == [
    "Take a second chart at a speed that's 10% or more away from 1,800 rpm.",
    "Check these peaks on it: 660.00 Hz, 690.00 Hz.",
  ]
}

test "no advice speaks of inspecting, unless each of its parts has two moving peaks" (
  charts: Charts,
  hunches: List<Hunch>,
) {
  evidence = after_hunches(charts, hunches)
  found = verdict.judge(evidence)
  said = on(found, evidence, three_stage)
  if sends_her_to_inspect(said) {
    // The rest of an unconfirmed overlap isn't to be inspected, and is left out of the headline.
    is_partial = found is :unconfirmed_overlap(_, _)
    expect not (is_partial and said.steps.any(step => step.contains("inspect each")))
    meant = found.suspects().filter(it => not is_partial or said.headline.contains(title(it)))
    expect not meant.is_empty() and meant.all(suspect => evidence.count(suspect, :moves) >= 2)
  } else {
    expect found is not :named(_) | :overlap(_, _) | :tied(_)
  }
}

test "the advice and the notes name every part that's given or hidden, and no other" (
  charts: Charts,
  hunches: List<Hunch>,
) {
  evidence = after_hunches(charts, hunches)
  found = verdict.judge(evidence)
  said = on(found, evidence, three_stage)
  (told, noted) = (said.headline + said.reason, notes.on(evidence, three_stage).join(" "))
  second = verdict.second_faults(evidence)
  for suspect in evidence.suspects {
    is_hidden = found is :quiet
      and evidence.lookalikes(suspect).any(it => questions.hidden_telltales(evidence, it).size > 0)
    expect told.contains(title(suspect)) == (found.suspects().has(suspect) or is_hidden)
    expect noted.contains(title(suspect)) == second.has(suspect)
  }
}

fn between(text: Str, before: Str, behind: Str) -> Text? {
  (try text.cut_text(before).1).cut_text(behind).0
}

test "charts taken as the speed check asks can check every peak that it lists" (
  measurement: Measurement,
  choice: u8,
) {
  set_time_limit(120s)
  blank = after(measurement, [])
  raised = blank.peaks_for(blank.suspects[Int(choice) % blank.suspects.size])
  now = by_eye(blank.suspects, measurement, raised.map(peak => Reading {
    peak,
    answer: :unchecked,
  }))

  found = verdict.judge(now)
  if found is :unclear(_) { return }
  said = on(found, now, three_stage)
  steps = said.steps.join(" ")
  percent = between(steps, "a speed that's ", "%")?.to_int() else 0
  expect 10 <= percent <= 30
  expect said.steps.count(step => step.contains("resolves ")) <= 1
  expect raised.all(peak => steps.contains(words.hertz(peak, measurement)))

  // The form starts from the resolution that she was told, and she changes speed no more than
  // asked.
  form = said.offers[0].charts
  told = between(steps, "resolves ", " or better") else words.resolution(measurement.resolution)
  expect words.resolution(form.resolution) == told
  change = Tenths.units((measurement.speed.units * percent).ceil_div(100))
  pieces = after(form, []).peaks.filter(piece => raised.any(peak => peak.holds(piece)))
  for speed in [measurement.speed - change, measurement.speed + change] {
    second_speed = Rpm.of(speed) else continue
    expect pieces.all(piece => Measurement { ..form, second_speed }.can_follow(piece))
  }
}

test "a peak that's too low for any chart to check isn't listed as one to check" {
  peaks = [Band { low: 8000, high: 8000 }, Band { low: 660_000_000, high: 660_000_000 }]
  expect second_chart(usual, speed_check.plan(peaks, 0.5))[1..] == [
    "Check these peaks on it: 660.00 Hz.",
    "These peaks are too low for a speed check, so measure again with the turbine running faster: 0.01 Hz.",
  ]
}
