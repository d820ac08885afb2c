import ./bands { Band }
import ./evidence { Answer, Reading }
import ./examples { three_stage }
import ./gearbox { Bearing }
import ./helpers { Charts, Hunch, Sharpness, after, after_hunches, by_eye, title, usual }
import ./measurement { Rpm, Tenths }
import ./notes

test "speeds that are too alike get the same advice as a missing second chart" {
  alike =
    after(Measurement { ..usual, second_speed: 1799.0 }, [(660.0, :unchecked), (690.0, :unchecked)])
  expect on(verdict.judge(alike), alike, three_stage).steps == [
    "Take a second chart at a speed that's 10% or more away from 1,800 rpm.",
    "Check these peaks on it: 660.00 Hz, 690.00 Hz.",
  ]
}

fn sends_her_to_inspect(said: Advice) -> Bool {
  wording = ([said.reason, said.steps_title] + said.steps).join(" ").lower_ascii()
  wording.contains("inspect") or wording.contains("borescope")
}

test "no advice speaks of inspecting, unless each of its parts has two moving peaks" (
  charts: Charts,
  hunches: List<Hunch>,
) {
  evidence = after_hunches(charts, hunches)
  found = verdict.judge(evidence)
  said = on(found, evidence, three_stage)
  if sends_her_to_inspect(said) {
    // The rest of an unconfirmed overlap isn't to be inspected, and is left out of the headline.
    is_partial = found is :unconfirmed_overlap(_, _)
    expect not (is_partial and said.steps.any(step => step.contains("inspect each")))
    meant = found.suspects().filter(it => not is_partial or said.headline.contains(title(it)))
    expect not meant.is_empty() and meant.all(suspect => evidence.count(suspect, :moves) >= 2)
  } else {
    expect found is not :named(_) | :overlap(_, _) | :tied(_)
  }
}

test "an overlap on one moving peak isn't inspected, and has no speed check to ask for" {
  evidence = after(usual, [(37.4, :moves)])
  said = on(verdict.judge(evidence), evidence, three_stage)
  expect said.headline == "Not named yet: Stage 1 planet gear or Stage 1 ring gear"
  expect not sends_her_to_inspect(said)
    and not said.steps.any(step => step.contains("second chart"))
}

test "the advice and the notes name every part that's given or hidden, and no other" (
  charts: Charts,
  hunches: List<Hunch>,
) {
  evidence = after_hunches(charts, hunches)
  found = verdict.judge(evidence)
  said = on(found, evidence, three_stage)
  (told, noted) = (said.headline + said.reason, notes.on(evidence, three_stage).join(" "))
  second = verdict.second_faults(evidence)
  for suspect in evidence.suspects {
    is_hidden = found is :quiet
      and evidence.lookalikes(suspect).any(it => questions.hidden_telltales(evidence, it).size > 0)
    expect told.contains(title(suspect)) == (found.suspects().has(suspect) or is_hidden)
    expect noted.contains(title(suspect)) == second.has(suspect)
  }
}

test "if no resolution would uncover a part, it says so and asks for none" {
  // This outer race knocks at 657 Hz, give or take 1%, and the last tooth rate is 660 Hz.
  var layout = copy three_stage
  layout.stages[2].output_bearings = [
    Bearing { rollers: 48, roller_diameter: 14.0, pitch_diameter: 160.0 },
  ]
  blank = by_eye(suspects.line_up(layout, usual), usual, [])
  quiet = blank.peaks.map(peak => Reading { peak, answer: :absent })
  said = on(:quiet, by_eye(blank.suspects, usual, quiet), layout)
  expect said.headline == "Damage can't be ruled out"
  expect said.steps == [
    "No finer resolution would help with these, so watch the oil and the filter for their steel: "
      + "High-speed shaft bearing, outer race.",
  ]
  expect said.offers == [Offer { label: "Enter new charts", charts: usual }]
}

fn between(text: Str, before: Str, behind: Str) -> Text? {
  (try text.cut_text(before).1).cut_text(behind).0
}

test "charts taken as the speed check asks can check every peak that it lists" (
  measurement: Measurement,
  choice: u8,
) {
  set_time_limit(120s)
  blank = after(measurement, [])
  raised = blank.peaks_for(blank.suspects[Int(choice) % blank.suspects.size])
  now = by_eye(blank.suspects, measurement, raised.map(peak => Reading {
    peak,
    answer: :unchecked,
  }))

  found = verdict.judge(now)
  if found is :unclear(_) { return }
  said = on(found, now, three_stage)
  steps = said.steps.join(" ")
  percent = between(steps, "a speed that's ", "%")?.to_int() else 0
  expect 10 <= percent <= 30
  expect said.steps.count(step => step.contains("resolves ")) <= 1
  expect raised.all(peak => steps.contains(words.hertz(peak, measurement)))

  // The form starts from the resolution that she was told, and she changes speed no more than
  // asked.
  form = said.offers[0].charts
  told = between(steps, "resolves ", " or better") else words.resolution(measurement.resolution)
  expect words.resolution(form.resolution) == told
  change = Tenths.units((measurement.speed.units * percent).ceil_div(100))
  pieces = after(form, []).peaks.filter(piece => raised.any(peak => peak.holds(piece)))
  for speed in [measurement.speed - change, measurement.speed + change] {
    second_speed = Rpm.of(speed) else continue
    expect pieces.all(piece => Measurement { ..form, second_speed }.can_follow(piece))
  }
}

test "a peak that's too low for any chart to check isn't listed as one to check" {
  peaks = [Band { low: 8000, high: 8000 }, Band { low: 660_000_000, high: 660_000_000 }]
  expect second_chart(usual, speed_check.plan(peaks, 0.5))[1..] == [
    "Check these peaks on it: 660.00 Hz.",
    "These peaks are too low for a speed check, so measure again with the turbine running faster: 0.01 Hz.",
  ]
}

test "an overlap's speed check is worked out at the finer chart's resolution" {
  // At her own 1 Hz, 3.21 Hz would need 32%, and so a chart that resolves 0.2 Hz.
  evidence = after(Measurement { speed: 1800.0, resolution: 1.0 }, [(3.4, :unchecked)])
  said = on(:unconfirmed_overlap([], 0.5), evidence, three_stage)
  expect said.steps[0].contains("resolves 0.5 Hz") and said.steps[2].contains("16% or more")
}

// The parts in each sentence that says that they raise the same peaks. One that gives no parts
// speaks of the headline's.
fn said_to_overlap(said: Advice, among: [Suspect]) -> List<List<Suspect>> {
  sentences = said.reason.split_text(". ").list().filter(it => it.contains("the same peaks"))
  sentences.map(sentence => {
    given = among.filter(it => sentence.contains(title(it)))
    if given.is_empty() { among.filter(it => said.headline.contains(title(it))) } else { given }
  })
}

fn expect_true_of_overlap(evidence: Evidence, best: [Suspect], said: Advice) {
  raised = evidence.peaks.filter(peak => evidence.is_raised(peak))
  groups = said_to_overlap(said, best)
  for part in best {
    same = best.filter(it => raised.all(peak => it.rings_in(peak) == part.rings_in(peak)))
    expect groups.filter(group => group.has(part)) == if same.size > 1 { [same] } else { [] }

    own = raised.count(
      peak => evidence.answer_at(peak) == :moves and best.filter(it => it.rings_in(peak)) == [part]
    )
    expect said.steps.has("Inspect this now: {title(part)}.") == (own >= 2)
    expect (said.headline + said.reason).contains(title(part))
  }

  expect not groups.is_empty() and said.offers[0].label == "Enter the finer chart"
}

test "with any two faults, an overlap says just which parts are alike, and which to inspect now" {
  set_time_limit(120s)
  resolution = each(Sharpness.usual, Sharpness.coarse).resolution
  second_answer = each(Answer.moves, Answer.unchecked)
  blank = after(Measurement { ..usual, resolution }, [])
  var overlaps = 0
  for n, one in blank.suspects {
    for other in blank.suspects[n..] {
      readings = blank.peaks.map(peak => Reading {
        peak,
        answer: if one.rings_in(peak) {
          :moves
        } else if other.rings_in(peak) {
          second_answer
        } else {
          :absent
        },
      })

      evidence = by_eye(blank.suspects, blank.measurement, readings)
      found = verdict.judge(evidence)
      if found is not :overlap(_, _) | :unconfirmed_overlap(_, _) { continue }
      expect_true_of_overlap(evidence, found.suspects(), on(found, evidence, three_stage))
      overlaps += 1
    }
  }

  expect overlaps > 0
}

fn advice_after(answers: [(F64, Answer)]) -> Advice {
  evidence = after(usual, answers)
  on(verdict.judge(evidence), evidence, three_stage)
}

test "a part with two moving peaks of its own is inspected, while an overlap awaits a speed check" {
  said = advice_after([(307.0, :moves), (614.0, :moves), (37.4, :unchecked), (35.4, :unchecked)])
  expect (said.label, said.headline) == ("Inspect now", "High-speed shaft bearing, inner race")
  expect said.reason.ends_with(
    "Stage 1 planet gear and Stage 1 ring gear raise the same peaks, so this chart can't say which it "
      + "is. It may be none of them, since too few peaks have been seen to follow the shaft's speed."
  )
  expect said.steps.count(step => step.lower_ascii().contains("inspect")) == 1
  expect said.steps.any(step => step.starts_with("Check these peaks on it: 35.34"))
}

test "a part with only one moving peak of its own is set apart from an overlap, but waits" {
  said = advice_after([(307.0, :moves), (614.0, :unchecked), (37.4, :moves), (35.4, :moves)])
  expect said.headline.starts_with("Not named yet: ") and not sends_her_to_inspect(said)
  expect said.reason.contains(
    "Stage 1 planet gear and Stage 1 ring gear raise the same peaks, so this chart can't say which it "
      + "is. High-speed shaft bearing, inner race fits as well, though its raised peaks differ."
  )
}

test "two parts that are plain to see each get their own steps" {
  said = advice_after([233.0, 466.0, 307.0, 614.0, 37.4, 35.4].map(hertz => (hertz, :moves)))
  expect said.headline
    == "High-speed shaft bearing, outer race and High-speed shaft bearing, inner race"
  expect said.steps[1].contains("outer raceway") and said.steps[4].contains("inner raceway")
}
