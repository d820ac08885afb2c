import ./evidence { Answer, Reading }
import ./examples { three_stage }
import ./helpers { Sharpness, after, by_eye, sends_her_to_inspect, title, usual }
import ./measurement { Measurement }

test "an overlap on one moving peak isn't inspected, and has no speed check to ask for" {
  evidence = after(usual, [(37.4, :moves)])
  said = advice.on(verdict.judge(evidence), evidence, three_stage)
  expect said.headline == "Not named yet: Stage 1 planet gear or Stage 1 ring gear"
  expect not sends_her_to_inspect(said)
    and not said.steps.any(step => step.contains("second chart"))
}

test "an overlap's speed check is worked out at the finer chart's resolution" {
  // At her own 1 Hz, 3.21 Hz would need 32%, and so a chart that resolves 0.2 Hz.
  evidence = after(Measurement { speed: 1800.0, resolution: 1.0 }, [(3.4, :unchecked)])
  said = advice.on(:unconfirmed_overlap([], 0.5), evidence, three_stage)
  expect said.steps[0].contains("resolves 0.5 Hz") and said.steps[2].contains("16% or more")
}

// The parts in each sentence that says that they raise the same peaks. One that gives no parts
// speaks of the headline's.
fn said_to_overlap(said: Advice, among: [Suspect]) -> List<List<Suspect>> {
  sentences = said.reason.split_text(". ").list().filter(it => it.contains("the same peaks"))
  sentences.map(sentence => {
    given = among.filter(it => sentence.contains(title(it)))
    if given.is_empty() { among.filter(it => said.headline.contains(title(it))) } else { given }
  })
}

fn expect_true_of_overlap(evidence: Evidence, best: [Suspect], said: Advice) {
  raised = evidence.peaks.filter(peak => evidence.is_raised(peak))
  groups = said_to_overlap(said, best)
  for part in best {
    same = best.filter(it => raised.all(peak => it.rings_in(peak) == part.rings_in(peak)))
    expect groups.filter(group => group.has(part)) == if same.size > 1 { [same] } else { [] }

    own = raised.count(
      peak => evidence.answer_at(peak) == :moves and best.filter(it => it.rings_in(peak)) == [part]
    )
    expect said.steps.has("Inspect this now: {title(part)}.") == (own >= 2)
    expect (said.headline + said.reason).contains(title(part))
  }

  expect not groups.is_empty() and said.offers[0].label == "Enter the finer chart"
}

test "with any two faults, an overlap says just which parts are alike, and which to inspect now" {
  set_time_limit(120s)
  resolution = each(Sharpness.usual, Sharpness.coarse).resolution
  second_answer = each(Answer.moves, Answer.unchecked)
  blank = after(Measurement { ..usual, resolution }, [])
  var overlaps = 0
  for n, one in blank.suspects {
    for other in blank.suspects[n..] {
      readings = blank.peaks.map(peak => Reading {
        peak,
        answer: if one.rings_in(peak) {
          :moves
        } else if other.rings_in(peak) {
          second_answer
        } else {
          :absent
        },
      })

      evidence = by_eye(blank.suspects, blank.measurement, readings)
      found = verdict.judge(evidence)
      if found is not :overlap(_, _) | :unconfirmed_overlap(_, _) { continue }
      expect_true_of_overlap(evidence, found.suspects(), advice.on(found, evidence, three_stage))
      overlaps += 1
    }
  }

  expect overlaps > 0
}

fn advice_after(answers: [(F64, Answer)]) -> Advice {
  evidence = after(usual, answers)
  advice.on(verdict.judge(evidence), evidence, three_stage)
}

test "a part with two moving peaks of its own is inspected, while an overlap awaits a speed check" {
  said = advice_after([(307.0, :moves), (614.0, :moves), (37.4, :unchecked), (35.4, :unchecked)])
  expect (said.label, said.headline) == ("Inspect now", "High-speed shaft bearing, inner race")
  expect said.reason.ends_with(
    "Stage 1 planet gear and Stage 1 ring gear raise the same peaks, so this chart can't say which it "
      + "is. It may be none of them, since too few peaks have been seen to follow the shaft's speed."
  )
  expect said.steps.count(step => step.lower_ascii().contains("inspect")) == 1
  expect said.steps.any(step => step.starts_with("Check these peaks on it: 35.34"))
}

test "a part with only one moving peak of its own is set apart from an overlap, but waits" {
  said = advice_after([(307.0, :moves), (614.0, :unchecked), (37.4, :moves), (35.4, :moves)])
  expect said.headline.starts_with("Not named yet: ") and not sends_her_to_inspect(said)
  expect said.reason.contains(
    "Stage 1 planet gear and Stage 1 ring gear raise the same peaks, so this chart can't say which it "
      + "is. High-speed shaft bearing, inner race fits as well, though its raised peaks differ."
  )
}

test "two parts that are plain to see each get their own steps" {
  said = advice_after([233.0, 466.0, 307.0, 614.0, 37.4, 35.4].map(hertz => (hertz, :moves)))
  expect said.headline
    == "High-speed shaft bearing, outer race and High-speed shaft bearing, inner race"
  expect said.steps[1].contains("outer raceway") and said.steps[4].contains("inner raceway")
}
