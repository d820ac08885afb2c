// The advice when the parts that fit best are blurred together, and a finer chart would help.
import ./advice { Advice }
import ./evidence { Evidence }
import ./gearbox { Gearbox }
import ./inspection
import ./measurement { Resolution }
import ./requests { finer_chart, finer_offer, second_chart }
import ./speed_check
import ./suspects { Suspect }
import ./verdict { moving_peaks }
import ./words

const may_be_none: Text =
  "It may be none of them, since too few peaks have been seen to follow the shaft's speed."

// What the overlap is waiting for: a chart with this resolution, and then these steps.
data Wait { resolution: Resolution, steps: List<Text> }

// It's led by any of the parts that can be inspected without the finer chart.
pub fn advise(
  evidence: Evidence,
  front: [Suspect],
  to_separate: Resolution,
  layout: Gearbox,
  is_confirmed: Bool,
) -> Advice {
  proved require if is_confirmed {
    every it in front { moving_peaks(evidence, it) >= 2 }
  }

  claim result.tone == :open

  plain = verdict.plain_to_see(evidence, front)
  var reasons = List<Text>(), steps = List<Text>()
  for suspect in plain {
    (name, count) = (suspect.part.title(layout), verdict.own_peaks(evidence, front, suspect))
    reasons.push("{name} has {count} moving peaks that none of the other likeliest parts shares.")
    steps.push("Inspect this now: {name}.")
    steps.append(inspection.steps(evidence, suspect))
  }

  reasons.push(blur_reason(evidence, front, plain, layout))
  if not is_confirmed { reasons.push(may_be_none) }
  wait = if is_confirmed {
    Wait {
      resolution: to_separate,
      steps: [inspection.last_resort(evidence, front, plain, layout)],
    }
  } else {
    with_speed_check(evidence, to_separate)
  }

  Advice {
    label: if plain.is_empty() { "A finer measurement is needed" } else { "Inspect now" },
    headline: headline(front, plain, layout, is_confirmed),
    reason: reasons.join(" "),
    steps: steps + finer_chart(evidence, wait.resolution) + wait.steps,
    offers: [finer_offer(evidence.measurement, wait.resolution)],
  }
}

// The speed check may need a chart that's finer still.
fn with_speed_check(evidence: Evidence, to_separate: Resolution) -> Wait {
  plan = speed_check.plan(evidence.unchecked_peaks(), to_separate)
  Wait {
    resolution: plan.request.resolution,
    steps: second_chart(evidence.measurement, plan) + [inspection.keep_watching],
  }
}

fn headline(front: [Suspect], plain: [Suspect], layout: Gearbox, is_confirmed: Bool) -> Text {
  if not plain.is_empty() { return words.titles(plain, layout, between: " and ") }
  names = words.titles(front, layout)
  if is_confirmed { names } else { "Not named yet: {names}" }
}

// Parts can fit equally well by different peaks, as they do when two are damaged.
fn blur_reason(evidence: Evidence, front: [Suspect], plain: [Suspect], layout: Gearbox) -> Text {
  var overlapping = List<Text>(), apart = List<Text>()
  for suspect in front {
    same = verdict.with_same_raised_peaks(evidence, front, suspect)
    if same.size == front.size { return same_peaks(evidence, "these") }
    if same.size > 1 {
      overlapping.push(same_peaks(evidence, words.titles(same, layout, between: " and ")))
    } else if not plain.has(suspect) {
      apart.push("{suspect.part.title(layout)} fits as well, though its raised peaks differ.")
    }
  }

  (words.each_once(overlapping) + apart).join(" ")
}

fn same_peaks(evidence: Evidence, who: Str) -> Text {
  "At {words.resolution(evidence.measurement.resolution)}, {who} raise the same peaks, so this chart "
    + "can't say which it is."
}
