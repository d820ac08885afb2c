// A verdict in the analyst's words, with what to do about it.
import ./evidence { Evidence }
import ./finer
import ./gearbox { Gearbox }
import ./inspection
import ./measurement { Measurement }
import ./overlap
import ./parts
import ./questions
import ./requests { Offer, finer_chart, finer_offer, new_offer, second_chart }
import ./speed_check
import ./suspects { Suspect }
import ./verdict { Verdict, is_backed }
import ./words

pub type Tone = blamed | open | all_clear

pub data Advice {
  tone: Tone = :open,
  label: Text,
  headline: Text,
  reason: Text,
  steps_title: Text = "What to do",
  steps: List<Text>,
  offers: List<Offer> = [],
}

pub fn on(found: Verdict, evidence: Evidence, layout: Gearbox) -> Advice {
  proved require is_backed(found, evidence)

  // An all-clear takes a "No peak" for every part, and not just the lack of a "Yes". It also takes
  // files with no growth that's left unaccounted for outside the zones.
  claim (result.tone == :all_clear)
    == (found is :quiet
      and evidence.survey.blocking_growth is none
      and every suspect in evidence.suspects { questions.screening(evidence, suspect) == :clear })

  names = words.titles(found.suspects(), layout)
  match found {
    :named(suspect) => Advice {
      tone: :blamed,
      label: "Likeliest damage",
      headline: names,
      reason: "{support(evidence, suspect)} No other part fits your answers as well.",
      steps_title: "What to inspect",
      steps: inspection.steps(evidence, suspect),
    }
    :tied(tied) => Advice {
      tone: :blamed,
      label: "Equally likely",
      headline: names,
      reason: "These fit your answers equally well, and no finer chart would separate them by the "
        + "peaks that you saw. Try the sensor nearer to each, or inspect them all.",
      steps_title: "What to inspect",
      steps: words.each_once(tied.flat_map(suspect => inspection.steps(evidence, suspect))),
    }
    :overlap(front, resolution) | :unconfirmed_overlap(front, resolution) =>
      overlap.advise(evidence, front, resolution, layout, is_confirmed: found is :overlap(_, _))
    :needs_speed_check(_) => needs_speed_check(evidence, names)
    :unclear(_) => Advice {
      label: "Too little to go on",
      headline: "No part can be named yet",
      reason: "Something is raised, but too little of any one signature. The nearest fit: {names}.",
      steps: [
        "Measure again under steady load, with a finer resolution if you can.",
        inspection.keep_watching,
      ],
      offers: [new_offer(evidence.measurement)],
    }
    :quiet => nothing_raised(evidence, layout)
  }
}

fn support(evidence: Evidence, suspect: Suspect) -> Text {
  moving = evidence.count(suspect, :moves)
  "{moving} of its {evidence.peaks_for(suspect).size} peaks are raised and follow the shaft's speed."
}

fn needs_speed_check(evidence: Evidence, names: Str) -> Advice {
  charts = evidence.measurement
  plan = speed_check.plan(evidence.unchecked_peaks(), charts.resolution)
  resolution = plan.request.resolution
  first_chart = if resolution < charts.resolution { finer_chart(evidence, resolution) } else { [] }
  Advice {
    label: "A speed check is needed",
    headline: "Not named yet: {names}",
    reason: "The signature fits, but a hum or a resonance can sit at the same frequencies. Only "
      + "peaks that follow the shaft's speed are blamed on a part.",
    steps: first_chart + second_chart(charts, plan),
    offers: [new_offer(Measurement { ..charts, resolution })],
  }
}

fn nothing_raised(evidence: Evidence, layout: Gearbox) -> Advice {
  unread = evidence.suspects.filter(suspect => questions.screening(evidence, suspect) != :clear)
  bare = parts.bare_seats(layout).map(seat => "{seat.title(layout)} bearings")
  left_out = if bare.is_empty() {
    ""
  } else {
    " These were not entered, and so not checked: {bare.join(", ")}."
  }

  if not unread.is_empty() or evidence.survey.blocking_growth is not none {
    return not_all_checked(evidence, unread, layout, left_out)
  }

  Advice {
    tone: :all_clear,
    label: "Nothing found",
    headline: if bare.is_empty() {
      "No gear or bearing is complaining"
    } else {
      "None of the parts that you entered is complaining"
    },
    reason: "Every part's telltale peak was looked for, and no turning part has raised one.{left_out}",
    steps: [
      "Look at an envelope spectrum too, where a bearing's first damage shows soonest.",
      "Keep these charts as the baseline for the next visit.",
    ],
  }
}

fn not_all_checked(
  evidence: Evidence,
  unread: [Suspect],
  layout: Gearbox,
  left_out: Str,
) -> Advice {
  hidden = unread.filter(suspect => not questions.hidden_telltales(evidence, suspect).is_empty())
  asked = finer.resolution_to_uncover(evidence, hidden)
  var steps = List<Text>(), offers = List<Offer>()
  if asked is some(resolution) {
    steps.append(finer_chart(evidence, resolution))
    offers.push(finer_offer(evidence.measurement, resolution))
  }

  buried = finer.still_hidden(evidence, hidden, asked else evidence.measurement.resolution)
  if not buried.is_empty() {
    steps.push(
      "No finer resolution would help with these, so watch the oil and the filter for their steel: "
        + "{words.titles(buried, layout, between: "; ")}."
    )
  }

  is_noisy = unread.any(it => evidence.count(it, :unsure) + evidence.count(it, :stays) > 0)
  if is_noisy {
    steps.push("Measure again under steady load, with the sensor nearer to those parts.")
    steps.push("If a hum is in the way, take the chart at another speed.")
  }

  var reasons = List<Text>()
  if not unread.is_empty() {
    reasons.push(
      "Nothing that follows the shaft's speed was seen, but {unread.size} of the "
        + "{evidence.suspects.size} suspects couldn't be checked.{why_hidden(evidence, hidden, layout)}"
    )
  }

  if evidence.survey.blocking_growth is some(top) {
    reasons.push("{words.growth_at(top, evidence.measurement)}, outside every shaded zone.")
    steps.push(
      "Check the tooth counts and the bearings, since a wrong one puts a part's lines in the wrong place."
    )
    if not evidence.survey.has_file(:second) {
      steps.push(
        "Take a second chart, best at a speed that's 10% or more away, and load its file. I can then "
          + "tell whether that growth is only a hum."
      )
    }
  }

  if is_noisy or asked is none { offers.push(new_offer(evidence.measurement)) }
  Advice {
    label: "Not all checked",
    headline: "Damage can't be ruled out",
    reason: "{reasons.join(" ")}{left_out}",
    steps,
    offers,
  }
}

fn why_hidden(evidence: Evidence, hidden: [Suspect], layout: Gearbox) -> Text {
  if hidden.is_empty() { return "" }
  why = " At {words.resolution(evidence.measurement.resolution)}, these have a telltale hidden in "
    + "the tall peak of a tooth rate or its multiple: {words.titles(hidden, layout, between: "; ")}."
  alike = hidden.flat_map(suspect => evidence.lookalikes(suspect))
  others = evidence.suspects.filter(suspect => alike.has(suspect) and not hidden.has(suspect))
  if others.is_empty() { return why }
  "{why} The chart can't tell them from these: {words.titles(others, layout, between: "; ")}."
}
