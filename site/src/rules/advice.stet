// A verdict in the analyst's words, with what to do about it.
import ./all_clear
import ./evidence { Evidence }
import ./gearbox { Gearbox }
import ./inspection
import ./measurement { Measurement }
import ./overlap
import ./questions
import ./requests { Offer, finer_chart, new_offer, second_chart }
import ./speed_check
import ./suspects { Suspect }
import ./verdict { Verdict, is_backed }
import ./words

pub type Tone = blamed | open | all_clear

pub data Advice {
  tone: Tone = :open,
  label: Text,
  headline: Text,
  reason: Text,
  steps_title: Text = "What to do",
  steps: List<Text>,
  offers: List<Offer> = [],
}

pub fn on(found: Verdict, evidence: Evidence, layout: Gearbox) -> Advice {
  proved require is_backed(found, evidence)

  // An all-clear takes a "No peak" for every part, and not just the lack of a "Yes". It also takes
  // files with no growth that's left unaccounted for outside the zones.
  claim (result.tone == :all_clear)
    == (found is :quiet
      and evidence.survey.blocking_growth is none
      and every suspect in evidence.suspects { questions.screening(evidence, suspect) == :clear })

  names = words.titles(found.suspects(), layout)
  match found {
    :named(suspect) => Advice {
      tone: :blamed,
      label: "Likeliest damage",
      headline: names,
      reason: "{support(evidence, suspect)} No other part fits your answers as well.",
      steps_title: "What to inspect",
      steps: inspection.steps(evidence, suspect),
    }
    :tied(tied) => Advice {
      tone: :blamed,
      label: "Equally likely",
      headline: names,
      reason: "These fit your answers equally well, and no finer chart would separate them by the "
        + "peaks that you saw. Try the sensor nearer to each, or inspect them all.",
      steps_title: "What to inspect",
      steps: words.each_once(tied.flat_map(suspect => inspection.steps(evidence, suspect))),
    }
    :overlap(front, resolution) | :unconfirmed_overlap(front, resolution) =>
      overlap.advise(evidence, front, resolution, layout, is_confirmed: found is :overlap(_, _))
    :needs_speed_check(_) => needs_speed_check(evidence, names)
    :unclear(_) => Advice {
      label: "Too little to go on",
      headline: "No part can be named yet",
      reason: "Something is raised, but too little of any one signature. The nearest fit: {names}.",
      steps: [
        "Measure again under steady load, with a finer resolution if you can.",
        inspection.keep_watching,
      ],
      offers: [new_offer(evidence.measurement)],
    }
    :quiet => all_clear.advise(evidence, layout)
  }
}

fn support(evidence: Evidence, suspect: Suspect) -> Text {
  moving = evidence.count(suspect, :moves)
  "{moving} of its {evidence.peaks_for(suspect).size} peaks are raised and follow the shaft's speed."
}

fn needs_speed_check(evidence: Evidence, names: Str) -> Advice {
  charts = evidence.measurement
  plan = speed_check.plan(evidence.unchecked_peaks(), charts.resolution)
  resolution = plan.request.resolution
  first_chart = if resolution < charts.resolution { finer_chart(evidence, resolution) } else { [] }
  Advice {
    label: "A speed check is needed",
    headline: "Not named yet: {names}",
    reason: "The signature fits, but a hum or a resonance can sit at the same frequencies. Only "
      + "peaks that follow the shaft's speed are blamed on a part.",
    steps: first_chart + second_chart(charts, plan),
    offers: [new_offer(Measurement { ..charts, resolution })],
  }
}
