// The advice when nothing is raised, which is the all-clear unless there's a reason to doubt it.
import ./advice { Advice }
import ./evidence { Evidence }
import ./finer
import ./gearbox { Gearbox }
import ./parts
import ./questions
import ./requests { Offer, finer_chart, finer_offer, new_offer }
import ./suspects { Suspect }
import ./words

// One reason why damage can't be ruled out, and what would settle it.
data Doubt { reason: Text, steps: List<Text>, offers: List<Offer> }

pub fn advise(evidence: Evidence, layout: Gearbox) -> Advice {
  bare = parts.bare_seats(layout).map(seat => "{seat.title(layout)} bearings")
  left_out = if bare.is_empty() {
    ""
  } else {
    " These were not entered, and so not checked: {bare.join(", ")}."
  }

  var doubts = List<Doubt>()
  if unchecked_parts(evidence, layout) is some(doubt) { doubts.push(doubt) }
  if growth_outside_zones(evidence) is some(doubt) { doubts.push(doubt) }
  if doubts.first() is some(first) {
    return Advice {
      label: "Not all checked",
      headline: "Damage can't be ruled out",
      reason: "{doubts.map(doubt => doubt.reason).join(" ")}{left_out}",
      steps: doubts.flat_map(doubt => doubt.steps),
      // Every offer opens the same form, so one doubt's will do for both.
      offers: first.offers,
    }
  }

  Advice {
    tone: :all_clear,
    label: "Nothing found",
    headline: if bare.is_empty() {
      "No gear or bearing is complaining"
    } else {
      "None of the parts that you entered is complaining"
    },
    reason: "Every part's telltale peak was looked for, and no turning part has raised one.{left_out}",
    steps: [
      "Look at an envelope spectrum too, where a bearing's first damage shows soonest.",
      "Keep these charts as the baseline for the next visit.",
    ],
  }
}

fn unchecked_parts(evidence: Evidence, layout: Gearbox) -> Doubt? {
  unread = evidence.suspects.filter(suspect => questions.screening(evidence, suspect) != :clear)
  if unread.is_empty() { return none }
  hidden = unread.filter(suspect => not questions.hidden_telltales(evidence, suspect).is_empty())
  asked = finer.resolution_to_uncover(evidence, hidden)
  var steps = List<Text>(), offers = List<Offer>()
  if asked is some(resolution) {
    steps.append(finer_chart(evidence, resolution))
    offers.push(finer_offer(evidence.measurement, resolution))
  }

  buried = finer.still_hidden(evidence, hidden, asked else evidence.measurement.resolution)
  if not buried.is_empty() {
    steps.push(
      "No finer resolution would help with these, so watch the oil and the filter for their steel: "
        + "{words.titles(buried, layout, between: "; ")}."
    )
  }

  is_noisy = unread.any(it => evidence.count(it, :unsure) + evidence.count(it, :stays) > 0)
  if is_noisy {
    steps.push("Measure again under steady load, with the sensor nearer to those parts.")
    steps.push("If a hum is in the way, take the chart at another speed.")
  }

  if is_noisy or asked is none { offers.push(new_offer(evidence.measurement)) }
  Doubt {
    reason: "Nothing that follows the shaft's speed was seen, but {unread.size} of the "
      + "{evidence.suspects.size} suspects couldn't be checked.{why_hidden(evidence, hidden, layout)}",
    steps,
    offers,
  }
}

fn why_hidden(evidence: Evidence, hidden: [Suspect], layout: Gearbox) -> Text {
  if hidden.is_empty() { return "" }
  why = " At {words.resolution(evidence.measurement.resolution)}, these have a telltale hidden in "
    + "the tall peak of a tooth rate or its multiple: {words.titles(hidden, layout, between: "; ")}."
  alike = hidden.flat_map(suspect => evidence.lookalikes(suspect))
  others = evidence.suspects.filter(suspect => alike.has(suspect) and not hidden.has(suspect))
  if others.is_empty() { return why }
  "{why} The chart can't tell them from these: {words.titles(others, layout, between: "; ")}."
}

fn growth_outside_zones(evidence: Evidence) -> Doubt? {
  top = try evidence.survey.blocking_growth
  var steps: List<Text> = [
    "Check the tooth counts and the bearings, since a wrong one puts a part's lines in the wrong place.",
  ]
  if not evidence.survey.has_file(:second) {
    steps.push(
      "Take a second chart, best at a speed that's 10% or more away, and load its file. I can then "
        + "tell whether that growth is only a hum."
    )
  }

  Doubt {
    reason: "{words.growth_at(top, evidence.measurement)}, outside every shaded zone.",
    steps,
    offers: [new_offer(evidence.measurement)],
  }
}
