// How the advice asks for a finer chart or a speed check.
import ./bands { Band }
import ./evidence { Evidence }
import ./measurement { Measurement, Resolution }
import ./speed_check { Plan }
import ./words

// A button that opens the form for new charts, and what the form starts from.
pub data Offer { key label: Text, charts: Measurement }

pub fn finer_offer(charts: Measurement, resolution: Resolution) -> Offer {
  Offer { label: "Enter the finer chart", charts: Measurement { ..charts, resolution } }
}

pub fn new_offer(charts: Measurement) -> Offer { Offer { label: "Enter new charts", charts } }

pub fn finer_chart(evidence: Evidence, resolution: Resolution) -> List<Text> {
  // A line is 1 / T wide for a record of T seconds, and it takes about two lines to resolve a gap.
  seconds = (2 * bands.microhertz_per_hertz).ceil_div(resolution.units)
  [
    "Take a chart that resolves {words.resolution(resolution)} or better. That's a record of about "
      + "{seconds.with_noun("second", "seconds")}.",
    "Hold the speed steady at {words.rpm(evidence.measurement.speed)} or use order tracking, since "
      + "any drift smears the peaks together again.",
  ]
}

// This is empty if no raised peak is waiting for one.
pub fn second_chart(charts: Measurement, plan: Plan) -> List<Text> {
  var steps = List<Text>()
  if not plan.peaks.is_empty() {
    as_fine = if plan.request.resolution < charts.resolution {
      " Make it just as fine."
    } else {
      ""
    }

    steps.push(
      "Take a second chart at a speed that's {plan.request.percent}% or more away from "
        + "{words.rpm(charts.speed)}.{as_fine}"
    )
    steps.push("Check these peaks on it: {frequencies(plan.peaks, charts)}.")
  }

  if not plan.too_low.is_empty() {
    steps.push(
      "These peaks are too low for a speed check, so measure again with the turbine running faster: "
        + "{frequencies(plan.too_low, charts)}."
    )
  }

  steps
}

fn frequencies(peaks: [Band], charts: Measurement) -> Text {
  peaks.map(peak => words.hertz(peak, charts)).join(", ")
}
