import ./advice
import ./bands { Band }
import ./evidence { Reading }
import ./examples
import ./gearbox { Bearing }
import ./helpers { Sharpness, by_eye, usual }
import ./measurement { Measurement }
import ./verdict

// The pairs of these parts that one of the raised peaks would tell apart, on a chart this fine.
fn pairs_apart(now: Evidence, parts: [Suspect], resolution: Resolution) -> Size {
  pieces = peaks_of(now.suspects, resolution)
    .filter(piece => now.peaks.any(peak => now.is_raised(peak) and peak.holds(piece)))
  parts.sum(
    one => parts.count(other => pieces.any(piece => one.rings_in(piece) != other.rings_in(piece)))
  ) / 2
}

// What she'd say if just this part were damaged, and every peak had been asked about.
fn with_damage(blank: Evidence, damaged: Suspect) -> Evidence {
  readings = blank.peaks.map(peak => Reading {
    peak,
    answer: if damaged.rings_in(peak) { :moves } else { :absent },
  })

  by_eye(blank.suspects, blank.measurement, readings)
}

test "a finer chart is asked for just when one would help, and no finer than it has to be" {
  set_time_limit(120s)
  layout = each(examples.three_stage, examples.twin_planetary)
  resolution = each(Sharpness.usual, Sharpness.coarse, Sharpness.smeared).resolution
  measurement = Measurement { ..usual, resolution }
  blank = by_eye(suspects.line_up(layout, measurement), measurement, [])
  var overlaps = 0
  for damaged in blank.suspects {
    now = with_damage(blank, damaged)
    found = verdict.judge(now)
    parts = found.suspects()
    (at_present, at_best) = (pairs_apart(now, parts, resolution), pairs_apart(now, parts, 0.001))
    if found is :overlap(_, asked) | :unconfirmed_overlap(_, asked) {
      overlaps += 1
      expect at_present < at_best and pairs_apart(now, parts, asked) == at_best
      expect round_resolutions.all(
        other => other <= asked or pairs_apart(now, parts, other) < at_best
      )
    } else {
      expect at_present == at_best
    }
  }

  expect overlaps > 0
}

// Whether a telltale of this part's is clear of every mesh's lines, on a chart with these peaks.
fn can_be_seen(part: Suspect, line_up: [Suspect], peaks: [Band]) -> Bool {
  tall = line_up.filter(it => it.part is :mesh(_)).flat_map(mesh => mesh.lines)
  telltales = match part.part {
    :mesh(_) => return true
    :gear(_, _) => part.lines[3..5]
    :bearing(_, _) => part.lines[..2]
  }

  peaks.any(
    peak => telltales.any(line => peak.holds(line.band))
      and not tall.any(line => peak.holds(line.band))
  )
}

type Bearings = List<Bearing> where it.size <= 3

test "the chart that's asked for uncovers all that any could, and is no finer than it has to be" (
  is_twin: Bool,
  stage: u8,
  bearings: Bearings,
  sharpness: Sharpness,
) {
  set_time_limit(120s)
  var layout = if is_twin { examples.twin_planetary } else { examples.three_stage }
  layout.stages[Int(stage) % 3].output_bearings = bearings
  measurement = Measurement { ..usual, resolution: sharpness.resolution }
  line_up = suspects.line_up(layout, measurement)
  quiet = peaks_of(line_up, measurement.resolution).map(peak => Reading { peak, answer: :absent })
  said = advice.on(:quiet, by_eye(line_up, measurement, quiet), layout)
  (now, at_best) = (unseen(line_up, measurement.resolution), unseen(line_up, 0.001))
  expect (said.tone == :all_clear) == now.is_empty()
  expect now.all(it => said.reason.contains(it.part.title(layout)))
  expect said.steps.any(step => step.starts_with("No finer")) == not at_best.is_empty()

  asked = said.offers.first()?.charts.resolution else measurement.resolution
  expect unseen(line_up, asked) == at_best
  expect (asked == measurement.resolution) == (now == at_best)
  expect now == at_best
    or round_resolutions.all(other => other <= asked or unseen(line_up, other) != at_best)
}

fn unseen(line_up: [Suspect], resolution: Resolution) -> List<Suspect> {
  peaks = peaks_of(line_up, resolution)
  line_up.filter(part => not can_be_seen(part, line_up, peaks))
}
