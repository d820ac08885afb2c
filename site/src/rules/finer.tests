import ./evidence { Reading }
import ./examples
import ./helpers { Sharpness, coarse }
import ./measurement { Measurement }
import ./verdict

// The pairs of these parts that one of the raised peaks would tell apart, on a chart this fine.
fn pairs_apart(now: Evidence, parts: [Suspect], resolution: Resolution) -> Size {
  pieces = peaks_of(now.suspects, resolution)
    .filter(piece => now.peaks.any(peak => now.is_raised(peak) and peak.holds(piece)))
  parts.sum(
    one => parts.count(other => pieces.any(piece => one.rings_in(piece) != other.rings_in(piece)))
  ) / 2
}

// What she'd say if just this part were damaged, and every peak had been asked about.
fn with_damage(blank: Evidence, damaged: Suspect) -> Evidence {
  readings = blank.peaks.map(peak => Reading {
    peak,
    answer: if damaged.rings_in(peak) { :moves } else { :absent },
  })

  Evidence(blank.suspects, blank.measurement, readings)
}

test "a finer chart is asked for just when one would help, and no finer than it has to be" {
  set_time_limit(120s)
  layout = each(examples.three_stage, examples.twin_planetary)
  resolution = each(Sharpness.usual, Sharpness.coarse, Sharpness.smeared).resolution
  measurement = Measurement { ..coarse, resolution }
  blank = Evidence(suspects.line_up(layout, measurement), measurement, [])
  var overlaps = 0
  for damaged in blank.suspects {
    now = with_damage(blank, damaged)
    found = verdict.judge(now)
    parts = found.suspects()
    (at_present, at_best) = (pairs_apart(now, parts, resolution), pairs_apart(now, parts, 0.001))
    if found is :overlap(_, asked) | :unconfirmed_overlap(_, asked) {
      overlaps += 1
      expect at_present < at_best and pairs_apart(now, parts, asked) == at_best
      expect round_resolutions.all(
        other => other <= asked or pairs_apart(now, parts, other) < at_best
      )
    } else {
      expect at_present == at_best
    }
  }

  expect overlaps > 0
}
