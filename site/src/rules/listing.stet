// The rows of the two tables of frequencies.
import fields
import ./bands
import ./evidence { Evidence }
import ./gearbox { Gearbox }
import ./measurement { Measurement }
import ./parts { shaft_title }
import ./rates
import ./ratio { Ratio }
import ./survey { Survey }
import ./suspects { Suspect }

pub data RateRow { name: Text, exact: Text, per_minute: F64, hertz: F64 }
pub RateRow is fields.Fields

// Each shaft, mesh and planet, from the rotor to the generator.
pub fn rate_rows(layout: Gearbox, measurement: Measurement) -> List<RateRow> {
  shafts = rates.shaft_rates(layout)
  count = layout.stages.size
  var named: List<(Text, Ratio)> = [(shaft_title(0, count), shafts[0])]
  for n, stage in layout.stages {
    cycle = rates.cycle_of(stage.gears)
    if stage.gears is :planetary(_) {
      named.push(
        ("Stage {n + 1} planets, on their pins", cycle.rate(cycle.planet_turns, shafts[n]))
      )
    }

    named.push(("Stage {n + 1} teeth", cycle.rate(cycle.teeth, shafts[n])))
    named.push((shaft_title(n + 1, count), shafts[n + 1]))
  }

  named.map(((name, rate)) => {
    hertz = measurement.hertz(rate)
    RateRow { name, exact: rate.written(), per_minute: 60.0 * hertz, hertz }
  })
}

pub data PartRow { name: Text, base: F64, double: F64, triple: F64, spacing: F64?, overlaps: Text }
pub PartRow is fields.Fields

pub fn part_rows(layout: Gearbox, measurement: Measurement) -> List<PartRow> {
  evidence = Evidence(suspects.line_up(layout, measurement), measurement, [], Survey {})
  evidence.suspects.map(suspect => {
    multiples = suspect.lines.map(line => bands.in_hertz(line.band.middle()))
    PartRow {
      name: suspect.part.title(layout),
      base: multiples[0],
      double: multiples[1],
      triple: multiples[2],
      spacing: suspect.spacing.map(bands.in_hertz),
      overlaps: other_lookalikes(evidence, suspect)
        .map(other => other.part.title(layout))
        .join("; "),
    }
  })
}

// A part is among its own lookalikes, but its row leaves it out.
fn other_lookalikes(evidence: Evidence, suspect: Suspect) -> List<Suspect> {
  evidence.lookalikes(suspect).filter(other => other.part != suspect.part)
}
