// The speed at which a chart was really taken, going by the lines that even sound gears raise.
import ./bands { Band }
import ./chart { Chart, tidied }
import ./gearbox { Gearbox }
import ./measurement { Measurement, Rpm, Tenths }
import ./rates
import ./ratio { Ratio }

const percent_off = 2
const times_median_to_show = 3.0
const lines_to_fit = 3

// Each stage's tooth rate, and twice and three times that.
fn tooth_rates(gearbox: Gearbox) -> List<Ratio> {
  shafts = rates.shaft_rates(gearbox)
  var found = List<Ratio>()
  for n, stage in gearbox.stages {
    cycle = rates.cycle_of(stage.gears)
    for times in 1..=3 { found.push(cycle.rate(times * cycle.teeth, shafts[n])) }
  }

  found
}

pub fn tooth_lines(gearbox: Gearbox, on: Measurement) -> List<Band> {
  tooth_rates(gearbox).map(rate => on.band_of(rate))
}

data Trial { speed: Rpm, showing: Size, total_height: F64 }

// This is none if the chart doesn't fit the gearbox at any speed that's near hers.
pub fn find(chart: Chart, gearbox: Gearbox, typed: Rpm) -> Rpm? {
  (teeth, median) = (tooth_rates(gearbox), chart.median())
  reach = typed.units * percent_off / 100
  var trials = List<Trial>()
  for tenths in typed.units - reach..=typed.units + reach {
    speed = Rpm.of(Tenths.units(tenths)) else continue
    heights = teeth
      .filter_map(rate => chart.nearest(measurement.band_at(rate, speed).low)?.height)
      .filter(height => tidied(height / median) > times_median_to_show)
    trials.push(Trial { speed, showing: heights.size, total_height: tidied(heights.sum()) })
  }

  // Of trials that tie, this takes the first, which is the slower.
  best =
    try trials.max_by(it => (it.showing, it.total_height, -(it.speed.units - typed.units).abs()))
  if best.showing >= lines_to_fit { best.speed } else { none }
}
