import ./helpers { after, by_eye, title }
import ./examples { three_stage }

// A fraction that's never reduced, so that it owes nothing to Ratio.
data Fraction { top: i128, bottom: i128 }

fn Fraction.times(self, top: Int, over: Int = 1) -> Fraction {
  Fraction { top: @top * i128(top), bottom: @bottom * i128(over) }
}

// The table's rates, from the generator back to the rotor.
fn plain_rates(layout: Gearbox) -> List<Fraction> {
  var shaft = Fraction { top: 1, bottom: 1 }
  var found: List<Fraction> = [shaft]
  for _, stage in reverse layout.stages {
    match stage.gears {
      :parallel(pair) => {
        found.push(shaft.times(pair.pinion))
        shaft = shaft.times(pair.pinion, over: pair.wheel)
      }
      :planetary(set) => {
        shaft = shaft.times(set.sun, over: set.sun + set.ring)
        found.extend([shaft.times(set.ring), shaft.times(set.ring, over: set.planet)])
      }
    }

    found.push(shaft)
  }

  found
}

fn whole(text: Str) -> i128 {
  i128(text.to_int() else panic("{text} isn't a whole number"))
}

test "every rate of any gearbox is written as an exact ratio of its tooth counts" (
  layout: Gearbox,
  at: Measurement,
) {
  (rows, model) = (rate_rows(layout, at), plain_rates(layout).reversed())
  expect rows.size == model.size
  for n, row in rows {
    (top, bottom) = row.exact.cut('/')
    expect whole(top) * model[n].bottom == model[n].top * whole(bottom else "1")
    per_minute = F64(model[n].top) / F64(model[n].bottom) * F64(at.speed.units) / 10.0
    expect row.hertz.is_near(per_minute / 60.0, 2e-6)
  }
}

test "a part looks just like those that ring in the same peaks" {
  measurement = Measurement {
    speed: 1800.0,
    resolution: each(0.05, 0.5, 1.0, 2.0, 5.0, 10.0, 50.0),
  }

  blank = after(measurement, [])
  for n, row in part_rows(three_stage, measurement) {
    one = blank.suspects[n]
    alike = blank.suspects.filter(
      other => other != one and blank.peaks.all(peak => one.rings_in(peak) == other.rings_in(peak))
    )
    expect row.name == title(one) and row.overlaps == alike.map(title).join("; ")
  }
}

test "lookalikes needn't have their peaks in the same order" {
  blank = after(Measurement { speed: 1800.0, resolution: 0.5 }, [])
  one = blank.suspects[1]
  other = Suspect { part: blank.suspects[2].part, lines: one.lines.reversed() }
  expect other_lookalikes(by_eye([one, other], blank.measurement, []), one) == [other]
}
