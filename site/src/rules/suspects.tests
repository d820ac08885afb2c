import ./examples

const one_chart = Measurement { speed: 1800.0, resolution: 0.5 }

fn suspect(title: Str) -> Suspect {
  line_up(examples.three_stage, one_chart)
      .first_where(it => it.part.title(examples.three_stage) == title)
    else panic("there's no {title}")
}

fn hertz(title: Str) -> Text {
  suspect(title).lines.map(line => bands.in_hertz(line.band.middle()).to_fixed(2)).join(" ")
}

test "a parallel gear's neighbors are spaced at its own shaft's rate" {
  // The generator turns at 30 Hz, and the shaft before it at 7.5 Hz.
  expect hertz("Stage 3 mesh, worn evenly") == "660.00 1320.00 1980.00"
  expect hertz("Stage 3 pinion") == "660.00 1320.00 1980.00 690.00 630.00 720.00 600.00"
  expect hertz("Stage 3 wheel") == "660.00 1320.00 1980.00 667.50 652.50 675.00 645.00"
  expect hertz("Stage 2 wheel") == "172.50 345.00 517.50 174.60 170.40 176.71 168.29"
}

test "a planetary gear's neighbors count every planet that a tooth meets" {
  // The mesh is at 99 × 0.368140 = 36.4459 Hz. The steps are 3/21, 1/39 and 3/99 of that.
  expect hertz("Stage 1 sun gear") == "36.45 72.89 109.34 41.65 31.24 46.86 26.03"
  expect hertz("Stage 1 planet gear") == "36.45 72.89 109.34 37.38 35.51 38.31 34.58"
  expect hertz("Stage 1 ring gear") == "36.45 72.89 109.34 37.55 35.34 38.65 34.24"
}

// One stage, whose sun turns at 30 Hz. Its carrier turns at 30 × 16 / (16 + 64) = 6 Hz, so its
// mesh is at 384 Hz.
fn with_planets(planet_count: gearbox.PlanetCount) -> List<Suspect> {
  set = gearbox.Planetary { sun: 16, planet: 24, ring: 64, planet_count }
  line_up(Gearbox { stages: [gearbox.Stage { gears: :planetary(set) }] }, one_chart)
}

fn neighbors(suspect: Suspect) -> List<F64> {
  suspect.lines[3..].map(line => bands.in_hertz(line.band.low))
}

test "more planets spread the sun's and the ring's neighbors, but not a planet's" {
  // For each planet, the sun's step is 30 - 6 = 24 Hz, and the ring's is 6 Hz.
  expect with_planets(4)[1..].map(neighbors)
    == [[480.0, 288.0, 576.0, 192.0], [400.0, 368.0, 416.0, 352.0], [408.0, 360.0, 432.0, 336.0]]
  expect with_planets(5)[1..].map(neighbors)
    == [[504.0, 264.0, 624.0, 144.0], [400.0, 368.0, 416.0, 352.0], [414.0, 354.0, 444.0, 324.0]]
}

test "a neighbor that would be at 0 Hz is left out" {
  expect neighbors(with_planets(8)[1]) == [576.0, 192.0, 768.0]
}

test "a bearing on a shaft has neighbors for its inner race and its rollers" {
  // 22/155 × cos 15° is 0.137099, and the cage turns at 12.9435 Hz.
  expect hertz("High-speed shaft bearing, outer race") == "232.98 465.97 698.95"
  expect hertz("High-speed shaft bearing, inner race") == "307.02 614.03 921.05 337.02 277.02"
  expect hertz("High-speed shaft bearing, rollers") == "207.39 414.78 622.17 220.33 194.45"
  expect hertz("Main shaft bearing, outer race") == "4.61 9.23 13.84"
}

test "a planet's bearing turns with the planet, and it's the outer race that has neighbors" {
  // A planet spins at 0.934510 Hz on its pin, and 34/227 is 0.149780.
  expect hertz("Stage 1 planet bearing, outer race") == "7.15 14.30 21.45 8.09 6.22"
  expect hertz("Stage 1 planet bearing, inner race") == "9.67 19.34 29.01"
  expect hertz("Stage 1 planet bearing, rollers") == "6.10 12.20 18.30 6.64 5.56"
}

test "a bearing's line allows for slip, and a gear's doesn't" {
  band = suspect("High-speed shaft bearing, outer race").lines[0].band
  expect (band.low / 10_000, band.high / 10_000) == (23_065, 23_531)
  expect suspect("Stage 3 pinion").lines[0].band == Band { low: 660_000_000, high: 660_000_000 }
}

test "every layout has suspects, and each has its own name" (gearbox: Gearbox, at: Measurement) {
  titles = line_up(gearbox, at).map(it => it.part.title(gearbox))
  expect titles.size >= 3 and Set.of(titles).size == titles.size
}

test "the largest tooth counts don't overflow" {
  speed: measurement.Rpm = each(10.0, 6000.0)
  stages = [(283, 13, 300), (281, 17, 299), (11, 277, 293), (271, 23, 297)].map(
    ((sun, planet, ring)) => gearbox.Stage {
      gears: :planetary(gearbox.Planetary { sun, planet, ring, planet_count: 9 }),
    }
  )
  expect line_up(Gearbox { stages }, Measurement { ..one_chart, speed }).size == 16
}

// A plain model in floating point, which goes by shafts' speeds and knows nothing of cycles.
data Expected { part: Part, base: F64, spacing: F64? }

fn plain_line_up(layout: Gearbox, rpm: F64) -> List<Expected> {
  var found = List<Expected>(), fast = rpm / 60.0
  for n, stage in reverse layout.stages {
    var slow = 0.0
    match stage.gears {
      :parallel(pair) => {
        slow = fast * F64(pair.pinion) / F64(pair.wheel)
        base = fast * F64(pair.pinion)
        found.extend([
          Expected { part: :mesh(n), base, spacing: none },
          Expected { part: :gear(n, :pinion), base, spacing: fast },
          Expected { part: :gear(n, :wheel), base, spacing: slow },
        ])
      }
      :planetary(set) => {
        slow = fast / (1.0 + F64(set.ring) / F64(set.sun))
        base = (fast - slow) * F64(set.sun)
        spin = base / F64(set.planet)
        found.extend([
          Expected { part: :mesh(n), base, spacing: none },
          Expected { part: :gear(n, :sun), base, spacing: F64(set.planet_count) * (fast - slow) },
          Expected { part: :gear(n, :planet), base, spacing: spin },
          Expected { part: :gear(n, :ring), base, spacing: F64(set.planet_count) * slow },
        ])
        found.append(plain_bearings(set.planet_bearings, :planets(n), inner: 0.0, outer: spin))
      }
    }

    found.append(plain_bearings(stage.output_bearings, :shaft(n + 1), inner: fast, outer: 0.0))
    fast = slow
  }

  found + plain_bearings(layout.main_bearings, :shaft(0), inner: fast, outer: 0.0)
}

// Everything follows from the cage's speed, and the load points the same way all the time.
fn plain_bearings(
  bearings: [Bearing],
  seat: Seat,
  inner: F64 = 0.0,
  outer: F64 = 0.0,
) -> List<Expected> {
  var found = List<Expected>()
  for index, bearing in bearings {
    (pitch, roller) = (bearing.pitch_diameter, bearing.roller_diameter)
    reach = roller * bearing.contact_angle.to_radians().cos()
    cage = (inner * (pitch - reach) + outer * (pitch + reach)) / (2.0 * pitch)
    spin = (cage - outer).abs() * (pitch + reach) / roller
    for (surface, base, turning) in [
      (Surface.outer_race, F64(bearing.rollers) * (cage - outer).abs(), outer),
      (Surface.inner_race, F64(bearing.rollers) * (cage - inner).abs(), inner),
      (Surface.rollers, 2.0 * spin, cage),
    ] {
      spacing = if turning == 0.0 { none } else { some(turning) }
      found.push(Expected { part: :bearing(Mount { seat, index }, surface), base, spacing })
    }
  }

  found
}

test "every part of any gearbox has the plain model's lines" (layout: Gearbox, at: Measurement) {
  found = line_up(layout, at)
  model = plain_line_up(layout, F64(at.speed.units) / 10.0)
  expect found.size == model.size
  for expected in model {
    it = found.first_where(other => other.part == expected.part) else panic("a part is missing")
    expect (it.spacing is none) == (expected.spacing is none)
    step = expected.spacing else 0.0
    expect bands.in_hertz(it.spacing else 0).is_near(step, 2e-6)

    // A bearing's shaft is rounded to a microhertz before it's multiplied by the knocks in a turn.
    (width, rounding) = match it.part {
      :bearing(mount, _) => {
        bearing = mount.seat.bearings(layout)[mount.index]
        (0.01, 4e-6 * (F64(bearing.rollers) + bearing.pitch_diameter / bearing.roller_diameter))
      }
      else => (0.0, 2e-6)
    }

    for line in it.lines {
      (center, offset) = match line.shape {
        :multiple(times) => (F64(times) * expected.base, 0.0)
        :neighbor(steps) => (expected.base, F64(steps) * step)
      }

      expect bands.in_hertz(line.band.low).is_near(center * (1.0 - width) + offset, rounding)
      expect bands.in_hertz(line.band.high).is_near(center * (1.0 + width) + offset, rounding)
    }
  }
}
