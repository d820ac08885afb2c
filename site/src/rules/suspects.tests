import ./examples

const usual = Measurement { speed: 1800.0, resolution: 0.5 }

fn suspect(title: Str) -> Suspect {
  line_up(examples.three_stage, usual)
      .first_where(it => it.part.title(examples.three_stage) == title)
    else panic("there's no {title}")
}

fn hertz(title: Str) -> Text {
  suspect(title).lines.map(line => bands.in_hertz(line.band.middle()).to_fixed(2)).join(" ")
}

test "a parallel gear's neighbors are spaced at its own shaft's rate" {
  // The generator turns at 30 Hz, and the shaft before it at 7.5 Hz.
  expect hertz("Stage 3 mesh, worn evenly") == "660.00 1320.00 1980.00"
  expect hertz("Stage 3 pinion") == "660.00 1320.00 1980.00 690.00 630.00 720.00 600.00"
  expect hertz("Stage 3 wheel") == "660.00 1320.00 1980.00 667.50 652.50 675.00 645.00"
  expect hertz("Stage 2 wheel") == "172.50 345.00 517.50 174.60 170.40 176.71 168.29"
}

test "a planetary gear's neighbors count every planet that a tooth meets" {
  // The mesh is at 99 × 0.368140 = 36.4459 Hz. The steps are 3/21, 1/39 and 3/99 of that.
  expect hertz("Stage 1 sun gear") == "36.45 72.89 109.34 41.65 31.24 46.86 26.03"
  expect hertz("Stage 1 planet gear") == "36.45 72.89 109.34 37.38 35.51 38.31 34.58"
  expect hertz("Stage 1 ring gear") == "36.45 72.89 109.34 37.55 35.34 38.65 34.24"
}

test "a bearing on a shaft has neighbors for its inner race and its rollers" {
  // 22/155 × cos 15° is 0.137099, and the cage turns at 12.9435 Hz.
  expect hertz("High-speed shaft bearing, outer race") == "232.98 465.97 698.95"
  expect hertz("High-speed shaft bearing, inner race") == "307.02 614.03 921.05 337.02 277.02"
  expect hertz("High-speed shaft bearing, rollers") == "207.39 414.78 622.17 220.33 194.45"
  expect hertz("Main shaft bearing, outer race") == "4.61 9.23 13.84"
}

test "a planet's bearing turns with the planet, and it's the outer race that has neighbors" {
  // A planet spins at 0.934510 Hz on its pin, and 34/227 is 0.149780.
  expect hertz("Stage 1 planet bearing, outer race") == "7.15 14.30 21.45 8.09 6.22"
  expect hertz("Stage 1 planet bearing, inner race") == "9.67 19.34 29.01"
  expect hertz("Stage 1 planet bearing, rollers") == "6.10 12.20 18.30 6.64 5.56"
}

test "a bearing's line allows for slip, and a gear's doesn't" {
  band = suspect("High-speed shaft bearing, outer race").lines[0].band
  expect (band.low / 10_000, band.high / 10_000) == (23_065, 23_531)
  expect suspect("Stage 3 pinion").lines[0].band == Band { low: 660_000_000, high: 660_000_000 }
}

test "every layout has suspects, and each has its own name" (gearbox: Gearbox, at: Measurement) {
  titles = line_up(gearbox, at).map(it => it.part.title(gearbox))
  expect titles.size >= 3 and Set.of(titles).size == titles.size
}

test "the largest tooth counts don't overflow" {
  speed: measurement.Rpm = each(10.0, 6000.0)
  stages = [(283, 13, 300), (281, 17, 299), (11, 277, 293), (271, 23, 297)].map(
    ((sun, planet, ring)) => gearbox.Stage {
      gears: :planetary(gearbox.Planetary { sun, planet, ring, planet_count: 9 }),
    }
  )
  expect line_up(Gearbox { stages }, Measurement { ..usual, speed }).size == 16
}
