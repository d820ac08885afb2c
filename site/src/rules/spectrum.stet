// Made-up charts, for sketching what to look for and for the practice turbine. These are only
// drawn, and no verdict reads them.
import ./bands { Band }
import ./measurement { Measurement }
import ./suspects { Line, Suspect }

// Heights run from 0 to 1.
pub data Tone { hertz: F64, height: F64 }

const noise_floor = 0.06
const ceiling = 0.96

// Even sound gears hum at their tooth rates.
pub fn healthy(suspects: [Suspect]) -> List<Tone> {
  meshes = suspects.filter(suspect => suspect.part is :mesh(_))
  meshes.flat_map(mesh => mesh.lines.map(line => Tone {
    ..raised(line),
    height: raised(line).height / 3.5,
  }))
}

// A bearing's line is put a little low in its band, as slip would put it.
pub fn raised(line: Line) -> Tone {
  height = match line.shape {
    :multiple(times) => 1.05 - 0.15 * F64(times)
    :neighbor(steps) => 0.76 - 0.12 * F64(steps.abs())
  }

  Tone { hertz: bands.in_hertz(line.band.low + (line.band.high - line.band.low) / 3), height }
}

pub fn sped_up(tones: [Tone], factor: F64) -> List<Tone> {
  tones.map(tone => Tone { ..tone, hertz: tone.hertz * factor })
}

// The stretch of a chart that's shown round a peak, in hertz, and the part of it that's asked
// about.
pub data Zoom { from: F64, to: F64, zone_from: F64, zone_to: F64, resolution: F64 }

pub fn zoom_on(peak: Band, measurement: Measurement) -> Zoom {
  resolution = bands.in_hertz(measurement.resolution.units)
  (low, high) = (bands.in_hertz(peak.low), bands.in_hertz(peak.high))
  margin = max(4.0 * resolution, 0.6 * (high - low))
  Zoom {
    from: max(0.0, low - margin),
    to: high + margin,
    zone_from: max(0.0, low - resolution / 2.0),
    zone_to: high + resolution / 2.0,
    resolution,
  }
}

// How far across the zoom a frequency is, from 0 to 1.
pub fn Zoom.across(self, hertz: F64) -> F64 { (hertz - @from) / (@to - @from) }

const sample_count = 160

// The curve that an instrument would draw, as pairs of a frequency and a height. Each tone's own
// frequency is sampled too, or a narrow one could fall between two samples.
pub fn Zoom.trace(self, tones: [Tone], noise: F64) -> List<(F64, F64)> {
  evenly = List.filled_by(sample_count + 1, n => @from + (@to - @from) * F64(n) / F64(sample_count))
  tops = tones.map(tone => tone.hertz).filter(hertz => @from <= hertz <= @to)
  (evenly + tops).sorted().map(hertz => (hertz, @height_at(hertz, tones) + noise * @grass(hertz)))
}

// The tones' powers add up, so those that are close run together into one hump.
fn Zoom.height_at(self, hertz: F64, tones: [Tone]) -> F64 {
  width = 0.36 * @resolution
  var power = 0.0
  for tone in tones {
    offset = (hertz - tone.hertz) / width
    power += (tone.height * (-offset * offset).exp()).powi(2)
  }

  power.sqrt().clamp(noise_floor, ceiling)
}

// A ripple from -1 to 1 that looks random, but is the same each time that it's drawn.
fn Zoom.grass(self, hertz: F64) -> F64 {
  step = hertz / @resolution
  ((step * 9.1).sin() + (step * 14.7).sin() + (step * 23.3).sin()) / 3.0
}

test "a narrow tone in a wide zoom is drawn at its full height" {
  zoom = zoom_on(
    Band { low: 300_000_000, high: 306_000_000 },
    Measurement { speed: 1800.0, resolution: 0.001 },
  )
  heights = zoom.trace([Tone { hertz: 302.01234, height: 0.8 }], 0.0).map(point => point.1)
  expect heights.max() == 0.8 and heights.min() == noise_floor
}
