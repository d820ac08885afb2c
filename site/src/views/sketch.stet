// Where everything goes in the drawing of a gearbox. Each gear has its real number of teeth, is
// turned so that they mesh, and spins at its real rate, only much slower.
import math { pi, tau }
import ../rules/gearbox { Gearbox, Parallel, Planetary }
import ../rules/parts { Cog }
import ../rules/rates

pub const height = 292.0
pub const rotor_radius = 112.0
pub const generator_width = 96.0

const axis = 134.0
const shaft_length = 76.0
const ring_radius = 94.0
const ring_rim = 13.0
const center_distance = 104.0
const pinion_offset = 28.0
const seconds_per_generator_turn = 2.0

pub data Point { x: F64, y: F64 }

pub data Gear {
  cog: Cog,
  teeth: Int,
  center: Point,
  radius: F64,
  // The angle of its first tooth.
  phase: F64,
  // The seconds that a turn takes, which are negative if it turns counterclockwise.
  period: F64,
}

pub data StageSketch {
  // The gears whose centers stand still.
  gears: List<Gear>,
  // These ride on the carrier, so their centers and periods are relative to it.
  planets: List<Gear> = [],
  input: Point,
  input_period: F64,
  output: Point,
  left: F64,
  right: F64,
}

pub data Shaft { from: Point, to: Point, bearing_x: F64 }

pub data Sketch {
  rotor: Point,
  stages: List<StageSketch>,
  shafts: List<Shaft>,
  generator: Point,
  width: F64,
}

pub fn of(gearbox: Gearbox) -> Sketch {
  periods = rates.shaft_rates(gearbox).map(rate => seconds_per_generator_turn / rate.to_float())
  rotor = Point { x: rotor_radius + 8.0, y: axis }
  var stages = List<StageSketch>(), shafts = List<Shaft>()
  var from = rotor, edge = rotor.x + rotor_radius - shaft_length / 2.0, direction = 1.0
  for n, stage in gearbox.stages {
    start = Point { x: edge + shaft_length, y: from.y }
    (input, output) = (direction * periods[n], direction * periods[n + 1])
    drawn = match stage.gears {
      :planetary(set) => planetary(set, start, input, output)
      :parallel(pair) => parallel(pair, start, input, -output)
    }

    if stage.gears is :parallel(_) { direction = -direction }
    shafts.push(Shaft { from, to: drawn.input, bearing_x: edge + shaft_length / 2.0 })
    (from, edge) = (drawn.output, drawn.right)
    stages.push(drawn)
  }

  generator = Point { x: edge + shaft_length, y: from.y }
  shafts.push(Shaft { from, to: generator, bearing_x: edge + shaft_length / 2.0 })
  Sketch { rotor, stages, shafts, generator, width: generator.x + generator_width + 24.0 }
}

fn planetary(set: Planetary, start: Point, input_period: F64, output_period: F64) -> StageSketch {
  center = Point { x: start.x + ring_radius + ring_rim, y: start.y }
  sun_radius = ring_radius * F64(set.sun) / F64(set.ring)

  // A planet with an even number of teeth points one at the sun whenever it points one at the ring.
  sun_phase = if set.planet % 2 == 0 { pi / F64(set.sun) } else { 0.0 }
  StageSketch {
    gears: [
      Gear { cog: :ring, teeth: set.ring, center, radius: ring_radius, phase: 0.0, period: 0.0 },
      Gear {
        cog: :sun,
        teeth: set.sun,
        center,
        radius: sun_radius,
        phase: sun_phase,
        period: output_period,
      },
    ],
    planets: List.filled_by(set.planet_count, n => planet(set, n, sun_radius, input_period)),
    input: center,
    input_period,
    output: center,
    left: start.x,
    right: center.x + ring_radius + ring_rim,
  }
}

// Each planet is where the first would be after rolling that far round the ring.
fn planet(set: Planetary, n: Int, sun_radius: F64, carrier_period: F64) -> Gear {
  angle = tau * F64(n) / F64(set.planet_count)
  turns_per_orbit = F64(set.ring) / F64(set.planet)
  Gear {
    cog: :planet,
    teeth: set.planet,
    center: toward(angle, (ring_radius + sun_radius) / 2.0),
    radius: (ring_radius - sun_radius) / 2.0,
    phase: angle * (1.0 - turns_per_orbit),
    period: -carrier_period / turns_per_orbit,
  }
}

fn parallel(pair: Parallel, start: Point, input_period: F64, output_period: F64) -> StageSketch {
  wheel_radius = center_distance * F64(pair.wheel) / F64(pair.wheel + pair.pinion)
  pinion_radius = center_distance - wheel_radius

  // The pinions go above and below by turns, so that the train stays near the axis.
  angle = (pinion_offset / center_distance).asin() * (if start.y < axis - 1.0 { 1.0 } else { -1.0 })
  input = Point { x: start.x + wheel_radius, y: start.y }
  offset = toward(angle, center_distance)
  output = Point { x: input.x + offset.x, y: input.y + offset.y }
  facing_gap = angle + pi + pi / F64(pair.pinion)
  StageSketch {
    gears: [
      Gear {
        cog: :wheel,
        teeth: pair.wheel,
        center: input,
        radius: wheel_radius,
        phase: angle,
        period: input_period,
      },
      Gear {
        cog: :pinion,
        teeth: pair.pinion,
        center: output,
        radius: pinion_radius,
        phase: facing_gap,
        period: output_period,
      },
    ],
    input,
    input_period,
    output,
    left: start.x,
    right: output.x + pinion_radius,
  }
}

pub fn toward(angle: F64, distance: F64) -> Point {
  Point { x: distance * angle.cos(), y: distance * angle.sin() }
}

// The gear as an SVG path round its own center. A ring is a disk with a gear-shaped hole.
pub fn Gear.outline(self) -> Text {
  pitch = tau / F64(@teeth)
  depth = @radius * pitch * 0.33
  corners = [(-0.36, -depth), (-0.14, depth), (0.14, depth), (0.36, -depth)]
  var path = ""
  for tooth in 0..@teeth {
    for (along, out) in corners {
      corner = toward(@phase + (F64(tooth) + along) * pitch, @radius + out)
      path += "{if path.is_empty() { "M" } else { "L" }}{corner.x.to_fixed(2)} {corner.y.to_fixed(2)}"
    }
  }

  if @cog == :ring { "{path}Z{circle(@radius + ring_rim)}" } else { "{path}Z{@cutouts()}" }
}

// A wheel has holes in its web, without which it would hardly seem to turn.
fn Gear.cutouts(self) -> Text {
  if @cog != :wheel { return "" }
  List
    .filled_by(6, n => circle(@radius * 0.2, around: toward(tau * F64(n) / 6.0, @radius * 0.56)))
    .join("")
}

fn circle(radius: F64, around: Point = Point { x: 0.0, y: 0.0 }) -> Text {
  arc = "a{radius.to_fixed(2)} {radius.to_fixed(2)} 0 1 0"
  span = (2.0 * radius).to_fixed(2)
  "M{(around.x - radius).to_fixed(2)} {around.y.to_fixed(2)}{arc} {span} 0{arc} -{span} 0Z"
}
