// Each part's signature: the lines that it raises on the chart when it's damaged.
import ./bands { Band, Microhertz }
import ./gearbox { Bearing, Gearbox, Gears }
import ./measurement { Measurement, equal_rates_land_alike }
import ./parts { Cog, Mount, Part, Seat, Surface }
import ./rates { Cycle }
import ./ratio { Positive, Ratio }
import ./textbook { driving_teeth, is_at, is_signature, meetings, teeth_on }

// Rollers slip a little, so a bearing's line is a band this far to each side of its formula.
const slip = 0.01

const multiples = [1, 2, 3]
const gear_neighbors = [1, -1, 2, -2]
const bearing_neighbors = [1, -1]

// A line is a multiple of the part's base frequency, or some steps to one side of that.
pub type Shape = multiple(Int) | neighbor(steps: Int)

pub data Line { shape: Shape, band: Band }

pub data Suspect {
  part: Part,
  // In the order in which they're asked about, beginning with the base frequency.
  lines: List<Line>,
  // The step between its neighbors, if it has any.
  spacing: Microhertz? = none,
} where lines.size >= 1

// Whether this part, if it were damaged, would help to raise that peak.
pub fn Suspect.rings_in(self, peak: Band) -> Bool { @lines.any(line => peak.holds(line.band)) }

spec fn has_every_gear(suspects: [Suspect], stage: Size, gears: Gears) -> Bool {
  (any suspect in suspects { suspect.part == :mesh(stage) }) and every cog: Cog {
    teeth_on(gears, cog) == 0 or any suspect in suspects { suspect.part == :gear(stage, cog) }
  }
}

// Whether this is one of a stage's gears or its mesh, with the textbook's signature.
spec fn is_true_to(
  suspect: Suspect,
  stage: Size,
  gears: Gears,
  input: Ratio,
  on: Measurement,
) -> Bool {
  match suspect.part {
    :mesh(n) => n == stage and is_signature(suspect.lines, gears, none, input, on)
    :gear(n, cog) =>
      n == stage and teeth_on(gears, cog) > 0 and is_signature(suspect.lines, gears, cog, input, on)
    :bearing(_, _) => false
  }
}

// Every part of the gearbox, from the fast end to the slow one, since the fast end fails most
// often.
pub fn line_up(gearbox: Gearbox, measurement: Measurement) -> List<Suspect> {
  // Each gear and mesh is there, with the lines that its tooth counts give it.
  claim every n, stage in gearbox.stages { has_every_gear(result, n, stage.gears) }
  claim every suspect in result {
    suspect.part is :bearing(_, _) or any n, stage in gearbox.stages {
      is_true_to(suspect, n, stage.gears, rates.shaft_rates(gearbox)[n], measurement)
    }
  }

  shafts = rates.shaft_rates(gearbox)
  var found = List<Suspect>()
  for n in reverse 0..gearbox.stages.size {
    gears = gearbox.stages[n].gears
    cycle = rates.cycle_of(gears)
    found.append(gear_suspects(n, gears, shafts[n], measurement))
    found.append(bearing_suspects(gearbox, :shaft(n + 1), measurement.band_of(shafts[n + 1]).low))
    if gears is :planetary(_) {
      spin = measurement.band_of(cycle.rate(cycle.planet_turns, shafts[n]))
      found.append(bearing_suspects(gearbox, :planets(n), spin.low))
    }
  }

  found + bearing_suspects(gearbox, :shaft(0), measurement.band_of(shafts[0]).low)
}

// A damaged tooth knocks each time that it comes into mesh, which puts neighbors round the mesh's
// line at that rate. Wear that's even has no such beat.
fn gear_suspects(
  stage: Size,
  gears: Gears,
  input: Ratio,
  measurement: Measurement,
) -> List<Suspect> {
  claim has_every_gear(result, stage, gears)
  claim every suspect in result { is_true_to(suspect, stage, gears, input, measurement) }

  cycle = rates.cycle_of(gears)
  mesh_lines = multiples.map(times => multiple_line(gears, times, input, measurement))
  prove is_signature(mesh_lines, gears, none, input, measurement)
  var found: List<Suspect> = [Suspect { part: :mesh(stage), lines: mesh_lines }]
  cogs = knocks_in_cycle(gears, cycle)
  for at, (cog, knocks) in cogs {
    invariant every done in 0..at { found[done + 1].part == :gear(stage, cogs[done].0) }

    lines = mesh_lines + gear_neighbors.filter_map(
      steps => neighbor_line(gears, cog, knocks, steps, input, measurement)
    )
    prove is_signature(lines, gears, cog, input, measurement)
    spacing = band_for(knocks, cycle, input, measurement).low
    found.push(Suspect { part: :gear(stage, cog), lines, spacing })
  }

  found
}

fn multiple_line(gears: Gears, times: Positive, input: Ratio, on: Measurement) -> Line {
  claim result.shape == :multiple(times) and is_at(result, times, 1, gears, input, on)

  cycle = rates.cycle_of(gears)
  band = band_for(times * cycle.teeth, cycle, input, on)
  Line { shape: :multiple(times), band }
}

// This is none if the neighbor would be at or below 0 Hz.
fn neighbor_line(
  gears: Gears,
  cog: Cog,
  knocks: Int,
  steps: Int,
  input: Ratio,
  on: Measurement,
) -> Line? {
  spec teeth = teeth_on(gears, cog)
  spec times = teeth + steps * meetings(gears, cog)
  proved require teeth > 0 and knocks * teeth == rates.cycle_of(gears).teeth * meetings(gears, cog)
  claim (result is none) == (times <= 0)
  claim if result is some(line) {
    line.shape == :neighbor(steps) and is_at(line, times, teeth, gears, input, on)
  }

  cycle = rates.cycle_of(gears)
  count = cycle.teeth + steps * knocks

  // That's `times / teeth` of the tooth rate, where the textbook puts it.
  prove count * teeth == cycle.teeth * times
  if count <= 0 { return none }
  band = band_for(count, cycle, input, on)
  proof lands_at(band, count, times, teeth, gears, cycle, input, on)
  Line { shape: :neighbor(steps), band }
}

// Where the chart shows something that happens `count` times in a stage's cycle.
fn band_for(count: Positive, cycle: Cycle, input: Ratio, on: Measurement) -> Band {
  claim on.places(result, input.top * count, input.bottom * cycle.input_turns)

  on.band_of(cycle.rate(count, input))
}

// A count that's `times / over` of a cycle's teeth lands at that much of the tooth rate.
proof fn lands_at(
  band: Band,
  count: Int,
  times: Int,
  over: Int,
  gears: Gears,
  cycle: Cycle,
  input: Ratio,
  on: Measurement,
) {
  require rates.keeps_teeth_in_step(gears, cycle)
  require on.places(band, input.top * count, input.bottom * cycle.input_turns)
  require over > 0 and count * over == cycle.teeth * times
  claim on.places(band, input.top * driving_teeth(gears) * times, input.bottom * over)

  equal_rates_land_alike(
    on,
    band,
    input.top * count,
    input.bottom * cycle.input_turns,
    input.top * driving_teeth(gears) * times,
    input.bottom * over,
  )
}

// How often one tooth of each gear comes into mesh. The sun's and the ring's meet every planet.
fn knocks_in_cycle(gears: Gears, cycle: Cycle) -> List<(Cog, Int)> {
  proved require rates.keeps_teeth_in_step(gears, cycle)
  claim every cog: Cog {
    (teeth_on(gears, cog) > 0) == any pair in result { pair.0 == cog }
  }

  claim every pair in result {
    pair.1 * teeth_on(gears, pair.0) == cycle.teeth * meetings(gears, pair.0)
  }

  match gears {
    :parallel(_) => [(:pinion, cycle.output_turns), (:wheel, cycle.input_turns)]
    :planetary(set) => [
      (:sun, set.planet_count * (cycle.output_turns - cycle.input_turns)),
      (:planet, cycle.planet_turns),
      (:ring, set.planet_count * cycle.input_turns),
    ]
  }
}

// `turning` is how fast one race turns against the other.
fn bearing_suspects(gearbox: Gearbox, seat: Seat, turning: Microhertz) -> List<Suspect> {
  claim every suspect in result { suspect.part is :bearing(_, _) }

  var found = List<Suspect>()
  for index, bearing in seat.bearings(gearbox) {
    for surface in Surface.all {
      base = knocks_per_turn(bearing, surface) * F64(turning)
      spacing = beats_per_turn(bearing, surface, seat).map(beats => whole(beats * F64(turning)))
      part = Part.bearing(Mount { seat, index }, surface)
      found.push(Suspect { part, lines: bearing_lines(base, spacing), spacing })
    }
  }

  found
}

fn bearing_lines(base: F64, spacing: Microhertz?) -> List<Line> {
  lines = multiples.map(n => Line { shape: :multiple(n), band: with_slip(F64(n) * base) })
  step = spacing else return lines
  first = lines[0].band
  neighbors = bearing_neighbors.filter(steps => first.low + steps * step > 0).map(steps => Line {
    shape: :neighbor(steps),
    band: Band { low: first.low + steps * step, high: first.high + steps * step },
  })

  lines + neighbors
}

// The usual BPFO, BPFI and twice BSF, since a flaw on a roller strikes both races in each spin.
fn knocks_per_turn(bearing: Bearing, surface: Surface) -> F64 {
  size = relative_size(bearing)
  match surface {
    :outer_race => F64(bearing.rollers) / 2.0 * (1.0 - size)
    :inner_race => F64(bearing.rollers) / 2.0 * (1.0 + size)
    :rollers => bearing.pitch_diameter / bearing.roller_diameter * (1.0 - size * size)
  }
}

// How often a flaw is carried through the loaded side of the bearing, which makes its knocks swell
// and fade. On a shaft the inner race turns, and in a planet the outer one does.
fn beats_per_turn(bearing: Bearing, surface: Surface, seat: Seat) -> F64? {
  match (surface, seat) {
    (:inner_race, :shaft(_)) | (:outer_race, :planets(_)) => 1.0
    (:outer_race, :shaft(_)) | (:inner_race, :planets(_)) => none
    (:rollers, :shaft(_)) => (1.0 - relative_size(bearing)) / 2.0
    (:rollers, :planets(_)) => (1.0 + relative_size(bearing)) / 2.0
  }
}

fn relative_size(bearing: Bearing) -> F64 {
  bearing.roller_diameter / bearing.pitch_diameter * bearing.contact_angle.to_radians().cos()
}

fn with_slip(frequency: F64) -> Band {
  Band { low: whole(frequency * (1.0 - slip)), high: whole(frequency * (1.0 + slip)) }
}

fn whole(frequency: F64) -> Microhertz {
  frequency.round().to_int(low: 0) else panic("a layout's limits keep its frequencies in range")
}
