// Where the textbook puts a gear's lines, from the tooth counts alone. Only claims use this, and it
// shares none of the arithmetic in suspects.stet that it checks.
import ./gearbox { Gears }
import ./measurement { Measurement }
import ./parts { Cog }
import ./ratio { Ratio }
import ./suspects { Line, Shape }

// This is 0 if the stage has no such gear.
pub spec fn teeth_on(gears: Gears, cog: Cog) -> Int {
  match (gears, cog) {
    (:parallel(pair), :wheel) => pair.wheel
    (:parallel(pair), :pinion) => pair.pinion
    (:planetary(set), :sun) => set.sun
    (:planetary(set), :planet) => set.planet
    (:planetary(set), :ring) => set.ring
    else => 0
  }
}

// How often one tooth knocks as its gear goes round: a sun's or a ring's meets every planet.
pub spec fn meetings(gears: Gears, cog: Cog) -> Int {
  if gears is :planetary(set) and cog is :sun | :ring { set.planet_count } else { 1 }
}

// The tooth rate is the slow shaft's rate times this.
pub spec fn driving_teeth(gears: Gears) -> Int {
  match gears {
    :parallel(pair) => pair.wheel
    :planetary(set) => set.ring
  }
}

// A signature has three multiples of the tooth rate. A gear's also has two neighbors on each side,
// unless they'd be at or below 0 Hz. With no cog, this and the rest are about the mesh.
pub spec fn is_in_signature(shape: Shape, gears: Gears, cog: Cog?) -> Bool {
  match shape {
    :multiple(times) => 1 <= times <= 3
    :neighbor(steps) => cog is some(gear)
      and steps is -2 | -1 | 1 | 2
      and teeth_on(gears, gear) + steps * meetings(gears, gear) > 0
  }
}

// Whether a line is at `times / over` of the tooth rate, where `input` is the slow shaft's rate.
pub spec fn is_at(
  line: Line,
  times: Int,
  over: Int,
  gears: Gears,
  input: Ratio,
  on: Measurement,
) -> Bool {
  on.places(line.band, input.top * driving_teeth(gears) * times, input.bottom * over)
}

// A gear's neighbors are the tooth rate × meetings / teeth apart.
pub spec fn is_in_place(
  line: Line,
  gears: Gears,
  cog: Cog?,
  input: Ratio,
  on: Measurement,
) -> Bool {
  match line.shape {
    :multiple(times) => is_at(line, times, 1, gears, input, on)
    :neighbor(steps) => cog is some(gear)
      and is_at(
        line,
        teeth_on(gears, gear) + steps * meetings(gears, gear),
        teeth_on(gears, gear),
        gears,
        input,
        on,
      )
  }
}

// Whether these are all of the signature's lines and no others, each in its place.
pub spec fn is_signature(
  lines: [Line],
  gears: Gears,
  cog: Cog?,
  input: Ratio,
  on: Measurement,
) -> Bool {
  (every line in lines {
    is_in_signature(line.shape, gears, cog) and is_in_place(line, gears, cog, input, on)
  })
    and every shape: Shape {
      if is_in_signature(shape, gears, cog) {
        any line in lines { line.shape == shape }
      }
    }
}
