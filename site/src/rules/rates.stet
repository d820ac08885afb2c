// How fast each shaft turns and each mesh ticks. A rate is a count for each turn of the generator,
// so it's an exact ratio of tooth counts, whatever the wind is doing.
import ./gearbox { Gearbox, Gears }
import ./ratio { Positive, Ratio, balances }

// What a stage does in a span of time that's chosen so that every count is whole.
pub data Cycle {
  input_turns: Positive,
  output_turns: Positive,
  // How many teeth pass through one mesh.
  teeth: Positive,
  // How often a planet turns on its pin, which is 0 in a parallel stage.
  planet_turns: Int,
}

// Gears can't slip, so the same number of teeth pass on both sides of each mesh. A planetary stage
// is watched from its carrier, where the ring seems to turn backward and the sun seems slower.
pub spec fn keeps_teeth_in_step(gears: Gears, cycle: Cycle) -> Bool {
  match gears {
    :parallel(pair) => cycle.teeth == cycle.input_turns * pair.wheel
      and cycle.teeth == cycle.output_turns * pair.pinion
    :planetary(set) => cycle.teeth == cycle.input_turns * set.ring
      and cycle.teeth == cycle.planet_turns * set.planet
      and cycle.teeth == (cycle.output_turns - cycle.input_turns) * set.sun
  }
}

pub fn cycle_of(gears: Gears) -> Cycle {
  claim keeps_teeth_in_step(gears, result)

  match gears {
    :parallel(pair) => Cycle {
      input_turns: pair.pinion,
      output_turns: pair.wheel,
      teeth: pair.wheel * pair.pinion,
      planet_turns: 0,
    }
    :planetary(set) => Cycle {
      input_turns: set.sun * set.planet,
      output_turns: (set.sun + set.ring) * set.planet,
      teeth: set.ring * set.sun * set.planet,
      planet_turns: set.ring * set.sun,
    }
  }
}

// The rate of each shaft, from the rotor's to the generator's.
pub fn shaft_rates(gearbox: Gearbox) -> List<Ratio> {
  claim result.size == gearbox.stages.size + 1
  claim result[gearbox.stages.size].top == result[gearbox.stages.size].bottom
  claim every n, stage in gearbox.stages { links(stage.gears, result[n], result[n + 1]) }

  var rates = List.filled(gearbox.stages.size + 1, Ratio(1, 1))
  for n in reverse 0..gearbox.stages.size {
    rates[n] = input_rate(gearbox.stages[n].gears, rates[n + 1])
  }

  rates
}

fn input_rate(gears: Gears, output: Ratio) -> Ratio {
  claim links(gears, result, output)

  cycle = cycle_of(gears)
  output.scaled(cycle.input_turns, cycle.output_turns)
}

// The textbook step-up of a stage: wheel / pinion, or 1 + ring / sun.
spec fn links(gears: Gears, input: Ratio, output: Ratio) -> Bool {
  opaque

  match gears {
    :parallel(pair) => balances(input, pair.wheel, output, pair.pinion)
    :planetary(set) => balances(input, set.sun + set.ring, output, set.sun)
  }
}

// The rate of anything that happens `count` times in a stage's cycle.
pub fn Cycle.rate(self, count: Positive, input: Ratio) -> Ratio {
  claim balances(result, @input_turns, input, count)

  input.scaled(count, @input_turns)
}

// How many times faster the generator turns than the rotor.
pub fn step_up(gearbox: Gearbox) -> Ratio {
  rotor = shaft_rates(gearbox)[0]
  Ratio(rotor.bottom, rotor.top)
}
