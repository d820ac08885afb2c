// Gearboxes to start from. The tooth counts follow NREL's two public reference designs, and the
// bearings are only plausible.
import ./gearbox { Bearing, Gearbox, Parallel, Planetary, Stage }

pub const three_stage = Gearbox {
  main_bearings: [bearing(28, 54.0, 505.0, angle: 11.0)],
  stages: [
    Stage {
      gears: :planetary(Planetary {
        sun: 21,
        planet: 39,
        ring: 99,
        planet_count: 3,
        planet_bearings: [bearing(18, 34.0, 227.0)],
      }),
      output_bearings: [bearing(41, 24.0, 330.0)],
    },
    Stage {
      gears: :parallel(Parallel { wheel: 82, pinion: 23 }),
      output_bearings: [bearing(17, 22.0, 140.0)],
    },
    Stage {
      gears: :parallel(Parallel { wheel: 88, pinion: 22 }),
      output_bearings: [bearing(18, 22.0, 155.0, angle: 15.0)],
    },
  ],
}

pub const twin_planetary = Gearbox {
  main_bearings: [bearing(32, 110.0, 1280.0, angle: 9.0)],
  stages: [
    Stage {
      gears: :planetary(Planetary {
        sun: 19,
        planet: 17,
        ring: 56,
        planet_count: 3,
        planet_bearings: [bearing(24, 56.0, 500.0)],
      }),
    },
    Stage {
      gears: :planetary(Planetary {
        sun: 18,
        planet: 36,
        ring: 93,
        planet_count: 3,
        planet_bearings: [bearing(21, 46.0, 380.0)],
      }),
      output_bearings: [bearing(36, 38.0, 520.0)],
    },
    Stage {
      gears: :parallel(Parallel { wheel: 95, pinion: 24 }),
      output_bearings: [bearing(16, 42.0, 265.0)],
    },
  ],
}

fn bearing(rollers: Int, roller_diameter: F64, pitch_diameter: F64, angle: F64 = 0.0) -> Bearing {
  Bearing { rollers, roller_diameter, pitch_diameter, contact_angle: angle }
}
