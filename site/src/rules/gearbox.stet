// The layout that an analyst enters. The limits are wide enough for any wind turbine, and keep the
// exact fractions within 64 bits.
import json { Json }

pub const max_stages = 4

pub type Teeth = Int where 8 <= it <= 300, "A gear has from 8 to 300 teeth."
pub type PlanetCount = Int where 2 <= it <= 9, "A stage has from 2 to 9 planets."
pub type RollerCount = Int where 4 <= it <= 200, "A row has from 4 to 200 rollers."
pub type Millimeters = F64 where 1.0 <= it <= 10_000.0, "A diameter is from 1 to 10,000 mm."
pub type Degrees = F64 where 0.0 <= it <= 90.0, "An angle is from 0 to 90 degrees."

pub data Bearing is Json {
  rollers: RollerCount,
  roller_diameter: Millimeters,
  pitch_diameter: Millimeters,
  contact_angle: Degrees = 0.0,
} where roller_diameter < pitch_diameter

// The ring is held still, the slow shaft carries the planets, and the sun drives the fast shaft.
pub data Planetary is Json {
  sun: Teeth,
  planet: Teeth,
  ring: Teeth,
  planet_count: PlanetCount,
  planet_bearings: List<Bearing> = [],
} where ring > sun + planet

// The wheel is on the slow shaft, and drives the pinion on the fast one.
pub data Parallel is Json { wheel: Teeth, pinion: Teeth } where wheel >= pinion

pub type Gears = planetary(Planetary) | parallel(Parallel)
pub Gears is Json

pub data Stage is Json { gears: Gears, output_bearings: List<Bearing> = [] }

// The stages run from the rotor to the generator. Shaft 0 is the rotor's, and stage n turns
// shaft n + 1.
pub data Gearbox is Json { main_bearings: List<Bearing> = [], stages: List<Stage> }
  where 1 <= stages.size <= max_stages

pub fn Gearbox.bearings_on(self, shaft: Size) -> List<Bearing> {
  if shaft == 0 { @main_bearings } else { @stages[shaft - 1].output_bearings }
}
