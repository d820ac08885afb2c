// The parts that can wear, and what an analyst calls them.
import ./examples
import ./gearbox { Gearbox }

pub table Cog | label: Str {
  sun         | "sun gear"
  planet      | "planet gear"
  ring        | "ring gear"
  wheel       | "wheel"
  pinion      | "pinion"
}

pub table Surface | label: Str {
  outer_race      | "outer race"
  inner_race      | "inner race"
  rollers         | "rollers"
}

pub type Seat = shaft(Size) | planets(stage: Size)

// One bearing: where it sits, and which one it is of those that sit there.
pub data Mount { seat: Seat, index: Size }

// A mesh stands for wear that's spread evenly round its gears, as misalignment or poor oil causes.
pub type Part = gear(stage: Size, cog: Cog) | mesh(stage: Size) | bearing(Mount, Surface)

pub fn Part.title(self, gearbox: Gearbox) -> Text {
  match self {
    :gear(stage, cog) => "Stage {stage + 1} {cog.label}"
    :mesh(stage) => "Stage {stage + 1} mesh, worn evenly"
    :bearing(mount, surface) => "{mount.title(gearbox)}, {surface.label}"
  }
}

pub fn Mount.title(self, gearbox: Gearbox) -> Text {
  place = @seat.title(gearbox)
  is_alone = @seat.bearings(gearbox).size == 1
  if is_alone { "{place} bearing" } else { "{place} bearing {@index + 1}" }
}

pub fn Seat.title(self, layout: Gearbox) -> Text {
  match self {
    :shaft(shaft) => shaft_title(shaft, layout.stages.size)
    :planets(stage) => "Stage {stage + 1} planet"
  }
}

// The places that must have bearings, but for which none were entered.
pub fn bare_seats(layout: Gearbox) -> List<Seat> {
  var seats: List<Seat> = [:shaft(0)]
  for n, stage in layout.stages {
    if stage.gears is :planetary(_) { seats.push(:planets(n)) }
    seats.push(:shaft(n + 1))
  }

  seats.filter(seat => seat.bearings(layout).is_empty())
}

pub fn Seat.bearings(self, layout: Gearbox) -> List<gearbox.Bearing> {
  match self {
    :shaft(shaft) => layout.bearings_on(shaft)
    :planets(stage) => match layout.stages[stage].gears {
      :planetary(set) => set.planet_bearings
      :parallel(_) => []
    }
  }
}

pub fn shaft_title(shaft: Size, stage_count: Size) -> Text {
  if shaft == 0 { return "Main shaft" }
  if shaft == stage_count { return "High-speed shaft" }
  if shaft == stage_count - 1 { return "Intermediate shaft" }
  if shaft == 1 { "Low-speed shaft" } else { "Middle shaft" }
}

test "no two shafts share a name" {
  stage_count = each(1..=gearbox.max_stages)
  titles = List.filled_by(stage_count + 1, shaft => shaft_title(shaft, stage_count))
  expect Set.of(titles).size == titles.size
}

test "a place with no bearings is bare, and a parallel stage has no planets to be" {
  var layout = copy examples.twin_planetary
  layout.main_bearings = []
  if edit layout.stages[1].gears is :planetary(set) { set.planet_bearings = [] }
  expect bare_seats(layout) == [:shaft(0), :shaft(1), :planets(1)]
}
