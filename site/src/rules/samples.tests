// Charts of the 750 kW example, as the tests of files use them.
import ./chart { Chart }
import ./exports { Exports }
import ./measurement { Measurement }

// The example's tooth lines at 1,800 rpm, worked out by hand.
pub const tooth_hertz = [
  36.445884, 72.891768, 109.337652, 172.5, 345.0, 517.5, 660.0, 1320.0, 1980.0,
]

// The heights of a chart that has a point every 0.25 Hz, from 0 Hz.
pub data Sample { heights: List<F64> }

fn place_of(hertz: F64) -> Int {
  (hertz * 4.0).round().to_int() else panic("that's no frequency")
}

// It ends at 2,000 Hz. Its heights are 1, except for 20 at the point nearest each tooth line.
pub fn sound(rpm: F64) -> Sample {
  lines = tooth_hertz.map(hertz => hertz * rpm / 1800.0).filter(hertz => hertz <= 2000.0)
  Sample { heights: List.filled(8001, 1.0) }.spiked(lines, height: 20.0)
}

pub fn Sample.spiked(take self, places: [F64], height: F64 = 10.0) -> Sample {
  for hertz in places { @heights[place_of(hertz)] = height }
  self
}

pub fn Sample.ending_at(self, hertz: F64) -> Sample {
  Sample { heights: @heights[..=place_of(hertz)] }
}

pub fn Sample.times(self, factor: F64) -> Sample {
  Sample { heights: @heights.map(height => (height * factor).round_to(9)) }
}

pub fn Sample.text(self) -> Text {
  "Hz;g\n{List.filled_by(@heights.size, n => "{F64(n) * 0.25};{@heights[n]}\n").join("")}"
}

pub fn Sample.chart(self, name: Str = "chart.csv") -> Chart {
  chart.parse(name, @text()) catch e { panic("a sample was refused: {e}") }
}

// How the files that `loaded` gives were taken.
pub const sampled = Measurement {
  speed: 1800.0,
  second_speed: 1440.0,
  resolution: 0.5,
  healthy_speed: 1800.0,
}

// The high-speed shaft bearing's outer race, at 1,800 rpm and at 1,440.
pub const race_hertz = [232.5, 465.0, 697.5]
pub const moved_race_hertz = [186.0, 372.0, 558.0]

pub fn worn_race() -> Sample { sound(1800.0).spiked(race_hertz) }

pub fn moved_race() -> Sample { sound(1440.0).spiked(moved_race_hertz) }

pub fn loaded(
  first: Sample? = sound(1800.0),
  second: Sample? = sound(1440.0),
  healthy: Sample? = sound(1800.0),
) -> Exports {
  Exports {
    first: first.map(it => Frozen.of(it.chart(name: "first.csv"))),
    second: second.map(it => Frozen.of(it.chart(name: "second.csv"))),
    healthy: healthy.map(it => Frozen.of(it.chart(name: "healthy.csv"))),
  }
}
