import ./evidence { Reading }
import ./examples { three_stage }
import ./gearbox { Bearing }
import ./helpers { by_eye, usual }

test "if no resolution would uncover a part, it says so and asks for none" {
  // This outer race knocks at 657 Hz, give or take 1%, and the last tooth rate is 660 Hz.
  var layout = copy three_stage
  layout.stages[2].output_bearings = [
    Bearing { rollers: 48, roller_diameter: 14.0, pitch_diameter: 160.0 },
  ]
  blank = by_eye(suspects.line_up(layout, usual), usual, [])
  quiet = blank.peaks.map(peak => Reading { peak, answer: :absent })
  said = advice.on(:quiet, by_eye(blank.suspects, usual, quiet), layout)
  expect said.headline == "Damage can't be ruled out"
  expect said.steps == [
    "No finer resolution would help with these, so watch the oil and the filter for their steel: "
      + "High-speed shaft bearing, outer race.",
  ]
  expect said.offers == [Offer { label: "Enter new charts", charts: usual }]
}
