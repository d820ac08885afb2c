import ./bands { Band }
import ./evidence { Answer, Evidence, Reading }
import ./examples
import ./measurement { Measurement }
import ./suspects { Suspect }

pub const coarse = Measurement { speed: 1800.0, second_speed: 1530.0, resolution: 0.5 }
pub const fine = Measurement { ..coarse, resolution: 0.05 }

// The three-stage example, with an answer for the peak nearest to each of these frequencies.
pub fn after(measurement: Measurement, answers: [(F64, Answer)]) -> Evidence {
  line_up = suspects.line_up(examples.three_stage, measurement)
  blank = Evidence(line_up, measurement, [])
  readings = answers.map(((hertz, answer)) => Reading { peak: peak_near(blank, hertz), answer })
  Evidence(line_up, measurement, readings)
}

pub fn peak_near(evidence: Evidence, hertz: F64) -> Band {
  frequency = (hertz * 1e6).to_int() else panic("that's no frequency")
  evidence.peaks.min_by(peak => peak.distance_to(frequency)) else panic("there are no peaks")
}

pub fn title(suspect: Suspect) -> Text { suspect.part.title(examples.three_stage) }

pub fn called(evidence: Evidence, name: Str) -> Suspect {
  evidence.suspects.first_where(suspect => title(suspect) == name) else panic("there's no {name}")
}
