import ./advice { Advice }
import ./bands { Band }
import ./evidence { Answer, Evidence, Reading }
import ./examples
import ./measurement { Measurement, Resolution, Rpm }
import ./survey { Survey }
import ./suspects { Suspect }

// Charts that are read by eye, each named for its Sharpness.
pub const usual = Charts { sharpness: :usual, check: :slower }.measurement()
pub const fine = Charts { sharpness: :fine, check: :slower }.measurement()

// A band of just one frequency, in microhertz.
pub fn at(frequency: Int) -> Band { Band { low: frequency, high: frequency } }

pub const no_files = Survey {}

pub fn by_eye(line_up: [Suspect], measurement: Measurement, readings: [Reading]) -> Evidence {
  Evidence(line_up, measurement, readings, no_files)
}

// The three-stage example, with an answer for the peak nearest to each of these frequencies.
pub fn after(measurement: Measurement, answers: [(F64, Answer)]) -> Evidence {
  line_up = suspects.line_up(examples.three_stage, measurement)
  blank = by_eye(line_up, measurement, [])
  readings = answers.map(((hertz, answer)) => Reading { peak: peak_near(blank, hertz), answer })
  by_eye(line_up, measurement, readings)
}

pub fn peak_near(evidence: Evidence, hertz: F64) -> Band {
  frequency = (hertz * 1e6).to_int() else panic("that's no frequency")
  evidence.peaks.min_by(peak => peak.distance_to(frequency)) else panic("there are no peaks")
}

pub fn suspects_in(evidence: Evidence, peak: Band) -> List<Suspect> {
  evidence.suspects.filter(suspect => suspect.rings_in(peak))
}

pub fn title(suspect: Suspect) -> Text { suspect.part.title(examples.three_stage) }

pub fn called(evidence: Evidence, name: Str) -> Suspect {
  evidence.suspects.first_where(suspect => title(suspect) == name) else panic("there's no {name}")
}

// Charts from the finest to one that blurs a whole stage, and speed checks from good to useless.
pub table Sharpness | resolution: Resolution {
  fine              | 0.05
  usual             | 0.5
  coarse            | 2.0
  smeared           | 10.0
}

pub table SpeedCheck | second_speed: Rpm? {
  slower             | 1530.0
  faster             | 2400.0
  slight             | 1790.0
  missing            | none
}

pub data Charts { sharpness: Sharpness, check: SpeedCheck }

pub fn Charts.measurement(self) -> Measurement {
  Measurement {
    speed: 1800.0,
    second_speed: @check.second_speed,
    resolution: @sharpness.resolution,
  }
}

// Answers for one part's peaks, in the order of its lines. Answers that were scattered over the
// whole chart would hardly ever add up to a verdict.
pub data Hunch { suspect: u8, answers: List<Answer> }

pub fn after_hunches(charts: Charts, hunches: [Hunch]) -> Evidence {
  blank = after(charts.measurement(), [])
  readings = hunches.flat_map(hunch => {
    peaks = blank.peaks_for(blank.suspects[Int(hunch.suspect) % blank.suspects.size])
    count = min(peaks.size, hunch.answers.size)
    List.filled_by(count, n => Reading { peak: peaks[n], answer: hunch.answers[n] })
  })

  by_eye(blank.suspects, blank.measurement, readings)
}

pub fn sends_her_to_inspect(said: Advice) -> Bool {
  wording = ([said.reason, said.steps_title] + said.steps).join(" ").lower_ascii()
  wording.contains("inspect") or wording.contains("borescope")
}
