// The page's state, which is kept in the browser so that a reload loses nothing.
import json { Json }
import storage
import ./rules/bands { Band }
import ./rules/evidence { Answer, Evidence }
import ./rules/examples
import ./rules/gearbox { Gearbox }
import ./rules/interview { Interview }
import ./rules/measurement { Measurement }
import ./rules/verdict { Verdict }

const usual_charts = Measurement { speed: 1800.0, second_speed: 1530.0, resolution: 0.5 }

data Saved is Json {
  gearbox: Gearbox = examples.three_stage,
  // The charts that were last entered, which the next interview's form starts from.
  measurement: Measurement = usual_charts,
  interview: Interview? = none,
}

// An interview as it stands. It's over when there's no question left.
pub data Progress { interview: Interview, evidence: Evidence, question: Band?, verdict: Verdict }

live saved = storage.slot("which-gear", Saved {})

pub live layout = @saved.value.gearbox
pub live last_measurement = @saved.value.measurement
pub live progress = @saved.value.interview.map(interview => progress_of(interview, @layout))

fn progress_of(interview: Interview, gearbox: Gearbox) -> Progress {
  evidence = interview.evidence(gearbox)
  Progress {
    interview,
    evidence,
    question: interview.question(evidence),
    verdict: verdict.judge(evidence),
  }
}

pub fn start(measurement: Measurement) {
  @saved.change(it => {
    it.measurement = measurement
    it.interview = Interview { measurement }
  })
}

pub fn answer(peak: Band, given: Answer) {
  @saved.change(it => if edit it.interview is some(interview) { interview.record(peak, given) })
}

pub fn go_back() {
  @saved.change(it => if edit it.interview is some(interview) { interview.go_back() })
}
