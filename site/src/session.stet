// The page's state, which is kept in the browser so that a reload loses nothing.
import json { Json }
import storage
import widgets/toasts
import ./rules/bands { Band }
import ./rules/evidence { Answer, Evidence, Reading }
import ./rules/examples
import ./rules/gearbox { Gearbox }
import ./rules/interview { Interview }
import ./rules/measurement { Measurement }
import ./rules/practice { Practice }
import ./rules/verdict { Verdict, is_backed }

data Saved is Json {
  gearbox: Gearbox = examples.three_stage,
  // The charts that were last entered, which the next interview's form starts from.
  measurement: Measurement = practice.charts,
  interview: Interview? = none,
}

// An interview as it stands. It's over when there's no question left.
pub type Progress {
  pub readonly interview: Interview,
  pub readonly evidence: Evidence,
  pub readonly question: Band?,
  pub readonly verdict: Verdict,
}
  claim is_backed(@verdict, @evidence)

live saved = storage.slot("which-gear", Saved {}, on.outside_change: offer_undo.stop())

pub live layout = @saved.value.gearbox
pub live last_measurement = @saved.value.measurement
pub live progress = @saved.value.interview.map(interview => progress_of(interview, @layout))

fn progress_of(interview: Interview, gearbox: Gearbox) -> Progress {
  evidence = interview.evidence(gearbox)
  Progress {
    interview,
    evidence,
    question: interview.question(evidence),
    verdict: verdict.judge(evidence),
  }
}

// This leaves any offer to undo standing, since it runs as she leaves a field to press Undo.
pub fn keep_charts(measurement: Measurement) { @saved.change(it => it.measurement = measurement) }

pub fn start(measurement: Measurement) {
  change(it => {
    it.measurement = measurement
    it.interview = Interview { measurement }
  })
}

// With no fault given, one is picked at random.
pub fn start_practice(fault: Size?) {
  fresh = Interview { measurement: practice.charts }
  turbine = match fault {
    some(place) => Practice { fault: place }
    none => practice.surprise(fresh.evidence(@layout), u64(Random.below(1 << 32)))
  }

  change(it => it.interview = Interview { ..fresh, practice: turbine })
}

pub fn answer(peak: Band, given: Answer) {
  change(it => if edit it.interview is some(interview) { interview.record(peak, given) })
}

pub fn go_back() {
  change(it => if edit it.interview is some(interview) { interview.go_back() })
}

pub fn ask_about(peak: Band) {
  change(it => if edit it.interview is some(interview) { interview.chosen = peak })
}

pub fn screen_the_rest() {
  change(it => if edit it.interview is some(interview) { interview.is_thorough = true })
}

pub fn remeasure(measurement: Measurement) {
  change_undoably("Some answers don't hold for the new charts.", it => {
    if edit it.interview is some(interview) { interview.remeasure(it.gearbox, measurement) }
    if it.interview?.practice is none { it.measurement = measurement }
  })
}

// Answers are about one gearbox's peaks, so they go when it does.
pub fn use_layout(gearbox: Gearbox) {
  if gearbox == @layout { return }
  change_undoably(
    "The gearbox was replaced, and any answers about the old one were cleared.",
    it => {
      it.gearbox = copy gearbox
      it.interview = none
    },
  )
}

pub fn start_over() {
  change_undoably("The answers were cleared.", it => it.interview = none)
}

// Any change withdraws the offer to undo an earlier one, which would now erase newer work.
fn change(make_change: pure fn(edit Saved)) {
  offer_undo.stop()
  @saved.change(it => make_change(edit it))
}

fn Saved.readings(self) -> List<Reading> { @interview?.readings else [] }

// If the change drops a gearbox or any answers, this says so and offers to bring them back.
fn change_undoably(notice: Str, make_change: pure fn(edit Saved)) {
  before = copy @saved.value
  change(it => make_change(edit it))
  kept = @saved.value.readings()
  drops_answers = before.readings().any(reading => not kept.has(reading))
  if drops_answers or before.gearbox != @layout { offer_undo(notice, before) }
}

action offer_undo(notice: Text, before: Saved) {
  restart if running

  if await toasts.show_with_button(notice, "Undo") { @saved.set(before) }
}
