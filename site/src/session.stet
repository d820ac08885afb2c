// The page's state, which is kept in the browser so that a reload loses nothing.
import json { Json }
import storage
import widgets/toasts
import ./rules/bands { Band }
import ./rules/chart { Chart }
import ./rules/evidence { Answer, Evidence, Reading }
import ./rules/examples
import ./rules/exports { Exports, Role }
import ./rules/gearbox { Gearbox }
import ./rules/interview { Interview }
import ./rules/measurement { Measurement }
import ./rules/practice { Practice }
import ./rules/outgrown
import ./rules/reader
import ./rules/survey { Survey }
import ./rules/verdict { Verdict, is_backed }

data Saved is Json {
  gearbox: Gearbox = examples.three_stage,
  // The charts that were last entered, which the next interview's form starts from.
  measurement: Measurement = practice.charts,
  interview: Interview? = none,
}

// An interview as it stands. It's over when there's no question left. The views don't get the saved
// interview, since some of what she said there may not count.
pub type Progress {
  pub readonly evidence: Evidence,
  pub readonly question: Band?,
  pub readonly verdict: Verdict,
  pub readonly can_go_back: Bool,
  pub readonly practice: Practice?,
}
  claim is_backed(@verdict, @evidence)

live saved = storage.slot("which-gear", Saved {}, on.outside_change: offer_undo.stop())

// These can run to megabytes, so they're kept apart, and aren't written again with each answer.
live saved_files =
  storage.slot("which-gear-files", Exports {}, on.outside_change: offer_undo.stop())

pub live files = @saved_files.value
pub live layout = @saved.value.gearbox
pub live last_measurement = @saved.value.measurement

pub live progress =
  @saved.value.interview.map(interview => progress_of(interview, @layout, @survey))

// Practice takes no files. An answer leaves these two as they were, so the files aren't read again.
live own_charts = if @saved.value.interview is some(it) and it.practice is none {
  some(it.measurement)
} else {
  none
}

live survey = @own_charts.map(on => reader.survey(@files, @layout, on)) else Survey {}

fn progress_of(interview: Interview, gearbox: Gearbox, of_files: Survey) -> Progress {
  evidence = interview.evidence(gearbox, of_files)
  Progress {
    evidence,
    question: interview.question(evidence),
    verdict: verdict.judge(evidence),
    can_go_back: interview.can_go_back(of_files),
    practice: interview.practice,
  }
}

// This leaves any offer to undo standing, since it runs as she leaves a field to press Undo.
pub fn keep_charts(measurement: Measurement) { @saved.change(it => it.measurement = measurement) }

pub fn keep_file(role: Role, chart: Frozen<Chart>?) {
  offer_undo.stop()
  @saved_files.change(it => it = it.replacing(role, chart))
}

pub fn start(measurement: Measurement) {
  change(it => {
    it.measurement = measurement
    it.interview = Interview { measurement }
  })
}

// With no fault given, one is picked at random.
pub fn start_practice(fault: Size?) {
  fresh = Interview { measurement: practice.charts }
  turbine = match fault {
    some(place) => Practice { fault: place }
    none => practice.surprise(fresh.evidence(@layout, Survey {}), u64(Random.below(1 << 32)))
  }

  change(it => it.interview = Interview { ..fresh, practice: turbine })
}

pub fn answer(peak: Band, given: Answer) {
  of_files = copy @survey
  change(it => if edit it.interview is some(interview) { interview.record(peak, given, of_files) })
}

pub fn go_back() {
  of_files = copy @survey
  change(it => if edit it.interview is some(interview) { interview.go_back(of_files) })
}

pub fn ask_about(peak: Band) {
  change(it => if edit it.interview is some(interview) { interview.chosen = peak })
}

pub fn screen_the_rest() {
  change(it => if edit it.interview is some(interview) { interview.is_thorough = true })
}

pub fn remeasure(measurement: Measurement, new_files: Exports) {
  old_survey = copy @survey
  doubted =
    @own_charts.map(was => outgrown.peaks(@files, was, new_files, measurement, @layout)) else []
  change_undoably("Some answers don't hold for the new charts.", new_files, it => {
    if edit it.interview is some(interview) {
      interview.remeasure(it.gearbox, measurement, old_survey, doubted)
    }

    if it.interview?.practice is none { it.measurement = measurement }
  })
}

// Answers are about one gearbox's peaks, so they go when it does.
pub fn use_layout(gearbox: Gearbox) {
  if gearbox == @layout { return }
  change_undoably(
    "The gearbox was replaced, and any answers about the old one were cleared.",
    @files,
    it => {
      it.gearbox = copy gearbox
      it.interview = none
    },
  )
}

pub fn start_over() {
  change_undoably("The answers were cleared.", @files, it => it.interview = none)
}

// Any change withdraws the offer to undo an earlier one, which would now erase newer work.
fn change(make_change: pure fn(edit Saved)) {
  offer_undo.stop()
  @saved.change(it => make_change(edit it))
}

fn answers() -> List<Reading> { @progress?.evidence.answers.all() else [] }

// If the change drops a gearbox or any answers, this says so and offers to bring them back.
fn change_undoably(notice: Str, new_files: Exports, make_change: pure fn(edit Saved)) {
  (before, files_before, answers_before) = (copy @saved.value, copy @files, answers())
  use_files(new_files)
  change(it => make_change(edit it))
  kept = answers()
  drops_answers = answers_before.any(reading => not kept.has(reading))
  if drops_answers or before.gearbox != @layout { offer_undo(notice, before, files_before) }
}

fn use_files(new_files: Exports) {
  if new_files != @files { @saved_files.set(new_files) }
}

action offer_undo(notice: Text, before: Saved, files_before: Exports) {
  restart if running

  if await toasts.show_with_button(notice, "Undo") {
    use_files(files_before)
    @saved.set(before)
  }
}
