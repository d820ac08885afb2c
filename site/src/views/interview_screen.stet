// The interview, from its form to its verdict.
import icons { Icon }
import widgets/dialog
import ../rules/exports { Exports }
import ../rules/measurement { Measurement }
import ../rules/standings
import ../rules/words
import ../session { Progress }
import ./board { Board }
import ./charts_form { ChartsForm }
import ./drawing { Drawing, Legend }
import ./history { History }
import ./outcome { Outcome }
import ./question { Question }
import ./start { Start }

pub view InterviewScreen(on.edit_gearbox) {
  live marks = session.progress.map(it => standings.marks(it.evidence, it.question, it.verdict))

  <Drawing layout={session.layout} marks={@marks else []}>
    if session.progress is none {
      "Drawn from the tooth counts, and turning at their true ratios"
    } else {
      <Legend/>
    }
  </Drawing>
  if session.progress is some(progress) {
    <Underway progress={progress}/>
  } else {
    <Start on.edit_gearbox={on.edit_gearbox()}/>
  }
}

view Underway(progress: Progress) {
  var new_charts: Measurement? = none

  <div class="toolbar">
    <button class="ghost small" disabled={not progress.can_go_back} on.click={session.go_back()}>
      <Icon name={icons.arrow_left}/>"Back"
    </button>
    if progress.practice is not none { <span class="badge primary">"Practice"</span> }
    <span class="charts muted">{words.charts(progress.evidence.measurement)}</span>
    <button class="ghost small" on.click={@new_charts = progress.evidence.measurement}>
      <Icon name={icons.sliders_horizontal}/>"Change charts"
    </button>
    <button class="ghost small" on.click={session.start_over()}>
      <Icon name={icons.rotate_ccw}/>"Start over"
    </button>
  </div>
  <div class="desk">
    <div class="sheet">
      if not progress.evidence.survey.obstacles.is_empty() {
        <p class="alert warning by-eye">
          "I can't answer from your files, so go by eye. "
          {progress.evidence.survey.obstacles.map(words.obstacle).join(" ")}
        </p>
      }
      // The focus falls back to this when the button that had it goes.
      <div id="question" tabindex="-1">
        if progress.question is some(peak) {
          <Question progress={progress} peak={peak}/>
        } else {
          <Outcome progress={progress} on.new_charts={@new_charts = value}/>
        }
      </div>
      <History progress={progress}/>
    </div>
    <Board evidence={progress.evidence} question={progress.question}/>
  </div>

  if @new_charts is some(initial) {
    <NewCharts
      initial={initial}
      takes_files={progress.practice is none}
      on.close={@new_charts = none}
    />
  }
}

view NewCharts(initial: Measurement, takes_files: Bool, on.close) {
  var files = session.files

  <dialog.Dialog aria-label="New charts" class="new-charts" on.close={on.close()}>
    <h2>"New charts"</h2>
    <p class="muted">
      "At the same generator speed, the answers that still hold are kept. At another speed every peak "
      "is somewhere else, so the questions begin again."
    </p>
    <ChartsForm
      initial={initial}
      files={if takes_files { @files } else { none }}
      on.change_file={@files = @files.replacing(value.role, value.chart)}
      on.enter={
        session.remeasure(value, if takes_files { @files } else { session.files })
        on.close()
      }
    >
      <button type="button" on.click={on.close()}>"Cancel"</button>
      <button class="primary">"Go on with these charts"</button>
    </ChartsForm>
  </dialog.Dialog>
}
