import widgets/shortcuts
import ./session
import ./views/drawing { Drawing }
import ./views/question { Question }
import ./views/start { Start }

view Page() {
  var listener = shortcuts.Listener()

  // A key that's held down would run through questions that she hasn't read.
  fn answer_by_key(event: KeyEvent) {
    if event.repeat { return }
    progress = session.progress else return
    peak = progress.question else return
    choices = question.choices(progress.evidence.measurement, peak)
    if @listener.press(event, choices) is some(answer) { session.answer(peak, answer) }
  }

  <div class="page" on.keydown={answer_by_key(event)}>
    <header class="masthead"><h1>"Which Gear Is Complaining"</h1></header>
    <main class="sheet">
      <Drawing layout={session.layout}>"Drawn from your tooth counts"</Drawing>
      if session.progress is some(progress) {
        if progress.question is some(peak) { <Question progress={progress} peak={peak}/> }
        <button disabled={progress.interview.readings.is_empty()} on.click={session.go_back()}>
          "Back"
        </button>
      } else {
        <Start/>
      }
    </main>
  </div>
}
