import widgets/shortcuts
import widgets/toasts
import widgets/tooltips
import ./session
import ./views/interview_screen { InterviewScreen }
import ./views/question

view Page() {
  var listener = shortcuts.Listener()

  // A key that's held down would run through questions that she hasn't read.
  fn answer_by_key(event: KeyEvent) {
    if event.repeat { return }
    progress = session.progress else return
    peak = progress.question else return
    choices = question.choices(progress.evidence.measurement, peak)
    if @listener.press(event, choices) is some(answer) { session.answer(peak, answer) }
  }

  <div class="page" on.keydown={answer_by_key(event)}>
    <header class="masthead"><h1>"Which Gear Is Complaining"</h1></header>
    <main class="sheet"><InterviewScreen/></main>
    <toasts.ToastList/>
    <tooltips.Tooltips/>
  </div>
}
