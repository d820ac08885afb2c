import icons { Icon }
import widgets/shortcuts
import widgets/tabs
import widgets/toasts
import widgets/tooltips
import ./session
import ./views/editor { Editor }
import ./views/frequencies { Frequencies }
import ./views/interview_screen { InterviewScreen }
import ./views/question

table Screen  | title: Str {
  interview   | "Interview"
  gearbox     | "Gearbox"
  frequencies | "Frequencies"
}

var screen = Screen.interview
var listener = shortcuts.Listener()

// A key that's held down would run through questions that she hasn't read.
fn answer_by_key(event: KeyEvent) {
  if event.repeat or @screen != :interview { return }
  progress = session.progress else return
  peak = progress.question else return
  choices = question.choices(progress.evidence.measurement, peak)
  if @listener.press(event, choices) is some(answer) { session.answer(peak, answer) }
}

view Page() {
  <div class="page" on.keydown={answer_by_key(event)}>
    <header class="masthead">
      <h1><Icon name={icons.cog}/>"Which Gear Is Complaining"</h1>
      <tabs.Tabs
        id="screens"
        aria-label="Screens"
        items={Screen.all}
        selected={@screen}
        on.select={@screen = value}
      >
        view label(item) { {item.title} }
      </tabs.Tabs>
    </header>
    <main>
      <tabs.Panel id="screens" class="sheet">
        if editor.has_changes and @screen != :gearbox {
          <p class="alert warning">"Your changes on the Gearbox tab aren't in use yet."</p>
        }
        match @screen {
          :interview => <InterviewScreen on.edit_gearbox={@screen = :gearbox}/>
          :gearbox => <Editor on.done={@screen = :interview}/>
          :frequencies => <Frequencies/>
        }
      </tabs.Panel>
    </main>
    <toasts.ToastList/>
    <tooltips.Tooltips/>
  </div>
}
