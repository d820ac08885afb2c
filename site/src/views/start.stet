// What's shown before an interview has begun.
import ../rules/examples
import ../rules/practice
import ../rules/suspects
import ../session
import ./charts_form { ChartsForm }

pub view Start(on.edit_gearbox) {
  live is_example =
    session.layout == examples.three_stage or session.layout == examples.twin_planetary

  <div class="desk">
    <section class="panel">
      <h2>"Bring a vibration chart, and find the worn part"</h2>
      <p class="muted">
        "Every gear and bearing shakes at its own rate. I'll tell you where to look, one peak at a "
        "time, and then name the likeliest damage and what to inspect."
      </p>
      <ChartsForm
        initial={session.last_measurement}
        files={session.files}
        on.change_file={session.keep_file(value.role, value.chart)}
        on.revise={session.keep_charts(value)}
        on.enter={
          session.start(value)
          Window.focus("question")
        }
      >
        <p class="which muted">
          if @is_example {
            "The gearbox above is an example. "
          } else {
            "The gearbox above is the one that you entered. "
          }
          <button type="button" class="link" on.click={on.edit_gearbox()}>
            if @is_example { "Enter your own" } else { "Change it" }
          </button>
        </p>
        <button class="primary">"Start the interview"</button>
      </ChartsForm>
    </section>
    <Invitation/>
  </div>
}

view Invitation() {
  var fault: Size? = none
  live line_up = suspects.line_up(session.layout, practice.charts)

  <section class="panel">
    <h2>"No chart at hand?"</h2>
    <p class="muted">
      "I'll hide a fault in this gearbox and draw its charts for you to read. Watch out for a hum "
      "that only pretends to be a gear."
    </p>
    <form
      on.submit={
        session.start_practice(@fault)
        Window.focus("question")
      }
    >
      <label>
        "Hidden fault"
        <select value={edit @fault}>
          <option value="">"Surprise me"</option>
          for place, suspect in @line_up key place {
            <option value={place}>{suspect.part.title(session.layout)}</option>
          }
        </select>
      </label>
      <footer><button>"Practice on a simulated turbine"</button></footer>
    </form>
  </section>
}
