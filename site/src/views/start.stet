// What's shown before an interview has begun.
import ../session
import ./charts_form { ChartsForm }

pub view Start() {
  <section class="panel">
    <h2>"Bring a vibration chart, and find the worn part"</h2>
    <p class="muted">
      "Every gear and bearing shakes at its own rate. I'll tell you where to look, one peak at a time, "
      "and then name the likeliest damage and what to inspect."
    </p>
    <ChartsForm initial={session.last_measurement} on.enter={session.start(value)}>
      <button class="primary">"Start the interview"</button>
    </ChartsForm>
  </section>
}
