// The end of an interview: the verdict, and the ways to go on from it.
import browser
import icons { Icon }
import ../rules/advice
import ../rules/gearbox { Gearbox }
import ../rules/measurement { Measurement }
import ../rules/notes
import ../rules/questions
import ../rules/report
import ../rules/words
import ../session { Progress }

// A practice turbine keeps its secret while the verdict is waiting for another chart.
fn hidden_truth(progress: Progress, said: advice.Advice, layout: Gearbox) -> Text? {
  turbine = try progress.practice
  wants_finer = said.offers.any(offer => offer.charts != progress.evidence.measurement)
  if wants_finer or progress.verdict is :needs_speed_check(_) { return none }
  culprit = try turbine.culprit(progress.evidence)
  is_found = progress.verdict is :named(_) | :tied(_) and progress.verdict.suspects().has(culprit)
  praise = if is_found { "You found it." } else { "Not this time." }
  decoy = turbine.hum.map(
    hum => " The decoy hummed at {words.number(hum, progress.evidence.measurement)} Hz."
  )
  "{praise} The hidden fault was: {culprit.part.title(layout)}.{decoy else ""}"
}

fn advice_on(progress: Progress, layout: Gearbox) -> advice.Advice {
  advice.on(progress.verdict, progress.evidence, layout)
}

fn download_report(progress: Progress) {
  text = report.write(progress.evidence, session.layout, progress.practice is not none)
  Files.download(File([text], "gearbox-report.txt"))
}

pub view Outcome(progress: Progress, on.new_charts: Measurement) {
  live said = advice_on(progress, session.layout)
  live unscreened = questions.unscreened(progress.evidence).size
  live hidden = hidden_truth(progress, @said, session.layout)

  <section class="panel outcome {@said.tone.name}">
    <div role="status">
      <p class="eyebrow">{@said.label}</p>
      <h2>{@said.headline}</h2>
    </div>
    <p class="reason">{@said.reason}</p>
    if @hidden is some(truth) { <p class="reveal">{truth}</p> }
    <h3>{@said.steps_title}</h3>
    <ol class="steps">
      for n, step in @said.steps key n { <li>{step}</li> }
    </ol>
    for n, note in notes.on(progress.evidence, session.layout) key n {
      <p class="note">{note}</p>
    }
    <div class="row">
      for n, offer in @said.offers {
        <button class.primary={n == 0} on.click={on.new_charts(offer.charts)}>{offer.label}</button>
      }
      if @hidden is not none {
        <button on.click={session.start_practice(none)}>"Try another turbine"</button>
      }
      if @unscreened > 0 {
        <button on.click={session.screen_the_rest()}>
          "Check the other {@unscreened.with_noun("suspect", "suspects")}"
        </button>
      }
      <button class="ghost end" on.click={download_report(progress)}>
        <Icon name={icons.download}/>"Download the report"
      </button>
    </div>
  </section>
}
