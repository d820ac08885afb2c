// The answers so far, and the ways to ask about a peak out of turn.
import ../rules/bands { Band }
import ../rules/evidence { Evidence }
import ../rules/growth { Grown }
import ../rules/interview
import ../rules/words
import ../session { Progress }
import ./board { Pip }
import ./overview { Overview }

type Hertz = F64 where 0.0 < it <= 1_000_000.0, "Give a frequency above 0 Hz."

pub view History(progress: Progress) {
  live evidence = progress.evidence
  live answers = @evidence.answers
  live raised = @answers.by_page.filter(reading => reading.answer != :absent)
  live quiet = @answers.by_page.filter(reading => reading.answer == :absent)

  <section class="panel history">
    <h3>"Your answers, across the whole chart"</h3>
    <Overview evidence={@evidence} question={progress.question}/>
    if @answers.all().is_empty() {
      <p class="muted">"They'll be listed here, and you can pick one to change it."</p>
    }
    <ul>
      for reading in @raised key reading.peak {
        <Entry
          evidence={@evidence}
          peak={reading.peak}
          is_by_page={true}
          top={@evidence.survey.raised_top(reading.peak)}
        />
      }
      for reading in @answers.own key reading.peak {
        <Entry evidence={@evidence} peak={reading.peak}/>
      }
    </ul>
    if not @quiet.is_empty() {
      <details>
        <summary>"The page read “No peak” at {@quiet.size.with_noun("peak", "peaks")}"</summary>
        <ul>
          for reading in @quiet key reading.peak {
            <Entry evidence={@evidence} peak={reading.peak} is_by_page={true}/>
          }
        </ul>
      </details>
    }
    <OwnPeak evidence={@evidence}/>
  </section>
}

view Entry(evidence: Evidence, peak: Band, is_by_page: Bool = false, top: Grown? = none) {
  live hertz = words.hertz(peak, evidence.measurement)
  live mark = if is_by_page { words.page_mark(evidence, peak, top, session.layout) } else { "" }

  if evidence.answer_at(peak) is some(answer) {
    <li class.by-page={is_by_page}>
      <button
        class="small"
        aria-label="Change {@hertz}: {words.finding(answer)}{@mark}"
        on.click={ask_about(peak)}
      >
        <Pip answer={answer}/>
        {@hertz}
        <span class="muted">" {words.finding(answer)}{@mark}"</span>
      </button>
    </li>
  }
}

// The question may be off the top of the screen, and moving the focus there brings it back.
fn ask_about(peak: Band) {
  session.ask_about(peak)
  Window.focus("question")
}

view OwnPeak(evidence: Evidence) {
  var hertz: Hertz? = none
  var miss: bands.Microhertz? = none

  fn look_up() {
    typed = @hertz else return
    frequency = (typed * F64(bands.microhertz_per_hertz)).round().to_int_clamped(low: 0)
    @miss = frequency
    peak = interview.peak_at(evidence, frequency) else return
    (@hertz, @miss) = (none, none)
    ask_about(peak)
  }

  <form class="own-peak" on.submit={look_up()}>
    <label for="own-peak">"Already see a peak that worries you?"</label>
    <span class="input">
      <input id="own-peak" inputmode="decimal" value={edit @hertz} on.input={@miss = none}/>
      <span>"Hz"</span>
    </span>
    <button>"Ask about it"</button>
  </form>

  // New charts may have put a line there since she asked.
  if @miss is some(frequency)
      and interview.peak_at(evidence, frequency) is none
      and evidence.peaks.min_by(peak => peak.distance_to(frequency)) is some(nearest) {
    <p class="miss" role="status">
      "None of the lines that I follow is at {words.number(frequency, evidence.measurement)} Hz. Check the speed "
      "and the tooth counts. The nearest is {words.place(nearest, evidence.measurement)}."
    </p>
  }
}
