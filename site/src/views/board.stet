// The list of suspects, each with a small picture of what has been said about its peaks.
import ../rules/bands { Band }
import ../rules/evidence { Answer, Evidence }
import ../rules/standings { Group }
import ../rules/suspects { Suspect }
import ../rules/words
import ../session

pub view Board(evidence: Evidence, question: Band?) {
  <section class="panel board" aria-label="Suspects">
    <div class="groups" tabindex="0" role="group" aria-label="The suspects, by how they stand">
      for group in Group.all {
        members = standings.members(evidence, group)
        if members.is_empty() { continue }
        <div class="group {group.name}">
          <h3>"{group.title} · {members.size}"</h3>
          <ul>
            for suspect in members key suspect.part {
              <li>
                <span class="name">{suspect.part.title(session.layout)}</span>
                <Signature evidence={evidence} suspect={suspect} question={question}/>
                if group == :implicated { <span class="score">{score(evidence, suspect)}</span> }
              </li>
            }
          </ul>
        </div>
      }
    </div>
    <p class="key">
      <span><Pip answer={:moves}/>"moves, +2"</span>
      <span><Pip answer={:absent}/>"no peak, −1"</span>
      <span><Pip answer={:unchecked}/>"unchecked, +2?"</span>
      <span><Pip answer={:stays}/>"stays put, −1"</span>
    </p>
  </section>
}

// A score that rests on unchecked peaks is only a hope.
fn score(evidence: Evidence, suspect: Suspect) -> Text {
  hoped = evidence.hoped_score(suspect)
  if hoped == evidence.score(suspect) { "{hoped}" } else { "{hoped}?" }
}

fn said_of(evidence: Evidence, peak: Band) -> Text {
  "{words.hertz(peak, evidence.measurement)}: {evidence.answer_at(peak).map(words.finding) else "Not asked"}"
}

view Signature(evidence: Evidence, suspect: Suspect, question: Band?) {
  live peaks = evidence.peaks_for(suspect).sorted_by(peak => peak.low)

  // The keyboard stops once for each part, and gets all of its peaks' tooltips in one.
  <span
    class="signature"
    tabindex="0"
    role="group"
    aria-label="Peaks of {suspect.part.title(session.layout)}"
    data-tip={@peaks.map(peak => said_of(evidence, peak)).join("; ")}
  >
    for peak in @peaks key peak {
      said = said_of(evidence, peak)
      <span
        class="slot"
        class.asked={question == peak}
        role="img"
        aria-label={said}
        data-tip={said}
      >
        <Pip answer={evidence.answer_at(peak)}/>
      </span>
    }
  </span>
}

pub view Pip(answer: Answer?) {
  <span class="pip" data-answer={answer?.name else "open"}></span>
}
