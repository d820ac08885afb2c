// A finished interview as plain text, for a work order.
import ./advice
import ./evidence { Evidence }
import ./gearbox { Gearbox }
import ./measurement { Measurement }
import ./notes
import ./parts
import ./questions
import ./survey { Survey }
import ./verdict
import ./words

pub fn write(evidence: Evidence, layout: Gearbox, is_practice: Bool) -> Text {
  said = advice.on(verdict.judge(evidence), evidence, layout)
  [
    if is_practice { "Practice on a simulated turbine\n\n" } else { "" },
    "{said.label}: {said.headline}\n{said.reason}\n",
    section(said.steps_title, said.steps),
    section("Notes", notes.on(evidence, layout)),
    section(
      "Gearbox",
      List.filled_by(
        layout.stages.size,
        n => "Stage {n + 1}: {words.tooth_counts(layout.stages[n].gears)}",
      ),
    ),
    section("Files", files(evidence.survey, evidence.measurement)),
    section("Why the page answered nothing", evidence.survey.obstacles.map(words.obstacle)),
    section("Peaks at {words.charts(evidence.measurement)}", findings(evidence, layout)),
    section("Not checked", not_checked(evidence, layout)),
  ].join("")
}

fn files(survey: Survey, on: Measurement) -> List<Text> {
  survey.file_names.map(((role, name)) => {
    speed = role.speed(on).map(it => ", at {words.rpm(it)}") else ""
    "{role.title}: {name}{speed}"
  })
}

fn findings(evidence: Evidence, layout: Gearbox) -> List<Text> {
  on = evidence.measurement
  evidence.peaks.filter_map(peak => {
    answer = try evidence.answer_at(peak)
    top = evidence.survey.raised_top(peak)
    mark = if evidence.answers.is_by_page(peak) {
      words.page_mark(evidence, peak, top, layout)
    } else {
      ""
    }

    "{words.hertz(peak, on)}: {words.finding(answer)}{mark}"
  })
}

fn not_checked(evidence: Evidence, layout: Gearbox) -> List<Text> {
  unread = evidence.suspects.filter(
    suspect => questions.screening(evidence, suspect) is :waiting | :unreadable
  )
  unread.map(suspect => suspect.part.title(layout))
    + parts.bare_seats(layout).map(seat => "{seat.title(layout)} bearings: none entered")
}

fn section(title: Str, lines: [Text]) -> Text {
  if lines.is_empty() { return "" }
  "\n{title}\n{lines.map(line => "- {line}\n").join("")}"
}
