// One question: where to look, whose peak it would be, and the answers that can be given.
import widgets/shortcuts { Command, KeyCaps }
import ../rules/bands { Band }
import ../rules/evidence { Answer, Evidence }
import ../rules/measurement { Measurement }
import ../rules/origins
import ../rules/survey { Finding }
import ../rules/words
import ../session { Progress }
import ./scopes { Scopes }

// A coarse chart can blur dozens of lines into one peak.
const sources_to_list = 4

// She's only asked whether a peak moves if her charts could show it.
pub fn choices(measurement: Measurement, peak: Band) -> List<Command<Answer>> {
  claim (any choice in result { choice.id == :moves }) == measurement.can_follow(peak)
  claim (any choice in result { choice.id == :stays }) == measurement.can_follow(peak)

  no = Command { id: Answer.absent, label: "No peak", keys: "n" }
  unsure = Command { id: Answer.unsure, label: "Can't tell", keys: "t" }
  if not measurement.can_follow(peak) {
    return [no, Command { id: Answer.unchecked, label: "Yes", keys: "y" }, unsure]
  }

  [
    no,
    Command { id: Answer.moves, label: "Yes, and it moves", keys: "y" },
    Command { id: Answer.stays, label: "Yes, but it stays put", keys: "s" },
    Command { id: Answer.unchecked, label: "Yes, can't check", keys: "u" },
    unsure,
  ]
}

pub view Question(progress: Progress, peak: Band) {
  live measurement = progress.evidence.measurement
  live number = progress.evidence.answers.own.size + 1
  live is_hers = progress.evidence.answers.is_hers(peak)

  <section class="panel question">
    <div aria-live="polite">
      <p class="eyebrow">
        if progress.evidence.answer_at(peak) is some(before) {
          "{if @is_hers { "You said" } else { "The page read" }}: {words.finding(before)}"
        } else {
          "Question {@number}"
        }
      </p>
      <h2>"Does a peak stand out {words.place(peak, @measurement)}?"</h2>
    </div>
    <p class="muted how">
      "It counts if it's about twice its healthy height on your {words.rpm(@measurement.speed)} chart. "
      {speed_check(@measurement, peak)}
    </p>
    if progress.evidence.survey.finding_at(peak) is some(found) {
      <p class="growth">{growth(found, @measurement)}</p>
    }
    <Scopes evidence={progress.evidence} practice={progress.practice} peak={peak}/>
    <div class="answers">
      for choice in choices(@measurement, peak) key choice.id {
        // The second click of a double click would answer a question that she hasn't read.
        <button
          class="answer {choice.id.name}"
          aria-label={choice.label}
          aria-keyshortcuts={choice.keys}
          on.click={if event.click_count <= 1 { session.answer(peak, choice.id) }}
        >
          {choice.label}
          <KeyCaps keys={choice.keys}/>
        </button>
      }
    </div>
    <Sources evidence={progress.evidence} peak={peak}/>
  </section>
}

fn growth(found: Finding, on: Measurement) -> Text {
  if not found.has_grown() {
    return if found.answer is none {
      "It's too near a tooth line for me to read."
    } else {
      "On your first chart it has hardly grown, if at all."
    }
  }

  "On your first chart it grew {words.times(found.top.growth)}, at {words.number(found.top.point.frequency, on)} Hz."
}

fn speed_check(measurement: Measurement, peak: Band) -> Text {
  second =
    measurement.second_speed else return "With no second chart, its speed can't be checked yet."
  moved = measurement.moved(peak) else panic("there's a second speed")
  if not measurement.can_follow(peak) {
    return "At {words.rpm(second)} it would move too little for this chart to show, so its speed can't be checked."
  }

  // A hum could be in both zones, and would then seem to have moved.
  if moved.low <= peak.high + measurement.resolution.units
      and peak.low <= moved.high + measurement.resolution.units {
    factor = F64(second.units) / F64(measurement.speed.units)
    return "At {words.rpm(second)}, a turning part's peak will be at {factor.to_fixed(4)} times its "
      + "frequency. The two zones overlap, so go by the peak's own frequency, and not by the zones."
  }

  "At {words.rpm(second)}, a turning part's peak will have left there, and be {words.place(moved, measurement)}. "
    + "If one stands out in both places, you can't tell."
}

view Sources(evidence: Evidence, peak: Band) {
  live sources = words.sources(origins.possible(evidence, peak), session.layout)

  <div class="sources">
    <h3>"Whose peak it would be"</h3>
    <ul>
      for n, source in @sources[..min(@sources.size, sources_to_list)] key n {
        <li><strong>{source.who}</strong>": {source.what}"</li>
      }
      if @sources.size > sources_to_list {
        <li>"and {(@sources.size - sources_to_list).with_noun("more line", "more lines")}"</li>
      }
    </ul>
    if @sources.any(source => source.who != @sources[0].who) {
      <p class="blurred">
        "These lines are too close for this chart to separate, so your answer counts for all of them alike."
      </p>
    }
  </div>
}
