// How things stand with each part, for the list of suspects and the colors of the drawing.
import ./bands { Band }
import ./evidence { Evidence }
import ./parts { Part }
import ./questions
import ./suspects { Suspect }
import ./verdict { Verdict, is_backed, is_implicated, moving_peaks }

pub table Group | title: Str {
  implicated    | "Under suspicion"
  waiting       | "Not checked yet"
  unreadable    | "Couldn't be checked"
  clear         | "Clear"
}

fn group_of(evidence: Evidence, suspect: Suspect) -> Group {
  if evidence.raised_count(suspect) > 0 { return :implicated }
  match questions.screening(evidence, suspect) {
    :clear => :clear
    :unreadable => :unreadable
    :waiting | :raised => :waiting
  }
}

// Those under suspicion are in order of their scores, and the rest stay in the gearbox's order.
pub fn members(evidence: Evidence, group: Group) -> List<Suspect> {
  // A peak that stays put doesn't put a part under suspicion.
  claim every suspect in result { is_implicated(evidence, suspect) == (group == :implicated) }

  var found = evidence.suspects.filter(suspect => group_of(evidence, suspect) == group)
  if group == :implicated { found.sort_by(suspect => -evidence.hoped_score(suspect)) }
  found
}

// Where one shape stands for several parts, it takes the last of their marks in this order.
pub type Mark = clear | plain | asked | suspected | blamed

pub data Marked { part: Part, mark: Mark }

// A verdict only shows once there's no question left that could change it.
pub fn marks(evidence: Evidence, question: Band?, found: Verdict) -> List<Marked> {
  proved require is_backed(found, evidence)
  claim result.size == evidence.suspects.size
  claim every n, suspect in evidence.suspects {
    result[n].part == suspect.part
      and (result[n].mark is :suspected | :blamed) == found.suspects().has(suspect)
      and (result[n].mark != :blamed or moving_peaks(evidence, suspect) >= 2)
  }

  is_settled = question is none and found is :named(_) | :tied(_)
  leaders = found.suspects()
  evidence.suspects.map(suspect => Marked {
    part: suspect.part,
    mark: if leaders.has(suspect) {
      if is_settled { :blamed } else { :suspected }
    } else if question is some(peak) and suspect.rings_in(peak) {
      :asked
    } else if group_of(evidence, suspect) == :clear {
      :clear
    } else {
      :plain
    },
  })
}

// No answer puts two parts that ring in just the same peaks under different headings.
pub proof fn lookalikes_stand_together(evidence: Evidence, one: Suspect, other: Suspect) {
  require every peak in evidence.peaks { one.rings_in(peak) == other.rings_in(peak) }
  claim questions.screening(evidence, one) == questions.screening(evidence, other)
  claim group_of(evidence, one) == group_of(evidence, other)

  questions.lookalikes_are_screened_alike(evidence, one, other)
}
