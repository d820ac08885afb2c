// Which peak to ask about next. The interview screens each part by one telltale peak, and drops
// that to follow up any peak that's raised.
import ./bands { Band }
import ./evidence { Answer, Evidence }
import ./suspects { Line, Suspect }
import ./verdict

// If a part's first telltale is hidden or can't be read, its second is tried before the part is
// passed over.
const telltales_to_try = 2

// This is none when the interview is over. Unless it's thorough, that's as soon as there's a
// verdict that no follow-up could change.
pub fn next_peak(evidence: Evidence, is_thorough: Bool) -> Band? {
  // No question is asked twice, and none is about a piece of a peak.
  claim if result is some(peak) { evidence.answer_at(peak) is none }
  claim if result is some(peak) { evidence.peaks.has(peak) }

  if follow_up(evidence) is some(peak) { return peak }
  is_decided = verdict.judge(evidence) is not :quiet | :unclear(_)
  if is_decided and not is_thorough { return none }

  // A mesh speaks for a whole stage, so those go first.
  waiting = evidence.suspects.filter(it => by_telltales(evidence, it) == :waiting)
  suspect = waiting.first_where(it => it.part is :mesh(_)) else try waiting.first()
  first_open(evidence, telltales(evidence, suspect))
}

fn follow_up(evidence: Evidence) -> Band? {
  best = evidence.hoped_score(try verdict.leaders(evidence).first())
  unexplained = verdict.unexplained_peaks(evidence)
  leads = evidence.suspects.filter(suspect => {
    open = evidence.count(suspect, none)
    could_lead = evidence.hoped_score(suspect) + open * Answer.moves.points >= best
    is_needed = unexplained.any(peak => suspect.rings_in(peak))
    open > 0 and evidence.raised_count(suspect) > 0 and (could_lead or is_needed)
  })

  lead = try leads.min_by(suspect => -evidence.hoped_score(suspect))
  first_open(evidence, evidence.peaks_for(lead))
}

pub fn first_open(evidence: Evidence, peaks: [Band]) -> Band? {
  peaks.first_where(peak => evidence.answer_at(peak) is none)
}

// The lines that best show whether a part is damaged. A cracked tooth raises the neighbors of its
// mesh's line well before the line itself grows.
fn telltale_lines(suspect: Suspect) -> List<Line> {
  is_gear = suspect.part is :gear(_, _)
  lines = suspect.lines.filter(line => is_gear == (line.shape is :neighbor(_)))
  lines[..min(lines.size, telltales_to_try)]
}

fn telltales(evidence: Evidence, suspect: Suspect) -> List<Band> {
  telltale_lines(suspect).map(line => evidence.peak_of(line))
}

// A mesh's lines are tall even when it's sound, so a small fault won't double a peak that has one.
pub fn is_hidden(evidence: Evidence, suspect: Suspect, peak: Band) -> Bool {
  suspect.part is not :mesh(_)
    and evidence.suspects.any(other => other.part is :mesh(_) and other.rings_in(peak))
}

// The hidden telltales that keep a part from being checked. It has none if another one cleared it.
pub fn hidden_telltales(evidence: Evidence, suspect: Suspect) -> List<Line> {
  if by_telltales(evidence, suspect) != :unreadable { return [] }
  telltale_lines(suspect).filter(line => is_hidden(evidence, suspect, evidence.peak_of(line)))
}

pub type Screening = waiting | raised | clear | unreadable

// Whether one of a part's peaks is answered "No peak", where its damage would have shown. A gear's
// or a bearing's needn't show in a peak that has any mesh's line in it.
pub spec fn was_seen_quiet(evidence: Evidence, suspect: Suspect) -> Bool {
  any peak in evidence.peaks {
    suspect.rings_in(peak)
      and evidence.answer_at(peak) == :absent
      and (suspect.part is :mesh(_) or every other in evidence.suspects {
        not (other.part is :mesh(_) and other.rings_in(peak))
      })
  }
}

pub fn screening(evidence: Evidence, suspect: Suspect) -> Screening {
  claim if result == :clear and evidence.suspects.has(suspect) { was_seen_quiet(evidence, suspect) }
  claim if result == :clear {
    every peak in evidence.peaks { not (suspect.rings_in(peak) and evidence.is_in_doubt(peak)) }
  }

  is_doubted = evidence.doubted_count(suspect) > 0
  found: Screening = if is_doubted { :unreadable } else { by_lookalikes(evidence, suspect) }
  if found == :unreadable and evidence.raised_count(suspect) > 0 { :raised } else { found }
}

// The chart can't tell lookalikes apart, so none of them is clear until they all are.
fn by_lookalikes(evidence: Evidence, suspect: Suspect) -> Screening {
  alike = evidence.lookalikes(suspect).map(it => by_telltales(evidence, it))
  if alike.has(:raised) { return :raised }
  if alike.has(:waiting) { return :waiting }
  if alike.has(:unreadable) { :unreadable } else { :clear }
}

pub proof fn lookalikes_are_screened_alike(evidence: Evidence, one: Suspect, other: Suspect) {
  require every peak in evidence.peaks { one.rings_in(peak) == other.rings_in(peak) }
  claim screening(evidence, one) == screening(evidence, other)

  prove every it: Suspect {
    evidence.lookalikes(one).has(it) == evidence.lookalikes(other).has(it)
  }

  prove by_lookalikes(evidence, one) == by_lookalikes(evidence, other)
}

fn by_telltales(evidence: Evidence, suspect: Suspect) -> Screening {
  peaks = telltales(evidence, suspect)
  if peaks.any(peak => evidence.is_raised(peak)) { return :raised }
  if peaks.any(peak => clears(evidence, suspect, peak)) { return :clear }
  if first_open(evidence, peaks) is none { :unreadable } else { :waiting }
}

fn clears(evidence: Evidence, suspect: Suspect, telltale: Band) -> Bool {
  evidence.answer_at(telltale) == :absent and not is_hidden(evidence, suspect, telltale)
}

pub fn unscreened(evidence: Evidence) -> List<Suspect> {
  evidence.suspects.filter(suspect => screening(evidence, suspect) == :waiting)
}
