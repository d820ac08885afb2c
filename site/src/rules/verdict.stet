// Who gets the blame, given the answers so far.
import ./bands { Band }
import ./evidence { Answer, Evidence }
import ./finer
import ./measurement { Resolution }
import ./suspects { Suspect }

// One peak can be a coincidence, so it takes this many to name a part.
const peaks_to_convict = 2

pub type Verdict =
  | named(Suspect)
  // One of these is to blame. The chart blurs them together, and one with this resolution wouldn't.
  | overlap(List<Suspect>, Resolution)
  // These are blurred in the same way, but what's raised could still be a hum or a coincidence.
  | unconfirmed_overlap(List<Suspect>, Resolution)
  // These fit equally well, and no finer chart would help.
  | tied(List<Suspect>)
  // These would be to blame, if their peaks follow the shaft.
  | needs_speed_check(List<Suspect>)
  // Something shows, but too little of any one signature.
  | unclear(List<Suspect>)
  | quiet

// The parts that the verdict mentions.
pub fn Verdict.suspects(self) -> List<Suspect> {
  match self {
    :named(suspect) => [suspect]
    :overlap(suspects, _) | :unconfirmed_overlap(suspects, _) => suspects
    :tied(suspects) | :needs_speed_check(suspects) | :unclear(suspects) => suspects
    :quiet => []
  }
}

pub spec fn moving_peaks(evidence: Evidence, suspect: Suspect) -> Int {
  evidence.peaks.count(peak => suspect.rings_in(peak) and evidence.answer_at(peak) == :moves)
}

// Whether every part that the verdict blames has two peaks that were seen to follow the shaft.
pub spec fn is_backed(verdict: Verdict, evidence: Evidence) -> Bool {
  match verdict {
    :named(suspect) => moving_peaks(evidence, suspect) >= 2
    :overlap(blamed, _) | :tied(blamed) => every suspect in blamed {
      moving_peaks(evidence, suspect) >= 2
    }
    :unconfirmed_overlap(_, _) | :needs_speed_check(_) | :unclear(_) | :quiet => true
  }
}

// Whether a peak of this part's is raised, and hasn't been found to ignore the shaft's speed.
pub spec fn is_implicated(evidence: Evidence, suspect: Suspect) -> Bool {
  any peak in evidence.peaks {
    suspect.rings_in(peak) and evidence.answer_at(peak) is some(:moves | :unchecked)
  }
}

// Whether it's the only part that could reach its score, even if every unchecked peak were to move.
spec fn is_clear_winner(evidence: Evidence, suspect: Suspect) -> Bool {
  score = evidence.score(suspect)
  moving_peaks(evidence, suspect) >= 2
    and score > 0
    and evidence.suspects.count(other => evidence.hoped_score(other) >= score) == 1
}

proof fn a_clear_winner_leads_alone(evidence: Evidence, suspect: Suspect) {
  require evidence.suspects.has(suspect) and is_clear_winner(evidence, suspect)
  claim leaders(evidence) == [suspect]
  claim is_convicted(evidence, suspect, leaders(evidence))

  score = evidence.score(suspect)
  rivals = evidence.suspects.filter(other => evidence.hoped_score(other) >= score)

  // It's its own only rival.
  prove rivals.size == 1 and rivals.has(suspect)

  // So every other part is behind it.
  prove every other in evidence.suspects { other == suspect or evidence.hoped_score(other) < score }
  prove evidence.raised_count(suspect) > 0

  // It's among the leaders, and any other leader would be a second rival.
  prove leaders(evidence).has(suspect)
  prove leaders(evidence).size <= rivals.size
}

pub fn judge(evidence: Evidence) -> Verdict {
  // Peaks that ignore the shaft's speed, or haven't been checked, are never enough to blame a part,
  // and those that ignore it don't even get a part mentioned.
  claim is_backed(result, evidence)
  claim every suspect in result.suspects() { is_implicated(evidence, suspect) }
  claim (result is :quiet)
    == every suspect in evidence.suspects { not is_implicated(evidence, suspect) }

  // No verdict leaves out any of the parts that fit best.
  claim result.suspects() == leaders(evidence)

  // A part is only named if it outscores every other.
  claim if result is :named(suspect) {
    every other in evidence.suspects {
      other == suspect or evidence.score(other) < evidence.score(suspect)
    }
  }

  // The verdict isn't just cautious: a part with enough evidence and no rival is named.
  claim every suspect in evidence.suspects {
    if is_clear_winner(evidence, suspect) { result == :named(suspect) }
  }

  claim if result is :overlap(blurred, resolution) | :unconfirmed_overlap(blurred, resolution) {
    blurred.size >= 2 and resolution < evidence.measurement.resolution
  }

  front = leaders(evidence)
  prove every suspect in evidence.suspects {
    if is_clear_winner(evidence, suspect) {
      front == [suspect] and is_convicted(evidence, suspect, front)
    }
  } by {
    a_clear_winner_leads_alone(evidence, suspect)
  }

  first = front.first() else return :quiet
  are_convicted = front.all(suspect => is_convicted(evidence, suspect, front))
  if front.size > 1 and evidence.hoped_score(first) > 0 {
    if finer.resolution_to_separate(evidence, front) is some(resolution) {
      if are_convicted { return :overlap(front, resolution) }
      return :unconfirmed_overlap(front, resolution)
    }
  }

  if are_convicted {
    return if front.size == 1 { :named(first) } else { :tied(front) }
  }

  if front.any(suspect => awaits_speed_check(evidence, suspect)) {
    return :needs_speed_check(front)
  }

  :unclear(front)
}

// The parts that fit best, out of those that have a raised peak.
pub fn leaders(evidence: Evidence) -> List<Suspect> {
  claim every suspect in result {
    evidence.suspects.has(suspect) and is_implicated(evidence, suspect)
  }

  best_of(evidence, evidence.suspects.filter(suspect => evidence.raised_count(suspect) > 0))
}

// All of those that share the top score, so that their order never breaks a tie.
fn best_of(evidence: Evidence, suspects: [Suspect]) -> List<Suspect> {
  claim result.is_empty() == suspects.is_empty()
  claim every one in result { suspects.has(one) }
  claim every one in result {
    every other in suspects {
      evidence.hoped_score(other) <= evidence.hoped_score(one)
        and result.has(other) == (evidence.hoped_score(other) == evidence.hoped_score(one))
    }
  }

  best = suspects.map(suspect => evidence.hoped_score(suspect)).max() else return []
  suspects.filter(suspect => evidence.hoped_score(suspect) == best)
}

// A part has to be ahead on its checked peaks alone, even if its rivals' unchecked ones all passed.
fn is_convicted(evidence: Evidence, suspect: Suspect, front: [Suspect]) -> Bool {
  claim if result {
    every other in evidence.suspects {
      front.has(other) or evidence.score(other) < evidence.score(suspect)
    }
  }

  score = evidence.score(suspect)
  evidence.count(suspect, :moves) >= peaks_to_convict
    and score > 0
    and evidence.suspects.all(other => front.has(other) or evidence.hoped_score(other) < score)
}

fn awaits_speed_check(evidence: Evidence, suspect: Suspect) -> Bool {
  evidence.count(suspect, :unchecked) > 0
    and evidence.raised_count(suspect) >= peaks_to_convict
    and evidence.hoped_score(suspect) > 0
}

// Those of the parts that fit best whose raised peaks are just the same as this one's, which is
// among them. Unlike `Evidence.lookalikes`, they may differ in any peak that isn't raised.
pub fn with_same_raised_peaks(
  evidence: Evidence,
  front: [Suspect],
  suspect: Suspect,
) -> List<Suspect> {
  claim every other: Suspect {
    result.has(other)
      == (front.has(other) and every peak in evidence.peaks {
        not evidence.is_raised(peak) or other.rings_in(peak) == suspect.rings_in(peak)
      })
  }

  raised = evidence.peaks.filter(peak => evidence.is_raised(peak))
  front.filter(other => raised.all(peak => other.rings_in(peak) == suspect.rings_in(peak)))
}

// How many moving peaks a part has that no other of those that fit best shares.
pub fn own_peaks(evidence: Evidence, front: [Suspect], suspect: Suspect) -> Size {
  evidence.peaks.count(
    peak => suspect.rings_in(peak)
      and evidence.answer_at(peak) == :moves
      and front.all(other => other == suspect or not other.rings_in(peak))
  )
}

// Those of the parts that fit best that needn't wait for a finer chart.
pub fn plain_to_see(evidence: Evidence, front: [Suspect]) -> List<Suspect> {
  // None is blamed for a hum, or picked out from a part that the answers can't tell it from.
  claim every suspect in result { front.has(suspect) and moving_peaks(evidence, suspect) >= 2 }
  claim every suspect in result {
    every other in front {
      other == suspect or not are_left_level(evidence, suspect, other)
    }
  }

  front.filter(suspect => own_peaks(evidence, front, suspect) >= peaks_to_convict)
}

// The parts that best explain the moving peaks that the leaders don't, as a second fault would.
pub fn second_faults(evidence: Evidence) -> List<Suspect> {
  claim every suspect in result { moving_peaks(evidence, suspect) >= 2 }

  left = unexplained_peaks(evidence)
  best_of(evidence, evidence.suspects.filter(suspect => explains(evidence, suspect, left)))
}

fn explains(evidence: Evidence, suspect: Suspect, peaks: [Band]) -> Bool {
  explained = evidence.peaks.count(
    peak => suspect.rings_in(peak) and evidence.answer_at(peak) == :moves and peaks.has(peak)
  )
  explained >= peaks_to_convict and evidence.score(suspect) > 0
}

// The raised peaks in which no leader rings.
pub fn unexplained_peaks(evidence: Evidence) -> List<Band> {
  front = leaders(evidence)
  evidence.peaks.filter(
    peak => evidence.is_raised(peak) and not front.any(suspect => suspect.rings_in(peak))
  )
}

// Whether the answers leave two parts level: each peak that has one and not the other is unasked or
// unreadable. Lookalikes have no such peak, so they're level whatever the answers are.
pub spec fn are_left_level(evidence: Evidence, one: Suspect, other: Suspect) -> Bool {
  evidence.suspects.has(one) and evidence.suspects.has(other) and every peak in evidence.peaks {
    one.rings_in(peak) == other.rings_in(peak) or evidence.answer_at(peak) is none | some(:unsure)
  }
}

// Two such parts are given together or not at all, by any verdict and as a second fault. So neither
// is ever named.
pub proof fn level_parts_are_given_together(evidence: Evidence, one: Suspect, other: Suspect) {
  require are_left_level(evidence, one, other)
  claim if judge(evidence).suspects().has(one) { judge(evidence).suspects().has(other) }
  claim if second_faults(evidence).has(one) { second_faults(evidence).has(other) }

  prove evidence.score(one) == evidence.score(other)
  prove evidence.hoped_score(one) == evidence.hoped_score(other)
  prove evidence.raised_count(one) == evidence.raised_count(other)
  prove if leaders(evidence).has(one) { leaders(evidence).has(other) }

  left = unexplained_peaks(evidence)
  prove explains(evidence, one, left) == explains(evidence, other, left)
}

// Whether `plain` is what would have been said of the same charts if they had no hums on them.
spec fn is_without_hums(plain: Evidence, humming: Evidence) -> Bool {
  identical(plain.suspects, humming.suspects)
    and identical(plain.peaks, humming.peaks)
    and every peak in plain.peaks {
      said = humming.answer_at(peak)
      plain.answer_at(peak) == if said == :stays { some(Answer.absent) } else { said }
    }
}

// A peak that ignores the shaft's speed makes no difference to which parts are given, or to
// whether one is named.
pub proof fn hums_sway_nothing(plain: Evidence, humming: Evidence, suspect: Suspect) {
  require is_without_hums(plain, humming)
  claim judge(humming).suspects() == judge(plain).suspects()
  claim (judge(humming) == :named(suspect)) == (judge(plain) == :named(suspect))
  claim second_faults(humming) == second_faults(plain)

  hums_sway_no_score(plain, humming)
  filter_same(plain.suspects, it => humming.raised_count(it) > 0, it => plain.raised_count(it) > 0)
  hums_sway_no_ranking(plain, humming, plain.suspects.filter(it => plain.raised_count(it) > 0))
  front = leaders(plain)
  prove identical(leaders(humming), front)
  prove is_convicted(humming, suspect, front) == is_convicted(plain, suspect, front)

  filter_same(
    plain.peaks,
    peak => humming.is_raised(peak) and not front.any(it => it.rings_in(peak)),
    peak => plain.is_raised(peak) and not front.any(it => it.rings_in(peak)),
  )
  left = unexplained_peaks(plain)
  prove identical(unexplained_peaks(humming), left)
  prove every it: Suspect { explains(humming, it, left) == explains(plain, it, left) }
  filter_same(plain.suspects, it => explains(humming, it, left), it => explains(plain, it, left))
  hums_sway_no_ranking(plain, humming, plain.suspects.filter(it => explains(plain, it, left)))
}

proof fn hums_sway_no_score(plain: Evidence, humming: Evidence) {
  require is_without_hums(plain, humming)
  claim every it: Suspect { humming.score(it) == plain.score(it) }
  claim every it: Suspect { humming.hoped_score(it) == plain.hoped_score(it) }
  claim every it: Suspect { humming.raised_count(it) == plain.raised_count(it) }
  claim every it: Suspect { humming.count(it, :moves) == plain.count(it, :moves) }
}

proof fn hums_sway_no_ranking(plain: Evidence, humming: Evidence, suspects: [Suspect]) {
  require every it: Suspect { humming.hoped_score(it) == plain.hoped_score(it) }
  claim identical(best_of(humming, suspects), best_of(plain, suspects))

  best = suspects.map(it => plain.hoped_score(it)).max() else return
  filter_same(suspects, it => humming.hoped_score(it) == best, it => plain.hoped_score(it) == best)
}
