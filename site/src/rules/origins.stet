// Which parts a raised peak comes from. This is only ever shown, and nothing is scored by it.
import ./bands { Band, Microhertz }
import ./evidence { Evidence }
import ./parts { Part }
import ./suspects { Line }

pub data Origin { part: Part, line: Line }

// Every line in a peak, in the order of the suspects.
pub fn possible(evidence: Evidence, peak: Band) -> List<Origin> {
  var found = List<Origin>()
  for suspect in evidence.suspects {
    for line in suspect.lines {
      if peak.holds(line.band) { found.push(Origin { part: suspect.part, line }) }
    }
  }

  found
}

// The lines nearest to a peak's top. The top only chooses among one part's own lines, since parts
// that share a peak are too close for it to separate. A peak that stays put comes from no part.
pub fn nearest(evidence: Evidence, peak: Band, top: Microhertz) -> List<Origin> {
  if not evidence.is_raised(peak) { return [] }
  inside = possible(evidence, peak)
  inside.filter(it => {
    distance = it.line.band.distance_to(top)
    not inside.any(other => other.part == it.part and other.line.band.distance_to(top) < distance)
  })
}
