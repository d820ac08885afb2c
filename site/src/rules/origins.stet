// Which parts a raised peak comes from. This is only ever shown, and nothing is scored by it.
import ./bands { Band, Microhertz, are_too_close }
import ./evidence { Evidence }
import ./parts { Part }
import ./suspects { Line, Suspect }

pub data Origin { part: Part, line: Line }

// Every line in a peak, in the order of the suspects.
pub fn possible(evidence: Evidence, peak: Band) -> List<Origin> {
  claim every it: Origin {
    result.has(it)
      == (peak.holds(it.line.band) and any suspect in evidence.suspects {
        suspect.part == it.part and suspect.lines.has(it.line)
      })
  }

  var found = List<Origin>()
  for suspect in evidence.suspects {
    for line in suspect.lines {
      if peak.holds(line.band) { found.push(Origin { part: suspect.part, line }) }
    }
  }

  found
}

// The lines nearest to a peak's top. The top only chooses among one part's own lines, since parts
// that share a peak are too close for it to separate. A peak that stays put comes from no part.
pub fn nearest(evidence: Evidence, peak: Band, top: Microhertz) -> List<Origin> {
  // A peak that ignores shaft speed is never blamed on anything.
  claim if evidence.answer_at(peak) == :stays { result.is_empty() }

  // Otherwise a raised peak has each line in it than which its part has none that's nearer the top.
  spec lines = possible(evidence, peak)
  claim every it: Origin {
    result.has(it)
      == (evidence.answer_at(peak) is some(:moves | :unchecked)
        and lines.has(it)
        and every other in lines {
          other.part != it.part or it.line.band.distance_to(top) <= other.line.band.distance_to(top)
        })
  }

  if not evidence.is_raised(peak) { return [] }
  inside = possible(evidence, peak)
  inside.filter(it => {
    distance = it.line.band.distance_to(top)
    not inside.any(other => other.part == it.part and other.line.band.distance_to(top) < distance)
  })
}

// If two parts have lines that are closer than the instrument resolves, then a raised peak that has
// one of those lines is said to come from both parts, wherever its top is.
pub proof fn close_parts_are_given_together(
  evidence: Evidence,
  one: Suspect,
  other: Suspect,
  line: Line,
  close_line: Line,
  peak: Band,
  top: Microhertz,
) {
  require evidence.suspects.has(one) and one.lines.has(line)
  require evidence.suspects.has(other) and other.lines.has(close_line)
  require are_too_close(line.band, close_line.band, evidence.measurement.resolution.units)
  require evidence.peaks.has(peak) and peak.holds(line.band) and evidence.is_raised(peak)
  claim any it in nearest(evidence, peak, top) { it.part == one.part }
  claim any it in nearest(evidence, peak, top) { it.part == other.part }

  no_part_is_left_out(evidence, peak, top, Origin { part: one.part, line })
  no_part_is_left_out(evidence, peak, top, Origin { part: other.part, line: close_line })
}

// One of a part's lines in a peak has to be its nearest.
proof fn no_part_is_left_out(evidence: Evidence, peak: Band, top: Microhertz, origin: Origin) {
  require evidence.is_raised(peak) and possible(evidence, peak).has(origin)
  claim any it in nearest(evidence, peak, top) { it.part == origin.part }

  own = possible(evidence, peak).filter(it => it.part == origin.part)
  prove own.has(origin)
  if own.min_by(it => it.line.band.distance_to(top)) is some(best) {
    prove nearest(evidence, peak, top).has(best)
  }
}
