// How much finer a chart has to be to tell overlapping parts apart, or to uncover hidden ones.
import ./evidence { Evidence, peaks_of }
import ./measurement { Resolution }
import ./questions
import ./suspects { Suspect }

// The coarsest comes first.
pub const round_resolutions: List<Resolution> = [
  20.0, 10.0, 5.0, 2.0, 1.0, 0.5, 0.2, 0.1, 0.05, 0.02, 0.01, 0.005, 0.002, 0.001,
]

// The coarsest round resolution that tells as many of these parts apart as any can, since a finer
// one only takes longer to record. It's none if no chart would do better than this one.
pub fn resolution_to_separate(evidence: Evidence, tied: [Suspect]) -> Resolution? {
  claim if result is some(resolution) { resolution < evidence.measurement.resolution }

  var best: Resolution? = none
  var most = distinct_looks(evidence, tied, evidence.measurement.resolution)
  for resolution in round_resolutions {
    if resolution >= evidence.measurement.resolution or most == tied.size { continue }
    looks = distinct_looks(evidence, tied, resolution)
    if looks > most { (best, most) = (resolution, looks) }
  }

  best
}

// How many different ways these parts would look, where the chart is raised now.
fn distinct_looks(evidence: Evidence, tied: [Suspect], resolution: Resolution) -> Size {
  raised = evidence.peaks.filter(peak => evidence.is_raised(peak))
  pieces =
    peaks_of(evidence.suspects, resolution).filter(piece => raised.any(peak => peak.holds(piece)))
  Set.of(tied.map(suspect => pieces.filter(piece => suspect.rings_in(piece)))).size
}

// The coarsest round resolution that uncovers as many of these parts as any can. It's none if no
// chart would uncover one.
pub fn resolution_to_uncover(evidence: Evidence, hidden: [Suspect]) -> Resolution? {
  var best: Resolution? = none
  var fewest = hidden.size
  for resolution in round_resolutions {
    if resolution >= evidence.measurement.resolution or fewest == 0 { continue }
    left = still_hidden(evidence, hidden, resolution).size
    if left < fewest { (best, fewest) = (resolution, left) }
  }

  best
}

// Those of these parts for which a chart with this resolution would uncover no telltale.
pub fn still_hidden(
  evidence: Evidence,
  hidden: [Suspect],
  resolution: Resolution,
) -> List<Suspect> {
  pieces = peaks_of(evidence.suspects, resolution)
  hidden.filter(
    suspect => questions.hidden_telltales(evidence, suspect).all(
      line => pieces.any(
        piece => piece.holds(line.band) and questions.is_hidden(evidence, suspect, piece)
      )
    )
  )
}
