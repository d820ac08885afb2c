// What else the analyst should know, beside the verdict.
import ./bands { Band }
import ./evidence { Evidence }
import ./gearbox { Gearbox }
import ./measurement { Resolution }
import ./suspects { Suspect }
import ./verdict
import ./words

const more_than_one: Text =
  "No one of these explains all of their moving peaks, so more than one may be damaged."

// The grid's frequency, twice that, and six times, which a converter's rectifier makes.
const electrical_hertz = [50, 60, 100, 120, 300, 360]

pub fn on(evidence: Evidence, layout: Gearbox) -> List<Text> {
  (second, unexplained) = (verdict.second_faults(evidence), verdict.unexplained_peaks(evidence))
  several_leaders(evidence)
    + second_fault(evidence, second, unexplained, layout)
    + leftover_peaks(evidence, second, unexplained)
    + unread_sightings(evidence)
    + unread_growth(evidence)
    + hums(evidence)
    + stray_point(evidence)
}

fn several_leaders(evidence: Evidence) -> List<Text> {
  if not is_more_than_one(evidence, verdict.leaders(evidence), evidence.peaks) { return [] }
  [more_than_one]
}

fn second_fault(
  evidence: Evidence,
  second: [Suspect],
  unexplained: [Band],
  layout: Gearbox,
) -> List<Text> {
  if second.is_empty() { return [] }
  warning = if is_more_than_one(evidence, second, unexplained) { " {more_than_one}" } else { "" }
  ["There are signs of a second fault: {words.titles(second, layout)}.{warning}"]
}

// Whether it takes several of these parts to explain the moving peaks that they have among `peaks`.
fn is_more_than_one(evidence: Evidence, suspects: [Suspect], peaks: [Band]) -> Bool {
  theirs = peaks.filter(
    peak => evidence.answer_at(peak) == :moves and suspects.any(it => it.rings_in(peak))
  )
  not theirs.is_empty() and not suspects.any(it => theirs.all(peak => it.rings_in(peak)))
}

// The raised peaks that not even a second fault explains.
fn leftover_peaks(evidence: Evidence, second: [Suspect], unexplained: [Band]) -> List<Text> {
  unexplained
    .filter(peak => not second.any(suspect => suspect.rings_in(peak)))
    .map(peak => "{the_peak(evidence, peak)} isn't explained by this, so keep an eye on it.")
}

fn unread_sightings(evidence: Evidence) -> List<Text> {
  evidence.peaks
    .filter(peak => evidence.has_unread_sighting(peak))
    .map(peak => "{the_peak(evidence, peak)} was raised before, and can't be read now.")
}

fn unread_growth(evidence: Evidence) -> List<Text> {
  charts = evidence.measurement
  unread = evidence.survey.findings
    .filter(it => evidence.has_unread_growth(it.peak))
    .map(it => "the peak {words.place(it.peak, charts)} grew {words.times(it.top.growth)}")
  if unread.is_empty() { return [] }
  ["You answered “Can't tell” where your first chart has grown: {unread.join(", and ")}."]
}

fn hums(evidence: Evidence) -> List<Text> {
  evidence.peaks.filter(peak => evidence.answer_at(peak) == :stays).map(peak => {
    source = fixed_source(peak, evidence.measurement.resolution)
    "{the_peak(evidence, peak)} ignores the shaft's speed, so it's no gear or bearing. {source}"
  })
}

fn fixed_source(peak: Band, resolution: Resolution) -> Text {
  near = electrical_hertz.first_where(
    hertz => peak.distance_to(hertz * bands.microhertz_per_hertz) < resolution.units
  )
  match near {
    some(hertz) =>
      "At {hertz} Hz it may be electrical, so check the generator and the sensor's cable."
    none =>
      "Look for a resonance with a bump test, or for a pump or fan that runs at a fixed speed."
  }
}

fn stray_point(evidence: Evidence) -> List<Text> {
  stray = evidence.survey.stray_point else return []
  [
    "{words.growth_at(stray, evidence.measurement)}, where none of the lines that I follow is. "
      + "Check the tooth counts and the bearings, and keep an eye on it.",
  ]
}

fn the_peak(evidence: Evidence, peak: Band) -> Text {
  "The peak {words.place(peak, evidence.measurement)}"
}
