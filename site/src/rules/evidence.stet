// The answer for each peak, whether the page read it or the analyst gave it, and how that counts
// for or against each part.
import json { Json }
import ./answers { Answers, latest }
import ./bands { Band, are_resolved, are_too_close, is_covered, is_made_of }
import ./measurement { Measurement }
import ./survey { Survey }
import ./suspects { Line, Suspect }

// `points` go to every part that rings in the peak. `hoped_points` are what they'd be if each peak
// that hasn't had a speed check were to pass it, and they steer the questions but convict nothing.
// A peak that stays put is a hum, so the part's own peak is as missing as if nothing were there.
pub table Answer | points: Int | hoped_points: Int {
  moves          | 2           | 2
  unchecked      | 0           | 2
  absent         | -1          | -1
  stays          | -1          | -1
  unsure         | 0           | 0
}

pub Answer is Json

pub data Reading is Json {
  peak: Band,
  answer: Answer,
  // Whether it's her answer to a question that said how much the peak had grown.
  was_told_of_growth: Bool = false,
}

pub type Evidence {
  pub readonly measurement: Measurement,
  pub readonly suspects: List<Suspect>,
  // The only things that can be asked about.
  pub readonly peaks: List<Band>,
  pub readonly answers: Answers,
  by_peak: Map<Band, Answer>,
  // Where peaks were raised on earlier charts, and those of them that she then couldn't read.
  pub readonly sightings: List<Band>,
  pub readonly unread_sightings: List<Band>,
  // What the page makes of her files, which is empty if there are none.
  pub readonly survey: Survey,
}
  claim are_resolved(@peaks, @measurement.resolution.units)
  claim every suspect in @suspects {
    every line in suspect.lines { is_covered(line.band, @peaks) }
  }
  claim every peak in @peaks {
    is_made_of(peak, bands_of(@suspects), @measurement.resolution.units)
  }
  // No peak counts as moving unless the two charts could show that.
  claim every peak, answer in @by_peak { answer != :moves or @measurement.can_follow(peak) }

pub spec fn counted(said: Answer?, peak: Band, measurement: Measurement) -> Answer? {
  if said == :moves and not measurement.can_follow(peak) { :unchecked } else { said }
}

// `given` is all that she has said. If she answered a peak twice, the later answer counts.
pub fn Evidence.new(
  suspects: [Suspect],
  measurement: Measurement,
  given: [Reading],
  survey: Survey,
  sightings: [Band] = [],
  unread_sightings: [Band] = [],
) -> Evidence {
  claim result.suspects == suspects and result.measurement == measurement
  claim result.sightings == sightings and result.unread_sightings == unread_sightings
  claim identical(result.survey, survey) and identical(result.answers, Answers(given, survey))

  // Each peak has its latest answer, except for a move that the charts couldn't have shown.
  claim every peak: Band {
    result.answer_at(peak) == counted(latest(result.answers.all(), peak), peak, measurement)
  }

  answers = Answers(given, survey)
  readings = answers.all()
  var by_peak = Map<Band, Answer>()
  for at, reading in readings {
    invariant every peak: Band {
      by_peak.get(peak) == counted(latest(readings[..at], peak), peak, measurement)
    }

    is_unfounded = reading.answer == :moves and not measurement.can_follow(reading.peak)
    by_peak[reading.peak] = if is_unfounded { :unchecked } else { reading.answer }
  }

  peaks = peaks_of(suspects, measurement.resolution)
  Evidence { measurement, suspects, peaks, answers, by_peak, sightings, unread_sightings, survey }
}

spec fn bands_of(suspects: [Suspect]) -> [Band] {
  suspects.flat_map(suspect => suspect.lines.map(line => line.band))
}

// The peaks that these parts could raise on a chart with this resolution.
pub fn peaks_of(suspects: [Suspect], resolution: measurement.Resolution) -> List<Band> {
  claim are_resolved(result, resolution.units)
  claim every suspect in suspects {
    every line in suspect.lines { is_covered(line.band, result) }
  }

  claim every peak in result { is_made_of(peak, bands_of(suspects), resolution.units) }

  bands.blur(suspects.flat_map(suspect => suspect.lines.map(line => line.band)), resolution.units)
}

// This is none until the peak has been asked about.
pub fn Evidence.answer_at(self, peak: Band) -> Answer? { @by_peak.get(peak) }

// Whether there's a peak here that could be a turning part's.
pub fn Evidence.is_raised(self, peak: Band) -> Bool {
  @answer_at(peak) == :moves or @answer_at(peak) == :unchecked
}

pub fn Evidence.unchecked_peaks(self) -> List<Band> {
  @peaks.filter(peak => @answer_at(peak) == :unchecked)
}

// Whether something that was seen in this band could be part of that peak.
fn Evidence.could_be_in(self, sighting: Band, peak: Band) -> Bool {
  peak.gap_to(sighting) < @measurement.resolution.units
}

pub fn Evidence.peaks_near(self, sighting: Band) -> List<Band> {
  @peaks.filter(peak => @could_be_in(sighting, peak))
}

// Whether no raised peak of these charts accounts for a sighting.
pub fn Evidence.is_lost(self, sighting: Band) -> Bool {
  not @peaks.any(peak => @could_be_in(sighting, peak) and @is_raised(peak))
}

pub fn Evidence.lost_sightings(self) -> List<Band> { @sightings.filter(it => @is_lost(it)) }

// Whether she can't read a peak in which there's reason to expect damage.
pub fn Evidence.is_in_doubt(self, peak: Band) -> Bool {
  @has_unread_growth(peak) or @has_unread_sighting(peak)
}

pub fn Evidence.has_unread_growth(self, peak: Band) -> Bool {
  @answer_at(peak) == :unsure and @survey.has_grown(peak)
}

// Whether a lost sighting could be in this peak, and she can't tell. A "Can't tell" from earlier
// charts stands until she answers on these.
pub fn Evidence.has_unread_sighting(self, peak: Band) -> Bool {
  match @answer_at(peak) {
    some(:unsure) => @sightings.any(it => @could_be_in(it, peak) and @is_lost(it))
    none => @unread_sightings.any(it => @could_be_in(it, peak) and @is_lost(it))
    else => false
  }
}

// What one peak does for one part.
pub fn Evidence.points(self, suspect: Suspect, peak: Band) -> Int {
  // Only a peak that was seen to follow the shaft's speed ever counts against a part.
  claim (result > 0) == (suspect.rings_in(peak) and @answer_at(peak) == :moves)
  claim if @answer_at(peak) == :stays { result <= 0 }

  if suspect.rings_in(peak) { @answer_at(peak)?.points else 0 } else { 0 }
}

pub fn Evidence.hoped_points(self, suspect: Suspect, peak: Band) -> Int {
  claim result >= @points(suspect, peak)
  claim if @answer_at(peak) == :stays { result <= 0 }

  if suspect.rings_in(peak) { @answer_at(peak)?.hoped_points else 0 } else { 0 }
}

pub fn Evidence.score(self, suspect: Suspect) -> Int { @peaks.sum(peak => @points(suspect, peak)) }

pub fn Evidence.hoped_score(self, suspect: Suspect) -> Int {
  claim result >= @score(suspect)

  @peaks.sum(peak => @hoped_points(suspect, peak))
}

// How many of a part's peaks got this answer, or with none, how many are still to be asked about.
pub fn Evidence.count(self, suspect: Suspect, answer: Answer?) -> Size {
  @peaks.count(peak => suspect.rings_in(peak) and @answer_at(peak) == answer)
}

pub fn Evidence.raised_count(self, suspect: Suspect) -> Size {
  @peaks.count(peak => suspect.rings_in(peak) and @is_raised(peak))
}

pub fn Evidence.doubted_count(self, suspect: Suspect) -> Size {
  @peaks.count(peak => suspect.rings_in(peak) and @is_in_doubt(peak))
}

pub fn Evidence.peak_of(self, line: Line) -> Band {
  @peaks.first_where(peak => peak.holds(line.band)) else panic("every line is in a peak")
}

// A part's peaks, each once, in the order of its lines.
pub fn Evidence.peaks_for(self, suspect: Suspect) -> List<Band> {
  claim every peak in result { @peaks.has(peak) and suspect.rings_in(peak) }

  var found = List<Band>()
  for line in suspect.lines {
    peak = @peak_of(line)
    if not found.has(peak) { found.push(peak) }
  }

  found
}

// The parts that ring in just the same peaks as this one, which is among them. That goes by the
// chart alone, and no answer changes it.
pub fn Evidence.lookalikes(self, suspect: Suspect) -> List<Suspect> {
  claim every other: Suspect {
    result.has(other)
      == (@suspects.has(other)
        and every peak in @peaks { other.rings_in(peak) == suspect.rings_in(peak) })
  }

  // Its own few peaks rule out nearly every other part, without a look at the rest.
  own = @peaks.filter(peak => suspect.rings_in(peak))
  @suspects.filter(
    other => own.all(peak => other.rings_in(peak))
      and @peaks.all(peak => other.rings_in(peak) == suspect.rings_in(peak))
  )
}

// If two parts have lines that are closer than the instrument resolves, then a peak that has one of
// those lines has the other, and it gives both parts the same points, whatever is said of it.
pub proof fn close_parts_are_not_separated(
  evidence: Evidence,
  one: Suspect,
  other: Suspect,
  line: Line,
  close_line: Line,
  peak: Band,
) {
  require evidence.suspects.has(one) and one.lines.has(line)
  require evidence.suspects.has(other) and other.lines.has(close_line)
  require are_too_close(line.band, close_line.band, evidence.measurement.resolution.units)
  require evidence.peaks.has(peak) and peak.holds(line.band)
  claim peak.holds(close_line.band)
  claim evidence.points(one, peak) == evidence.points(other, peak)
  claim evidence.hoped_points(one, peak) == evidence.hoped_points(other, peak)
}
