// All that's kept of an interview. Its questions and its verdict are worked out from this, and from
// the page's survey of any files, whose answers are never kept.
import json { Json }
import ./advice
import ./answers { Answers, latest }
import ./bands { Band, are_too_close }
import ./evidence { Answer, Evidence, Reading, counted }
import ./gearbox { Gearbox }
import ./measurement { Measurement, Rpm }
import ./practice { Practice }
import ./questions
import ./survey { Finding, Survey }
import ./suspects { Suspect }
import ./verdict

pub data Interview is Json {
  measurement: Measurement,
  // What she has said, whether or not it counts, which is for `Answers` to say. The oldest comes
  // first, and there's at most one for each peak.
  readings: List<Reading> = [],
  // Where a peak was raised on earlier charts, or where that would be at this speed.
  sightings: List<Band> = [],
  // Those of them that she couldn't read on the last charts where she tried.
  unread_sightings: List<Band> = [],
  // A peak to ask about out of turn.
  chosen: Band? = none,
  // Whether to screen every part, even once there's a verdict.
  is_thorough: Bool = false,
  // The simulated turbine whose charts are being read, if they aren't the analyst's own.
  practice: Practice? = none,
}

pub fn Interview.evidence(self, gearbox: Gearbox, survey: Survey) -> Evidence {
  claim result.measurement == @measurement
  claim result.sightings == @sightings and result.unread_sightings == @unread_sightings
  claim result.suspects == suspects.line_up(gearbox, @measurement)
  claim identical(result.survey, survey)

  // Her answers overrule the page's.
  claim every peak: Band {
    result.answer_at(peak) == counted(
      latest(survey.readings() + Answers(@readings, survey).own, peak),
      peak,
      @measurement,
    )
  }

  // Where a peak grew, no "No peak" of hers counts unless she was told so, however the files and
  // the answer came together.
  claim every found in survey.findings {
    if found.top.growth >= 1.5 and result.answer_at(found.peak) == :absent {
      (any other in survey.findings { other.peak == found.peak and other.answer == :absent })
        or @readings.has(Reading { peak: found.peak, answer: :absent, was_told_of_growth: true })
    }
  }

  Evidence(
    suspects.line_up(gearbox, @measurement),
    @measurement,
    @readings,
    survey,
    sightings: @sightings,
    unread_sightings: @unread_sightings,
  )
}

pub fn Interview.question(self, evidence: Evidence) -> Band? {
  claim if result is some(peak) { evidence.peaks.has(peak) }
  claim if result is none {
    every sighting in evidence.sightings { was_looked_for(sighting, evidence) }
  }

  // There's no verdict while a peak that grew has no answer.
  claim if result is none {
    every found in evidence.survey.findings {
      if found.top.growth >= 1.5 and evidence.peaks.has(found.peak) {
        evidence.answer_at(found.peak) is not none
      }
    }
  }

  if @chosen is some(peak) and evidence.peaks.has(peak) { return peak }
  for sighting in evidence.lost_sightings() {
    if questions.first_open(evidence, evidence.peaks_near(sighting)) is some(peak) { return peak }
  }

  grown = evidence.survey.grown_peaks()
  questions.first_open(evidence, evidence.peaks.filter(peak => grown.has(peak)))
    else questions.next_peak(evidence, @is_thorough)
}

// Whether it has been found raised again, or every peak that it could be in has an answer.
spec fn was_looked_for(sighting: Band, evidence: Evidence) -> Bool {
  resolution = evidence.measurement.resolution.units
  (any peak in evidence.peaks {
    are_too_close(peak, sighting, resolution) and evidence.is_raised(peak)
  })
    or every peak in evidence.peaks {
      not are_too_close(peak, sighting, resolution) or evidence.answer_at(peak) is not none
    }
}

// The survey is the one that its question was asked from.
pub fn Interview.record(edit self, peak: Band, answer: Answer, survey: Survey) {
  // She has only been told of a growth that the page saw as she answered.
  spec has_grown = any found in survey.findings { found.peak == peak and found.top.growth >= 1.5 }
  claim @readings.last() == Reading { peak, answer, was_told_of_growth: has_grown }

  // Nothing is left of an earlier answer for this peak.
  claim every reading in @readings { reading.peak != peak or reading.answer == answer }

  // The other answers stay as they were.
  claim every reading: Reading {
    reading.peak == peak or @readings.has(reading) == (old @readings).has(reading)
  }

  @readings.retain(reading => reading.peak != peak)
  @readings.push(Reading { peak, answer, was_told_of_growth: survey.has_grown(peak) })
  @chosen = none
}

// Takes back her latest answer, and asks its question again unless the page has an answer there. If
// an answer was being changed, this only leaves it as it was.
pub fn Interview.go_back(edit self, survey: Survey) {
  answers = Answers(@readings, survey)
  @readings = answers.own
  taken_back = if @is_changing(answers) { none } else { @readings.pop()?.peak }
  @chosen = if taken_back is some(peak) and survey.answer_at(peak) is none { peak } else { none }
}

pub fn Interview.can_go_back(self, survey: Survey) -> Bool {
  answers = Answers(@readings, survey)
  not answers.own.is_empty() or @is_changing(answers)
}

fn Interview.is_changing(self, answers: Answers) -> Bool {
  answers.all().any(reading => @chosen == reading.peak)
}

// Goes on with new charts, keeping those of her answers that are still true of them. The survey is
// of the old charts, and `outgrown` has the peaks in which a new file shows growth.
pub fn Interview.remeasure(
  edit self,
  gearbox: Gearbox,
  measurement: Measurement,
  survey: Survey,
  outgrown: [Band],
) {
  spec is_same_speed = measurement.speed == old @measurement.speed
  spec new_peaks = evidence.peaks_of(suspects.line_up(gearbox, measurement), measurement.resolution)
  spec stood = Answers(old @readings, survey)
  claim @measurement == measurement
  claim is_same_speed or @readings.is_empty()

  // No answer is made up or brought back: each is one of hers that stood, about that very peak.
  claim every kept in @readings { stood.own.has(kept) and new_peaks.has(kept.peak) }

  // No "No peak" is left to hide what a new file shows.
  claim every kept in @readings { not (kept.answer == :absent and outgrown.has(kept.peak)) }

  // A speed check isn't forgotten while its peak is still on the chart.
  claim every reading in old @readings {
    if is_same_speed and reading.answer is :moves | :stays and new_peaks.has(reading.peak) {
      @readings.has(reading)
    }
  }

  // Whether or not its answer is kept, a raised peak is remembered, whoever saw it.
  claim every reading in stood.all() {
    if reading.answer is :moves | :unchecked {
      @sightings.has((old @measurement).at_speed(reading.peak, measurement.speed))
    }
  }

  // So is one that hasn't been found again, and any doubt about it.
  spec left = (old self).evidence(gearbox, survey)
  claim every sighting in old @sightings {
    there = (old @measurement).at_speed(sighting, measurement.speed)
    if left.is_lost(sighting) {
      @sightings.has(there) and every peak in left.peaks_near(sighting) {
        if left.is_in_doubt(peak) { @unread_sightings.has(there) }
      }
    }
  }

  before = @evidence(gearbox, survey)
  @sightings = sightings_to_keep(before, measurement.speed)
  @unread_sightings = doubts_to_keep(before, measurement.speed)
  @readings = answers_to_keep(before, gearbox, measurement, outgrown)
  @measurement = measurement
  @chosen = none
}

// What's raised or is still being looked for, where it would be at a new speed.
fn sightings_to_keep(before: Evidence, speed: Rpm) -> List<Band> {
  raised = before.answers.all().filter(it => it.answer is :moves | :unchecked).map(it => it.peak)
  (before.lost_sightings() + raised).map(band => before.measurement.at_speed(band, speed))
}

// Those of them that haven't been found again, and could be in a peak that she can't read.
fn doubts_to_keep(before: Evidence, speed: Rpm) -> List<Band> {
  before.lost_sightings()
    .filter(sighting => before.peaks_near(sighting).any(peak => before.is_in_doubt(peak)))
    .map(band => before.measurement.at_speed(band, speed))
}

fn answers_to_keep(
  before: Evidence,
  gearbox: Gearbox,
  measurement: Measurement,
  outgrown: [Band],
) -> List<Reading> {
  // At another speed every line is somewhere else, so no answer carries over.
  if measurement.speed != before.measurement.speed { return [] }
  peaks = evidence.peaks_of(suspects.line_up(gearbox, measurement), measurement.resolution)
  before.answers.own.filter(reading => still_holds(reading, peaks, measurement, outgrown))
}

// A peak that's split or merged loses its answer. That goes for "No peak" too, since a tall line
// can hide a small one that a finer chart would show.
fn still_holds(
  reading: Reading,
  peaks: [Band],
  measurement: Measurement,
  outgrown: [Band],
) -> Bool {
  peaks.has(reading.peak) and match reading.answer {
    // answers.stet says why it takes this as well as its own rule on growth.
    :absent => not outgrown.has(reading.peak)
    :moves | :stays => true
    :unchecked => not measurement.can_follow(reading.peak)
    :unsure => false
  }
}

// The peak that a frequency belongs to, if it's closer to one than the instrument resolves.
pub fn peak_at(evidence: Evidence, frequency: bands.Microhertz) -> Band? {
  nearest = try evidence.peaks.min_by(peak => peak.distance_to(frequency))
  if nearest.distance_to(frequency) < evidence.measurement.resolution.units {
    nearest
  } else {
    none
  }
}

// If a raised peak hasn't been found again, and she can't read a peak where it could be, then no
// part that rings there is clear, and there's no all-clear. That's so on new charts too, before
// she's asked again.
pub proof fn a_lost_peak_is_not_waved_through(
  interview: Interview,
  gearbox: Gearbox,
  survey: Survey,
  sighting: Band,
  peak: Band,
  suspect: Suspect,
) {
  spec now = interview.evidence(gearbox, survey)
  spec resolution = interview.measurement.resolution.units

  require interview.sightings.has(sighting)
  require every other in now.peaks {
    not (are_too_close(other, sighting, resolution) and now.is_raised(other))
  }

  require are_too_close(peak, sighting, resolution)
  require now.answer_at(peak) == :unsure
    or (now.answer_at(peak) is none and interview.unread_sightings.has(sighting))
  require now.peaks.has(peak) and now.suspects.has(suspect) and suspect.rings_in(peak)

  claim questions.screening(now, suspect) != :clear
  claim if verdict.judge(now) returns found {
    if advice.on(found, now, gearbox) returns said { said.tone != :all_clear }
  }

  prove now.is_lost(sighting)
}

// If a peak grew, and she can't read it, then no part that rings there is clear, and there's no
// all-clear.
pub proof fn unread_growth_is_not_waved_through(
  interview: Interview,
  gearbox: Gearbox,
  survey: Survey,
  grown: Finding,
  suspect: Suspect,
) {
  spec now = interview.evidence(gearbox, survey)

  require survey.findings.has(grown) and grown.top.growth >= 1.5
  require now.answer_at(grown.peak) == :unsure
  require now.peaks.has(grown.peak) and now.suspects.has(suspect) and suspect.rings_in(grown.peak)

  claim questions.screening(now, suspect) != :clear
  claim if verdict.judge(now) returns found {
    if advice.on(found, now, gearbox) returns said { said.tone != :all_clear }
  }
}
