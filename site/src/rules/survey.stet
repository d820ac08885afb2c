// All that the page makes of her files. `reader.survey` works it out.
import ./bands { Band }
import ./evidence { Answer, Reading }
import ./exports { Obstacle, Role }
import ./growth { Grown, doubtful_growth }

// A peak whose zone was wholly seen, or grew where it was seen. With no answer, it's left to her.
pub data Finding { peak: Band, top: Grown, answer: Answer? }

pub fn Finding.has_grown(self) -> Bool { @top.growth >= doubtful_growth }

// It has no findings if there's any obstacle.
pub data Survey {
  file_names: List<(Role, Text)> = [],
  obstacles: List<Obstacle> = [],
  findings: List<Finding> = [],
  // Two points of growth outside the zones, whose different rules are in outside_zones.stet. The
  // first only gets a note, and the second blocks the all-clear.
  stray_point: Grown? = none,
  blocking_growth: Grown? = none,
}

pub fn Survey.has_file(self, role: Role) -> Bool { @file_names.any(((it, _)) => it == role) }

pub fn Survey.readings(self) -> List<Reading> {
  claim every reading in result {
    any found in @findings {
      found.peak == reading.peak and found.answer == reading.answer
    }
  }

  @findings.filter_map(it => it.answer.map(answer => Reading { peak: it.peak, answer }))
}

pub fn Survey.finding_at(self, peak: Band) -> Finding? {
  @findings.first_where(it => it.peak == peak)
}

pub fn Survey.answer_at(self, peak: Band) -> Answer? { @finding_at(peak)?.answer }

// The top of a peak that the page has answered is raised.
pub fn Survey.raised_top(self, peak: Band) -> Grown? {
  found = try @finding_at(peak)
  if found.answer is none | some(:absent) { none } else { found.top }
}

pub fn Survey.has_grown(self, peak: Band) -> Bool {
  claim result == any found in @findings { found.peak == peak and found.top.growth >= 1.5 }

  @findings.any(it => it.has_grown() and it.peak == peak)
}

// The peaks that need an answer, from the page or from her, before there's any verdict.
pub fn Survey.grown_peaks(self) -> List<Band> {
  @findings.filter(it => it.has_grown()).map(it => it.peak)
}
