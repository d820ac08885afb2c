// Which answers count. This is the only place where the page's and hers are put together.
//
// Her "No peak" can be dropped for growth in two ways, and each covers a case that the other can't.
// - Here it's dropped if she was never told of growth that the page now sees. That needs no new
//   file, since mending a speed can be all that the page was waiting for.
// - `Interview.remeasure` drops it where a new file shows growth. That goes even if she was told of
//   the old file's, and even if the page can't answer from the new files.
import ./bands { Band }
import ./evidence { Answer, Reading }
import ./survey { Survey }

pub type Answers {
  // The page's, without any that she has overruled.
  pub readonly by_page: List<Reading>,
  // Hers, with the oldest first.
  pub readonly own: List<Reading>,
}

// `given` is all that she has said.
pub fn Answers.new(given: [Reading], survey: Survey) -> Answers {
  // Each of hers counts, except a "No peak" where the page sees growth that she wasn't told of.
  claim every it: Reading {
    result.own.has(it)
      == (given.has(it)
        and (it.answer != :absent
          or it.was_told_of_growth
          or every found in survey.findings { found.peak != it.peak or found.top.growth < 1.5 }))
  }

  // With no files, they're just as she gave them.
  claim if survey.findings.is_empty() { result.own == given and result.by_page.is_empty() }

  // Each of the page's counts, unless one of hers does at that peak.
  claim every it: Reading {
    result.by_page.has(it)
      == (survey.readings().has(it) and every hers in result.own { hers.peak != it.peak })
  }

  // That's just as if hers came after all of the page's.
  claim every peak: Band {
    latest(result.all(), peak) == latest(survey.readings() + result.own, peak)
  }

  grown = survey.grown_peaks()
  own = given.filter(it => it.answer != :absent or it.was_told_of_growth or not grown.has(it.peak))
  by_page = survey.readings().filter(it => not own.any(hers => hers.peak == it.peak))
  prove every peak: Band {
    latest(by_page + own, peak) == latest(survey.readings() + own, peak)
  } by {
    later_answers_win(by_page, own, peak)
    overruled_answers_can_go(survey.readings(), own, peak)
  }

  Answers { by_page, own }
}

pub fn Answers.all(self) -> List<Reading> { @by_page + @own }

pub fn Answers.is_by_page(self, peak: Band) -> Bool { @by_page.any(it => it.peak == peak) }

pub fn Answers.is_hers(self, peak: Band) -> Bool { @own.any(it => it.peak == peak) }

// The last of these answers that's about a peak.
pub spec fn latest(readings: [Reading], peak: Band) -> Answer? {
  claim if result is some(answer) {
    any reading in readings { reading.peak == peak and reading.answer == answer }
  }

  last = try readings.last()
  if last.peak == peak { last.answer } else { latest(readings[..readings.size - 1], peak) }
}

// The earlier answers only matter at a peak that none of the later ones is about.
proof fn later_answers_win(earlier: [Reading], later: [Reading], peak: Band) {
  claim latest(earlier + later, peak)
    == if later.any(it => it.peak == peak) { latest(later, peak) } else { latest(earlier, peak) }

  if not later.is_empty() { later_answers_win(earlier, later[..later.size - 1], peak) }
}

// Leaving out the answers that she has overruled changes nothing at any other peak.
proof fn overruled_answers_can_go(readings: [Reading], own: [Reading], peak: Band) {
  claim own.any(it => it.peak == peak)
    or latest(readings.filter(it => not own.any(hers => hers.peak == it.peak)), peak)
      == latest(readings, peak)

  if not readings.is_empty() {
    overruled_answers_can_go(readings[..readings.size - 1], own, peak)
  }
}
