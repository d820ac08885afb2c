import ./examples { three_stage }
import ./growth { Grown }
import ./helpers { after, peak_near }
import ./measurement { Rpm }
import ./samples { loaded, moved_race, race_hertz, sampled, sound, worn_race }
import ./words

const one_speed = Measurement { ..sampled, second_speed: none }

fn said(files: Exports, hertz: F64, on: Measurement = sampled) -> Answer? {
  survey(files, three_stage, on).answer_at(peak_near(after(on, []), hertz))
}

test "on sound charts it's No peak everywhere but beside a tooth line" {
  (rpm, healthy_speed) = each((1800.0, Rpm(1800.0)), (1680.0, Rpm(1680.0)))
  found = survey(loaded(healthy: sound(rpm)), three_stage, Measurement { ..sampled, healthy_speed })
  expect found.readings().map(it => it.answer) == List.filled(69, Answer.absent)
  expect found.findings.filter(it => it.answer is none).map(it => words.hertz(it.peak, sampled))
    == ["35.34 to 35.51 Hz", "37.38 to 37.55 Hz", "106.39 to 108.54 Hz"]
  expect found.grown_peaks().is_empty() and found.stray_point is none
}

test "growth from 1.5 is left to her, and from 2 it's raised" {
  (height, answer) =
    each((1.49, some(Answer.absent)), (1.5, none), (1.99, none), (2.0, some(Answer.unchecked)))
  first = sound(1800.0).spiked([690.0], height: height)
  scale = each(1.0, 0.2, 0.0007)
  files = loaded(first: first.times(scale), second: none, healthy: sound(1800.0).times(scale))
  expect said(files, 690.0, on: one_speed) == answer
  expect survey(files, three_stage, one_speed).grown_peaks().size
    == if height < 1.5 { 0 } else { 1 }
}

test "the zone reaches half a resolution to each side" {
  (hertz, answer) = each(
    (689.5, Answer.absent),
    (689.75, Answer.unchecked),
    (690.25, Answer.unchecked),
    (690.5, Answer.absent),
  )
  expect said(loaded(first: sound(1800.0).spiked([hertz]), second: none), 690.0, on: one_speed)
    == answer
}

test "a raised peak moves or stays put only if the second chart makes it plain" {
  // The heights on the second chart at 232.75 Hz, and where the peak would move to.
  (here, there, answer) = each(
    (1.0, 2.0, some(Answer.moves)),
    (1.49, 10.0, some(Answer.moves)),
    (1.5, 10.0, none),
    (4.99, 10.0, none),
    (5.0, 1.49, some(Answer.stays)),
    (5.0, 1.5, none),
    (10.0, 10.0, none),
    (1.0, 1.99, none),
    (1.0, 1.0, none),
  )

  second = sound(1440.0).spiked([232.75], height: here).spiked([186.0], height: there)
  expect said(loaded(first: sound(1800.0).spiked([232.5]), second: second), 232.5) == answer
}

test "a tall point over half a resolution from the top is left to her, as far as 1% to each side" {
  (hertz, answer) =
    each((230.0, some(Answer.moves)), (230.25, none), (233.0, none), (235.0, some(Answer.moves)))
  second = sound(1440.0).spiked([hertz, 186.0])
  expect said(loaded(first: sound(1800.0).spiked([232.5]), second: second), 232.5) == answer
}

test "near a low peak, that reaches one resolution" {
  (hertz, answer) = each((14.25, none), (14.5, some(Answer.moves)))
  second = sound(1440.0).spiked([hertz, 11.0])
  expect said(loaded(first: sound(1800.0).spiked([13.75]), second: second), 13.75) == answer
}

test "a point within 1% that's half as tall is left to her, even if it hasn't grown" {
  (height, answer) = each((1.24, some(Answer.moves)), (1.25, none))
  first = sound(1800.0).spiked([232.5], height: 2.5)
  second = sound(1440.0).spiked([186.0]).spiked([234.0], height: height)
  expect said(loaded(first: first, second: second), 232.5) == answer
}

test "a peak only moves if it goes the way of the speed" {
  (rpm, from, to, answer) = each(
    (1790.0, 234.0, 231.0, some(Answer.moves)),
    (1790.0, 231.0, 234.0, none),
    (1810.0, 232.0, 235.0, some(Answer.moves)),
    (1810.0, 235.0, 232.0, none),
  )

  files = loaded(first: sound(1800.0).spiked([from]), second: sound(rpm).spiked([to]))
  on = Measurement { ..sampled, second_speed: if rpm < 1800.0 { 1790.0 } else { 1810.0 } }
  expect said(files, from, on: on) == answer
}

test "a raised peak is left to her if the second file is missing, or doesn't cover both places" {
  first = worn_race()
  expect said(loaded(first: first, second: none), 697.5) is none
  moving = moved_race()
  expect said(loaded(first: first, second: moving.ending_at(697.75)), 697.5) == :moves
  expect said(loaded(first: first, second: moving.ending_at(697.5)), 697.5) is none

  faster = Measurement { ..sampled, second_speed: 2000.0 }
  humming = sound(2000.0).spiked(race_hertz)
  expect said(loaded(first: first, second: humming), 697.5, on: faster) == :stays
  expect said(loaded(first: first, second: humming.ending_at(780.0)), 697.5, on: faster) is none
}

test "a raised peak can't be checked if the speeds are too alike to show a move" {
  files = loaded(first: sound(1800.0).spiked([232.5]), second: sound(1797.0).spiked([232.5]))
  expect said(files, 232.5, on: Measurement { ..sampled, second_speed: 1797.0 }) == :unchecked
}

test "a hum that fades inside its own moved zone isn't taken to move" {
  slight = Measurement { ..sampled, second_speed: 1785.0 }
  first = sound(1800.0).spiked([232.5])
  (hertz, answer) = each((232.5, none), (230.5, none), (230.0, some(Answer.moves)))
  files = loaded(first: first, second: sound(1785.0).spiked([hertz], height: 4.0))
  expect said(files, 232.5, on: slight) == answer
}

test "a zone that's partly seen gets no answer, and is pressed on her only if it grew" {
  height = each(1.0, 1.49, 1.5, 10.0)
  raised = sound(1800.0).spiked([690.0], height: height)
  files = each(
    loaded(first: raised.ending_at(690.0)),
    loaded(first: raised, healthy: sound(1800.0).ending_at(690.0)),
    loaded(
      first: raised,
      healthy: sound(1800.0).spiked([689.25, 689.5, 689.75, 690.0, 690.25], height: 0.0),
    ),
  )

  expect said(files, 690.0) is none and said(files, 675.0) == :absent
  (found, peak) = (survey(files, three_stage, sampled), peak_near(after(sampled, []), 690.0))
  if height < 1.5 {
    expect found.grown_peaks().is_empty() and found.finding_at(peak) is none
  } else {
    expect found.grown_peaks() == [peak]
    expect found.finding_at(peak)?.top
      == Grown { point: Point { frequency: 690_000_000, height }, growth: height }
  }
}

test "a tall point with no healthy height to go by hasn't grown" {
  first = sound(1800.0).spiked([703.0], height: 100.0)
  files = loaded(first: first, healthy: sound(1800.0).ending_at(700.0))
  expect survey(files, three_stage, sampled).grown_peaks().is_empty()
}

test "with any obstacle nothing is answered" {
  whole = sound(1800.0).spiked([657.0], height: 100.0)
  first = each(whole, whole.spiked([697.5]).ending_at(700.0))
  found = survey(loaded(first: first, healthy: sound(1800.0).times(10.0)), three_stage, sampled)
  expect found.obstacles == [:unlike_medians]
    and found.findings.is_empty()
    and found.stray_point is none
  expect survey(Exports {}, three_stage, sampled) == Survey {}
}
