import ./bands
import ./evidence { Reading }
import ./helpers { Charts, Hunch, after, after_hunches, by_eye, fine, title, usual }

fn summary(verdict: Verdict) -> Text {
  kind = match verdict {
    :named(_) => "named"
    :overlap(_, resolution) => "measure at {bands.in_hertz(resolution.units)}"
    :unconfirmed_overlap(_, resolution) => "unconfirmed until {bands.in_hertz(resolution.units)}"
    :tied(_) => "tied"
    :needs_speed_check(_) => "check speed"
    :unclear(_) => "unclear"
    :quiet => "quiet"
  }

  "{kind}: {verdict.suspects().map(title).join(" | ")}"
}

fn all(answer: Answer, frequencies: [F64]) -> List<(F64, Answer)> {
  frequencies.map(hertz => (hertz, answer))
}

const pinion_peaks = [660.0, 1320.0, 690.0, 630.0]

test "a pinion is named by its neighbors" {
  expect summary(judge(after(usual, all(:moves, pinion_peaks)))) == "named: Stage 3 pinion"
}

test "the same peaks blame nothing if they ignore the shaft's speed" {
  expect judge(after(usual, all(:stays, pinion_peaks))) == :quiet
}

test "the same peaks only ask for a speed check if they haven't had one" {
  expect summary(judge(after(usual, all(:unchecked, pinion_peaks))))
    == "check speed: Stage 3 pinion"
}

test "an unchecked peak can't be what puts a part ahead" {
  answers = all(:moves, [660.0, 1320.0]) + all(:unchecked, [690.0])
  expect summary(judge(after(usual, answers))) == "check speed: Stage 3 pinion"
}

test "a mesh with no neighbors is worn evenly" {
  answers = all(:moves, [660.0, 1320.0]) + all(:absent, [690.0, 667.5])
  expect summary(judge(after(usual, answers))) == "named: Stage 3 mesh, worn evenly"
}

test "one peak names nothing" {
  expect summary(judge(after(usual, [(307.0, :moves)])))
    == "unclear: High-speed shaft bearing, inner race"
}

test "two peaks name nothing if most of the signature is missing" {
  answers = all(:moves, [690.0, 630.0]) + all(:absent, [660.0, 1320.0, 1980.0, 720.0])
  expect summary(judge(after(usual, answers))) == "unclear: Stage 3 pinion"
}

test "the planet and the ring overlap, and the coarsest chart that parts them is asked for" {
  // Their second neighbors are 0.34 Hz apart.
  answers = all(:moves, [36.45, 37.4, 35.4])
  expect summary(judge(after(usual, answers)))
    == "measure at 0.1: Stage 1 planet gear | Stage 1 ring gear"
  expect summary(judge(after(usual, answers + all(:moves, [38.4]))))
    == "measure at 0.2: Stage 1 planet gear | Stage 1 ring gear"
  expect summary(judge(after(fine, all(:moves, [36.45, 37.55, 35.34]))))
    == "named: Stage 1 ring gear"
}

test "an overlap is unconfirmed until two of its peaks have been seen to move" {
  expect summary(judge(after(usual, all(:moves, [37.4]))))
    == "unconfirmed until 0.1: Stage 1 planet gear | Stage 1 ring gear"
  expect summary(judge(after(usual, all(:moves, [37.4]) + all(:unchecked, [36.45, 35.4]))))
    == "unconfirmed until 0.1: Stage 1 planet gear | Stage 1 ring gear"
}

test "parts that a finer chart wouldn't separate are both given" {
  answers = all(:moves, [660.0, 1320.0]) + all(:unsure, [690.0, 667.5])
  expect summary(judge(after(usual, answers)))
    == "tied: Stage 3 mesh, worn evenly | Stage 3 pinion | Stage 3 wheel"
}

test "a second fault is reported, but not a gear that only shares the first one's mesh" {
  expect second_faults(after(usual, all(:moves, pinion_peaks))).is_empty()
  both = after(usual, all(:moves, pinion_peaks) + all(:moves, [307.0, 614.0]))
  expect second_faults(both).map(title) == ["High-speed shaft bearing, inner race"]
}

test "a second fault that the chart blurs is given as every part that it could be" {
  both = after(usual, all(:moves, pinion_peaks + [37.4, 35.4]))
  expect summary(judge(both)) == "named: Stage 3 pinion"
  expect second_faults(both).map(title) == ["Stage 1 planet gear", "Stage 1 ring gear"]
}

test "a mains hum doesn't pick between two bearings that share their moving peaks" {
  // The rollers have a neighbor from 49.24 to 50.17 Hz, and the other three neighbors are missing.
  answers = all(:moves, [46.4, 92.8, 139.2]) + all(:absent, [43.3, 44.3, 48.4])
  expect summary(judge(after(fine, answers + all(each(Answer.absent, Answer.stays), [50.0]))))
    == "tied: Intermediate shaft bearing, rollers | Low-speed shaft bearing, inner race"
}

test "a hum doesn't make up for a missing peak, in a signature that's too thin to name" {
  answers = all(:moves, [690.0, 630.0]) + all(:absent, [660.0, 1320.0, 1980.0])
  expect summary(judge(after(usual, answers + all(:stays, [720.0])))) == "unclear: Stage 3 pinion"
}

test "any verdict is just what it would be without the hums" (
  charts: Charts,
  hunches: List<Hunch>,
) {
  humming = after_hunches(charts, hunches)
  readings = humming.peaks.filter_map(peak => humming.answer_at(peak)
    .map(said => Reading { peak, answer: if said == :stays { :absent } else { said } }))

  plain = by_eye(humming.suspects, humming.measurement, readings)
  expect summary(judge(humming)) == summary(judge(plain))
}
