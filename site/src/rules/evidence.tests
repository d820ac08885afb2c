import ./examples
import ./gearbox { Bearing }
import ./helpers { after, by_eye, called, fine, peak_near, suspects_in, title, usual }

test "a moving peak gives two points, a missing one or a hum takes one, and the rest give none" {
  evidence = after(usual, [
    (660.0, :moves),
    (690.0, :moves),
    (630.0, :absent),
    (720.0, :stays),
    (600.0, :unsure),
    (1320.0, :unchecked),
  ])

  pinion = called(evidence, "Stage 3 pinion")
  expect (evidence.score(pinion), evidence.hoped_score(pinion)) == (2, 4)
  expect (evidence.raised_count(pinion), evidence.count(pinion, none)) == (3, 1)
  expect evidence.score(called(evidence, "Stage 3 wheel")) == 2
  expect evidence.score(called(evidence, "Stage 2 wheel")) == 0
}

test "the planet's and the ring's neighbors, 0.17 Hz apart, are one peak until the chart is finer" {
  blurred = after(usual, [])
  expect suspects_in(blurred, peak_near(blurred, 37.38)).map(title)
    == ["Stage 1 planet gear", "Stage 1 ring gear"]

  sharp = after(fine, [])
  expect suspects_in(sharp, peak_near(sharp, 37.38)).map(title) == ["Stage 1 planet gear"]
}

test "a peak counts once, however many of a part's lines are blurred into it" {
  evidence = after(Measurement { ..usual, resolution: 1.0 }, [(36.45, :moves)])
  expect evidence.score(called(evidence, "Stage 1 planet gear")) == 2
  expect evidence.score(called(evidence, "Stage 1 sun gear")) == 2
  expect evidence.peaks_for(called(evidence, "Stage 1 planet gear")).size == 3
}

test "two gear lines are one peak if a slipping bearing could be anywhere between them" {
  var layout = copy examples.three_stage
  layout.stages[2].output_bearings = [
    Bearing { rollers: 20, roller_diameter: 20.0, pitch_diameter: 155.0, contact_angle: 15.0 },
  ]

  // Its lines at 674.8 and 686.7 Hz, each give or take 1%, reach from 675 to 690 Hz.
  evidence = by_eye(suspects.line_up(layout, fine), fine, [])
  expect peak_near(evidence, 675.0) == peak_near(evidence, 690.0)
}

test "a move that the charts couldn't show is taken as unchecked" {
  evidence = after(Measurement { ..usual, second_speed: none }, [(660.0, :moves)])
  expect evidence.answer_at(peak_near(evidence, 660.0)) == :unchecked
}

test "the later of two readings counts" {
  evidence = after(usual, [(660.0, :moves), (660.0, :stays)])
  expect evidence.answer_at(peak_near(evidence, 660.0)) == :stays
}
