import ./helpers { at }

const two_charts = Measurement { speed: 1800.0, second_speed: 1530.0, resolution: 0.6 }

test "a rate lands on its exact frequency, or between the two nearest microhertz" {
  expect two_charts.band_of(Ratio(22, 1)) == at(660_000_000)
  expect two_charts.band_of(Ratio(1, 7)) == Band { low: 4_285_714, high: 4_285_715 }
}

test "a peak moves in proportion to the speed" {
  expect two_charts.moved(at(660_000_000)) == at(561_000_000)
  expect Measurement { ..two_charts, second_speed: none }.moved(at(660_000_000)) is none
}

test "a move that the instrument can't resolve is no speed check" {
  // The speeds differ by 15%, and 15% of 4 Hz is just 0.6 Hz.
  expect two_charts.can_follow(at(4_000_000))
  expect not two_charts.can_follow(at(3_999_999))
  expect Measurement { ..two_charts, second_speed: 2070.0 }.can_follow(at(4_000_000))
  expect not Measurement { ..two_charts, second_speed: 1800.0 }.can_follow(at(660_000_000))
  expect not Measurement { ..two_charts, second_speed: none }.can_follow(at(660_000_000))
}
