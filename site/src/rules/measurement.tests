const usual = Measurement { speed: 1800.0, second_speed: 1530.0, resolution: 0.6 }

fn at(frequency: Int) -> Band { Band { low: frequency, high: frequency } }

test "a rate lands on its exact frequency, or between the two nearest microhertz" {
  expect usual.band_of(Ratio(22, 1)) == at(660_000_000)
  expect usual.band_of(Ratio(1, 7)) == Band { low: 4_285_714, high: 4_285_715 }
}

test "a peak moves in proportion to the speed" {
  expect usual.moved(at(660_000_000)) == at(561_000_000)
  expect Measurement { ..usual, second_speed: none }.moved(at(660_000_000)) is none
}

test "a move that the instrument can't resolve is no speed check" {
  // The speeds differ by 15%, and 15% of 4 Hz is just 0.6 Hz.
  expect usual.can_follow(at(4_000_000))
  expect not usual.can_follow(at(3_999_999))
  expect Measurement { ..usual, second_speed: 2070.0 }.can_follow(at(4_000_000))
  expect not Measurement { ..usual, second_speed: 1800.0 }.can_follow(at(660_000_000))
  expect not Measurement { ..usual, second_speed: none }.can_follow(at(660_000_000))
}
