import ./helpers { at }

fn asked(frequency: Int, resolution: Resolution) -> (Int, Resolution) {
  request = plan([at(660_000_000), at(frequency)], resolution).request
  (request.percent, request.resolution)
}

test asked {
  5_000_000, 0.5  => (10, 0.5)
  4_999_999, 0.5  => (11, 0.5)
  2_000_000, 0.6  => (30, 0.6)
  2_000_000, 0.61 => (10, 0.2)
  1_999_999, 0.6  => (10, 0.1)
  10_000, 0.5     => (10, 0.001)
  5000, 0.001     => (20, 0.001)
}

test "a peak that no round resolution would do for is left out, and doesn't sway the request" {
  expect plan([at(0), at(9999), at(5_000_000)], 0.5) == Plan {
    request: Request { percent: 10, resolution: 0.5 },
    peaks: [at(5_000_000)],
    too_low: [at(0), at(9999)],
  }
}

type Frequency = Int where 10_000 <= it <= 100_000_000

test "the request is the first that would do, in the order that she'd try them" (
  frequency: Frequency,
  resolution: Resolution,
) {
  wider = List.filled_by(21, n => (10 + n, resolution))
  sharper = round_resolutions.sorted().reversed().map(it => (10, it))
  first = (wider + sharper).first_where(((percent, it)) => frequency * percent >= it.units * 100)
  expect first == asked(frequency, resolution)
}
