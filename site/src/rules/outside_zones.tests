import ./bands { Microhertz }
import ./examples { three_stage }
import ./reader
import ./samples { Sample, loaded, sampled, sound }

fn stray_of(first: Sample) -> (Microhertz, F64)? {
  stray = try reader.survey(loaded(first: first), three_stage, sampled).stray_point
  (stray.point.frequency, stray.growth)
}

test "a stray point is a resolution from every peak, and grew by 3 or more" {
  expect stray_of(sound(1800.0).spiked([690.25], height: 50.0).spiked([690.5, 900.0], height: 3.0))
    == (690_500_000, 3.0)
  expect stray_of(sound(1800.0).spiked([800.0]).spiked([900.0], height: 11.0))
    == (900_000_000, 11.0)
  expect stray_of(sound(1800.0).spiked([900.0], height: 2.99)) is none
}
