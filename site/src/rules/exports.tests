import ./examples { three_stage }
import ./samples { loaded, sampled, sound }

test "nothing stands in the way of sound files, with or without the second" {
  expect loaded().obstacles(three_stage, sampled) == []
  expect loaded(second: none).obstacles(three_stage, sampled) == []
  expect Exports {}.obstacles(three_stage, sampled) == []
}

test "it takes a first and a healthy file" {
  expect loaded(healthy: none).obstacles(three_stage, sampled) == [:missing(:healthy)]
  expect loaded(first: none).obstacles(three_stage, sampled) == [:missing(:first)]
}

test "every file has to be at its true speed" {
  (on, obstacle) = each(
    (Measurement { ..sampled, speed: 1700.0 }, Obstacle.misfit("first.csv", 1700.0)),
    (
      Measurement { ..sampled, second_speed: 1450.0 },
      Obstacle.wrong_speed("second.csv", 1450.0, 1440.1),
    ),
    (Measurement { ..sampled, second_speed: none }, Obstacle.no_speed("second.csv")),
    (
      Measurement { ..sampled, healthy_speed: 1790.0 },
      Obstacle.wrong_speed("healthy.csv", 1790.0, 1799.9),
    ),
    (Measurement { ..sampled, healthy_speed: none }, Obstacle.no_speed("healthy.csv")),
  )

  expect loaded().obstacles(three_stage, on) == [obstacle]
}

test "any two medians have to be within a factor of two" {
  (second, healthy, are_alike) = each(
    (1.0, 2.0, true),
    (0.5, 1.0, true),
    (1.0, 2.01, false),
    (0.49, 1.0, false),
    (0.6, 1.5, false),
  )
  files = loaded(second: sound(1440.0).times(second), healthy: sound(1800.0).times(healthy))
  expect files.obstacles(three_stage, sampled)
    == if are_alike { [] } else { [Obstacle.unlike_medians] }
}

test "the coarsest file sets the finest resolution" {
  coarse = chart.parse("coarse.csv", List.filled_by(16, n => "{n} 1").join("\n"))
  files = loaded().replacing(each(Role.all), Frozen.of(coarse))
  expect files.resolution_obstacle(200_000) == :too_coarse("coarse.csv", 2_000_000)
  expect files.resolution_obstacle(1_999_999) is not none
    and files.resolution_obstacle(2_000_000) is none
  expect files.obstacles(three_stage, sampled).has(:too_coarse("coarse.csv", 2_000_000))
}
