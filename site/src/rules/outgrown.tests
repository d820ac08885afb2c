import ./examples { three_stage }
import ./samples { loaded, sampled, sound }
import ./words

test "growth is seen in a zone that's cut off, and in files that can't be answered from" {
  first = sound(1800.0).spiked([675.0], height: 1.49).spiked([690.0], height: 1.5).ending_at(690.0)
  grown =
    peaks(loaded(), sampled, loaded(first: first, second: sound(1000.0)), sampled, three_stage)
  expect grown.map(peak => words.hertz(peak, sampled)) == ["690.00 Hz"]
  expect peaks(loaded(), sampled, loaded(first: first, healthy: none), sampled, three_stage)
    .is_empty()
}

test "growth is only news with a new file, or a new speed for the healthy one" {
  files = loaded(first: sound(1800.0).spiked([690.0]))
  expect peaks(files, sampled, files, Measurement { ..sampled, resolution: 0.6 }, three_stage) == []
  expect peaks(files, sampled, files.replacing(:second, none), sampled, three_stage) == []
  expect peaks(files.replacing(each(Role.all), none), sampled, files, sampled, three_stage).size
    == 1
  expect peaks(
    files,
    Measurement { ..sampled, healthy_speed: none },
    files,
    sampled,
    three_stage,
  ).size == 1
}
