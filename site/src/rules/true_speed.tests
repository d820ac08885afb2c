import ./examples { three_stage }
import ./helpers { usual }
import ./samples { Sample, sound }
import ./suspects

fn found(sample: Sample, typed: Rpm) -> Rpm? { find(sample.chart(), three_stage, typed) }

fn flat() -> Sample { Sample { heights: List.filled(8001, 1.0) } }

test "the tooth lines are the meshes' lines" {
  gearbox = each(three_stage, examples.twin_planetary)
  meshes = suspects.line_up(gearbox, usual).filter(suspect => suspect.part is :mesh(_))
  lines = meshes.flat_map(mesh => mesh.lines.map(line => line.band))
  expect tooth_lines(gearbox, usual).sorted_by(it => it.low) == lines.sorted_by(it => it.low)
}

test "a sound chart's own speed is true" {
  expect found(sound(1800.0), 1800.0) == 1800.0 and found(sound(1440.0), 1440.0) == 1440.0
}

test "of the speeds at which all nine lines show, the nearest to hers is true" {
  expect found(sound(1805.4), 1800.0) == 1805.4 and found(sound(1805.4), 1810.0) == 1805.5
}

test "only speeds within 2% of hers are tried" {
  // These lines show from 1,799.9 to 1,800.1 rpm. 1,764.7 × 1.02 is 1,799.99, and 1,836.8 × 0.98 is
  // 1,800.06.
  sample = flat().spiked([660.0, 1320.0, 1980.0])
  expect found(sample, 1764.7) == 1799.9 and found(sample, 1764.6) is none
  expect found(sample, 1836.8) == 1800.1 and found(sample, 1836.9) is none
  expect found(sound(1800.0), 1700.0) is none
}

test "it takes three lines to fit, each over three times the median" {
  two = flat().spiked([660.0, 1320.0])
  expect found(two, 1800.0) is none
  expect found(two.spiked([1980.0], height: 3.01), 1800.0) == 1800.0
  expect found(two.spiked([1980.0], height: 3.0).times(each(1.0, 0.3, 0.7)), 1800.0) is none
}

test "more lines beat taller ones, taller beat nearer, and the lower speed takes a dead heat" {
  // The last stage's lines at 1,785 and at 1,815 rpm, which each show for 0.1 rpm to either side.
  (slow, fast) = ([654.5, 1309.0, 1963.5], [665.5, 1331.0, 1996.5])
  both = flat().spiked(slow).spiked(fast)
  expect found(both, 1800.0) == 1785.1 and found(both, 1800.1) == 1814.9
  expect found(both.spiked(slow, height: 11.0), 1810.0) == 1785.1
  expect found(both.spiked(slow, height: 99.0).spiked([348.0]), 1790.0) is some(speed)
    and speed > 1814.0
}

test "a tall last point doesn't stand for the lines beyond it" {
  expect found(flat().ending_at(500.0).spiked([500.0]), 1700.0) is none
}

test "a chart that's mostly 0 shows any line that isn't" {
  expect found(flat().times(0.0), 1800.0) is none
  expect found(flat().times(0.0).spiked([660.0, 1320.0, 1980.0]), 1800.0) == 1800.0
}

test "no speed beyond the limits is tried" {
  expect found(sound(1800.0), each(10.0, 6000.0)) is none
}
