import ./examples

test "the shafts of the three-stage example" {
  // 22/88, then × 23/82, then × 21/(21 + 99).
  expect shaft_rates(examples.three_stage).map(rate => rate.written())
    == ["161/13120", "23/328", "1/4", "1"]
}

test "the step-ups match the published ones" {
  expect step_up(examples.three_stage).to_float().to_fixed(3) == "81.491"
  expect step_up(examples.twin_planetary).to_float().to_fixed(3) == "96.354"
}

test "a planetary mesh ticks once for each ring tooth that the carrier passes" {
  cycle = cycle_of(examples.three_stage.stages[0].gears)
  carrier = Ratio(1, 1)
  expect cycle.rate(cycle.teeth, carrier).written() == "99"
  expect cycle.rate(cycle.planet_turns, carrier).written() == "33/13"
  expect cycle.rate(cycle.output_turns, carrier).written() == "40/7"
}
