import ../rules/examples

test "each gear turns at its rate, and a parallel stage reverses it" {
  stages = of(examples.three_stage).stages
  expect stages.map(stage => stage.gears.map(gear => gear.period.to_fixed(2)).join(" "))
    == ["0.00 28.52", "28.52 -8.00", "-8.00 2.00"]
  expect stages[0].planets.map(gear => gear.period.to_fixed(1)) == ["-64.2", "-64.2", "-64.2"]
}

test "every gear is inside the picture" (gearbox: Gearbox) {
  sketch = of(gearbox)
  for gear in sketch.stages.flat_map(stage => stage.gears) {
    expect 0.0 <= gear.center.y - gear.radius and gear.center.y + gear.radius <= height
    expect gear.center.x + gear.radius <= sketch.width
  }
}
