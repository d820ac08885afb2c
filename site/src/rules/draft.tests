import ./examples { three_stage, twin_planetary }

fn problem(draft: Draft) -> Text {
  _ = draft.finished() catch found { return found.text }
  "none"
}

test "a layout comes back unchanged, and the examples raise no doubts" {
  layout = each(three_stage, twin_planetary)
  expect of(layout).finished() == layout
  expect of(layout).stages.all(stage => stage.doubt() is none)
}

test "any layout comes back unchanged, unless its rollers don't fit" (layout: Gearbox) {
  back = of(layout).finished() catch found {
    expect found.text.ends_with("don't fit round the pitch circle.")
    return
  }

  expect back == layout
}

test "every allowed number of planets is accepted, and kept" {
  count: PlanetCount = each(2..=9)
  var draft = of(three_stage)
  draft.stages[0].planet_count = count
  expect draft.finished().stages[0].gears is :planetary(set) and set.planet_count == count
}

test "whatever is typed, it's either a layout or a problem" (draft: Draft) {
  expect not problem(draft).is_empty()
}

test "gears that can't be built are refused" {
  var draft = of(three_stage)
  draft.stages[2].wheel = 21
  expect problem(draft) == "Stage 3: the wheel is the larger gear. Are the two swapped?"
  draft.stages[0].ring = 60
  expect problem(draft) == "Stage 1: the ring is too small to hold that sun and those planets."
  draft.stages[0].sun = none
  expect problem(draft) == "Stage 1: the sun needs from 8 to 300 teeth."
}

test "a bearing is refused if it's unfinished, or its rollers don't fit" {
  var draft = of(three_stage)
  draft.stages[1].output_bearings.push(BearingDraft { id: 9, rollers: 20 })
  expect problem(draft) == "Intermediate shaft bearing 2 needs all four of its numbers."
  draft.main_bearings[0].rollers = 30
  expect problem(draft).starts_with("Main shaft bearing: that many rollers")
}

test "a parallel stage ignores the planets' bearings that it had before" {
  var draft = of(three_stage)
  draft.stages[1].planet_bearings = [BearingDraft { id: 1 }]
  expect draft.finished() == three_stage
}

test "unlikely planetary counts are questioned" {
  stage = of(three_stage).stages[0]
  expect StageDraft { ..stage, ring: 90 }.doubt()
    == "A ring round these gears usually has about 99 teeth."
  expect (StageDraft { ..stage, ring: 100 }.doubt() else "").starts_with(
    "3 planets can't be evenly spaced"
  )
}

test "whether planets can be evenly spaced depends on how many there are" {
  // The sun and the ring have 120 teeth between them.
  count: PlanetCount = each(2..=9)
  doubt = StageDraft { ..of(three_stage).stages[0], planet_count: count }.doubt()
  expect (doubt is none) == (count is not 7 | 9)
}

test "any draft is saved as it is, with its blanks" (draft: Draft) {
  expect json.decode<Draft>(json.encode(draft)) == draft
}
