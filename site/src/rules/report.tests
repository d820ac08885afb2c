import ./examples { three_stage }
import ./helpers { Charts, Hunch, after, after_hunches, title, usual }
import ./measurement { Measurement }
import ./standings

test "a part that's neither clear nor under suspicion is listed as not checked" (
  charts: Charts,
  hunches: List<Hunch>,
) {
  evidence = after_hunches(charts, hunches)
  listed = write(evidence, three_stage, false).cut_text("\nNot checked\n").1 else ""
  (clear, implicated) =
    (standings.members(evidence, :clear), standings.members(evidence, :implicated))
  for suspect in evidence.suspects {
    expect implicated.has(suspect) or clear.has(suspect) != listed.contains("- {title(suspect)}\n")
  }
}

test "a part under suspicion isn't listed as not checked, though its telltales are hidden" {
  evidence = after(Measurement { ..usual, resolution: 1.0 }, [(36.45, :absent), (109.3, :moves)])
  expect standings.members(evidence, :implicated).map(title).has("Stage 1 ring gear")
  expect not write(evidence, three_stage, false).contains("- Stage 1 ring gear\n")
}
