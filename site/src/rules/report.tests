import ./examples { three_stage }
import ./helpers { Charts, Hunch, after_hunches, title }
import ./standings

test "a part that's neither clear nor under suspicion is listed as not checked" (
  charts: Charts,
  hunches: List<Hunch>,
) {
  evidence = after_hunches(charts, hunches)
  listed = write(evidence, three_stage, false).cut_text("\nNot checked\n").1 else ""
  (clear, implicated) =
    (standings.members(evidence, :clear), standings.members(evidence, :implicated))
  for suspect in evidence.suspects {
    expect implicated.has(suspect) or clear.has(suspect) != listed.contains("- {title(suspect)}\n")
  }
}
