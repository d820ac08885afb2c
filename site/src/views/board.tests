import test_tabs { BrowserTab, css, role, wait }
import ./steps { asked, reply, started }

with test_tabs

fn marked(tab: BrowserTab, mark: Str) -> Int { tab.count(css(".drawing [data-mark={mark}]")) }

test "the suspects are ranked by scores that add up" {
  tab = started()
  expect tab.texts(css(".group h3")) == ["Not checked yet · 25"]

  // Two of the mesh's three peaks make 3. The pinion's neighbors then add 2, and take away 1.
  reply(tab, "yynyn")
  expect tab.texts(css(".implicated .name"))
    == ["Stage 3 pinion", "Stage 3 mesh, worn evenly", "Stage 3 wheel"]
  expect tab.texts(css(".score")) == ["4", "3", "3"]
  expect tab.count(css(".implicated li:first-child .pip[data-answer=moves]")) == 3
  expect tab.attribute(css(".implicated li:first-child .slot:nth-child(2)"), "aria-label")
    == "630.00 Hz: No peak"
  expect tab.attribute(css(".slot.asked"), "aria-label") == "720.00 Hz: Not asked"
}

test "a score that rests on an unchecked peak has a question mark" {
  tab = started()
  reply(tab, "yu")
  expect tab.texts(css(".score")) == ["4?", "4?", "4?"]
}

test "a quiet mesh clears only itself" {
  tab = started()
  reply(tab, "ntt")
  expect tab.texts(css(".group h3"))
    == ["Not checked yet · 23", "Couldn't be checked · 1", "Clear · 1"]
  expect tab.texts(css(".clear .name")) == ["Stage 3 mesh, worn evenly"]
}

test "the drawing colors what's asked about, then what's suspected, and only then what's blamed" {
  tab = started()
  expect (marked(tab, "asked"), marked(tab, "suspected")) == (2, 0)
  reply(tab, "yynyyyy")
  expect (marked(tab, "suspected"), marked(tab, "blamed")) == (1, 0)
  reply(tab, "n")
  expect marked(tab, "blamed") == 1
  expect tab.count(css(".pinion[data-mark=blamed]")) == 1
}

test "a bearing is only drawn as clear once both races and the rollers are" {
  tab = started()

  // These are the three meshes, the last stage's two gears, and the two races.
  reply(tab, "nnnnnnn")
  expect marked(tab, "clear") == 2
  reply(tab, "n")
  expect marked(tab, "clear") == 3 and tab.count(css(".bearing[data-mark=clear]")) == 1
}

test "a peak that lookalikes share doesn't clear one of them and leave the others" {
  // At 2 Hz the first stage's mesh, planet and ring have the same three peaks.
  tab = started(resolution: "2")
  reply(tab, "nnt")
  expect asked(tab) == "between 72.89 and 74.51 Hz"
  reply(tab, "n")
  expect tab.texts(css(".unreadable .name")).filter(name => name.starts_with("Stage 1"))
    == ["Stage 1 mesh, worn evenly", "Stage 1 planet gear", "Stage 1 ring gear"]
}

test "a suspect's peaks and their answers can be read with the keyboard" {
  tab = started()
  reply(tab, "y")
  tab.press_in(css(".groups"), "tab")
  wait(1s)
  expect tab.texts(role(:tooltip))
    == ["660.00 Hz: Raised, and moves; 1320.00 Hz: Not asked; 1980.00 Hz: Not asked"]
}
