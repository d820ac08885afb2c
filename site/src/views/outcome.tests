// The verdict and its report, and the ways to go on from it.
import test_tabs { css }
import ./steps { asked, bring_up, reply, report, started, verdict, worn_pinion }
import ./wording { outer_race }

with test_tabs

test "a worn pinion is named, with its evidence and what to inspect" {
  tab = started()
  reply(tab, worn_pinion)
  expect verdict(tab) == ["Likeliest damage", "Stage 3 pinion"]
  expect tab.texts(css(".reason")) == [
    "6 of its 7 peaks are raised and follow the shaft's speed. No other part fits your answers as well.",
  ]
  expect tab.has_text(css(".steps"), "one cracked, chipped or pitted tooth")
}

test "the other suspects can be checked after a verdict" {
  tab = started()
  reply(tab, worn_pinion)
  tab.click("Check the other 22 suspects")
  expect asked(tab) == "at 172.50 Hz"
  reply(tab, "n".repeat(30))
  expect verdict(tab) == ["Likeliest damage", "Stage 3 pinion"]
    and tab.count(css(".outcome .row button", showing: "Check")) == 0
}

test "starting over can be undone" {
  tab = started()
  reply(tab, "nn")
  tab.click("Start over")
  expect tab.is_visible("Start the interview")
  tab.click("Undo")
  expect asked(tab) == "at 36.45 Hz"
}

test "starting over can still be undone once she has touched the form" {
  tab = started()
  reply(tab, "nn")
  tab.click("Start over")
  tab.type("Generator speed", "1200")
  tab.click("Undo")
  expect asked(tab) == "at 36.45 Hz"
}

test "Undo is withdrawn once there's newer work for it to erase" {
  tab = started()
  reply(tab, "nn")
  tab.click("Start over")
  expect tab.is_visible("Undo")
  tab.click("Start the interview")
  expect not tab.is_visible("Undo")
}

test "the report has the verdict, the gearbox, every answer and what wasn't checked" {
  tab = started()
  reply(tab, worn_pinion)
  written = report(tab)
  expect written.starts_with("Likeliest damage: Stage 3 pinion\n6 of its 7 peaks")
  expect written.contains("- Stage 3: wheel 88 · pinion 22\n")
  expect written.contains("""
    Peaks at 1,800 rpm and 1,530 rpm, resolving 0.5 Hz
    - 600.00 Hz: Raised, and moves
    - 630.00 Hz: Raised, and moves
    - 660.00 Hz: Raised, and moves
    - 667.50 Hz: No peak
    - 690.00 Hz: Raised, and moves
    - 720.00 Hz: Raised, and moves
    - 1320.00 Hz: Raised, and moves
    - 1980.00 Hz: No peak

    Not checked
    - {outer_race}
    """)
}

test "a second fault is reported beside the first" {
  tab = started()
  reply(tab, worn_pinion)
  bring_up(tab, "233")
  reply(tab, "yyn")
  expect verdict(tab) == ["Likeliest damage", "Stage 3 pinion"]
  expect tab.texts(css(".note")) == ["There are signs of a second fault: {outer_race}."]
  expect report(tab).contains("Notes\n- There are signs of a second fault: {outer_race}.\n")
}
