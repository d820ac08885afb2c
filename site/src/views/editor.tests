import test_tabs { BrowserTab, css, open_tab }
import ./steps { asked, reply, started }

with test_tabs

fn editing() -> BrowserTab {
  tab = open_tab("/")
  tab.click("Enter your own")
  tab
}

fn stages(tab: BrowserTab) -> List<Text> { tab.texts(css(".drawing .detail")) }

test "new tooth counts are drawn at once, and are asked about once they're in use" {
  tab = editing()
  tab.type("Stage 3 Pinion teeth", "25")
  expect stages(tab)[2] == "wheel 88 · pinion 25"

  // 120/21 × 82/23 × 88/25
  expect tab.has_text(css("figcaption"), "turns 71.712 times")
  tab.click("Use this gearbox")
  tab.reload()
  tab.click("Start the interview")
  expect asked(tab) == "at 750.00 Hz"
}

test "each number of a planetary stage reaches the drawing, the tables and the questions" {
  tab = editing()
  for (field, text) in [
    ("Sun teeth", "25"), ("Planet teeth", "35"), ("Ring teeth", "95"), ("Planets", "5"),
  ] {
    tab.type("Stage 1 {field}", text)
  }

  // These two bearings have bands that would blur with the gears' neighbors.
  tab.click("Remove: Low-speed shaft bearing 1")
  tab.click("Remove: Intermediate shaft bearing 1")
  tab.click("Use this gearbox")
  tab.reload()
  expect stages(tab)[0] == "sun 25 · planet 35 · ring 95" and tab.count(css(".gear.planet")) == 5

  // The sun turns at 2.103659 Hz, and the carrier at 25/120 of that, so the mesh is at 41.6349 Hz.
  // The steps are 5/25, 1/35 and 5/95 of that.
  tab.click("Frequencies")
  expect tab.texts(css(".signatures tbody tr")).filter(row => row.contains(" gear ")) == [
    "Stage 1 sun gear 41.635 83.270 124.905 8.327",
    "Stage 1 planet gear 41.635 83.270 124.905 1.190",
    "Stage 1 ring gear 41.635 83.270 124.905 2.191",
  ]
  tab.click("Interview")
  tab.type("Resolution", "0.05")
  tab.click("Start the interview")
  reply(tab, "nnyyy")
  expect asked(tab) == "at 49.96 Hz"
  reply(tab, "n")
  expect asked(tab) == "at 42.82 Hz"
  reply(tab, "n")
  expect asked(tab) == "at 43.83 Hz"
  tab.click("Gearbox")
  expect tab.value("Stage 1 Planets") == "5"
}

test "a stage and a bearing can be added, but not used until they're complete" {
  tab = editing()
  tab.click("Add a stage")
  expect tab.is_disabled("Add a stage") and tab.is_disabled("Use this gearbox")
  expect tab.texts(css(".problem")) == ["Stage 4: the wheel needs from 8 to 300 teeth."]
  tab.type("Stage 4 Wheel teeth", "40")
  tab.type("Stage 4 Pinion teeth", "20")
  tab.click("Add: High-speed shaft bearing")
  expect tab.texts(css(".problem")) == ["High-speed shaft bearing needs all four of its numbers."]
  for (field, text) in [("Rollers", "10"), ("Roller diameter", "20"), ("Pitch diameter", "100")] {
    tab.type("High-speed shaft bearing 1 {field}", text)
  }

  tab.click("Use this gearbox")
  tab.click("Start the interview")

  // Its outer race knocks 10/2 × (1 - 0.2) times in each of 30 turns a second.
  tab.type("Already see a peak that worries you?", "120")
  tab.click("Ask about it")
  expect tab.texts(css(".sources li")).has("High-speed shaft bearing, outer race: the knock rate")
}

test "removing a stage takes its own fields with it, and the last can't be removed" {
  tab = editing()
  tab.type("Stage 2 Wheel teeth", "lots")
  tab.click("Remove stage 2")
  expect tab.value("Stage 2 Wheel teeth") == "88"
  tab.click("Remove stage 1")
  expect stages(tab) == ["wheel 88 · pinion 22"] and tab.is_disabled("Remove stage 1")
  tab.click("Remove: Main shaft bearing 1")
  expect tab.count(css(".drawing .bearing")) == 1
}

test "switching a stage's kind and back loses nothing" {
  tab = editing()
  tab.type("Stage 1 kind", "Parallel")
  expect tab.is_disabled("Use this gearbox")
  tab.type("Stage 1 kind", "Planetary")
  expect tab.is_disabled("Discard changes") and tab.value("Stage 1 Ring teeth") == "99"
}

test "changes that aren't in use are kept, and pointed out on the other tabs" {
  warning = "Your changes on the Gearbox tab aren't in use yet."
  tab = editing()
  tab.click("5 MW, two planetary stages")
  tab.click("Interview")
  expect tab.is_visible(warning) and stages(tab)[0] == "sun 21 · planet 39 · ring 99"
  tab.click("Start the interview")
  tab.click("Gearbox")
  expect tab.value("Stage 1 Sun teeth") == "19"
  tab.click("Discard changes")
  tab.click("Interview")
  expect not tab.is_visible(warning)
}

test "another gearbox ends the interview, which Undo brings back, and the same one doesn't" {
  tab = started()
  reply(tab, "n")
  tab.click("Gearbox")
  reply(tab, "n")
  tab.click("Use this gearbox")
  expect asked(tab) == "at 172.50 Hz"
  tab.click("Gearbox")
  tab.type("Stage 3 Pinion teeth", "25")
  tab.click("Use this gearbox")
  expect tab.is_visible("Start the interview")
  tab.click("Undo")
  expect asked(tab) == "at 172.50 Hz" and tab.count(css(".alert")) == 0
}

test "her speeds are still there once she has entered her gearbox" {
  tab = open_tab("/")
  tab.type("Generator speed", "1200")
  tab.click("Enter your own")
  tab.type("Stage 3 Pinion teeth", "25")
  tab.click("Use this gearbox")
  tab.click("Start the interview")

  // The pinion's 25 teeth turn at 20 Hz.
  expect asked(tab) == "at 500.00 Hz"
}

test "a half-typed gearbox outlasts a reload" {
  tab = editing()
  tab.click("Add a stage")
  tab.type("Stage 4 Wheel teeth", "40")
  tab.reload()
  expect tab.is_visible("Your changes on the Gearbox tab aren't in use yet.")
  tab.click("Gearbox")
  expect tab.value("Stage 4 Wheel teeth") == "40" and tab.is_disabled("Use this gearbox")
}

test "Undo brings back the last gearbox without wiping what she has typed since" {
  tab = editing()
  tab.type("Stage 3 Pinion teeth", "25")
  tab.click("Use this gearbox")
  tab.click("Gearbox")
  tab.type("Stage 3 Wheel teeth", "90")
  tab.click("Undo")
  expect stages(tab)[2] == "wheel 90 · pinion 25"
}

test "numbers that an example or Discard has replaced can be brought back, until she types more" {
  button = each("5 MW, two planetary stages", "Discard changes")
  tab = editing()
  tab.type("Stage 3 Pinion teeth", "25")
  tab.click(button)
  tab.click("750 kW, one planetary stage")
  tab.click("Undo")
  expect tab.value("Stage 3 Pinion teeth") == "25"
  tab.click(button)
  tab.type("Stage 3 Pinion teeth", "26")
  expect not tab.is_visible("Undo")
}

test "two windows that take turns typing share one gearbox" {
  (first, second) = (editing(), editing())
  first.type("Stage 3 Pinion teeth", "25")
  second.type("Stage 3 Wheel teeth", "90")
  first.type("Stage 2 Wheel teeth", "83")
  second.click("Use this gearbox")
  for tab in [first, second] {
    tab.click("Interview")
    expect stages(tab)[1..] == ["wheel 83 · pinion 23", "wheel 90 · pinion 25"]
    expect tab.count(css(".alert")) == 0
  }

  second.click("Undo")
  expect stages(first)[2] == "wheel 88 · pinion 22" and first.count(css(".alert")) == 0
}
