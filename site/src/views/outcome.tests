import test_tabs { BrowserTab, css, open_tab }
import ./steps {
  asked, bring_up, change_charts, confirm_only, deny_all, deny_all_but, notes, point_out, reply,
  report, started, unreadable, verdict, worn_pinion,
}
import ./wording { all_clear, not_ruled_out, outer_race }

with test_tabs

// The first stage's mesh is raised, the sun's neighbors aren't, and the planet's or ring's are.
fn overlapping() -> BrowserTab {
  tab = started()
  reply(tab, "nnyyynyyyy")
  tab
}

test "a worn pinion is named, with its evidence and what to inspect" {
  tab = started()
  reply(tab, worn_pinion)
  expect verdict(tab) == ["Likeliest damage", "Stage 3 pinion"]
  expect tab.texts(css(".reason")) == [
    "6 of its 7 peaks are raised and follow the shaft's speed. No other part fits your answers as well.",
  ]
  expect tab.has_text(css(".steps"), "one cracked, chipped or pitted tooth")
}

test "overlapping suspects ask for a finer chart, which then names one of them" {
  tab = overlapping()
  expect verdict(tab)
    == ["A finer measurement is needed", "Stage 1 planet gear or Stage 1 ring gear"]
  expect tab.has_text(
    css(".steps"),
    "resolves 0.2 Hz or better. That's a record of about 10 seconds.",
  )
  expect tab.has_text(css(".steps"), "If no finer chart can be had, inspect each of these parts.")
  tab.click("Enter the finer chart")
  expect tab.value("Resolution") == "0.2"
  tab.click("Go on with these charts")
  expect asked(tab) == "at 38.31 Hz"
  reply(tab, "n")
  expect asked(tab) == "at 38.65 Hz"
  reply(tab, "yyn")
  expect verdict(tab) == ["Likeliest damage", "Stage 1 ring gear"]
}

test "a canceled dialog changes nothing, and its keys answer nothing" {
  tab = started()
  tab.click("Change charts")
  tab.type("Resolution", "5")
  tab.press_in("Cancel", "n")
  tab.click("Cancel")
  expect asked(tab) == "at 660.00 Hz"
    and tab.is_visible("1,800 rpm and 1,530 rpm, resolving 0.5 Hz")
}

test "with one chart nothing is named, until a second shows that the peaks move" {
  tab = started(second_speed: "")
  reply(tab, worn_pinion)
  expect verdict(tab) == ["A speed check is needed", "Not named yet: Stage 3 pinion"]
  expect tab.count(css(".outcome.blamed, [data-mark=blamed]")) == 0
  tab.click("Enter new charts")
  tab.type("Second chart's speed", "1500")
  tab.click("Go on with these charts")
  reply(tab, "yyyyyy")
  expect verdict(tab) == ["Likeliest damage", "Stage 3 pinion"]
  expect tab.count(css(".outcome.blamed, [data-mark=blamed]")) == 2
}

test "a peak that stays put is set aside, and no gear is blamed for it" {
  tab = started()
  reply(tab, "s" + "n".repeat(30))
  expect verdict(tab) == all_clear
  expect tab.count(css(".outcome.all_clear")) == 1
  expect tab.has_text(css(".note"), "The peak at 660.00 Hz ignores the shaft's speed")
}

test "a peak that stays put isn't asked about again on a finer chart" {
  tab = started()
  reply(tab, "s")
  change_charts(tab, () => tab.type("Resolution", "0.1"))
  expect tab.texts(css(".history li")) == ["660.00 Hz Raised, but stays put"]
  expect asked(tab) == "at 1320.00 Hz" and not tab.is_visible("Undo")
}

test "a finer chart is asked about neighbors that the tooth rate's own peak had hidden" {
  tab = started(resolution: "2")
  reply(tab, "n".repeat(30))
  expect tab.texts(css(".history li")).has("34.24 to 50.17 Hz No peak")
  change_charts(tab, () => tab.type("Resolution", "0.1"))

  // A cracked ring has raised just its four neighbors, by too little to double the blurred peak.
  confirm_only(tab, ["34.24", "35.34", "37.55", "38.65"])
  expect verdict(tab) == ["Likeliest damage", "Stage 1 ring gear"]
}

test "a chart that can't be read doesn't pass for a healthy gearbox" {
  tab = started()
  reply(tab, "t".repeat(50))
  expect tab.has_text(css(".reason"), "25 of the 25 suspects couldn't be checked")
  expect verdict(tab) == not_ruled_out
  expect tab.count(css(".outcome.all_clear")) == 0 and not tab.has_text(css(".steps"), "baseline")
  expect tab.is_visible("Enter new charts")
}

test "the report lists a part whose peaks couldn't be read" {
  tab = started()
  reply(tab, "nnnnntt" + "n".repeat(30))
  expect report(tab).ends_with("Not checked\n- {outer_race}\n")
}

test "a bearing that was never entered isn't called sound" {
  tab = open_tab("/")
  tab.click("Gearbox")
  tab.click("Remove: High-speed shaft bearing 1")
  tab.click("Use this gearbox")
  tab.click("Start the interview")
  reply(tab, "n".repeat(30))
  expect verdict(tab) == ["Nothing found", "None of the parts that you entered is complaining"]
  expect tab.has_text(css(".reason"), "not entered, and so not checked: High-speed shaft bearings.")
  expect report(tab).ends_with("Not checked\n- High-speed shaft bearings: none entered\n")
}

test "the other suspects can be checked after a verdict" {
  tab = started()
  reply(tab, worn_pinion)
  tab.click("Check the other 22 suspects")
  expect asked(tab) == "at 172.50 Hz"
  reply(tab, "n".repeat(30))
  expect verdict(tab) == ["Likeliest damage", "Stage 3 pinion"]
    and tab.count(css(".outcome .row button", showing: "Check")) == 0
}

test "starting over can be undone" {
  tab = started()
  reply(tab, "nn")
  tab.click("Start over")
  expect tab.is_visible("Start the interview")
  tab.click("Undo")
  expect asked(tab) == "at 36.45 Hz"
}

test "starting over can still be undone once she has touched the form" {
  tab = started()
  reply(tab, "nn")
  tab.click("Start over")
  tab.type("Generator speed", "1200")
  tab.click("Undo")
  expect asked(tab) == "at 36.45 Hz"
}

test "Undo is withdrawn once there's newer work for it to erase" {
  tab = started()
  reply(tab, "nn")
  tab.click("Start over")
  expect tab.is_visible("Undo")
  tab.click("Start the interview")
  expect not tab.is_visible("Undo")
}

test "the report has the verdict, the gearbox, every answer and what wasn't checked" {
  tab = started()
  reply(tab, worn_pinion)
  written = report(tab)
  expect written.starts_with("Likeliest damage: Stage 3 pinion\n6 of its 7 peaks")
  expect written.contains("- Stage 3: wheel 88 · pinion 22\n")
  expect written.contains("""
    Peaks at 1,800 rpm and 1,530 rpm, resolving 0.5 Hz
    - 600.00 Hz: Raised, and moves
    - 630.00 Hz: Raised, and moves
    - 660.00 Hz: Raised, and moves
    - 667.50 Hz: No peak
    - 690.00 Hz: Raised, and moves
    - 720.00 Hz: Raised, and moves
    - 1320.00 Hz: Raised, and moves
    - 1980.00 Hz: No peak

    Not checked
    - {outer_race}
    """)
}

test "a second fault is reported beside the first" {
  tab = started()
  reply(tab, worn_pinion)
  bring_up(tab, "233")
  reply(tab, "yyn")
  expect verdict(tab) == ["Likeliest damage", "Stage 3 pinion"]
  expect tab.texts(css(".note")) == ["There are signs of a second fault: {outer_race}."]
  expect report(tab).contains("Notes\n- There are signs of a second fault: {outer_race}.\n")
}

test "parts that no chart would separate are all given, with each thing to inspect once" {
  tab = started()
  reply(tab, "yyy" + "t".repeat(8))
  expect verdict(tab)
    == ["Equally likely", "Stage 3 mesh, worn evenly or Stage 3 pinion or Stage 3 wheel"]
  expect tab.count(css(".steps li")) == 3 and tab.has_text(css(".steps"), "pitted tooth")
}

test "an overlap on one peak that could be a hum asks for a speed check, and for no inspection" {
  tab = started(second_speed: "", resolution: "2")
  _ = deny_all_but(tab, ["between 3.21 and 14.44 Hz"], "y")
  expect verdict(tab) == [
    "A finer measurement is needed",
    "Not named yet: Main shaft bearing, outer race or Main shaft bearing, rollers",
  ]

  // 1 Hz would part them, but a speed check would then need 32%.
  expect tab.texts(css(".steps li")) == [
    "Take a chart that resolves 0.2 Hz or better. That's a record of about 10 seconds.",
    "Hold the speed steady at 1,800 rpm or use order tracking, since any drift smears the peaks together again.",
    "Take a second chart at a speed that's 10% or more away from 1,800 rpm. Make it just as fine.",
    "Check these peaks on it: 3.21 to 14.44 Hz.",
    "Watch the raised peaks for a few weeks. Damage grows, and brings its multiples with it.",
  ]
  tab.click("Enter the finer chart")
  expect tab.value("Resolution") == "0.2"
}

test "a raised peak that a finer chart splits is looked for again" {
  // A cracked ring has raised only the neighbors below the tooth rate.
  tab = started()
  bring_up(tab, "35.4")
  confirm_only(tab, ["35.34", "34.24"])
  tab.click("Enter new charts")
  tab.type("Resolution", "0.1")
  tab.click("Go on with these charts")
  confirm_only(tab, ["35.34", "34.24"])
  expect tab.texts(css(".implicated .name")) == ["Stage 1 ring gear"]
  expect verdict(tab) == ["Too little to go on", "No part can be named yet"]
}

test "each peak that was waiting for a speed check gets one, even after another was a hum" {
  tab = started(second_speed: "")
  bring_up(tab, "466")
  confirm_only(tab, ["461.31", "691.96"])
  expect tab.has_text(css(".steps"), "Check these peaks on it: 461.31 to 470.63 Hz, 691.96 to")
  tab.click("Enter new charts")
  tab.type("Second chart's speed", "1500")
  tab.click("Go on with these charts")
  expect asked(tab) == "between 461.31 and 470.63 Hz"
  reply(tab, "s")
  expect asked(tab) == "between 691.96 and 705.94 Hz"
}

test "a second fault outlasts a finer chart" {
  tab = started()
  reply(tab, worn_pinion)
  bring_up(tab, "37.4")
  confirm_only(tab, ["37.55", "35.34", "38.65", "34.24"])
  expect tab.has_text(css(".note"), "second fault: Stage 1 planet gear or Stage 1 ring gear.")
  change_charts(tab, () => tab.type("Resolution", "0.1"))
  confirm_only(tab, ["37.55", "35.34", "38.65", "34.24"])
  expect tab.texts(css(".note")) == ["There are signs of a second fault: Stage 1 ring gear."]
}

test "two damaged gears that tie aren't passed off as one or the other" {
  // The mesh's three peaks are raised, and so are the pinion's four neighbors and the wheel's four.
  tab = started()
  reply(tab, "y".repeat(11))
  expect verdict(tab) == ["Equally likely", "Stage 3 pinion or Stage 3 wheel"]
  expect tab.texts(css(".note"))
    == ["No one of these explains all of their moving peaks, so more than one may be damaged."]
}

test "gears whose neighbors are inside the tooth rate's peak aren't clear until a finer chart" {
  tab = started(resolution: "1")
  _ = deny_all(tab)
  expect verdict(tab) == not_ruled_out
  hidden: List<Text> = ["Stage 1 mesh, worn evenly", "Stage 1 planet gear", "Stage 1 ring gear"]
  expect unreadable(tab) == hidden
  expect hidden.all(name => tab.has_text(css(".reason"), name))
  expect tab.has_text(css(".reason"), "tooth rate")
  expect tab.has_text(css(".steps"), "resolves 0.5 Hz or better")
  expect report(tab).ends_with("Not checked\n- {hidden.join("\n- ")}\n")
  tab.click("Enter the finer chart")
  expect tab.value("Resolution") == "0.5"
  tab.click("Go on with these charts")
  _ = deny_all(tab)
  expect verdict(tab) == all_clear and tab.count(css(".outcome.all_clear")) == 1
}

// Says "No peak" until she's asked about this one.
fn go_on_to(tab: BrowserTab, place: Str) {
  while tab.count(css(".question")) == 1 and asked(tab) != place { reply(tab, "n") }
  expect asked(tab) == place
}

test "a race whose first telltale is under twice a tooth rate is cleared only by its second" {
  tab = started()
  go_on_to(tab, "between 72.89 and 74.51 Hz")
  go_on_to(tab, "between 146.06 and 149.01 Hz")
  _ = deny_all(tab)
  expect verdict(tab) == all_clear
  tab.click("Change 146.06 to 149.01 Hz: No peak")
  tab.click("Can't tell")
  expect verdict(tab) == not_ruled_out
  expect unreadable(tab) == ["Intermediate shaft bearing, inner race"]
  expect tab.has_text(css(".steps"), "resolves 0.1 Hz or better")
  tab.click("Enter the finer chart")
  expect tab.value("Resolution") == "0.1"
}

test "a gear with one hidden neighbor is found by the other" {
  tab = open_tab("/")
  tab.click("Gearbox")
  tab.click(css("button", showing: "5 MW"))
  tab.click("Use this gearbox")
  tab.type("Generator speed", "1170")
  tab.type("Second chart's speed", "1000")
  tab.type("Resolution", "1")
  tab.click("Start the interview")
  confirm_only(tab, ["76.36 and 76.69", "78.42 and 79.09", "64.10 and 70.17"])
  expect verdict(tab)
    == ["A finer measurement is needed", "Stage 2 planet gear or Stage 2 ring gear"]
}

// The race is named on two peaks, and then neither can be read at 1,700 rpm.
fn named_then_unreadable() -> BrowserTab {
  tab = started()
  point_out(tab, ["466", "700"])
  expect verdict(tab) == ["Likeliest damage", outer_race]
  change_charts(tab, () => tab.type("Generator speed", "1700"))
  for place in ["between 435.68 and 444.48 Hz", "between 653.52 and 666.72 Hz"] {
    expect asked(tab) == place
    reply(tab, "t")
  }

  _ = deny_all(tab)
  tab
}

test "a named fault whose peaks can't be read any more doesn't turn into an all-clear" {
  tab = named_then_unreadable()
  if each(false, true) { tab.reload() }
  expect verdict(tab) == not_ruled_out and unreadable(tab) == [outer_race]
  notes: List<Text> = [
    "The peak between 435.68 and 444.48 Hz was raised before, and can't be read now.",
    "The peak between 653.52 and 666.72 Hz was raised before, and can't be read now.",
  ]
  expect tab.texts(css(".note")) == notes
  written = report(tab)
  expect written.contains("Notes\n- {notes.join("\n- ")}\n")
  expect written.ends_with("Not checked\n- {outer_race}\n")

  for hertz in ["435.68 to 444.48", "653.52 to 666.72"] {
    expect verdict(tab) == not_ruled_out
    tab.click("Change {hertz} Hz: Couldn't tell")
    tab.click("No peak")
  }

  expect verdict(tab) == all_clear and tab.count(css(".note")) == 0
}

test "a part whose raised peak can't be read isn't cleared by another change of charts" {
  tab = named_then_unreadable()
  (field, value) = each(("Resolution", "0.2"), ("Generator speed", "1600"))
  change_charts(tab, () => tab.type(field, value))
  tab.reload()
  expect unreadable(tab) == [outer_race]
  reply(tab, "tt")
  _ = deny_all(tab)
  expect verdict(tab) == not_ruled_out and unreadable(tab) == [outer_race]
  expect tab.count(css(".note")) == 2
}

test "a raised peak that can't be read is noted beside another part's verdict too" {
  tab = named_then_unreadable()
  point_out(tab, ["623.3", "651.7", "595", "680"])
  expect verdict(tab) == ["Likeliest damage", "Stage 3 pinion"] and unreadable(tab) == [outer_race]
  expect tab.texts(css(".note")).count(note => note.contains("was raised before")) == 2
}

test "an interview that was saved with no unread sightings opens, and its Can't tell counts" {
  tab = open_tab("/")
  tab.store(
    :local,
    "which-gear",
    `{"interview":{"measurement":{"speed":1700.0,"second_speed":1530.0,"resolution":0.500000},`
      + `"readings":[{"peak":{"low":435678634,"high":444480223},"answer":"unsure"}],`
      + `"sightings":[{"low":435678639,"high":444480228}],"is_thorough":false}}`,
  )
  tab.reload()
  _ = deny_all(tab)
  expect verdict(tab) == not_ruled_out and unreadable(tab) == [outer_race]
}

fn asks_for_change(tab: BrowserTab, percent: Int) -> Bool {
  tab.has_text(css(".steps"), "a speed that's {percent}% or more away from 1,800 rpm")
}

fn slow_rollers() -> BrowserTab {
  tab = started(second_speed: "")
  point_out(tab, ["3.4", "10.2"])
  expect verdict(tab) == ["A speed check is needed", "Not named yet: Main shaft bearing, rollers"]
  tab
}

test "a low peak asks for a change of speed that's large enough to check it" {
  // 0.5 / 3.206 is 15.6%, and 1,512 rpm is 16% below 1,800.
  tab = slow_rollers()
  expect asks_for_change(tab, 16)
  change_charts(tab, () => tab.type("Second chart's speed", "1512"))
  for place in ["between 3.21 and 3.60 Hz", "between 9.13 and 10.32 Hz"] {
    expect asked(tab) == place
    tab.click("Yes, and it moves")
  }

  expect verdict(tab) == ["Likeliest damage", "Main shaft bearing, rollers"]
}

test "a second chart that's too near in speed is told how far it has to be" {
  tab = slow_rollers()
  change_charts(tab, () => tab.type("Second chart's speed", "1620"))
  confirm_only(tab, ["9.13"])
  expect asks_for_change(tab, 16)
  expect tab.has_text(css(".steps"), "Check these peaks on it: 3.21 to 3.60 Hz.")
}

test "a peak that would need over 30% asks for 10% and finer charts" {
  tab = started(second_speed: "", resolution: "1")
  point_out(tab, ["3.4", "13.8"])
  expect verdict(tab)
    == ["A speed check is needed", "Not named yet: Main shaft bearing, outer race"]
  expect asks_for_change(tab, 10) and tab.has_text(css(".steps"), "resolves 0.2 Hz or better")
  tab.click("Enter new charts")
  expect tab.value("Resolution") == "0.2"
}

test "high peaks ask for 10%, and for no finer chart" {
  tab = started(second_speed: "")
  point_out(tab, ["466", "700"])
  expect tab.texts(css(".steps li")) == [
    "Take a second chart at a speed that's 10% or more away from 1,800 rpm.",
    "Check these peaks on it: 461.31 to 470.63 Hz, 691.96 to 705.94 Hz.",
  ]
}
