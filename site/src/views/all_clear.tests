// What holds back the all-clear: parts that couldn't be checked, peaks that can't be read, and
// growth outside the zones.
import test_tabs { BrowserTab, css, open_tab }
import ../rules/samples { moved_race, sound, worn_race }
import ./steps {
  asked, change_charts, confirm_only, deny_all, deny_all_but, fill_in, growth, notes, point_out,
  reply, report, started, started_with, unreadable, verdict,
}
import ./wording {
  all_clear, beside_tooth_line, knock, not_ruled_out, outer_race, second_knock, stray_note,
  third_knock, unsure_of,
}

with test_tabs

test "a chart that can't be read doesn't pass for a healthy gearbox" {
  tab = started()
  reply(tab, "t".repeat(50))
  expect tab.has_text(css(".reason"), "25 of the 25 suspects couldn't be checked")
  expect verdict(tab) == not_ruled_out
  expect tab.count(css(".outcome.all_clear")) == 0 and not tab.has_text(css(".steps"), "baseline")
  expect tab.is_visible("Enter new charts")
}

test "the report lists a part whose peaks couldn't be read" {
  tab = started()
  reply(tab, "nnnnntt" + "n".repeat(30))
  expect report(tab).ends_with("Not checked\n- {outer_race}\n")
}

test "a bearing that was never entered isn't called sound" {
  tab = open_tab("/")
  tab.click("Gearbox")
  tab.click("Remove: High-speed shaft bearing 1")
  tab.click("Use this gearbox")
  tab.click("Start the interview")
  reply(tab, "n".repeat(30))
  expect verdict(tab) == ["Nothing found", "None of the parts that you entered is complaining"]
  expect tab.has_text(css(".reason"), "not entered, and so not checked: High-speed shaft bearings.")
  expect report(tab).ends_with("Not checked\n- High-speed shaft bearings: none entered\n")
}

test "gears whose neighbors are inside the tooth rate's peak aren't clear until a finer chart" {
  tab = started(resolution: "1")
  _ = deny_all(tab)
  expect verdict(tab) == not_ruled_out
  hidden: List<Text> = ["Stage 1 mesh, worn evenly", "Stage 1 planet gear", "Stage 1 ring gear"]
  expect unreadable(tab) == hidden
  expect hidden.all(name => tab.has_text(css(".reason"), name))
  expect tab.has_text(css(".reason"), "tooth rate")
  expect tab.has_text(css(".steps"), "resolves 0.5 Hz or better")
  expect report(tab).ends_with("Not checked\n- {hidden.join("\n- ")}\n")
  tab.click("Enter the finer chart")
  expect tab.value("Resolution") == "0.5"
  tab.click("Go on with these charts")
  _ = deny_all(tab)
  expect verdict(tab) == all_clear and tab.count(css(".outcome.all_clear")) == 1
}

// Says "No peak" until she's asked about this one.
fn go_on_to(tab: BrowserTab, place: Str) {
  while tab.count(css(".question")) == 1 and asked(tab) != place { reply(tab, "n") }
  expect asked(tab) == place
}

test "a race whose first telltale is under twice a tooth rate is cleared only by its second" {
  tab = started()
  go_on_to(tab, "between 72.89 and 74.51 Hz")
  go_on_to(tab, "between 146.06 and 149.01 Hz")
  _ = deny_all(tab)
  expect verdict(tab) == all_clear
  tab.click("Change 146.06 to 149.01 Hz: No peak")
  tab.click("Can't tell")
  expect verdict(tab) == not_ruled_out
  expect unreadable(tab) == ["Intermediate shaft bearing, inner race"]
  expect tab.has_text(css(".steps"), "resolves 0.1 Hz or better")
  tab.click("Enter the finer chart")
  expect tab.value("Resolution") == "0.1"
}

test "a gear with one hidden neighbor is found by the other" {
  tab = open_tab("/")
  tab.click("Gearbox")
  tab.click(css("button", showing: "5 MW"))
  tab.click("Use this gearbox")
  tab.type("Generator speed", "1170")
  tab.type("Second chart's speed", "1000")
  tab.type("Resolution", "1")
  tab.click("Start the interview")
  confirm_only(tab, ["76.36 and 76.69", "78.42 and 79.09", "64.10 and 70.17"])
  expect verdict(tab)
    == ["A finer measurement is needed", "Stage 2 planet gear or Stage 2 ring gear"]
}

// The race is named on two peaks, and then neither can be read at 1,700 rpm.
fn named_then_unreadable() -> BrowserTab {
  tab = started()
  point_out(tab, ["466", "700"])
  expect verdict(tab) == ["Likeliest damage", outer_race]
  change_charts(tab, () => tab.type("Generator speed", "1700"))
  for place in ["between 435.68 and 444.48 Hz", "between 653.52 and 666.72 Hz"] {
    expect asked(tab) == place
    reply(tab, "t")
  }

  _ = deny_all(tab)
  tab
}

test "a named fault whose peaks can't be read any more doesn't turn into an all-clear" {
  tab = named_then_unreadable()
  if each(false, true) { tab.reload() }
  expect verdict(tab) == not_ruled_out and unreadable(tab) == [outer_race]
  notes: List<Text> = [
    "The peak between 435.68 and 444.48 Hz was raised before, and can't be read now.",
    "The peak between 653.52 and 666.72 Hz was raised before, and can't be read now.",
  ]
  expect tab.texts(css(".note")) == notes
  written = report(tab)
  expect written.contains("Notes\n- {notes.join("\n- ")}\n")
  expect written.ends_with("Not checked\n- {outer_race}\n")

  for hertz in ["435.68 to 444.48", "653.52 to 666.72"] {
    expect verdict(tab) == not_ruled_out
    tab.click("Change {hertz} Hz: Couldn't tell")
    tab.click("No peak")
  }

  expect verdict(tab) == all_clear and tab.count(css(".note")) == 0
}

test "a part whose raised peak can't be read isn't cleared by another change of charts" {
  tab = named_then_unreadable()
  (field, value) = each(("Resolution", "0.2"), ("Generator speed", "1600"))
  change_charts(tab, () => tab.type(field, value))
  tab.reload()
  expect unreadable(tab) == [outer_race]
  reply(tab, "tt")
  _ = deny_all(tab)
  expect verdict(tab) == not_ruled_out and unreadable(tab) == [outer_race]
  expect tab.count(css(".note")) == 2
}

test "a raised peak that can't be read is noted beside another part's verdict too" {
  tab = named_then_unreadable()
  point_out(tab, ["623.3", "651.7", "595", "680"])
  expect verdict(tab) == ["Likeliest damage", "Stage 3 pinion"] and unreadable(tab) == [outer_race]
  expect tab.texts(css(".note")).count(note => note.contains("was raised before")) == 2
}

test "an interview that was saved with no unread sightings opens, and its Can't tell counts" {
  tab = open_tab("/")
  tab.store(
    :local,
    "which-gear",
    `{"interview":{"measurement":{"speed":1700.0,"second_speed":1530.0,"resolution":0.500000},`
      + `"readings":[{"peak":{"low":435678634,"high":444480223},"answer":"unsure"}],`
      + `"sightings":[{"low":435678639,"high":444480228}],"is_thorough":false}}`,
  )
  tab.reload()
  _ = deny_all(tab)
  expect verdict(tab) == not_ruled_out and unreadable(tab) == [outer_race]
}

test "Can't tell of peaks that grew leaves their part unchecked, until she answers otherwise" {
  set_time_limit(120s)
  tab = started_with(
    first: sound(1800.0).spiked([232.5, 697.5], height: 100.0),
    second: sound(1440.0).spiked([232.5, 697.5, 186.0, 558.0], height: 100.0),
  )

  _ = deny_all_but(tab, [knock, third_knock], "t")
  if each(false, true) { tab.reload() }
  expect verdict(tab) == not_ruled_out and unreadable(tab) == [outer_race]
  expect notes(tab)
    == ["{unsure_of} the peak {knock} grew 100 times, and the peak {third_knock} grew 100 times."]
  expect report(tab).ends_with("Not checked\n- {outer_race}\n")

  tab.click("Change 230.65 to 235.31 Hz: Couldn't tell")
  tab.click("No peak")
  expect verdict(tab) == not_ruled_out
  expect notes(tab) == ["{unsure_of} the peak {third_knock} grew 100 times."]
  tab.click("Change 691.96 to 705.94 Hz: Couldn't tell")
  tab.click("No peak")
  expect verdict(tab) == all_clear and notes(tab) == []
}

test "so does Can't tell of growth in a zone that's partly seen" {
  tab = started_with(first: sound(1800.0).spiked([697.5]).ending_at(700.0))
  _ = deny_all_but(tab, [third_knock], "t")
  expect verdict(tab) == not_ruled_out and unreadable(tab) == [outer_race]
  expect notes(tab) == ["{unsure_of} the peak {third_knock} grew 10 times."]
}

test "a peak that grew and can't be read is noted beside another part's verdict too" {
  tab = started_with(first: worn_race().spiked([720.0], height: 1.5), second: moved_race())

  _ = deny_all_but(tab, ["at 720.00 Hz"], "t")
  expect verdict(tab) == ["Likeliest damage", outer_race] and unreadable(tab) == ["Stage 3 pinion"]
  expect notes(tab) == ["{unsure_of} the peak at 720.00 Hz grew 1.5 times."]
}

test "so is one where she overrules the page, though its part is still named" {
  tab = started_with(first: worn_race(), second: moved_race())
  tab.click(css(".history button", showing: "461.31 to 470.63 Hz"))
  tab.click("Can't tell")
  _ = deny_all(tab)
  expect verdict(tab) == ["Likeliest damage", outer_race]
  expect tab.texts(css(".reason"))[0].starts_with("2 of its 3 peaks")
  expect notes(tab) == ["{unsure_of} the peak {second_knock} grew 10 times."]
}

test "peaks that the page saw raised, and that she then can't read, are noted for both reasons" {
  set_time_limit(120s)
  tab = started_with(first: worn_race(), second: moved_race())
  change_charts(tab, () => tab.click("Remove the second chart's file"))
  for (place, top) in [(knock, "232.50"), (second_knock, "465.00"), (third_knock, "697.50")] {
    expect asked(tab) == place
    expect growth(tab) == ["On your first chart it grew 10 times, at {top} Hz."]
    tab.click("Can't tell")
  }

  _ = deny_all(tab)
  expect verdict(tab) == not_ruled_out and unreadable(tab) == [outer_race]
  expect notes(tab) == [
    "The peak {knock} was raised before, and can't be read now.",
    "The peak {second_knock} was raised before, and can't be read now.",
    "The peak {third_knock} was raised before, and can't be read now.",
    "{unsure_of} the peak {knock} grew 10 times, and the peak {second_knock} grew 10 times, "
      + "and the peak {third_knock} grew 10 times.",
  ]
}

test "Can't tell of a peak that hasn't grown still ends in the all-clear" {
  tab = started_with()
  expect deny_all_but(tab, [beside_tooth_line], "t").has(beside_tooth_line)
  expect verdict(tab) == all_clear and notes(tab) == []
}

const check_the_layout: Text = "Check the tooth counts and the bearings, since a wrong one puts a part's lines in the wrong place."

fn is_held_back_by(tab: BrowserTab, times: Str, hertz: Str) -> Bool {
  verdict(tab) == not_ruled_out
    and tab.has_text(css(".reason"), "grew {times} times at {hertz} Hz, outside every shaded zone.")
    and tab.texts(css(".steps li")).has(check_the_layout)
    and not tab.screen().contains("baseline")
    and not report(tab).contains("baseline")
}

test "the peaks of a bearing that was entered wrong hold back the all-clear" {
  tab = started_with(
    first: sound(1800.0).spiked([243.0, 486.0, 729.0], height: 100.0),
    second: sound(1440.0).spiked([194.5, 388.75, 583.25], height: 100.0),
  )

  _ = deny_all(tab)
  if each(false, true) { tab.reload() }
  expect is_held_back_by(tab, "100", "243.00") and notes(tab) == [stray_note("243.00")]
  expect tab.texts(css(".steps li")) == [check_the_layout]
}

test "so does growth that's only just outside a zone" {
  tab = started_with(first: sound(1800.0).spiked([235.75], height: 100.0))
  _ = deny_all(tab)
  expect is_held_back_by(tab, "100", "235.75") and notes(tab) == []
}

test "a point that's half as tall on the second chart is a hum, and only gets its note" {
  height = each(50.0, 49.0)
  tab = started_with(
    first: sound(1800.0).spiked([657.0], height: 100.0),
    second: sound(1440.0).spiked([657.0], height: height),
  )

  _ = deny_all(tab)
  expect notes(tab) == [stray_note("657.00")]
  expect if height == 50.0 {
    verdict(tab) == all_clear
  } else {
    is_held_back_by(tab, "100", "657.00")
  }
}

test "with no second file nothing is a hum, and she's asked for a second chart" {
  first = sound(1800.0).spiked([657.0], height: 100.0)
  tab = started_with(first: first, second: none, second_speed: each("1440", ""))
  _ = deny_all(tab)
  expect is_held_back_by(tab, "100", "657.00") and notes(tab) == [stray_note("657.00")]
  expect tab.texts(css(".steps li")) == [
    check_the_layout,
    "Take a second chart, best at a speed that's 10% or more away, and load its file. I can then tell whether that growth is only a hum.",
  ]

  tab.click("Enter new charts")
  fill_in(tab, first: none, second: sound(1440.0).spiked([657.0], height: 100.0), healthy: none)
  tab.click("Go on with these charts")
  expect verdict(tab) == all_clear
}

test "it takes a growth of 3 to hold back the all-clear" {
  height = each(3.0, 2.9)
  tab = started_with(first: sound(1800.0).spiked([657.0], height: height))
  _ = deny_all(tab)
  expect if height == 3.0 { is_held_back_by(tab, "3", "657.00") } else { verdict(tab) == all_clear }
}

test "growth outside the zones is given beside parts that couldn't be checked" {
  tab = started_with(
    first: sound(1800.0).spiked([235.75], height: 100.0).spiked([697.5], height: 1.5)
  )
  _ = deny_all_but(tab, [third_knock], "t")
  expect is_held_back_by(tab, "100", "235.75") and unreadable(tab) == [outer_race]
  expect tab.has_text(css(".reason"), "1 of the 25 suspects couldn't be checked.")
  expect tab.has_text(css(".steps"), "Measure again under steady load") and notes(tab).size == 1
}

test "the reason passes over a hum, and the note gives it if it grew most" {
  tab = started_with(
    first: sound(1800.0).spiked([657.0], height: 100.0).spiked([800.0]),
    second: sound(1440.0).spiked([657.0], height: 100.0),
  )

  _ = deny_all(tab)
  expect is_held_back_by(tab, "10", "800.00") and notes(tab) == [stray_note("657.00")]
}

test "the peaks of a bearing that wasn't entered hold back the all-clear, and it's said to be missing" {
  tab = open_tab("/")
  tab.click("Gearbox")
  tab.click("Remove: High-speed shaft bearing 1")
  tab.click("Use this gearbox")
  fill_in(tab, first: worn_race(), second: moved_race())
  tab.click("Start the interview")
  _ = deny_all(tab)
  expect is_held_back_by(tab, "10", "232.50") and notes(tab).size == 1
  expect tab.texts(css(".reason")) == [
    "Your first chart grew 10 times at 232.50 Hz, outside every shaded zone. "
      + "These were not entered, and so not checked: High-speed shaft bearings.",
  ]
}
