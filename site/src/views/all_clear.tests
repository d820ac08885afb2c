// Growth that the page sees in her files, and that has to hold back the all-clear.
import test_tabs { BrowserTab, css }
import ../rules/helpers { after, peak_near }
import ../rules/samples { Sample, moved_race, sound, usual, worn_race }
import ./steps {
  asked, change_charts, deny_all, deny_all_but, fill_in, growth, listed, notes, report,
  started_with, unreadable, verdict,
}
import ./wording {
  all_clear, beside_tooth_line, knock, not_ruled_out, outer_race, stray_note, third_knock,
  unsure_of,
}

with test_tabs

test "Can't tell of peaks that grew leaves their part unchecked, until she answers otherwise" {
  set_time_limit(120s)
  tab = started_with(
    first: sound(1800.0).spiked([232.5, 697.5], height: 100.0),
    second: sound(1440.0).spiked([232.5, 697.5, 186.0, 558.0], height: 100.0),
  )

  _ = deny_all_but(tab, [knock, third_knock], "t")
  if each(false, true) { tab.reload() }
  expect verdict(tab) == not_ruled_out and unreadable(tab) == [outer_race]
  expect notes(tab)
    == ["{unsure_of} the peak {knock} grew 100 times, and the peak {third_knock} grew 100 times."]
  expect report(tab).ends_with("Not checked\n- {outer_race}\n")

  tab.click("Change 230.65 to 235.31 Hz: Couldn't tell")
  tab.click("No peak")
  expect verdict(tab) == not_ruled_out
  expect notes(tab) == ["{unsure_of} the peak {third_knock} grew 100 times."]
  tab.click("Change 691.96 to 705.94 Hz: Couldn't tell")
  tab.click("No peak")
  expect verdict(tab) == all_clear and notes(tab) == []
}

test "so does Can't tell of growth in a zone that's partly seen" {
  tab = started_with(first: sound(1800.0).spiked([697.5]).ending_at(700.0))
  _ = deny_all_but(tab, [third_knock], "t")
  expect verdict(tab) == not_ruled_out and unreadable(tab) == [outer_race]
  expect notes(tab) == ["{unsure_of} the peak {third_knock} grew 10 times."]
}

test "a peak that grew and can't be read is noted beside another part's verdict too" {
  tab = started_with(first: worn_race().spiked([720.0], height: 1.5), second: moved_race())

  _ = deny_all_but(tab, ["at 720.00 Hz"], "t")
  expect verdict(tab) == ["Likeliest damage", outer_race] and unreadable(tab) == ["Stage 3 pinion"]
  expect notes(tab) == ["{unsure_of} the peak at 720.00 Hz grew 1.5 times."]
}

test "Can't tell of a peak that hasn't grown still ends in the all-clear" {
  tab = started_with()
  expect deny_all_but(tab, [beside_tooth_line], "t").has(beside_tooth_line)
  expect verdict(tab) == all_clear and notes(tab) == []
}

test "a No peak that she gave by eye is asked again, with its growth, once the page can answer" {
  set_time_limit(120s)
  tab = started_with(first: sound(1800.0).spiked([232.5], height: 1.8), second_speed: "1445")
  expect deny_all(tab).size == 20 and verdict(tab) == all_clear
  change_charts(tab, () => tab.click("Use 1,440.1 rpm"))
  if each(false, true) { tab.reload() }
  expect asked(tab) == knock and tab.is_visible("Question 20")
  expect growth(tab) == ["On your first chart it grew 1.8 times, at 232.50 Hz."]
  expect not listed(tab).any(row => row.starts_with("230.65"))

  // Now she has been told, so her answer stands.
  expect deny_all(tab) == [knock] and verdict(tab) == all_clear
  tab.reload()
  expect verdict(tab) == all_clear
  change_charts(tab, () => {})
  expect verdict(tab) == all_clear and listed(tab).has("230.65 to 235.31 Hz No peak")
}

test "a No peak that she gave by eye gives way to the page's reading, and doesn't come back" {
  set_time_limit(120s)
  tab = started_with(first: worn_race(), second: moved_race(), second_speed: "1445")

  _ = deny_all(tab)
  change_charts(tab, () => tab.click("Use 1,440.1 rpm"))
  expect verdict(tab) == ["Likeliest damage", outer_race] and notes(tab) == []
  expect tab.has_text(css(".reason"), "3 of its 3 peaks") and tab.is_visible("Undo")
  expect listed(tab).count(row => row.contains("Raised, and moves (read by the page")) == 3
  expect report(tab).contains("- 230.65 to 235.31 Hz: Raised, and moves (read by the page")
  change_charts(tab, () => tab.click("Remove the healthy chart's file"))
  expect asked(tab) == knock and not listed(tab).any(row => row.starts_with("230.65"))
}

test "removing a second file that doesn't fit brings back the question of a peak that grew" {
  set_time_limit(120s)
  tab = started_with(first: sound(1800.0).spiked([690.0]).ending_at(690.0), second: Sample {
    heights: List.filled(8001, 1.0),
  })

  expect deny_all(tab).has("at 690.00 Hz")
  change_charts(tab, () => tab.click("Remove the second chart's file"))
  expect asked(tab) == "at 690.00 Hz"
  expect growth(tab) == ["On your first chart it grew 10 times, at 690.00 Hz."]
}

test "a No peak that was saved with no word of what she was told is asked again if it grew" {
  tab = started_with(first: sound(1800.0).spiked([232.5], height: 1.8))
  readings = [232.5, 37.4].map(hertz => {
    peak = peak_near(after(usual, []), hertz)
    "\{\"peak\":\{\"low\":{peak.low},\"high\":{peak.high}},\"answer\":\"absent\"}"
  })

  charts = `{"speed":1800.0,"second_speed":1440.0,"resolution":0.5,"healthy_speed":1800.0}`
  tab.store(
    :local,
    "which-gear",
    `{"interview":{"measurement":CHARTS,"readings":[READINGS]}}`
      .replace("CHARTS", charts)
      .replace("READINGS", readings.join(",")),
  )
  tab.reload()
  expect listed(tab) == ["37.38 to 37.55 Hz No peak"]
  expect deny_all(tab) == [knock] and verdict(tab) == all_clear
}

const check_the_layout: Text = "Check the tooth counts and the bearings, since a wrong one puts a part's lines in the wrong place."

fn is_held_back_by(tab: BrowserTab, times: Str, hertz: Str) -> Bool {
  verdict(tab) == not_ruled_out
    and tab.has_text(css(".reason"), "grew {times} times at {hertz} Hz, outside every shaded zone.")
    and tab.texts(css(".steps li")).has(check_the_layout)
    and not tab.screen().contains("baseline")
    and not report(tab).contains("baseline")
}

test "the peaks of a bearing that was entered wrong hold back the all-clear" {
  tab = started_with(
    first: sound(1800.0).spiked([243.0, 486.0, 729.0], height: 100.0),
    second: sound(1440.0).spiked([194.5, 388.75, 583.25], height: 100.0),
  )

  _ = deny_all(tab)
  if each(false, true) { tab.reload() }
  expect is_held_back_by(tab, "100", "243.00") and notes(tab) == [stray_note("243.00")]
  expect tab.texts(css(".steps li")) == [check_the_layout]
}

test "so does growth that's only just outside a zone" {
  tab = started_with(first: sound(1800.0).spiked([235.75], height: 100.0))
  _ = deny_all(tab)
  expect is_held_back_by(tab, "100", "235.75") and notes(tab) == []
}

test "a point that's half as tall on the second chart is a hum, and only gets its note" {
  height = each(50.0, 49.0)
  tab = started_with(
    first: sound(1800.0).spiked([657.0], height: 100.0),
    second: sound(1440.0).spiked([657.0], height: height),
  )

  _ = deny_all(tab)
  expect notes(tab) == [stray_note("657.00")]
  expect if height == 50.0 {
    verdict(tab) == all_clear
  } else {
    is_held_back_by(tab, "100", "657.00")
  }
}

test "with no second file nothing is a hum, and she's asked for a second chart" {
  first = sound(1800.0).spiked([657.0], height: 100.0)
  tab = started_with(first: first, second: none, second_speed: each("1440", ""))
  _ = deny_all(tab)
  expect is_held_back_by(tab, "100", "657.00") and notes(tab) == [stray_note("657.00")]
  expect tab.texts(css(".steps li")) == [
    check_the_layout,
    "Take a second chart, best at a speed that's 10% or more away, and load its file. I can then tell whether that growth is only a hum.",
  ]

  tab.click("Enter new charts")
  fill_in(tab, first: none, second: sound(1440.0).spiked([657.0], height: 100.0), healthy: none)
  tab.click("Go on with these charts")
  expect verdict(tab) == all_clear
}

test "it takes a growth of 3 to hold back the all-clear" {
  height = each(3.0, 2.9)
  tab = started_with(first: sound(1800.0).spiked([657.0], height: height))
  _ = deny_all(tab)
  expect if height == 3.0 { is_held_back_by(tab, "3", "657.00") } else { verdict(tab) == all_clear }
}

test "growth outside the zones is given beside parts that couldn't be checked" {
  tab = started_with(
    first: sound(1800.0).spiked([235.75], height: 100.0).spiked([697.5], height: 1.5)
  )
  _ = deny_all_but(tab, [third_knock], "t")
  expect is_held_back_by(tab, "100", "235.75") and unreadable(tab) == [outer_race]
  expect tab.has_text(css(".reason"), "1 of the 25 suspects couldn't be checked.")
  expect tab.has_text(css(".steps"), "Measure again under steady load") and notes(tab).size == 1
}
