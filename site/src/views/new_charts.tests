// Which answers outlast a change of charts, and which are asked again.
import test_tabs { BrowserTab, css }
import ../rules/helpers { after, peak_near }
import ../rules/samples { Sample, moved_race, sampled, sound, worn_race }
import ./steps {
  asked, bring_up, change_charts, confirm_only, deny_all, fill_in, growth, listed, load, notes,
  reply, report, started, started_with, verdict, worn_pinion,
}
import ./wording { all_clear, knock, outer_race }

with test_tabs

test "a canceled dialog changes nothing, and its keys answer nothing" {
  tab = started()
  tab.click("Change charts")
  tab.type("Resolution", "5")
  tab.press_in("Cancel", "n")
  tab.click("Cancel")
  expect asked(tab) == "at 660.00 Hz"
    and tab.is_visible("1,800 rpm and 1,530 rpm, resolving 0.5 Hz")
}

test "a peak that stays put isn't asked about again on a finer chart" {
  tab = started()
  reply(tab, "s")
  change_charts(tab, () => tab.type("Resolution", "0.1"))
  expect tab.texts(css(".history li")) == ["660.00 Hz Raised, but stays put"]
  expect asked(tab) == "at 1320.00 Hz" and not tab.is_visible("Undo")
}

test "a finer chart is asked about neighbors that the tooth rate's own peak had hidden" {
  tab = started(resolution: "2")
  reply(tab, "n".repeat(30))
  expect tab.texts(css(".history li")).has("34.24 to 50.17 Hz No peak")
  change_charts(tab, () => tab.type("Resolution", "0.1"))

  // A cracked ring has raised just its four neighbors, by too little to double the blurred peak.
  confirm_only(tab, ["34.24", "35.34", "37.55", "38.65"])
  expect verdict(tab) == ["Likeliest damage", "Stage 1 ring gear"]
}

test "a raised peak that a finer chart splits is looked for again" {
  // A cracked ring has raised only the neighbors below the tooth rate.
  tab = started()
  bring_up(tab, "35.4")
  confirm_only(tab, ["35.34", "34.24"])
  tab.click("Enter new charts")
  tab.type("Resolution", "0.1")
  tab.click("Go on with these charts")
  confirm_only(tab, ["35.34", "34.24"])
  expect tab.texts(css(".implicated .name")) == ["Stage 1 ring gear"]
  expect verdict(tab) == ["Too little to go on", "No part can be named yet"]
}

test "a second fault outlasts a finer chart" {
  tab = started()
  reply(tab, worn_pinion)
  bring_up(tab, "37.4")
  confirm_only(tab, ["37.55", "35.34", "38.65", "34.24"])
  expect tab.has_text(css(".note"), "second fault: Stage 1 planet gear or Stage 1 ring gear.")
  change_charts(tab, () => tab.type("Resolution", "0.1"))
  confirm_only(tab, ["37.55", "35.34", "38.65", "34.24"])
  expect tab.texts(css(".note")) == ["There are signs of a second fault: Stage 1 ring gear."]
}

test "a peak that the page saw raised is asked about first once its file is gone" {
  tab = started_with(first: worn_race(), second: moved_race())
  change_charts(tab, () => tab.click("Remove the first chart's file"))
  expect asked(tab) == knock and tab.count(css(".history li")) == 0
}

test "files that she loads after an all-clear drop her No peak where they show growth" {
  set_time_limit(120s)
  tab = started(second_speed: "1440")
  count = deny_all(tab).size
  expect verdict(tab)[0] == "Nothing found" and listed(tab).has("230.65 to 235.31 Hz No peak")
  change_charts(tab, () => fill_in(tab, first: worn_race(), second: moved_race()))
  expect verdict(tab) == ["Likeliest damage", outer_race]
  expect not listed(tab).has("230.65 to 235.31 Hz No peak") and listed(tab).size == count - 1 + 3
}

test "a No peak that she gave by eye is asked again, with its growth, once the page can answer" {
  set_time_limit(120s)
  tab = started_with(first: sound(1800.0).spiked([232.5], height: 1.8), second_speed: "1445")
  expect deny_all(tab).size == 20 and verdict(tab) == all_clear
  change_charts(tab, () => tab.click("Use 1,440.1 rpm"))
  if each(false, true) { tab.reload() }
  expect asked(tab) == knock and tab.is_visible("Question 20")
  expect growth(tab) == ["On your first chart it grew 1.8 times, at 232.50 Hz."]
  expect not listed(tab).any(row => row.starts_with("230.65"))

  // Now she has been told, so her answer stands.
  expect deny_all(tab) == [knock] and verdict(tab) == all_clear
  tab.reload()
  expect verdict(tab) == all_clear
  change_charts(tab, () => {})
  expect verdict(tab) == all_clear and listed(tab).has("230.65 to 235.31 Hz No peak")
}

test "a No peak that she gave by eye gives way to the page's reading, and doesn't come back" {
  set_time_limit(120s)
  tab = started_with(first: worn_race(), second: moved_race(), second_speed: "1445")

  _ = deny_all(tab)
  change_charts(tab, () => tab.click("Use 1,440.1 rpm"))
  expect verdict(tab) == ["Likeliest damage", outer_race] and notes(tab) == []
  expect tab.has_text(css(".reason"), "3 of its 3 peaks") and tab.is_visible("Undo")
  expect listed(tab).count(row => row.contains("Raised, and moves (read by the page")) == 3
  expect report(tab).contains("- 230.65 to 235.31 Hz: Raised, and moves (read by the page")
  change_charts(tab, () => tab.click("Remove the healthy chart's file"))
  expect asked(tab) == knock and not listed(tab).any(row => row.starts_with("230.65"))
}

test "removing a second file that doesn't fit brings back the question of a peak that grew" {
  set_time_limit(120s)
  tab = started_with(first: sound(1800.0).spiked([690.0]).ending_at(690.0), second: Sample {
    heights: List.filled(8001, 1.0),
  })

  expect deny_all(tab).has("at 690.00 Hz")
  change_charts(tab, () => tab.click("Remove the second chart's file"))
  expect asked(tab) == "at 690.00 Hz"
  expect growth(tab) == ["On your first chart it grew 10 times, at 690.00 Hz."]
}

test "a No peak that was saved with no word of what she was told is asked again if it grew" {
  tab = started_with(first: sound(1800.0).spiked([232.5], height: 1.8))
  readings = [232.5, 37.4].map(hertz => {
    peak = peak_near(after(sampled, []), hertz)
    "\{\"peak\":\{\"low\":{peak.low},\"high\":{peak.high}},\"answer\":\"absent\"}"
  })

  charts = `{"speed":1800.0,"second_speed":1440.0,"resolution":0.5,"healthy_speed":1800.0}`
  tab.store(
    :local,
    "which-gear",
    `{"interview":{"measurement":CHARTS,"readings":[READINGS]}}`
      .replace("CHARTS", charts)
      .replace("READINGS", readings.join(",")),
  )
  tab.reload()
  expect listed(tab) == ["37.38 to 37.55 Hz No peak"]
  expect deny_all(tab) == [knock] and verdict(tab) == all_clear
}

fn grown_by(times: F64) -> Sample { sound(1800.0).spiked([232.5], height: times) }

fn cleared_though_told() -> BrowserTab {
  tab = started_with(first: grown_by(1.8))
  expect growth(tab) == ["On your first chart it grew 1.8 times, at 232.50 Hz."]
  expect deny_all(tab).first() == knock and verdict(tab) == all_clear and notes(tab) == []
  tab
}

test "a No peak that she gave once told of growth is asked again if a new file shows growth" {
  set_time_limit(120s)
  tab = cleared_though_told()
  change_charts(tab, () => load(tab, "first", "first.csv", grown_by(1.9).text()))
  expect asked(tab) == knock
  expect growth(tab) == ["On your first chart it grew 1.9 times, at 232.50 Hz."]
}

test "it isn't asked again for the very same file, or for a new resolution alone" {
  set_time_limit(120s)
  tab = cleared_though_told()
  if each(false, true) {
    change_charts(tab, () => load(tab, "first", "first.csv", grown_by(1.8).text()))
  } else {
    change_charts(tab, () => tab.type("Resolution", "0.6"))
  }

  expect tab.count(css(".question")) == 0 and verdict(tab) == all_clear and notes(tab) == []
}

test "Undo brings back every answer that she gave by eye, once the page's have replaced some" {
  set_time_limit(120s)
  tab = started_with(first: worn_race(), second: moved_race(), second_speed: "1445")
  expect deny_all(tab).size == 20
  (answers, written) = (listed(tab), report(tab))
  change_charts(tab, () => tab.click("Use 1,440.1 rpm"))
  expect verdict(tab) == ["Likeliest damage", outer_race]
  tab.click("Undo")
  expect listed(tab) == answers and answers.size == 20
  expect verdict(tab) == all_clear and notes(tab) == [] and report(tab) == written
  expect tab.has_text(css(".by-eye"), "I can't answer from your files, so go by eye.")
}
