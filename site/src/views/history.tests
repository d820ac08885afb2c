// The list of answers: whose each one is, where its peak comes from, and how she changes one.
import test_tabs { BrowserTab, css, open_tab }
import ../rules/samples { moved_race, race_hertz, sound, worn_race }
import ./steps {
  asked, change_charts, deny_all, fill_in, growth, listed, reply, report, started, started_with,
  verdict,
}
import ./wording { all_clear, beside_tooth_line, outer_race, stray_note }

with test_tabs

// The list's rows that give a top, once the report has been seen to have just the same.
fn tops(tab: BrowserTab) -> List<Text> {
  rows = tab.texts(css(".history li")).filter(row => row.contains("top at"))
  expect report(tab).lines().filter(line => line.contains("top at")).map(line => copy line)
    == rows.map(row => "- {row.replace("Hz Raised", "Hz: Raised")}")
  rows
}

// What follows "from" in each of those rows that has a part.
fn origins(tab: BrowserTab) -> List<Text> {
  tops(tab).filter_map(row => Text(try (try row.cut_text(", from ").1).strip_suffix(")")))
}

test "sound files leave one question, and the page's other answers are folded away" {
  (rpm, healthy_speed) = each((1800.0, "1800"), (1680.0, "1680"))
  tab = started_with(healthy: sound(rpm), healthy_speed: healthy_speed)
  expect listed(tab) == [] and tab.is_disabled("Back") and tab.is_visible("Question 1")
  expect growth(tab) == ["It's too near a tooth line for me to read."]
  expect deny_all(tab) == [beside_tooth_line]
  expect verdict(tab) == all_clear
  expect tab.count(css(".outcome.all_clear")) == 1 and tab.count(css(".note, .by-eye")) == 0
  expect listed(tab) == ["37.38 to 37.55 Hz No peak"]
  expect report(tab)
    .contains("- 37.38 to 37.55 Hz: No peak\n- 38.31 to 38.65 Hz: No peak (read by the page)\n")

  folded = "Change 690.00 Hz: No peak (read by the page)"
  expect not tab.is_visible(folded)
  tab.click("The page read “No peak” at 69 peaks")
  tab.click(folded)
  expect asked(tab) == "at 690.00 Hz" and tab.is_visible("The page read: No peak")
  tab.click("Back")
  expect verdict(tab)[0] == "Nothing found" and listed(tab).size == 1
}

test "a worn race is named with no question, and the list and the report give its tops and lines" {
  tab = started_with(first: worn_race(), second: moved_race())
  expect verdict(tab) == ["Likeliest damage", outer_race]
  tab.reload()
  expect verdict(tab) == ["Likeliest damage", outer_race]
  expect listed(tab) == [
    "230.65 to 235.31 Hz Raised, and moves (read by the page: top at 232.50 Hz, grew 10 times, from {outer_race}: the knock rate)",
    "461.31 to 470.63 Hz Raised, and moves (read by the page: top at 465.00 Hz, grew 10 times, from {outer_race}: 2 × the knock rate)",
    "691.96 to 705.94 Hz Raised, and moves (read by the page: top at 697.50 Hz, grew 10 times, from {outer_race}: 3 × the knock rate)",
  ]

  text = report(tab)
  expect text.contains("""
    Files
    - First chart: first.csv, at 1,800 rpm
    - Second chart: second.csv, at 1,440 rpm
    - Healthy chart: healthy.csv, at 1,800 rpm
    """)
  for line in listed(tab) {
    expect text.contains("- {line.replace("Hz Raised", "Hz: Raised")}\n")
  }

  tab.click("The page read “No peak” at 66 peaks")
  quiet = tab.texts(css(".history details li"))
  expect quiet.size == 66 and quiet.all(row => row.ends_with(" Hz No peak (read by the page)"))
  expect text.lines().count(line => line.ends_with(" Hz: No peak (read by the page)")) == 66
}

test "a gear's neighbors are from that gear, and a stray point is from nothing" {
  tab = started_with(
    first: sound(1800.0).spiked([600.0, 630.0, 690.0, 720.0]).spiked([657.0], height: 100.0),
    second: sound(1440.0).spiked([480.0, 504.0, 552.0, 576.0]),
  )

  expect origins(tab) == [
    "Stage 3 pinion: the second neighbor below the tooth rate",
    "Stage 3 pinion: the first neighbor below the tooth rate",
    "Stage 3 pinion: the first neighbor above the tooth rate",
    "Stage 3 pinion: the second neighbor above the tooth rate",
  ]
  expect tab.texts(css(".note")) == [stray_note("657.00")]
    and report(tab).contains("- {stray_note("657.00")}\n")
}

test "a tooth rate is from any gear of its stage" {
  tab = started_with(
    first: sound(1800.0).spiked([660.0, 1320.0, 1980.0], height: 100.0),
    second: sound(1440.0).spiked([528.0, 1056.0, 1584.0], height: 100.0),
  )

  expect verdict(tab) == ["Likeliest damage", "Stage 3 mesh, worn evenly"]
  expect tops(tab).all(row => row.contains(" Hz, grew 5 times, from "))
  expect origins(tab) == [
    "Any gear of stage 3: the tooth rate",
    "Any gear of stage 3: 2 × the tooth rate",
    "Any gear of stage 3: 3 × the tooth rate",
  ]
}

test "her own answer has no part, and the page's has it again after Back" {
  tab = started_with(first: worn_race(), second: moved_race())
  before = tops(tab)
  tab.click(css(".history button", showing: "461.31"))
  tab.click("Yes, and it moves")
  expect listed(tab) == [before[0], before[2], "461.31 to 470.63 Hz Raised, and moves"]
  expect origins(tab) == ["{outer_race}: the knock rate", "{outer_race}: 3 × the knock rate"]
  expect report(tab).contains("- 461.31 to 470.63 Hz: Raised, and moves\n")
  tab.click("Back")
  expect tops(tab) == before and origins(tab)[1] == "{outer_race}: 2 × the knock rate"
  tab.reload()
  expect tops(tab) == before
}

// The scores, the questions and the verdict.
fn course(tab: BrowserTab) -> List<Text> {
  tab.texts(css(".board")) + deny_all(tab) + tab.texts(css(".board, .outcome"))
}

test "where the top is in a shared peak chooses a line, but no part, score, question or verdict" {
  set_time_limit(120s)
  var courses = List<List<Text>>()
  for (top, side) in [(27.5, "below"), (30.0, "above")] {
    tab = open_tab("/", browser: side)
    fill_in(tab, first: sound(1800.0).spiked([top]), second: sound(1440.0).spiked([top * 0.8]))
    tab.click("Start the interview")
    courses.push(course(tab))
    expect origins(tab) == [
      "Low-speed shaft bearing, rollers: the first neighbor {side} the knock rate"
        + " or Stage 1 planet bearing, inner race: 3 × the knock rate",
    ]
  }

  expect courses[0] == courses[1] and courses[0][0].contains("Low-speed shaft bearing, rollers")
}

test "rows with their parts wrap on a phone, even where a coarse chart blurs many together" {
  set_time_limit(120s)
  tab = open_tab("/")
  tab.resize(360, 740)
  fill_in(tab, first: worn_race(), second: moved_race())
  tab.click("Start the interview")
  expect listed(tab).count(row => row.contains(", from {outer_race}: ")) == 3
  expect not tab.overflows_horizontally(css("html"))
  expect not tab.overflows_horizontally(css(".history"))

  change_charts(tab, () => tab.type("Resolution", "20"))
  expect listed(tab)[0].split_text(" or ").list().size > 10
  expect not tab.overflows_horizontally(css("html"))
  expect not tab.overflows_horizontally(css(".history"))
}

test "she can overrule the page, whose answers stand again when she takes hers back" {
  tab = started_with(first: worn_race(), second: moved_race())
  before = listed(tab)
  for peak in ["461.31", "691.96"] {
    tab.click(css(".history button", showing: peak))
    tab.click("No peak")
  }

  expect deny_all(tab) == [beside_tooth_line]
  expect verdict(tab)[1] == "No part can be named yet"
  expect listed(tab) == [
    before[0],
    "461.31 to 470.63 Hz No peak",
    "691.96 to 705.94 Hz No peak",
    "37.38 to 37.55 Hz No peak",
  ]
  expect report(tab).contains("- 461.31 to 470.63 Hz: No peak\n")
  for _ in 0..3 { tab.click("Back") }
  expect verdict(tab)[1] == outer_race and listed(tab) == before and tab.is_disabled("Back")
}

test "peaks that are on both charts stay put, come from no part, and put nothing under suspicion" {
  tab = started_with(first: worn_race(), second: sound(1440.0).spiked(race_hertz))
  expect listed(tab).size == 3
    and listed(tab).all(it => it.contains("Raised, but stays put (read by the page: top at "))
  expect tab.count(css(".group.implicated")) == 0
  expect deny_all(tab) == [beside_tooth_line]
  expect verdict(tab)[1] == "Damage can't be ruled out"
  expect tops(tab).size == 3 and tops(tab).all(row => row.ends_with(" Hz, grew 10 times)"))
}

test "changing an earlier answer changes the verdict" {
  tab = started()
  reply(tab, "ynnyyyy")
  expect tab.texts(css(".history li")).first() == "660.00 Hz Raised, and moves"
  for hertz in ["690.00", "630.00", "720.00", "600.00"] {
    tab.click("Change {hertz} Hz: Raised, and moves")
    expect asked(tab) == "at {hertz} Hz"
    tab.click("Yes, but it stays put")
  }

  reply(tab, "n".repeat(30))
  expect tab.texts(css(".outcome h2")) == ["No part can be named yet"]
}

test "Back, while an answer is being changed, leaves every answer as it was" {
  tab = started()
  reply(tab, "nn")
  tab.click("Change 660.00 Hz: No peak")
  expect tab.is_visible("You said: No peak")
  tab.click("Back")
  expect asked(tab) == "at 36.45 Hz" and tab.count(css(".history li")) == 2
}

test "a peak of her own leads straight to its bearing" {
  tab = started()
  tab.type("Already see a peak that worries you?", "305.2")
  tab.click("Ask about it")
  expect asked(tab) == "between 303.95 and 310.09 Hz"

  // Its double overlaps the rollers' third line, so they're ruled out last.
  reply(tab, "yyyyyn")
  expect tab.texts(css(".outcome h2")) == ["High-speed shaft bearing, inner race"]
  expect tab.count(css(".bearing[data-mark=blamed]")) == 1
}

test "a peak that's nobody's says where the nearest line is, and typing answers nothing" {
  tab = started()
  tab.press_in("Already see a peak that worries you?", "n")
  tab.type("Already see a peak that worries you?", "1300")
  tab.click("Ask about it")
  expect tab.has_text(css(".miss"), "is at 1300.00 Hz")
    and tab.has_text(css(".miss"), "nearest is at 1320.00 Hz")
  expect asked(tab) == "at 660.00 Hz"
}

test "a frequency that was nobody's isn't still called that once the speed is put right" {
  tab = started()
  tab.type("Already see a peak that worries you?", "880")
  tab.click("Ask about it")
  expect tab.count(css(".miss")) == 1
  tab.click("Change charts")
  tab.type("Generator speed", "1200")
  tab.click("Go on with these charts")
  expect tab.count(css(".miss")) == 0
  tab.click("Ask about it")
  expect asked(tab) == "at 880.00 Hz"
}

test "after any change of charts, a frequency is called nobody's just if asking again would miss" {
  set_time_limit(120s)
  tab = started()
  tab.type("Already see a peak that worries you?", each("880", "661", "5000"))
  tab.click("Ask about it")
  tab.click("Change charts")
  tab.type("Generator speed", each("1800", "1200"))
  tab.type("Resolution", each("0.1", "2"))
  tab.click("Go on with these charts")
  shown = tab.texts(css(".miss"))
  tab.click("Ask about it")
  expect shown == tab.texts(css(".miss"))
}
