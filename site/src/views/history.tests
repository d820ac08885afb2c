// Interviews in which the page reads her files, from the form to the report.
import test_tabs { BrowserTab, css, open_tab }
import ../rules/samples { moved_race, race_hertz, sound, worn_race }
import ./steps {
  answer_all, asked, bring_up, change_charts, deny_all, deny_all_but, fill_in, growth, listed,
  reply, report, started, started_with, verdict,
}
import ./wording { all_clear, beside_tooth_line, knock, outer_race, stray_note, third_knock }

with test_tabs

// The list's rows that give a top, once the report has been seen to have just the same.
fn tops(tab: BrowserTab) -> List<Text> {
  rows = tab.texts(css(".history li")).filter(row => row.contains("top at"))
  expect report(tab).lines().filter(line => line.contains("top at")).map(line => copy line)
    == rows.map(row => "- {row.replace("Hz Raised", "Hz: Raised")}")
  rows
}

// What follows "from" in each of those rows that has a part.
fn origins(tab: BrowserTab) -> List<Text> {
  tops(tab).filter_map(row => Text(try (try row.cut_text(", from ").1).strip_suffix(")")))
}

test "sound files leave one question, and the page's other answers are folded away" {
  (rpm, healthy_speed) = each((1800.0, "1800"), (1680.0, "1680"))
  tab = started_with(healthy: sound(rpm), healthy_speed: healthy_speed)
  expect listed(tab) == [] and tab.is_disabled("Back") and tab.is_visible("Question 1")
  expect growth(tab) == ["It's too near a tooth line for me to read."]
  expect deny_all(tab) == [beside_tooth_line]
  expect verdict(tab) == all_clear
  expect tab.count(css(".outcome.all_clear")) == 1 and tab.count(css(".note, .by-eye")) == 0
  expect listed(tab) == ["37.38 to 37.55 Hz No peak"]
  expect report(tab)
    .contains("- 37.38 to 37.55 Hz: No peak\n- 38.31 to 38.65 Hz: No peak (read by the page)\n")

  folded = "Change 690.00 Hz: No peak (read by the page)"
  expect not tab.is_visible(folded)
  tab.click("The page read “No peak” at 69 peaks")
  tab.click(folded)
  expect asked(tab) == "at 690.00 Hz" and tab.is_visible("The page read: No peak")
  tab.click("Back")
  expect verdict(tab)[0] == "Nothing found" and listed(tab).size == 1
}

test "what the first file doesn't reach is asked as ever" {
  tab = started_with(first: sound(1800.0).ending_at(500.0))
  expect deny_all(tab) == ["at 660.00 Hz", "at 690.00 Hz", "at 667.50 Hz", beside_tooth_line]
}

test "growth in a zone that's only partly seen is her first question" {
  spiked = sound(1800.0).spiked([697.5])
  (first, healthy) =
    each((spiked.ending_at(700.0), sound(1800.0)), (spiked, sound(1800.0).ending_at(700.0)))
  tab = started_with(first: first, healthy: healthy)
  expect asked(tab) == third_knock and tab.is_visible("Question 1")
  expect growth(tab) == ["On your first chart it grew 10 times, at 697.50 Hz."]
  expect tab.count(css(`[aria-label^="Change 691.96"]`)) == 0
  expect deny_all(tab) == [third_knock, beside_tooth_line]
}

test "a zone that's partly seen, and grew under 1.5, gets no question and no answer" {
  tab = started_with(first: sound(1800.0).spiked([697.5], height: 1.49).ending_at(700.0))
  expect deny_all(tab) == [beside_tooth_line]
  expect tab.count(css(`[aria-label^="Change 691.96"]`)) == 0 and not report(tab).contains("691.96")

  // If she asks about it, nothing is said of a growth that the page couldn't wholly see.
  bring_up(tab, "697.5")
  expect asked(tab) == third_knock and tab.count(css(".growth")) == 0
}

test "a worn race is named with no question, and the list and the report give its tops and lines" {
  tab = started_with(first: worn_race(), second: moved_race())
  expect verdict(tab) == ["Likeliest damage", outer_race]
  tab.reload()
  expect verdict(tab) == ["Likeliest damage", outer_race]
  expect listed(tab) == [
    "230.65 to 235.31 Hz Raised, and moves (read by the page: top at 232.50 Hz, grew 10 times, from {outer_race}: the knock rate)",
    "461.31 to 470.63 Hz Raised, and moves (read by the page: top at 465.00 Hz, grew 10 times, from {outer_race}: 2 × the knock rate)",
    "691.96 to 705.94 Hz Raised, and moves (read by the page: top at 697.50 Hz, grew 10 times, from {outer_race}: 3 × the knock rate)",
  ]

  text = report(tab)
  expect text.contains("""
    Files
    - First chart: first.csv, at 1,800 rpm
    - Second chart: second.csv, at 1,440 rpm
    - Healthy chart: healthy.csv, at 1,800 rpm
    """)
  for line in listed(tab) {
    expect text.contains("- {line.replace("Hz Raised", "Hz: Raised")}\n")
  }

  tab.click("The page read “No peak” at 66 peaks")
  quiet = tab.texts(css(".history details li"))
  expect quiet.size == 66 and quiet.all(row => row.ends_with(" Hz No peak (read by the page)"))
  expect text.lines().count(line => line.ends_with(" Hz: No peak (read by the page)")) == 66
}

test "a gear's neighbors are from that gear, and a stray point is from nothing" {
  tab = started_with(
    first: sound(1800.0).spiked([600.0, 630.0, 690.0, 720.0]).spiked([657.0], height: 100.0),
    second: sound(1440.0).spiked([480.0, 504.0, 552.0, 576.0]),
  )

  expect origins(tab) == [
    "Stage 3 pinion: the second neighbor below the tooth rate",
    "Stage 3 pinion: the first neighbor below the tooth rate",
    "Stage 3 pinion: the first neighbor above the tooth rate",
    "Stage 3 pinion: the second neighbor above the tooth rate",
  ]
  expect tab.texts(css(".note")) == [stray_note("657.00")]
    and report(tab).contains("- {stray_note("657.00")}\n")
}

test "a tooth rate is from any gear of its stage" {
  tab = started_with(
    first: sound(1800.0).spiked([660.0, 1320.0, 1980.0], height: 100.0),
    second: sound(1440.0).spiked([528.0, 1056.0, 1584.0], height: 100.0),
  )

  expect verdict(tab) == ["Likeliest damage", "Stage 3 mesh, worn evenly"]
  expect tops(tab).all(row => row.contains(" Hz, grew 5 times, from "))
  expect origins(tab) == [
    "Any gear of stage 3: the tooth rate",
    "Any gear of stage 3: 2 × the tooth rate",
    "Any gear of stage 3: 3 × the tooth rate",
  ]
}

test "her own answer has no part, and the page's has it again after Back" {
  tab = started_with(first: worn_race(), second: moved_race())
  before = tops(tab)
  tab.click(css(".history button", showing: "461.31"))
  tab.click("Yes, and it moves")
  expect listed(tab) == [before[0], before[2], "461.31 to 470.63 Hz Raised, and moves"]
  expect origins(tab) == ["{outer_race}: the knock rate", "{outer_race}: 3 × the knock rate"]
  expect report(tab).contains("- 461.31 to 470.63 Hz: Raised, and moves\n")
  tab.click("Back")
  expect tops(tab) == before and origins(tab)[1] == "{outer_race}: 2 × the knock rate"
  tab.reload()
  expect tops(tab) == before
}

// The scores, the questions and the verdict.
fn course(tab: BrowserTab) -> List<Text> {
  tab.texts(css(".board")) + deny_all(tab) + tab.texts(css(".board, .outcome"))
}

test "where the top is in a shared peak chooses a line, but no part, score, question or verdict" {
  set_time_limit(120s)
  var courses = List<List<Text>>()
  for (top, side) in [(27.5, "below"), (30.0, "above")] {
    tab = open_tab("/", browser: side)
    fill_in(tab, first: sound(1800.0).spiked([top]), second: sound(1440.0).spiked([top * 0.8]))
    tab.click("Start the interview")
    courses.push(course(tab))
    expect origins(tab) == [
      "Low-speed shaft bearing, rollers: the first neighbor {side} the knock rate"
        + " or Stage 1 planet bearing, inner race: 3 × the knock rate",
    ]
  }

  expect courses[0] == courses[1] and courses[0][0].contains("Low-speed shaft bearing, rollers")
}

test "rows with their parts wrap on a phone, even where a coarse chart blurs many together" {
  set_time_limit(120s)
  tab = open_tab("/")
  tab.resize(360, 740)
  fill_in(tab, first: worn_race(), second: moved_race())
  tab.click("Start the interview")
  expect listed(tab).count(row => row.contains(", from {outer_race}: ")) == 3
  expect not tab.overflows_horizontally(css("html"))
  expect not tab.overflows_horizontally(css(".history"))

  change_charts(tab, () => tab.type("Resolution", "20"))
  expect listed(tab)[0].split_text(" or ").list().size > 10
  expect not tab.overflows_horizontally(css("html"))
  expect not tab.overflows_horizontally(css(".history"))
}

test "she can overrule the page, whose answers stand again when she takes hers back" {
  tab = started_with(first: worn_race(), second: moved_race())
  before = listed(tab)
  for peak in ["461.31", "691.96"] {
    tab.click(css(".history button", showing: peak))
    tab.click("No peak")
  }

  expect deny_all(tab) == [beside_tooth_line]
  expect verdict(tab)[1] == "No part can be named yet"
  expect listed(tab) == [
    before[0],
    "461.31 to 470.63 Hz No peak",
    "691.96 to 705.94 Hz No peak",
    "37.38 to 37.55 Hz No peak",
  ]
  expect report(tab).contains("- 461.31 to 470.63 Hz: No peak\n")
  for _ in 0..3 { tab.click("Back") }
  expect verdict(tab)[1] == outer_race and listed(tab) == before and tab.is_disabled("Back")
}

test "peaks that are on both charts stay put, come from no part, and put nothing under suspicion" {
  tab = started_with(first: worn_race(), second: sound(1440.0).spiked(race_hertz))
  expect listed(tab).size == 3
    and listed(tab).all(it => it.contains("Raised, but stays put (read by the page: top at "))
  expect tab.count(css(".group.implicated")) == 0
  expect deny_all(tab) == [beside_tooth_line]
  expect verdict(tab)[1] == "Damage can't be ruled out"
  expect tops(tab).size == 3 and tops(tab).all(row => row.ends_with(" Hz, grew 10 times)"))
}

test "raised peaks that the second chart doesn't settle are each put to her" {
  tab = started_with(first: worn_race(), second: each(some(moved_race().spiked(race_hertz)), none))
  expect listed(tab) == []
  expect growth(tab) == ["On your first chart it grew 10 times, at 232.50 Hz."]
  reply(tab, "yy")

  // Two are enough to name the race, but the third is asked all the same.
  expect asked(tab) == third_knock
  reply(tab, "y")
  expect verdict(tab)[1] == outer_race
}

test "a speed that's 0.3% off stops the page until she takes the true one" {
  first = sound(1805.4).spiked([601.75, 632.0, 692.0, 722.25]).spiked([657.0], height: 100.0)
  tab = started_with(first: first, second: sound(1440.0).spiked([480.0, 504.0, 552.0, 576.0]))
  expect tab.count(css(".history li")) == 0 and asked(tab) == "at 660.00 Hz"
  expect tab.texts(css(".by-eye")) == [
    "I can't answer from your files, so go by eye. The tooth lines of first.csv put it at 1,805.4 rpm, not 1,800 rpm.",
  ]

  change_charts(tab, () => tab.click("Use 1,805.4 rpm"))
  expect verdict(tab) == ["Likeliest damage", "Stage 3 pinion"] and tab.count(css(".by-eye")) == 0
  expect tab.texts(css(".note")) == [stray_note("657.00")]
    and report(tab).contains(stray_note("657.00"))
}

fn with_690_at(height: F64) -> BrowserTab {
  started_with(first: sound(1800.0).spiked([690.0], height: height), second: none, second_speed: "")
}

test "a growth under 1.5 is no peak" {
  expect with_690_at(1.49).count(css(`[aria-label="Change 690.00 Hz: No peak (read by the page)"]`))
    == 1
}

test "a growth from 1.5 to under 2 is her first question" {
  height = each(1.5, 1.99)
  tab = with_690_at(height)
  expect asked(tab) == "at 690.00 Hz" and tab.is_visible("Question 1")
  expect growth(tab) == ["On your first chart it grew {height} times, at 690.00 Hz."]
}

test "a growth of 2 is raised, but one chart names nothing" {
  tab = with_690_at(2.0)
  expect listed(tab) == [
    "690.00 Hz Raised, speed not checked (read by the page: top at 690.00 Hz, grew 2 times, "
      + "from Stage 3 pinion: the first neighbor above the tooth rate)",
  ]
  expect deny_all(tab) == [beside_tooth_line] and verdict(tab)[1] == "No part can be named yet"
}

test "files that she loads after an all-clear drop her No peak where they show growth" {
  set_time_limit(120s)
  tab = started(second_speed: "1440")
  count = deny_all(tab).size
  expect verdict(tab)[0] == "Nothing found" and listed(tab).has("230.65 to 235.31 Hz No peak")
  change_charts(tab, () => fill_in(tab, first: worn_race(), second: moved_race()))
  expect verdict(tab) == ["Likeliest damage", outer_race]
  expect not listed(tab).has("230.65 to 235.31 Hz No peak") and listed(tab).size == count - 1 + 3
}

test "files that can't be trusted get no answers, and the page and the report say why" {
  set_time_limit(120s)
  (healthy, speed, why) = each(
    (
      some(sound(1800.0).times(10.0)),
      "1800",
      "The files' median heights differ by more than a factor of two, so they weren't taken alike.",
    ),
    (
      some(sound(1800.0)),
      "1700",
      "first.csv doesn't fit this gearbox near 1,700 rpm: fewer than three tooth lines show.",
    ),
    (none, "1800", "There's no file for the healthy chart."),
  )

  tab = open_tab("/")
  tab.type("Generator speed", speed)
  fill_in(tab, healthy: healthy)
  tab.click("Start the interview")
  expect tab.count(css(".history li")) == 0
  expect tab.texts(css(".by-eye")) == ["I can't answer from your files, so go by eye. {why}"]
  _ = deny_all(tab)
  expect report(tab).contains("Why the page answered nothing\n- {why}\n")
}

test "a peak that the page saw raised is asked about first once its file is gone" {
  tab = started_with(first: worn_race(), second: moved_race())
  change_charts(tab, () => tab.click("Remove the first chart's file"))
  expect asked(tab) == knock and tab.count(css(".history li")) == 0
}

fn multiples(hertz: F64, count: Size) -> List<F64> {
  List.filled_by(count, n => hertz * F64(n + 1))
}

test "a mains hum that fades or drifts is put to her, and gets no bearing blamed" {
  set_time_limit(120s)
  (count, mains, height, further) =
    each((15, 50.0, 4.0, List<Text>()), (20, 50.05, 10.0, ["between 896.64 and 914.76 Hz"]))
  tab = open_tab("/")
  tab.type("Generator speed", "1770")
  fill_in(
    tab,
    first: sound(1770.0).spiked(multiples(50.0, count)),
    second: sound(1475.0).spiked(multiples(mains, count), height: height),
    healthy: sound(1770.0),
    second_speed: "1475",
    healthy_speed: "1770",
  )
  tab.click("Start the interview")
  expect not listed(tab).any(row => row.contains("Raised, and moves"))

  hums: List<Text> = ["between 298.88 and 304.92 Hz", "between 597.76 and 617.92 Hz"]
  expect deny_all_but(tab, hums + further, "s").filter(it => (hums + further).has(it))
    == hums + further
  expect tab.count(css(".group.implicated")) == 0
  expect not report(tab).contains("Raised, and moves")
}

test "a peak only moves if nothing stands out within 1% of its old place" {
  (hertz, height, moves) = each((234.75, 1.49, true), (235.0, 10.0, true), (234.75, 1.5, false))
  tab = started_with(
    first: sound(1800.0).spiked([232.5]),
    second: sound(1440.0).spiked([186.0]).spiked([hertz], height: height),
  )

  expect listed(tab).any(row => row.starts_with("230.65 to 235.31 Hz Raised, and moves")) == moves
  expect (asked(tab) == knock) == not moves
}

test "a peak that rose as the shaft slowed is put to her" {
  tab = started_with(
    first: sound(1800.0).spiked([231.0]),
    second: sound(1790.0).spiked([234.0]),
    second_speed: "1790",
  )

  expect asked(tab) == knock and listed(tab) == []
}

const fast_race: Text = "High-speed shaft bearing, inner race"
const slow_pair: Text = "Intermediate shaft bearing, rollers or Low-speed shaft bearing, inner race"
const slow_hertz = [44.25, 46.25, 48.25, 92.5, 138.75]

const finer_steps: List<Text> = [
  "Take a chart that resolves 0.2 Hz or better. That's a record of about 10 seconds.",
  "Hold the speed steady at 1,800 rpm or use order tracking, since any drift smears the peaks together again.",
]

// Each of these spikes follows the shaft, and she says so wherever she's asked.
fn with_moving(spikes: [F64]) -> BrowserTab {
  tab = started_with(
    first: sound(1800.0).spiked(spikes),
    second: sound(1440.0).spiked(spikes.map(hertz => 0.8 * hertz)),
  )

  _ = answer_all(tab, _ => if growth(tab).any(it => it.contains(" grew ")) { "y" } else { "n" })
  tab
}

test "a worn bearing that's plain to see doesn't wait for the finer chart that two others need" {
  tab = with_moving([277.0, 307.0, 337.0, 614.0, 921.0] + slow_hertz)
  reason =
    "{fast_race} has 5 moving peaks that none of the other likeliest parts shares. At 0.5 Hz, "
      + "{slow_pair.replace(" or ", " and ")} raise the same peaks, so this chart can't say which it is."
  inspect: List<Text> = [
    "Inspect this now: {fast_race}.",
    "Turn the bearing and borescope the whole inner raceway, for spalling and for axial cracks.",
    "Look for steel in the filter, on the magnets and in a sample of the oil or grease.",
  ]

  steps = inspect + finer_steps + [
    "If no finer chart can be had, inspect each of these too: Intermediate shaft bearing, rollers; "
      + "Low-speed shaft bearing, inner race.",
  ]

  expect verdict(tab) == ["Inspect now", fast_race] and tab.texts(css(".reason")) == [reason]
  expect tab.texts(css(".steps li")) == steps
  expect report(tab)
    .starts_with("Inspect now: {fast_race}\n{reason}\n\nWhat to do\n- {steps.join("\n- ")}\n\n")
  expect tab.texts(css(".implicated .score"))[..3] == ["10", "10", "10"]
  tab.click("Enter the finer chart")
  expect tab.value("Resolution") == "0.2"
}

test "parts that all raise the same peaks only get the finer chart" {
  tab = with_moving(slow_hertz)
  expect verdict(tab) == ["A finer measurement is needed", slow_pair]
  expect tab.texts(css(".reason"))
    == ["At 0.5 Hz, these raise the same peaks, so this chart can't say which it is."]
  expect tab.texts(css(".steps li"))
    == finer_steps + ["If no finer chart can be had, inspect each of these parts."]
}
