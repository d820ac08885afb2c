// What the page answers from her files, and what it leaves to her.
import test_tabs { BrowserTab, css, open_tab }
import ../rules/samples { moved_race, race_hertz, sound, worn_race }
import ./steps {
  asked, bring_up, change_charts, deny_all, fill_in, growth, listed, reply, report, started_with,
  verdict,
}
import ./wording { beside_tooth_line, outer_race, stray_note, third_knock }

with test_tabs

fn with_690_at(height: F64) -> BrowserTab {
  started_with(first: sound(1800.0).spiked([690.0], height: height), second: none, second_speed: "")
}

test "a growth under 1.5 is no peak" {
  expect with_690_at(1.49).count(css(`[aria-label="Change 690.00 Hz: No peak (read by the page)"]`))
    == 1
}

test "a growth from 1.5 to under 2 is her first question" {
  height = each(1.5, 1.99)
  tab = with_690_at(height)
  expect asked(tab) == "at 690.00 Hz" and tab.is_visible("Question 1")
  expect growth(tab) == ["On your first chart it grew {height} times, at 690.00 Hz."]
}

test "a growth of 2 is raised, but one chart names nothing" {
  tab = with_690_at(2.0)
  expect listed(tab) == [
    "690.00 Hz Raised, speed not checked (read by the page: top at 690.00 Hz, grew 2 times, "
      + "from Stage 3 pinion: the first neighbor above the tooth rate)",
  ]
  expect deny_all(tab) == [beside_tooth_line] and verdict(tab)[1] == "No part can be named yet"
}

test "raised peaks that the second chart doesn't settle are each put to her" {
  tab = started_with(first: worn_race(), second: each(some(moved_race().spiked(race_hertz)), none))
  expect listed(tab) == []
  expect growth(tab) == ["On your first chart it grew 10 times, at 232.50 Hz."]
  reply(tab, "yy")

  // Two are enough to name the race, but the third is asked all the same.
  expect asked(tab) == third_knock
  reply(tab, "y")
  expect verdict(tab)[1] == outer_race
}

test "what the first file doesn't reach is asked as ever" {
  tab = started_with(first: sound(1800.0).ending_at(500.0))
  expect deny_all(tab) == ["at 660.00 Hz", "at 690.00 Hz", "at 667.50 Hz", beside_tooth_line]
}

test "growth in a zone that's only partly seen is her first question" {
  spiked = sound(1800.0).spiked([697.5])
  (first, healthy) =
    each((spiked.ending_at(700.0), sound(1800.0)), (spiked, sound(1800.0).ending_at(700.0)))
  tab = started_with(first: first, healthy: healthy)
  expect asked(tab) == third_knock and tab.is_visible("Question 1")
  expect growth(tab) == ["On your first chart it grew 10 times, at 697.50 Hz."]
  expect tab.count(css(`[aria-label^="Change 691.96"]`)) == 0
  expect deny_all(tab) == [third_knock, beside_tooth_line]
}

test "a zone that's partly seen, and grew under 1.5, gets no question and no answer" {
  tab = started_with(first: sound(1800.0).spiked([697.5], height: 1.49).ending_at(700.0))
  expect deny_all(tab) == [beside_tooth_line]
  expect tab.count(css(`[aria-label^="Change 691.96"]`)) == 0 and not report(tab).contains("691.96")

  // If she asks about it, nothing is said of a growth that the page couldn't wholly see.
  bring_up(tab, "697.5")
  expect asked(tab) == third_knock and tab.count(css(".growth")) == 0
}

test "a speed that's 0.3% off stops the page until she takes the true one" {
  first = sound(1805.4).spiked([601.75, 632.0, 692.0, 722.25]).spiked([657.0], height: 100.0)
  tab = started_with(first: first, second: sound(1440.0).spiked([480.0, 504.0, 552.0, 576.0]))
  expect tab.count(css(".history li")) == 0 and asked(tab) == "at 660.00 Hz"
  expect tab.texts(css(".by-eye")) == [
    "I can't answer from your files, so go by eye. The tooth lines of first.csv put it at 1,805.4 rpm, not 1,800 rpm.",
  ]

  change_charts(tab, () => tab.click("Use 1,805.4 rpm"))
  expect verdict(tab) == ["Likeliest damage", "Stage 3 pinion"] and tab.count(css(".by-eye")) == 0
  expect tab.texts(css(".note")) == [stray_note("657.00")]
    and report(tab).contains(stray_note("657.00"))
}

test "files that can't be trusted get no answers, and the page and the report say why" {
  set_time_limit(120s)
  (healthy, speed, why) = each(
    (
      some(sound(1800.0).times(10.0)),
      "1800",
      "The files' median heights differ by more than a factor of two, so they weren't taken alike.",
    ),
    (
      some(sound(1800.0)),
      "1700",
      "first.csv doesn't fit this gearbox near 1,700 rpm: fewer than three tooth lines show.",
    ),
    (none, "1800", "There's no file for the healthy chart."),
  )

  tab = open_tab("/")
  tab.type("Generator speed", speed)
  fill_in(tab, healthy: healthy)
  tab.click("Start the interview")
  expect tab.count(css(".history li")) == 0
  expect tab.texts(css(".by-eye")) == ["I can't answer from your files, so go by eye. {why}"]
  _ = deny_all(tab)
  expect report(tab).contains("Why the page answered nothing\n- {why}\n")
}
