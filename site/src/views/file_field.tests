import test_tabs { BrowserTab, css, open_tab, role }
import ../rules/samples { Sample, moved_race_hertz, race_hertz, sound, tooth_hertz }
import ./steps { asked, fill_in, load, verdict }
import ./wording { beside_tooth_line, outer_race }

with test_tabs

fn names(tab: BrowserTab) -> List<Text> { tab.texts(css(".file-field .name")) }

fn alerts(tab: BrowserTab) -> List<Text> { tab.texts(css(".charts-form .alert")) }

fn flat(points: Size) -> Text { Sample { heights: List.filled(points, 1.0) }.text() }

test "each file can be replaced or removed, and survives a reload" {
  tab = open_tab("/")
  expect names(tab) == ["No file", "No file", "No file"]
  fill_in(tab, healthy: sound(1680.0), healthy_speed: "1680")
  expect alerts(tab) == []
  tab.add_file("short.csv", "text/csv", sound(1800.0).ending_at(500.0).text().bytes)
  tab.drop_files(css(".file-field.first"), ["short.csv"])
  tab.click("Remove the second chart's file")
  tab.reload()
  expect names(tab) == ["short.csv, 2,001 points", "No file", "healthy.csv, 8,001 points"]
  expect tab.value("Healthy chart's speed") == "1680.0"
}

test "a file that's refused says why, and leaves the one that was there" {
  (text, why) = each(
    (flat(16).replace("0.75;1", "0.75;-42"), "line 5 has a negative number"),
    (flat(16).replace("0.75;1", "0.75;abc"), "line 5 isn't a frequency and a height"),
    (flat(16).replace("0.75;1", "0.5;1"), "line 5 has a frequency that doesn't rise"),
    (flat(15), "it has 15 points, and needs at least 16"),
    (flat(26_001), "it has over 26,000 points"),
  )

  tab = open_tab("/")
  load(tab, "first", "good.csv", sound(1800.0).text())
  load(tab, "first", "bad.csv", text)
  expect alerts(tab) == ["bad.csv wasn't loaded: {why}."]
  expect names(tab)[0] == "good.csv, 8,001 points"
  tab.reload()
  expect names(tab)[0] == "good.csv, 8,001 points"
}

test "a heading that isn't UTF-8 is skipped like any other" {
  tab = open_tab("/")
  micro: List<u8> = [0xb5]
  tab.add_file("old.txt", "text/plain", concat([micro, sound(1800.0).text()]))
  tab.drop_files(css(".file-field.first"), ["old.txt"])
  expect names(tab)[0] == "old.txt, 8,001 points"
}

test "a resolution that's finer than a file can give is refused, with what would do" {
  tab = open_tab("/")
  fill_in(tab)
  tab.type("Resolution", "0.2")
  tab.click("Start the interview")
  expect alerts(tab)
    == ["The points of first.csv are too far apart for this resolution. 0.5 Hz would do."]
  expect tab.is_focused("Resolution")
  load(tab, "second", "gaps.csv", sound(1440.0).text() + "2026;1")
  expect alerts(tab) == [
    "The points of gaps.csv are too far apart for any resolution up to 50 Hz, so replace or remove it.",
  ]
  tab.click("Remove the second chart's file")
  tab.type("Resolution", "0.5")
  tab.click("Start the interview")
  expect asked(tab) == beside_tooth_line
}

test "each file's true speed is offered, and kept once it's taken" {
  (role, field) = each(
    ("first", "Generator speed"),
    ("second", "Second chart's speed"),
    ("healthy", "Healthy chart's speed"),
  )
  tab = open_tab("/")
  tab.type(field, "1790")
  load(tab, role, "a.csv", sound(1805.4).text())
  expect tab.texts(css(".alert span"))
    == ["The tooth lines of a.csv put it at 1,805.4 rpm, not 1,790 rpm."]
  tab.click("Use 1,805.4 rpm")
  expect alerts(tab) == []
  tab.reload()
  expect tab.value(field) == "1805.4"
}

test "a file that doesn't fit, or has no speed, says so" {
  tab = open_tab("/")
  fill_in(tab, healthy_speed: "")
  tab.type("Generator speed", "1700")
  expect alerts(tab) == [
    "first.csv doesn't fit this gearbox near 1,700 rpm: fewer than three tooth lines show.",
    "No speed is given for healthy.csv.",
  ]
}

test "the form for new charts starts from her files, and Cancel leaves them as they were" {
  tab = open_tab("/")
  fill_in(tab)
  tab.click("Start the interview")
  tab.click("Change charts")
  before = names(tab)
  expect before[2] == "healthy.csv, 8,001 points"
  tab.click("Remove the healthy chart's file")
  load(tab, "first", "other.csv", flat(16))
  tab.click("Cancel")
  expect asked(tab) == beside_tooth_line
  tab.click("Change charts")
  expect names(tab) == before
}

test "Undo brings back the files with the answers that were read from them" {
  tab = open_tab("/")
  fill_in(tab)
  tab.click("Start the interview")
  tab.click("Change charts")
  tab.click("Remove the healthy chart's file")
  tab.click("Go on with these charts")
  expect asked(tab) == "at 660.00 Hz"
  tab.click("Undo")
  tab.reload()
  expect asked(tab) == beside_tooth_line
}

test "practice takes no files, and leaves hers alone" {
  tab = open_tab("/")
  fill_in(tab)
  tab.click("Practice on a simulated turbine")
  expect asked(tab) == "at 660.00 Hz"
  tab.click("Change charts")
  expect names(tab) == []
  tab.type("Resolution", "0.2")
  tab.click("Go on with these charts")
  expect asked(tab) == "at 660.00 Hz"
    and tab.is_visible("1,800 rpm and 1,530 rpm, resolving 0.2 Hz")
  tab.click("Start over")
  expect names(tab)[0] == "first.csv, 8,001 points"
    and tab.value("Healthy chart's speed") == "1800.0"
}

test "two windows that each load a file share both" {
  (one, other) = (open_tab("/"), open_tab("/"))
  load(one, "first", "a.csv", flat(16))
  load(other, "healthy", "b.csv", flat(17))
  expect names(one) == ["a.csv, 16 points", "No file", "b.csv, 17 points"]
    and names(other) == names(one)
}

// It has as many points as a file may, each with as many digits as a float has.
fn longest(rpm: F64, spikes: [F64]) -> Text {
  step = 0.078125
  tall = tooth_hertz.map(hertz => hertz * rpm / 1800.0) + spikes
  List
    .filled_by(26_000, n => {
      is_tall = tall.any(hertz => (hertz / step).round() == F64(n))
      "{F64(n) * step};{(if is_tall { 20.0 } else { 1.0 }) * 1.2345678901234567e-5}"
    })
    .join("\n")
}

test "three of the longest files are kept and read, and their screens fit a phone" {
  set_time_limit(120s)
  tab = open_tab("/")
  tab.resize(360, 740)
  fill_in(tab, first: none, second: none, healthy: none)
  load(tab, "first", "{"long".repeat(30)}.csv", longest(1800.0, race_hertz))
  load(tab, "second", "b.csv", longest(1440.0, moved_race_hertz))
  load(tab, "healthy", "c.csv", longest(1800.0, []))
  expect alerts(tab) == [] and not tab.overflows_horizontally(css("html"))
  tab.click("Start the interview")
  tab.reload()
  expect verdict(tab) == ["Likeliest damage", outer_race]
  expect not tab.overflows_horizontally(css("html"))

  // The reason for answering nothing has the long name in it.
  tab.click("Change charts")
  tab.type("Generator speed", "1700")
  tab.click("Go on with these charts")
  expect tab.count(css(".by-eye")) == 1 and not tab.overflows_horizontally(css("html"))
}

test "she's told if the browser has no room for a file" {
  tab = open_tab("/")
  tab.set_storage_full(true)
  load(tab, "first", "a.csv", flat(16))
  expect tab.screen().contains("Your changes couldn't be saved on this device.")
}
