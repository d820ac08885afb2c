// Verdicts that give several parts, and the finer chart that would tell them apart.
import test_tabs { BrowserTab, css }
import ../rules/samples { sound }
import ./steps {
  answer_all, asked, deny_all_but, growth, reply, report, started, started_with, verdict,
}

with test_tabs

// The first stage's mesh is raised, the sun's neighbors aren't, and the planet's or ring's are.
fn overlapping() -> BrowserTab {
  tab = started()
  reply(tab, "nnyyynyyyy")
  tab
}

test "overlapping suspects ask for a finer chart, which then names one of them" {
  tab = overlapping()
  expect verdict(tab)
    == ["A finer measurement is needed", "Stage 1 planet gear or Stage 1 ring gear"]
  expect tab.has_text(
    css(".steps"),
    "resolves 0.2 Hz or better. That's a record of about 10 seconds.",
  )
  expect tab.has_text(css(".steps"), "If no finer chart can be had, inspect each of these parts.")
  tab.click("Enter the finer chart")
  expect tab.value("Resolution") == "0.2"
  tab.click("Go on with these charts")
  expect asked(tab) == "at 38.31 Hz"
  reply(tab, "n")
  expect asked(tab) == "at 38.65 Hz"
  reply(tab, "yyn")
  expect verdict(tab) == ["Likeliest damage", "Stage 1 ring gear"]
}

test "an overlap on one peak that could be a hum asks for a speed check, and for no inspection" {
  tab = started(second_speed: "", resolution: "2")
  _ = deny_all_but(tab, ["between 3.21 and 14.44 Hz"], "y")
  expect verdict(tab) == [
    "A finer measurement is needed",
    "Not named yet: Main shaft bearing, outer race or Main shaft bearing, rollers",
  ]

  // 1 Hz would part them, but a speed check would then need 32%.
  expect tab.texts(css(".steps li")) == [
    "Take a chart that resolves 0.2 Hz or better. That's a record of about 10 seconds.",
    "Hold the speed steady at 1,800 rpm or use order tracking, since any drift smears the peaks together again.",
    "Take a second chart at a speed that's 10% or more away from 1,800 rpm. Make it just as fine.",
    "Check these peaks on it: 3.21 to 14.44 Hz.",
    "Watch the raised peaks for a few weeks. Damage grows, and brings its multiples with it.",
  ]
  tab.click("Enter the finer chart")
  expect tab.value("Resolution") == "0.2"
}

const fast_race: Text = "High-speed shaft bearing, inner race"
const slow_pair: Text = "Intermediate shaft bearing, rollers or Low-speed shaft bearing, inner race"
const slow_hertz = [44.25, 46.25, 48.25, 92.5, 138.75]

const finer_steps: List<Text> = [
  "Take a chart that resolves 0.2 Hz or better. That's a record of about 10 seconds.",
  "Hold the speed steady at 1,800 rpm or use order tracking, since any drift smears the peaks together again.",
]

// Each of these spikes follows the shaft, and she says so wherever she's asked.
fn with_moving(spikes: [F64]) -> BrowserTab {
  tab = started_with(
    first: sound(1800.0).spiked(spikes),
    second: sound(1440.0).spiked(spikes.map(hertz => 0.8 * hertz)),
  )

  _ = answer_all(tab, _ => if growth(tab).any(it => it.contains(" grew ")) { "y" } else { "n" })
  tab
}

test "a worn bearing that's plain to see doesn't wait for the finer chart that two others need" {
  tab = with_moving([277.0, 307.0, 337.0, 614.0, 921.0] + slow_hertz)
  reason =
    "{fast_race} has 5 moving peaks that none of the other likeliest parts shares. At 0.5 Hz, "
      + "{slow_pair.replace(" or ", " and ")} raise the same peaks, so this chart can't say which it is."
  inspect: List<Text> = [
    "Inspect this now: {fast_race}.",
    "Turn the bearing and borescope the whole inner raceway, for spalling and for axial cracks.",
    "Look for steel in the filter, on the magnets and in a sample of the oil or grease.",
  ]

  steps = inspect + finer_steps + [
    "If no finer chart can be had, inspect each of these too: Intermediate shaft bearing, rollers; "
      + "Low-speed shaft bearing, inner race.",
  ]

  expect verdict(tab) == ["Inspect now", fast_race] and tab.texts(css(".reason")) == [reason]
  expect tab.texts(css(".steps li")) == steps
  expect report(tab)
    .starts_with("Inspect now: {fast_race}\n{reason}\n\nWhat to do\n- {steps.join("\n- ")}\n\n")
  expect tab.texts(css(".implicated .score"))[..3] == ["10", "10", "10"]
  tab.click("Enter the finer chart")
  expect tab.value("Resolution") == "0.2"
}

test "parts that all raise the same peaks only get the finer chart" {
  tab = with_moving(slow_hertz)
  expect verdict(tab) == ["A finer measurement is needed", slow_pair]
  expect tab.texts(css(".reason"))
    == ["At 0.5 Hz, these raise the same peaks, so this chart can't say which it is."]
  expect tab.texts(css(".steps li"))
    == finer_steps + ["If no finer chart can be had, inspect each of these parts."]
}

test "parts that no chart would separate are all given, with each thing to inspect once" {
  tab = started()
  reply(tab, "yyy" + "t".repeat(8))
  expect verdict(tab)
    == ["Equally likely", "Stage 3 mesh, worn evenly or Stage 3 pinion or Stage 3 wheel"]
  expect tab.count(css(".steps li")) == 3 and tab.has_text(css(".steps"), "pitted tooth")
}

test "two damaged gears that tie aren't passed off as one or the other" {
  // The mesh's three peaks are raised, and so are the pinion's four neighbors and the wheel's four.
  tab = started()
  reply(tab, "y".repeat(11))
  expect verdict(tab) == ["Equally likely", "Stage 3 pinion or Stage 3 wheel"]
  expect tab.texts(css(".note"))
    == ["No one of these explains all of their moving peaks, so more than one may be damaged."]
}
