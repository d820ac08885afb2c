// Steps that the page tests share.
import test_tabs { BrowserTab, css, open_tab }
import ../rules/samples { Sample, sound }

pub fn started(second_speed: Str = "1530", resolution: Str = "0.5") -> BrowserTab {
  tab = open_tab("/")
  tab.type("Second chart's speed", second_speed)
  tab.type("Resolution", resolution)
  tab.click("Start the interview")
  tab
}

// Where the question says to look, such as "at 660.00 Hz".
pub fn asked(tab: BrowserTab) -> Text {
  heading = tab.texts(css(".question h2")).join("")
  heading.replace("Does a peak stand out ", "").replace("?", "")
}

// Each character is the key for one answer.
pub fn reply(tab: BrowserTab, keys: Str) {
  for key in keys.chars { tab.press("{key}") }
}

// The role is "first", "second" or "healthy".
pub fn load(tab: BrowserTab, role: Str, name: Str, text: Str) {
  tab.add_file(name, "text/csv", text.bytes)
  tab.type(css(".file-field.{role} input[type=file]"), name)
}

// Fills in whichever form for charts is showing.
pub fn fill_in(
  tab: BrowserTab,
  first: Sample? = sound(1800.0),
  second: Sample? = sound(1440.0),
  healthy: Sample? = sound(1800.0),
  second_speed: Str = "1440",
  healthy_speed: Str = "1800",
) {
  tab.type("Second chart's speed", second_speed)
  tab.type("Healthy chart's speed", healthy_speed)
  for (role, sample) in [("first", first), ("second", second), ("healthy", healthy)] {
    if sample is some(it) { load(tab, role, "{role}.csv", it.text()) }
  }
}

pub fn verdict(tab: BrowserTab) -> List<Text> { tab.texts(css(".outcome .eyebrow, .outcome h2")) }

pub fn started_with(
  first: Sample? = sound(1800.0),
  second: Sample? = sound(1440.0),
  healthy: Sample? = sound(1800.0),
  second_speed: Str = "1440",
  healthy_speed: Str = "1800",
) -> BrowserTab {
  tab = open_tab("/")
  fill_in(
    tab,
    first: first,
    second: second,
    healthy: healthy,
    second_speed: second_speed,
    healthy_speed: healthy_speed,
  )
  tab.click("Start the interview")
  tab
}

// Answers until there's a verdict, by this key at these places and "No peak" at any other. It gives
// the questions.
pub fn answer_all(tab: BrowserTab, key: Str, places: [Text]) -> List<Text> {
  var questions = List<Text>()
  while tab.count(css(".question")) == 1 {
    questions.push(asked(tab))
    reply(tab, if places.has(asked(tab)) { key } else { "n" })
  }

  questions
}

pub fn deny_all(tab: BrowserTab) -> List<Text> { answer_all(tab, "n", []) }

// The answers that aren't folded away.
pub fn listed(tab: BrowserTab) -> List<Text> { tab.texts(css(".history > ul > li")) }

pub fn report(tab: BrowserTab) -> Text {
  tab.click("Download the report")
  (tab.downloads().last() else panic("nothing was downloaded")).text()
}
