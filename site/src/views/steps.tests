// Steps that the page tests share.
import test_tabs { BrowserTab, css, open_tab }
import ../rules/samples { Sample, sound }

pub fn started(second_speed: Str = "1530", resolution: Str = "0.5") -> BrowserTab {
  tab = open_tab("/")
  tab.type("Second chart's speed", second_speed)
  tab.type("Resolution", resolution)
  tab.click("Start the interview")
  tab
}

// Where the question says to look, such as "at 660.00 Hz".
pub fn asked(tab: BrowserTab) -> Text {
  heading = tab.texts(css(".question h2")).join("")
  heading.replace("Does a peak stand out ", "").replace("?", "")
}

// Each character is the key for one answer.
pub fn reply(tab: BrowserTab, keys: Str) {
  for key in keys.chars { tab.press("{key}") }
}

// The mesh and its double are raised, and so are all four of the pinion's neighbors. The wheel's
// first isn't, which leaves it no way to catch up.
pub const worn_pinion = "yynyyyyn"

// The role is "first", "second" or "healthy".
pub fn load(tab: BrowserTab, role: Str, name: Str, text: Str) {
  tab.add_file(name, "text/csv", text.bytes)
  tab.type(css(".file-field.{role} input[type=file]"), name)
}

// Fills in whichever form for charts is showing.
pub fn fill_in(
  tab: BrowserTab,
  first: Sample? = sound(1800.0),
  second: Sample? = sound(1440.0),
  healthy: Sample? = sound(1800.0),
  second_speed: Str = "1440",
  healthy_speed: Str = "1800",
) {
  tab.type("Second chart's speed", second_speed)
  tab.type("Healthy chart's speed", healthy_speed)
  for (role, sample) in [("first", first), ("second", second), ("healthy", healthy)] {
    if sample is some(it) { load(tab, role, "{role}.csv", it.text()) }
  }
}

pub fn started_with(
  first: Sample? = sound(1800.0),
  second: Sample? = sound(1440.0),
  healthy: Sample? = sound(1800.0),
  second_speed: Str = "1440",
  healthy_speed: Str = "1800",
) -> BrowserTab {
  tab = open_tab("/")
  fill_in(
    tab,
    first: first,
    second: second,
    healthy: healthy,
    second_speed: second_speed,
    healthy_speed: healthy_speed,
  )
  tab.click("Start the interview")
  tab
}

// Answers until there's a verdict, by the key that's given for each question's place. It gives
// those places.
pub fn answer_all(tab: BrowserTab, key_for: fn(Text) -> Text) -> List<Text> {
  var places = List<Text>()
  while tab.count(css(".question")) == 1 {
    place = asked(tab)
    reply(tab, key_for(place))
    places.push(place)
  }

  places
}

pub fn deny_all(tab: BrowserTab) -> List<Text> { answer_all(tab, _ => "n") }

pub fn deny_all_but(tab: BrowserTab, places: [Text], key: Str) -> List<Text> {
  answer_all(tab, place => if places.has(place) { key } else { "n" })
}

// Says "Yes" just where the question gives one of these figures.
pub fn confirm_only(tab: BrowserTab, figures: [Str]) {
  _ = answer_all(tab, place => if figures.any(it => place.contains(" {it} ")) { "y" } else { "n" })
}

pub fn bring_up(tab: BrowserTab, hertz: Str) {
  tab.type("Already see a peak that worries you?", hertz)
  tab.click("Ask about it")
}

// Brings up each of these peaks and says "Yes", and then denies all the rest.
pub fn point_out(tab: BrowserTab, frequencies: [Str]) {
  for hertz in frequencies {
    bring_up(tab, hertz)
    reply(tab, "y")
  }

  _ = deny_all(tab)
}

// Goes on with new charts, after doing this in their form.
pub fn change_charts(tab: BrowserTab, in_form: fn()) {
  tab.click("Change charts")
  in_form()
  tab.click("Go on with these charts")
}

pub fn verdict(tab: BrowserTab) -> List<Text> { tab.texts(css(".outcome .eyebrow, .outcome h2")) }

// The answers that aren't folded away.
pub fn listed(tab: BrowserTab) -> List<Text> { tab.texts(css(".history > ul > li")) }

pub fn report(tab: BrowserTab) -> Text {
  tab.click("Download the report")
  (tab.downloads().last() else panic("nothing was downloaded")).text()
}

// The verdict's notes, once the report has been seen to say all that the verdict does.
pub fn notes(tab: BrowserTab) -> List<Text> {
  (shown, written) = (verdict(tab), report(tab))
  expect written.starts_with("{shown[0]}: {shown[1]}\n{tab.texts(css(".reason"))[0]}\n")
  expect tab.texts(css(".steps li, .note")).all(line => written.contains("\n- {line}\n"))
  tab.texts(css(".note"))
}

// The parts under "Couldn't be checked".
pub fn unreadable(tab: BrowserTab) -> List<Text> { tab.texts(css(".unreadable .name")) }

// What the question says of its peak's growth.
pub fn growth(tab: BrowserTab) -> List<Text> { tab.texts(css(".growth")) }
