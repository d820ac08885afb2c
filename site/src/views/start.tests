import test_tabs { BrowserTab, css, open_tab }
import ./steps { answer_all, reply }
import ./wording { outer_race }

with test_tabs

fn practicing(fault: Str) -> BrowserTab {
  tab = open_tab("/")
  tab.type("Hidden fault", fault)
  tab.click("Practice on a simulated turbine")
  tab
}

fn number(tab: BrowserTab, selector: Str, name: Str) -> F64 {
  (tab.attribute(css(selector), name) else "").to_float() else panic("{selector} has no {name}")
}

// The height of a curve's tallest point inside the shaded zone of one close-up.
fn tallest(tab: BrowserTab, look: Str, curve: Str) -> F64 {
  left = number(tab, ".{look} .zone", "x")
  right = left + number(tab, ".{look} .zone", "width")
  var best = 0.0
  for point in (tab.attribute(css(".{look} polyline.{curve}"), "points") else "").split(' ') {
    (x, y) = point.cut(',')
    if left <= (x.to_float() else -1.0) <= right {
      best = max(best, 100.0 - (y?.to_float() else 100.0))
    }
  }

  best
}

fn stands_out(tab: BrowserTab, look: Str) -> Bool {
  tallest(tab, look, "trace") >= 2.0 * tallest(tab, look, "healthy")
}

// Answers from the drawn charts alone, just as the question says to.
fn read_the_charts(tab: BrowserTab) {
  _ = answer_all(tab, _ => {
    if not stands_out(tab, "first") { return "n" }
    if tab.count(css(".scope")) == 1 or stands_out(tab, "moved") { "y" } else { "s" }
  })
}

test "reading the drawn charts finds the hidden fault" {
  set_time_limit(120s)
  fault = each("Stage 3 wheel", "Stage 2 mesh, worn evenly", "Stage 1 sun gear", outer_race)
  tab = practicing(fault)
  read_the_charts(tab)
  expect tab.texts(css(".outcome h2")) == [fault]
  expect tab.texts(css(".reveal")) == ["You found it. The hidden fault was: {fault}."]
}

test "a hidden planet takes a finer chart, and isn't given away before that" {
  tab = practicing("Stage 1 planet gear")
  read_the_charts(tab)
  expect tab.is_visible("A finer measurement is needed") and tab.count(css(".reveal")) == 0
  tab.click("Enter the finer chart")
  tab.click("Go on with these charts")
  read_the_charts(tab)
  expect tab.texts(css(".reveal")) == ["You found it. The hidden fault was: Stage 1 planet gear."]

  // Practice leaves her own settings as they were.
  tab.click("Start over")
  expect tab.value("Resolution") == "0.5"
}

test "an overlap that has had no speed check doesn't give the hidden fault away either" {
  tab = practicing("Stage 1 planet gear")
  reply(tab, "nnuuunuuuu")
  expect tab.texts(css(".outcome h2"))
    == ["Not named yet: Stage 1 planet gear or Stage 1 ring gear"]
  expect tab.count(css(".reveal")) == 0
}

test "nor does a verdict that asks for a finer chart to uncover a part" {
  tab = practicing("Stage 1 ring gear")
  tab.click("Change charts")
  tab.type("Resolution", "1")
  tab.click("Go on with these charts")
  reply(tab, "n".repeat(30))
  expect tab.is_visible("Enter the finer chart") and tab.count(css(".reveal")) == 0
}

test "the decoy is drawn as staying put, and is set aside" {
  tab = practicing("Stage 2 pinion")
  saved = tab.stored(:local, "which-gear") else ""
  tab.store(:local, "which-gear", saved.replace(`"fault":`, `"hum":660000000,"fault":`))
  read_the_charts(tab)
  expect tab.texts(css(".outcome h2")) == ["Stage 2 pinion"]
  expect tab.has_text(css(".note"), "at 660.00 Hz ignores the shaft's speed")
  expect tab.has_text(css(".reveal"), "The decoy hummed at 660.00 Hz.")
}

test "a wrong verdict is owned up to, and her own interview has no simulated chart" {
  tab = practicing("Stage 1 sun gear")
  reply(tab, "yynyyyyn")
  expect tab.texts(css(".reveal")) == ["Not this time. The hidden fault was: Stage 1 sun gear."]
  tab.click("Try another turbine")
  expect tab.is_visible("Question 1") and tab.is_visible("The simulated turbine today")
  tab.click("Start over")
  tab.click("Start the interview")
  expect tab.is_visible("A sketch of what to look for, not your data")
}
