import test_tabs { BrowserTab, css, open_tab }
import ../rules/samples { sound }
import ./steps { fill_in, reply, started }

with test_tabs

fn percent(tab: BrowserTab, target: Text, name: Str) -> F64 {
  (tab.attribute(target, name) else "").replace("%", "").to_float() else panic("it has no {name}")
}

test "the close-ups show where a peak is, where it would move to, and where it would stay" {
  tab = started()
  expect tab.texts(css(".scope figcaption"))
    == ["1,800 rpm look here", "1,530 rpm if it moves", "1,530 rpm if it stays put"]
  expect tab.texts(css(".scope .where")) == ["660.00 Hz", "561.00 Hz", "660.00 Hz"]

  // Each sketch has its top, at a height of 0.9, in the middle of its close-up.
  for look in ["first", "moved", "stayed"] {
    expect (tab.attribute(css(".{look} .trace"), "points") else "").contains(" 500.0,10.0 ")
  }
}

test "there's one close-up if there's no second chart" {
  expect started(second_speed: "").texts(css(".scope .where")) == ["660.00 Hz"]
}

test "the overview puts each answer at its frequency" {
  tab = started()
  reply(tab, "nys")
  expect tab.texts(css(".overview text"))
    == ["3 Hz", "10 Hz", "30 Hz", "100 Hz", "300 Hz", "1000 Hz"]
  ten = percent(tab, css(".overview text", text: "10 Hz"), "x")
  decade = percent(tab, css(".overview text", text: "100 Hz"), "x") - ten
  for (answer, hertz) in [("absent", 660.0), ("moves", 172.5), ("stays", 345.0)] {
    x = percent(tab, css(".stem[data-answer={answer}]"), "x1")
    expect x.is_near(ten + decade * (hertz / 10.0).log10(), 0.05)
  }
}

// The close-ups of one line are 4 Hz wide, with the line at 500, and a level of 0.9 is at 10.
fn drawn(tab: BrowserTab, look: Str, curve: Str) -> Text {
  tab.attribute(css(".{look} polyline.{curve}"), "points") else panic("{look} has no {curve}")
}

fn ask_about(tab: BrowserTab, hertz: Str) {
  tab.click("Start the interview")
  tab.type("Already see a peak that worries you?", hertz)
  tab.click("Ask about it")
}

test "the close-ups draw her charts on one scale, with the healthy one scaled for speed" {
  tab = open_tab("/")
  fill_in(
    tab,
    first: sound(1800.0).spiked([690.0], height: 9.0),
    second: sound(1440.0)
      .spiked([552.0], height: 6.0)
      .spiked([690.25], height: 4.0)
      .spiked([691.0], height: 99.0),
    healthy: sound(1680.0).spiked([644.0], height: 3.0),
    healthy_speed: "1680",
  )

  ask_about(tab, "690")
  expect drawn(tab, "first", "trace").contains(" 437.5,90.0 500.0,10.0 562.5,90.0 ")
  expect drawn(tab, "moved", "trace").contains(" 500.0,40.0 ")
  expect drawn(tab, "stayed", "trace")
    .contains(" 500.0,90.0 562.5,60.0 625.0,90.0 687.5,90.0 750.0,0.0 ")

  // 644 Hz at 1,680 rpm is 690 Hz at 1,800, and 552 Hz at 1,440.
  expect drawn(tab, "first", "healthy").contains(" 500.0,70.0 ")
  expect drawn(tab, "moved", "healthy").contains(" 500.0,70.0 ")
  expect not drawn(tab, "stayed", "healthy").contains(",70.0 ")
  expect tab.texts(css(".scopes .key span"))
    == ["Your data", "Your healthy chart, scaled for speed"]
}

test "with no healthy file her two charts are drawn with nothing behind them" {
  tab = open_tab("/")
  fill_in(tab, healthy: none)
  tab.click("Start the interview")
  expect drawn(tab, "first", "trace").contains(" 437.5,95.5 500.0,10.0 562.5,95.5 ")
  expect drawn(tab, "moved", "trace").contains(" 500.0,10.0 ")
  expect drawn(tab, "stayed", "trace").contains(" 500.0,95.5 ")
  expect tab.count(css("polyline.healthy, .sketched")) == 0
  expect tab.texts(css(".scopes .key span")) == ["Your data"]
}

test "a chart with no file is still a sketch, and one that's cut off says so" {
  tab = open_tab("/")
  fill_in(tab, first: sound(1800.0).ending_at(500.0), second: none)
  tab.click("Start the interview")
  expect drawn(tab, "first", "trace") == ""
  expect tab.texts(css(".first .cut-off")) == ["Your file doesn't cover all of this."]
  expect tab.count(css(".trace.sketched")) == 2 and tab.count(css(".cut-off")) == 1
  expect tab.is_visible("A sketch of what to look for, not your data")
}

test "practice draws the simulated turbine, whatever files she has" {
  tab = open_tab("/")
  fill_in(tab)
  tab.click("Practice on a simulated turbine")
  expect tab.texts(css(".scopes .key span")) == ["The simulated turbine today", "Healthy"]
}
