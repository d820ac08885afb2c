import test_tabs { BrowserTab, css }
import ./steps { reply, started }

with test_tabs

fn percent(tab: BrowserTab, target: Text, name: Str) -> F64 {
  (tab.attribute(target, name) else "").replace("%", "").to_float() else panic("it has no {name}")
}

test "the close-ups show where a peak is, where it would move to, and where it would stay" {
  tab = started()
  expect tab.texts(css(".scope figcaption"))
    == ["1,800 rpm look here", "1,530 rpm if it moves", "1,530 rpm if it stays put"]
  expect tab.texts(css(".scope .where")) == ["660.00 Hz", "561.00 Hz", "660.00 Hz"]

  // Each sketch has its top, at a height of 0.9, in the middle of its close-up.
  for look in ["first", "moved", "stayed"] {
    expect (tab.attribute(css(".{look} .trace"), "points") else "").contains(" 500.0,10.0 ")
  }
}

test "there's one close-up if there's no second chart" {
  expect started(second_speed: "").texts(css(".scope .where")) == ["660.00 Hz"]
}

test "the overview puts each answer at its frequency" {
  tab = started()
  reply(tab, "nys")
  expect tab.texts(css(".overview text"))
    == ["3 Hz", "10 Hz", "30 Hz", "100 Hz", "300 Hz", "1000 Hz"]
  ten = percent(tab, css(".overview text", text: "10 Hz"), "x")
  decade = percent(tab, css(".overview text", text: "100 Hz"), "x") - ten
  for (answer, hertz) in [("absent", 660.0), ("moves", 172.5), ("stays", 345.0)] {
    x = percent(tab, css(".stem[data-answer={answer}]"), "x1")
    expect x.is_near(ten + decade * (hertz / 10.0).log10(), 0.05)
  }
}
