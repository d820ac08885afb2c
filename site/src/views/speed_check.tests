// Verdicts that wait for a second chart, and the change of speed that they ask for.
import test_tabs { BrowserTab, css }
import ./steps {
  asked, bring_up, change_charts, confirm_only, point_out, reply, started, verdict, worn_pinion,
}
import ./wording { second_knock, third_knock }

with test_tabs

test "with one chart nothing is named, until a second shows that the peaks move" {
  tab = started(second_speed: "")
  reply(tab, worn_pinion)
  expect verdict(tab) == ["A speed check is needed", "Not named yet: Stage 3 pinion"]
  expect tab.count(css(".outcome.blamed, [data-mark=blamed]")) == 0
  tab.click("Enter new charts")
  tab.type("Second chart's speed", "1500")
  tab.click("Go on with these charts")
  reply(tab, "yyyyyy")
  expect verdict(tab) == ["Likeliest damage", "Stage 3 pinion"]
  expect tab.count(css(".outcome.blamed, [data-mark=blamed]")) == 2
}

test "each peak that was waiting for a speed check gets one, even after another was a hum" {
  tab = started(second_speed: "")
  bring_up(tab, "466")
  confirm_only(tab, ["461.31", "691.96"])
  expect tab.has_text(css(".steps"), "Check these peaks on it: 461.31 to 470.63 Hz, 691.96 to")
  tab.click("Enter new charts")
  tab.type("Second chart's speed", "1500")
  tab.click("Go on with these charts")
  expect asked(tab) == second_knock
  reply(tab, "s")
  expect asked(tab) == third_knock
}

fn asks_for_change(tab: BrowserTab, percent: Int) -> Bool {
  tab.has_text(css(".steps"), "a speed that's {percent}% or more away from 1,800 rpm")
}

fn slow_rollers() -> BrowserTab {
  tab = started(second_speed: "")
  point_out(tab, ["3.4", "10.2"])
  expect verdict(tab) == ["A speed check is needed", "Not named yet: Main shaft bearing, rollers"]
  tab
}

test "a low peak asks for a change of speed that's large enough to check it" {
  // 0.5 / 3.206 is 15.6%, and 1,512 rpm is 16% below 1,800.
  tab = slow_rollers()
  expect asks_for_change(tab, 16)
  change_charts(tab, () => tab.type("Second chart's speed", "1512"))
  for place in ["between 3.21 and 3.60 Hz", "between 9.13 and 10.32 Hz"] {
    expect asked(tab) == place
    tab.click("Yes, and it moves")
  }

  expect verdict(tab) == ["Likeliest damage", "Main shaft bearing, rollers"]
}

test "a second chart that's too near in speed is told how far it has to be" {
  tab = slow_rollers()
  change_charts(tab, () => tab.type("Second chart's speed", "1620"))
  confirm_only(tab, ["9.13"])
  expect asks_for_change(tab, 16)
  expect tab.has_text(css(".steps"), "Check these peaks on it: 3.21 to 3.60 Hz.")
}

test "a peak that would need over 30% asks for 10% and finer charts" {
  tab = started(second_speed: "", resolution: "1")
  point_out(tab, ["3.4", "13.8"])
  expect verdict(tab)
    == ["A speed check is needed", "Not named yet: Main shaft bearing, outer race"]
  expect asks_for_change(tab, 10) and tab.has_text(css(".steps"), "resolves 0.2 Hz or better")
  tab.click("Enter new charts")
  expect tab.value("Resolution") == "0.2"
}

test "high peaks ask for 10%, and for no finer chart" {
  tab = started(second_speed: "")
  point_out(tab, ["466", "700"])
  expect tab.texts(css(".steps li")) == [
    "Take a second chart at a speed that's 10% or more away from 1,800 rpm.",
    "Check these peaks on it: 461.31 to 470.63 Hz, 691.96 to 705.94 Hz.",
  ]
}
