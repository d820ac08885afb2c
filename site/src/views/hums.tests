// Peaks that don't follow the shaft's speed, which no part is blamed for.
import test_tabs { css, open_tab }
import ../rules/samples { sound }
import ./steps {
  asked, deny_all_but, fill_in, listed, reply, report, started, started_with, verdict,
}
import ./wording { all_clear, knock }

with test_tabs

test "a peak that stays put is set aside, and no gear is blamed for it" {
  tab = started()
  reply(tab, "s" + "n".repeat(30))
  expect verdict(tab) == all_clear
  expect tab.count(css(".outcome.all_clear")) == 1
  expect tab.has_text(css(".note"), "The peak at 660.00 Hz ignores the shaft's speed")
}

fn multiples(hertz: F64, count: Size) -> List<F64> {
  List.filled_by(count, n => hertz * F64(n + 1))
}

test "a mains hum that fades or drifts is put to her, and gets no bearing blamed" {
  set_time_limit(120s)
  (count, mains, height, further) =
    each((15, 50.0, 4.0, List<Text>()), (20, 50.05, 10.0, ["between 896.64 and 914.76 Hz"]))
  tab = open_tab("/")
  tab.type("Generator speed", "1770")
  fill_in(
    tab,
    first: sound(1770.0).spiked(multiples(50.0, count)),
    second: sound(1475.0).spiked(multiples(mains, count), height: height),
    healthy: sound(1770.0),
    second_speed: "1475",
    healthy_speed: "1770",
  )
  tab.click("Start the interview")
  expect not listed(tab).any(row => row.contains("Raised, and moves"))

  hums: List<Text> = ["between 298.88 and 304.92 Hz", "between 597.76 and 617.92 Hz"]
  expect deny_all_but(tab, hums + further, "s").filter(it => (hums + further).has(it))
    == hums + further
  expect tab.count(css(".group.implicated")) == 0
  expect not report(tab).contains("Raised, and moves")
}

test "a peak only moves if nothing stands out within 1% of its old place" {
  (hertz, height, moves) = each((234.75, 1.49, true), (235.0, 10.0, true), (234.75, 1.5, false))
  tab = started_with(
    first: sound(1800.0).spiked([232.5]),
    second: sound(1440.0).spiked([186.0]).spiked([hertz], height: height),
  )

  expect listed(tab).any(row => row.starts_with("230.65 to 235.31 Hz Raised, and moves")) == moves
  expect (asked(tab) == knock) == not moves
}

test "a peak that rose as the shaft slowed is put to her" {
  tab = started_with(
    first: sound(1800.0).spiked([231.0]),
    second: sound(1790.0).spiked([234.0]),
    second_speed: "1790",
  )

  expect asked(tab) == knock and listed(tab) == []
}
