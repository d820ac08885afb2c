import test_tabs { BrowserTab, css, open_tab, wait }
import ./steps { started }

with test_tabs

fn row(tab: BrowserTab, table: Str, number: Int) -> Text {
  tab.texts(css(".{table} tbody tr:nth-child({number}) :is(td, th)")).join(" | ")
}

test "the rates are exact fractions, and follow the speed" {
  tab = open_tab("/")
  tab.click("Frequencies")
  expect List.filled_by(8, n => row(tab, "rates", n + 1)) == [
    "Main shaft | 161/13120 | 22.09 | 0.3681",
    "Stage 1 planets, on their pins | 5313/170560 | 56.07 | 0.9345",
    "Stage 1 teeth | 15939/13120 | 2,186.75 | 36.4459",
    "Low-speed shaft | 23/328 | 126.22 | 2.1037",
    "Stage 2 teeth | 23/4 | 10,350.00 | 172.5000",
    "Intermediate shaft | 1/4 | 450.00 | 7.5000",
    "Stage 3 teeth | 22 | 39,600.00 | 660.0000",
    "High-speed shaft | 1 | 1,800.00 | 30.0000",
  ]

  tab.type("Generator speed", "1500")
  expect row(tab, "rates", 7) == "Stage 3 teeth | 22 | 33,000.00 | 550.0000"
  expect row(tab, "signatures", 2) == "Stage 3 pinion | 550.000 | 1100.000 | 1650.000 | 25.000 | "
}

test "a part's lookalikes depend on the interview's resolution" {
  (resolution, lookalike) = each(("0.5", "Stage 1 planet gear"), ("0.1", ""))
  tab = started(resolution: resolution)
  tab.click("Frequencies")
  tab.type("Search the suspects", "ring gear")
  wait(1s)
  expect row(tab, "signatures", 1)
    == "Stage 1 ring gear | 36.446 | 72.892 | 109.338 | 1.104 | {lookalike}"
}

// Only a page test runs the JavaScript that ships, whose own numbers can't hold these products.
test "the rates are still exact with four stages of large counts that don't cancel" {
  tab = open_tab("/")
  tab.click("Gearbox")
  tab.click("Add a stage")
  for n, (sun, planet, ring) in [(283, 13, 300), (281, 17, 299), (11, 277, 293), (271, 23, 297)] {
    tab.type("Stage {n + 1} kind", "Planetary")
    for (field, count) in [
      ("Sun teeth", sun),
      ("Planet teeth", planet),
      ("Ring teeth", ring),
      ("Planets", 9),
    ] {
      tab.type("Stage {n + 1} {field}", "{count}")
    }
  }

  tab.click("Use this gearbox")
  tab.click("Frequencies")
  tab.type("Generator speed", "6000")

  // The main shaft's rate is 283/583 × 281/580 × 11/304 × 271/568.
  expect List.filled_by(3, n => row(tab, "rates", n + 1)) == [
    "Main shaft | 21550733/5307937280 | 24.36 | 0.4060",
    "Stage 1 planets, on their pins | 323260995/3450159232 | 562.17 | 9.3695",
    "Stage 1 teeth | 323260995/265396864 | 7,308.17 | 121.8029",
  ]
}
