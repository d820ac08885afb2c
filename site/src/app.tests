import test_tabs { css, open_tab }
import ./views/steps { asked, bring_up, reply, started, verdict }
import ./views/wording { knock, outer_race, second_knock, third_knock }

with test_tabs

test "README.md's first interview runs as it's shown" {
  tab = open_tab("/")
  tab.click("Start the interview")
  expect tab.is_visible("1,800 rpm and 1,530 rpm, resolving 0.5 Hz")
  bring_up(tab, "233")
  for place in [knock, second_knock, third_knock] {
    expect tab.is_visible("Does a peak stand out {place}?")
    tab.click("Yes, and it moves")
  }

  expect verdict(tab) == ["Likeliest damage", outer_race]
  expect tab.texts(css(".reason")) == [
    "3 of its 3 peaks are raised and follow the shaft's speed. No other part fits your answers as well.",
  ]
}

test "the drawing has every gear and bearing of the layout, and can be paused" {
  tab = open_tab("/")
  expect tab.texts(css(".drawing .detail"))
    == ["sun 21 · planet 39 · ring 99", "wheel 82 · pinion 23", "wheel 88 · pinion 22"]
  expect (tab.count(css(".gear")), tab.count(css(".bearing"))) == (9, 4)
  tab.click("Pause the gears")
  expect tab.count(css(".drawing.paused")) == 1
}

test "the first question says where to look on both charts, and whose peak it is" {
  tab = started()
  expect asked(tab) == "at 660.00 Hz" and tab.is_focused(css("#question"))
  expect tab.has_text(
    css(".how"),
    "At 1,530 rpm, a turning part's peak will have left there, and be at 561.00 Hz. "
      + "If one stands out in both places, you can't tell.",
  )
  expect tab.texts(css(".sources li")) == ["Any gear of stage 3: the tooth rate"]
}

test "a raised peak leads to its multiples and its neighbors, and Back takes an answer back" {
  tab = started()
  expect tab.is_disabled("Back")
  tab.click("Yes, and it moves")
  expect tab.texts(css(".sources li")) == ["Any gear of stage 3: 2 × the tooth rate"]
  reply(tab, "yn")
  expect asked(tab) == "at 690.00 Hz" and tab.is_visible("Question 4")
  expect tab.texts(css(".sources li"))
    == ["Stage 3 pinion: the first neighbor above the tooth rate"]
  tab.click("Back")
  expect asked(tab) == "at 1980.00 Hz" and tab.is_visible("Question 3")
}

test "a blurred peak is asked about as one, and says so" {
  tab = started()
  reply(tab, "nnyyy")
  expect asked(tab) == "at 41.65 Hz" and tab.count(css(".blurred")) == 0
  reply(tab, "n")
  expect asked(tab) == "between 37.38 and 37.55 Hz" and tab.count(css(".blurred")) == 1
}

test "where a hum could pass for a moving peak, she's told to go by its own frequency" {
  tab = started()
  tab.type("Already see a peak that worries you?", "5.5")
  tab.click("Ask about it")
  expect tab.texts(css(".scope .where"))
    == ["5.27 to 7.22 Hz", "4.48 to 6.14 Hz", "5.27 to 7.22 Hz"]
  expect tab.has_text(css(".how"), "will be at 0.8500 times its frequency. The two zones overlap")
}

test "the zones count as overlapping until the chart can see between them, at either speed" {
  // The peak is from 303.95 to 310.09 Hz. The nearer speeds leave a gap of about 0.25 Hz.
  (second_speed, is_warned) = each(("1755", false), ("1763", true), ("1838", true), ("1845", false))
  tab = started(second_speed: second_speed)
  tab.type("Already see a peak that worries you?", "307")
  tab.click("Ask about it")
  expect tab.has_text(css(".how"), "The two zones overlap") == is_warned
}

test "both of her speeds decide where to look" {
  tab = open_tab("/")
  tab.type("Generator speed", "1200")
  tab.type("Second chart's speed", "1500")
  tab.click("Start the interview")

  // The last pinion has 22 teeth, and turns at 20 Hz and then at 25 Hz.
  expect asked(tab) == "at 440.00 Hz"
  expect tab.has_text(
    css(".how"),
    "At 1,500 rpm, a turning part's peak will have left there, and be at 550.00 Hz.",
  )
}

test "if the speeds are too alike, a Yes is no speed check, even once she has a better chart" {
  // 660 Hz would move by 0.37 Hz, and the chart resolves 0.5 Hz.
  tab = started(second_speed: "1799")
  expect tab.has_text(css(".how"), "it would move too little for this chart to show")
  expect tab.count(css(".answer")) == 3
  tab.click("Yes")
  tab.click("Change charts")
  tab.type("Second chart's speed", "1530")
  tab.click("Go on with these charts")
  expect asked(tab) == "at 660.00 Hz" and tab.count(css(".history li")) == 0
}

test "with no second chart, nobody can say that a peak moves" {
  tab = started(second_speed: "")
  expect tab.count(css(".answer")) == 3 and not tab.is_visible("Yes, and it moves")
  reply(tab, "s")
  expect asked(tab) == "at 660.00 Hz"
}

test "a double click or a held key answers one question" {
  tab = started()
  tab.double_click("No peak")
  expect asked(tab) == "at 172.50 Hz"
  tab.key_down("n")
  tab.key_repeat("n")
  tab.key_up("n")
  expect asked(tab) == "at 36.45 Hz"
}

test "an interview survives a reload" {
  tab = started()
  reply(tab, "n")
  tab.reload()
  expect asked(tab) == "at 172.50 Hz"
}

test "charts that make no sense don't start an interview" {
  (field, text) = each(
    ("Generator speed", ""),
    ("Generator speed", "0"),
    ("Second chart's speed", "1800"),
    ("Second chart's speed", "fast"),
    ("Resolution", "0"),
    ("Resolution", ""),
  )

  tab = open_tab("/")
  tab.type(field, text)
  tab.click("Start the interview")
  expect tab.is_visible("Start the interview") and tab.count(css(".question")) == 0
}

test "two windows that take turns answering share one interview" {
  first = started()
  second = open_tab("/")
  reply(first, "n")
  reply(second, "n")
  expect asked(first) == "at 36.45 Hz" and asked(second) == "at 36.45 Hz"
}

test "saved text that's damaged gives a fresh start" {
  tab = started()
  saved = tab.stored(:local, "which-gear") else ""
  tab.store(:local, "which-gear", saved.replace(`"pinion":22`, `"pinion":0`))
  tab.reload()
  expect tab.is_visible("Start the interview")
}

test "every screen fits a phone" {
  set_time_limit(120s)
  tab = open_tab("/")
  tab.resize(360, 740)
  for target in ["Gearbox", "Frequencies", "Interview", "Start the interview"] {
    tab.click(target)
    expect not tab.overflows_horizontally(css("html"))
  }

  reply(tab, "nnyyynyyyy")
  expect tab.is_visible("Enter the finer chart") and not tab.overflows_horizontally(css("html"))
}

test "clicking and typing at random breaks nothing" {
  set_time_limit(120s)
  tab = open_tab("/")
  tab.click(each("Gearbox", "Start the interview", "Practice on a simulated turbine"))
  tab.run_random_steps(40)
}

type Detour = other_screens | reload | second_window

test "what she has typed in either form is still there after any detour" {
  set_time_limit(120s)
  (form, field, text) = each(
    ("Interview", "Generator speed", "1200.5"),
    ("Interview", "Second chart's speed", ""),
    ("Interview", "Resolution", "0.125"),
    ("Gearbox", "Stage 1 Sun teeth", "25"),
    ("Gearbox", "Stage 1 Planets", ""),
    ("Gearbox", "Stage 2 kind", "planetary"),
    ("Gearbox", "Main shaft bearing 1 Roller diameter", "53.5"),
    ("Gearbox", "Stage 1 planet bearing 1 Contact angle", ""),
  )

  var tab = open_tab("/")
  tab.click(form)
  tab.type(field, text)
  tab.press("tab")
  match each(Detour.all) {
    :other_screens => for other in ["Gearbox", "Frequencies", "Interview"] { tab.click(other) }
    :reload => tab.reload()
    :second_window => tab = open_tab("/")
  }

  tab.click(form)
  expect tab.value(field) == text
}

test "no tooltip is out of the keyboard's reach" {
  tab = started()
  tab.click(each("Interview", "Gearbox", "Frequencies"))
  focusable = `[data-tip]:is(button, a, input, select, [tabindex="0"])`
  expect tab.count(css("[data-tip]")) == tab.count(css("{focusable}, {focusable} [data-tip]"))
}

test "an interview that was saved before there were files still opens" {
  charts = `{"speed":1800.0,"second_speed":1530.0,"resolution":0.5}`
  reading = `{"peak":{"low":660000000,"high":660000000},"answer":"absent"}`
  tab = open_tab("/")
  tab.store(
    :local,
    "which-gear",
    `{"measurement":CHARTS,"interview":{"measurement":CHARTS,"readings":[READING]}}`
      .replace("CHARTS", charts)
      .replace("READING", reading),
  )
  tab.reload()
  expect asked(tab) == "at 172.50 Hz" and tab.texts(css(".history li")) == ["660.00 Hz No peak"]
  expect tab.count(css(".by-eye, .growth, .history details")) == 0
}
