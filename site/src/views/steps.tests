// Steps that the page tests share.
import test_tabs { BrowserTab, css, open_tab }

pub fn started(second_speed: Str = "1530", resolution: Str = "0.5") -> BrowserTab {
  tab = open_tab("/")
  tab.type("Second chart's speed", second_speed)
  tab.type("Resolution", resolution)
  tab.click("Start the interview")
  tab
}

// Where the question says to look, such as "at 660.00 Hz".
pub fn asked(tab: BrowserTab) -> Text {
  heading = tab.texts(css(".question h2")).join("")
  heading.replace("Does a peak stand out ", "").replace("?", "")
}

// Each character is the key for one answer.
pub fn reply(tab: BrowserTab, keys: Str) {
  for key in keys.chars { tab.press("{key}") }
}
