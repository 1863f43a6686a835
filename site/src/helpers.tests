import test_tabs { BrowserTab, css, open_tab }
import ./months { Month }

// The text of everything that matches, in one line.
pub fn read(tab: BrowserTab, selector: Str) -> Text { tab.texts(css(selector)).join(" | ") }

pub fn play_days(tab: BrowserTab, days: Int) {
  for _ in 0..days {
    tab.click("Refuse to nap!")
    tab.click("Skip ahead")
    tab.click("Wake up")
  }
}

// Gives up the month that's being played.
pub fn start_month(tab: BrowserTab, month: Month) {
  tab.click("Start over")
  tab.click(css("input[value={month.name}]"))
  tab.click("Abdicate")
}

pub fn tape(tab: BrowserTab, chore: Str, need: Str) {
  tab.click(chore)
  tab.click(css("#red-tape"))
  tab.click(need)
}

// It's the morning of day 2.
pub fn with_taped_stove(month: Month) -> BrowserTab {
  tab = open_tab("/")
  start_month(tab, month)
  play_days(tab, 1)
  tape(tab, "Light the stove", "Draw the curtains")
  tab
}
