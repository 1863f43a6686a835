import test_tabs { BrowserTab, css, open_blank_tab, open_tab }
import ./months { Month }

// The text of everything that matches, in one line.
pub fn read(tab: BrowserTab, selector: Str) -> Text { tab.texts(css(selector)).join(" | ") }

// The status bar's figures, and whether the damaged save's notice is up.
pub fn status(tab: BrowserTab) -> Text {
  read(tab, "#month, #day, #cookies, #nap")
    + if tab.count(css(".damaged")) == 0 { "" } else { " | damaged" }
}

// Opens the page in a browser that already has this save, and these records.
pub fn open_save(text: Str, records: Str? = none, window: (Int, Int)? = none) -> BrowserTab {
  tab = open_blank_tab()
  if window is some((width, height)) { tab.resize(width, height) }
  tab.store(:local, "reign", text)
  if records is some(wins) { tab.store(:local, "wins", wins) }
  tab.visit("/")
  tab
}

pub fn play_days(tab: BrowserTab, days: Int) {
  for _ in 0..days {
    play_afternoon(tab)
    tab.click("Wake up")
  }
}

// Stops at the night, or at the month's ending.
pub fn play_afternoon(tab: BrowserTab) {
  tab.click("Refuse to nap!")
  tab.click("Skip ahead")
}

// Gives up the month that's being played.
pub fn start_month(tab: BrowserTab, month: Month) {
  tab.click("Start over")
  tab.click(css("input[value={month.name}]"))
  tab.click("Abdicate")
}

pub fn tape(tab: BrowserTab, chore: Str, need: Str) {
  tab.click(chore)
  tab.click(css("#red-tape"))
  tab.click(need)
}

// It's the morning of day 2.
pub fn with_taped_stove(month: Month) -> BrowserTab {
  tab = open_tab("/")
  start_month(tab, month)
  play_days(tab, 1)
  tape(tab, "Light the stove", "Draw the curtains")
  tab
}
