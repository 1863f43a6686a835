import test_tabs { BrowserTab, css, open_tab, role, wait }
import ./helpers { open_save, play_afternoon, play_days, read }
import ./sample_saves { last_morning, won_month }

with test_tabs

test "the keys do what the help says" {
  tab = open_tab("/")
  play_days(tab, 2)
  tab.press("f")
  tab.press("o")
  expect read(tab, "#cookies") == "20"
  tab.press("ctrl+z")
  expect read(tab, "#cookies") == "80"
  tab.press("t")
  expect tab.is_visible(css(".prompt"))
  tab.press("escape")
  expect not tab.is_visible(css(".prompt"))
}

test "the keys decree nothing behind the help, or at night" {
  tab = open_tab("/")
  tab.click("How to play")
  tab.press("f")
  tab.click("We understand")
  play_afternoon(tab)
  tab.press("f")
  tab.press("t")
  expect tab.count(css(".prompt")) == 0
  tab.click("Wake up")
  expect read(tab, "#cookies") == "81"
}

test "the hour of each day's nap can be read from the chart by keyboard" {
  tab = open_tab("/")
  play_days(tab, 2)
  tab.press_in("Today", "end")
  expect tab.count(css(".month rect")) == 2

  // The panel itself comes first.
  tab.press("tab")
  for hour in ["Day 1: 1:31", "Day 2: 1:29"] {
    tab.press("tab")
    wait(1s)
    expect tab.texts(role(:tooltip)) == [hour]
  }
}

test "Tab reaches every tooltip, on each of the King's papers and at the ending" {
  set_time_limit(3m)
  (month, leaf) = each(
    (last_morning, "Today"),
    (last_morning, "Statute book"),
    (last_morning, "The month"),
    (won_month, "Today"),
  )

  tab = open_save(month)
  tab.click(leaf)
  tab.focus("How to play")
  var reached = Set<Text>()
  for _ in 0..80 {
    tab.press("tab")
    if tab.count(css("[data-tip]:focus")) == 1 { reached.add(tab.name_of(css(":focus"))) }
  }

  expect reached.size == tab.count(css("[data-tip]"))
}

// Tabs down the timeline and back, and names the rows that had the focus while they were covered.
fn hidden_rows(tab: BrowserTab) -> List<Text> {
  var hidden = List<Text>()
  tab.focus("Hush the peacocks")
  for key in List.filled(20, "tab") + List.filled(20, "shift+tab") {
    tab.press(key)
    row = tab.bounding_box(css(":focus"))
    if tab.bounding_boxes(css("aside, .status-bar")).any(cover => cover.overlaps(row)) {
      hidden.push(tab.name_of(css(":focus")))
    }
  }

  hidden
}

test "in a narrow window, none of the King's papers covers the chore that has the focus" {
  set_time_limit(3m)
  (width, height) = each((360, 640), (800, 900), (740, 360))
  tab = open_save(last_morning, window: (width, height))
  for leaf in ["Today", "Statute book", "The month"] {
    tab.click(leaf)
    expect (leaf, hidden_rows(tab)) == (leaf, [])
  }
}
