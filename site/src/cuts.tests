// What the page shows of the Queen and her cuts.
import test_tabs { BrowserTab, css, open_tab }
import ./helpers { play_days, read, start_month }
import ./months { Month }

with test_tabs

fn tape(tab: BrowserTab, chore: Str, need: Str) {
  tab.click(chore)
  tab.click(css("#red-tape"))
  tab.click(need)
}

// It's the morning of day 2.
fn with_taped_stove(month: Month) -> BrowserTab {
  tab = open_tab("/")
  start_month(tab, month)
  play_days(tab, 1)
  tape(tab, "Light the stove", "Draw the curtains")
  tab
}

test "a tape is drawn until the night of its cut, and then only struck through in the book" {
  tab = with_taped_stove(:february)
  play_days(tab, 3)
  tab.click("Refuse to nap!")
  tab.click("Statute book")
  expect (tab.count(css(".ribbon, .wait.tape")), tab.count(css(".statutes s"))) == (2, 0)

  for target in ["Skip ahead", "Wake up"] {
    tab.click(target)
    tab.click("Statute book")
    expect tab.count(css(".ribbon, .bow, .wait.tape")) == 0
    expect read(tab, ".statutes s, .statutes small")
      == "“Light the stove” shall wait for “Draw the curtains”"
        + " | Day 2 · 80 cookies · gained 27 min 30 s | Cut by the Queen on day 5"
  }

  expect read(tab, "#day, #cookies, #nap") == "6 of 30 | 203 | 1:26"
  tab.reload()
  expect read(tab, "#day, #cookies, #nap") == "6 of 30 | 203 | 1:26"
}

test "a cut tape's row is marked and refused in the Queen's name, and no other's is" {
  tab = with_taped_stove(:february)
  play_days(tab, 4)
  tab.click(css("#red-tape"))
  expect read(tab, "#draw_curtains .tag") == "cut by the Queen" and tab.count(css(".tag.cut")) == 1
  tab.click("Draw the curtains")
  expect tab.is_visible("The Queen has cut that tape, and won't have it tied again this month.")
  expect read(tab, "#cookies, #red-tape .price") == "203 | 80"

  tape(tab, "Light the stove", "Evict the monsters")
  expect read(tab, "#cookies, #nap") == "123 | 1:45"
  tab.click("Statute book")
  expect (tab.count(css(".statutes li")), tab.count(css(".statutes s"))) == (2, 1)
  tab.click("Repeal")
  tape(tab, "Draw the curtains", "Light the stove")
  expect read(tab, "#cookies") == "123" and tab.count(css(".ribbon, .wait.tape")) == 2
}

test "a new month forgets what she cut" {
  tab = with_taped_stove(:february)
  play_days(tab, 4)
  start_month(tab, :february)
  play_days(tab, 1)
  tape(tab, "Light the stove", "Draw the curtains")
  expect read(tab, "#cookies, #nap") == "0 | 1:56"
}
