import test_tabs { BrowserTab, css, open_tab }
import ./helpers { open_save, play_days, read }
import ./sample_saves { taped_february, won_month }

with test_tabs

// On the second day the jar has 81 cookies. Nanny has halved the gathering of down, so the longest
// chain is now the sheets' 15 minutes and the bedroom's last 14.
fn holding_tape(chore: Str) -> BrowserTab {
  tab = open_tab("/")
  play_days(tab, 1)
  tab.click(chore)
  tab.click(css("#red-tape"))
  tab
}

test "each row says what waiting for it would do" {
  tab = holding_tape("Wash the sheets")

  // The washing starts after 4 minutes. The sock has lost a servant and takes 12, and ironing 5
  // more.
  expect read(tab, "[data-wing=laundry] .tag") == "already waits | circular | +8 min | +13 min"
  expect read(tab, "#light_stove .tag") == "no later"
  tab.hover("Find the other sock")
  expect tab.attribute(css("#wash_sheets .outline"), "style") == "left: 30%; width: 12.5%;"
}

test "red tape puts one chain after another" {
  tab = holding_tape("Wake the cow")
  tab.click("Draw the curtains")

  // That's 29 minutes, and then the kitchen's 24 and a half.
  expect read(tab, "#cookies, #nap, #red-tape .price") == "1 | 1:53 | 200"
  expect read(tab, ".facts") == "Takes 1 servant 6 min. Starts at 1:29, after “Draw the curtains”."
  expect (tab.count(css(".wait.tape")), tab.count(css(".tag"))) == (1, 0)
  expect tab.attribute(css(".ribbon"), "d") == "M360 158 q360 60 720 0"
  tab.click("Statute book")
  expect read(tab, ".statutes b") == "“Wake the cow” shall wait for “Draw the curtains”"
  tab.click("Repeal")
  expect read(tab, "#cookies, #nap") == "81 | 1:29" and tab.count(css(".wait.tape")) == 0
}

test "a circular wait is refused and explained, and the King can pick again" {
  tab = holding_tape("Wake the cow")
  tab.click("Warm the milk")
  expect tab.texts(css(".circle li")) == [
    "Wake the cow would wait for",
    "Warm the milk, which waits for",
    "Milk the cow, which waits for",
    "Wake the cow",
  ]
  tab.click("Hmph")
  expect read(tab, "#cookies, #nap") == "81 | 1:29" and tab.count(css(".tag")) == 31
}

test "a circle that's picked from the Tantrum page is refused as a tape, and the tape is still held" {
  tab = open_save(taped_february(5))
  tab.click("Wake the cow")
  tab.click(css("#red-tape"))
  tab.click("Tantrum")
  tab.click("Milk the cow")
  expect read(tab, "dialog h2") == "The Chancellor refuses"
  expect tab.is_visible("No cookies were spent.") and not tab.has_text(css("dialog"), "tantrum")
  tab.click("Hmph")
  expect tab.count(css(".prompt")) == 1

  // Picking the chore itself puts the tape down.
  tab.click("Wake the cow")
  expect tab.count(css(".prompt, dialog")) == 0 and read(tab, "#cookies") == "203"
}

test "the tape is put down by Cancel, by its card, by another decree and by the afternoon" {
  tab = holding_tape("Wake the cow")
  tab.click(each("Cancel", css("#red-tape"), css("#fuss"), "Refuse to nap!"))
  tab.click("Draw the curtains")
  expect tab.count(css(".tag, .prompt, .wait.tape")) == 0
}

test "the outline of a wait goes when the tape is put down, or the focus leaves the chore" {
  tab = holding_tape("Inspect the pillows")
  tab.focus("Taste the milk")
  expect tab.count(css(".outline")) == 4
  if each(true, false) { tab.press("t") } else { tab.focus("Cancel") }
  expect tab.count(css(".outline")) == 0
}

test "tape that the King can't afford is put down, so that he can look at other chores" {
  tab = open_tab("/")
  tab.click(css("#red-tape"))
  tab.click("Taste the milk")
  expect tab.is_visible("The jar is 30 cookies short.")
  expect tab.count(css(".tag, .wait.tape")) == 0
}

test "tape for a wait that's already there is refused, and costs nothing" {
  tab = holding_tape("Taste the milk")
  tab.click("Wake the cow")
  expect tab.is_visible("It already has to wait for that.")
  expect read(tab, "#cookies") == "81" and tab.count(css(".wait.tape")) == 0
}

test "a held tape is put down when another tab ends the month" {
  tab = holding_tape("Wake the cow")
  expect tab.count(css(".tag")) == 31
  tab.store(:local, "reign", won_month)
  expect read(tab, ".tag, .prompt, .ending h2") == "Supper is served!"
}
