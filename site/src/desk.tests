import test_tabs { css, open_tab }
import ./helpers { play_days, read }

with test_tabs

test "a second pillow inspection costs and delays what its card says" {
  tab = open_tab("/")
  expect read(tab, "#fuss > *")
    == "Fuss 1 of 3 · half price today | Require a second pillow inspection"
      + " | 6 min more work, which its servants share. | Nap 6 min later | 15"
  tab.click(css("#fuss"))
  expect read(tab, "#cookies, #nap") == "35 | 1:37"
  expect read(tab, ".facts") == "Takes 1 servant 11 min. Starts at 1:12, after “Stuff the pillows”."
  expect tab.count(css("#inspect_pillows .seal")) == 1
}

test "a fuss off the longest chain only uses up time to spare" {
  tab = open_tab("/")
  tab.click("Warm the milk")
  expect read(tab, ".standing, #fuss .outcome") == "7 min to spare | Nap no later"
  tab.click(css("#fuss"))
  expect read(tab, "#cookies, #nap, .standing") == "20 | 1:31 | 4 min to spare"
}

test "a fuss that's longer than the time to spare moves the longest chain" {
  tab = open_tab("/")
  tab.click("Wash the sheets")
  expect read(tab, "#fuss .outcome") == "Nap 30 s later"
  tab.click(css("#fuss"))
  expect read(tab, "[data-wing=laundry] .critical .name")
    == "Pump the water | Wash the sheets | Dry the sheets"
  expect tab.count(css("#inspect_pillows.critical")) == 0
}

test "a decree that's too dear changes nothing" {
  tab = open_tab("/")

  // Five of the bedroom's six chores are on the longest chain.
  expect read(tab, "#office .outcome, #office .too-dear") == "Nap 10 min later | 60"
  tab.click(css("#office"))
  expect tab.is_visible("The jar is 10 cookies short.")
  expect read(tab, "#cookies, #nap") == "50 | 1:31"
}

test "decrees are repealed one at a time, for what they cost" {
  tab = open_tab("/")
  tab.double_click(css("#fuss"))
  expect read(tab, "#cookies, #nap") == "5 | 1:47"
  tab.click("Repeal")
  expect read(tab, "#cookies, #nap") == "35 | 1:37"
  tab.click("Repeal")
  expect read(tab, "#cookies, #nap") == "50 | 1:31" and tab.is_disabled("Repeal")
}

test "pointing at a decree outlines the chores that it would move" {
  tab = open_tab("/")
  tab.hover(css("#fuss"))
  expect tab.count(css(".outline")) == 4
  expect tab.attribute(css("#make_bed .outline"), "style") == "left: 58.75%; width: 12.5%;"
  tab.hover("Find Teddy")
  expect tab.count(css(".outline")) == 0
}

test "the outline is of the card as it now reads, when another chore is picked by keyboard" {
  tab = open_tab("/")
  tab.hover(css("#fuss"))
  tab.press_in("Wake the cow", "enter")
  expect tab.count(css("[data-wing=bedroom] .outline")) == 0
}

test "no key leaves a stale outline, wherever the pointer rests" {
  set_time_limit(3m)
  tab = open_tab("/")
  resting_on = each(css("#fuss"), css("#office"), "Taste the milk")
  if resting_on == "Taste the milk" { tab.press("t") }
  tab.hover(resting_on)
  expect tab.count(css(".outline")) > 0

  // The claim in drafting.stet is tested after each of these.
  (target, key) = each(("Wake the cow", "enter"), ("Today", "right"), ("Today", "t"))
  tab.press_in(target, key)
  tab.press("t")
}

test "half a minute to spare is enough to keep a chore off the longest chain" {
  tab = open_tab("/")
  tab.click("Wash the sheets")
  tab.click(css("#fuss"))
  tab.click("Inspect the pillows")
  expect read(tab, ".standing") == "30 s to spare" and tab.count(css(".standing.matters")) == 0
  tab.click("Wash the sheets")
  expect read(tab, ".standing.matters") == "On the longest chain"
}

test "each fuss adds more than the last, and a fourth is refused" {
  tab = open_tab("/")
  play_days(tab, 8)
  tab.click("Taste the milk")
  for minutes in [6, 10, 16] {
    expect read(tab, "#fuss .effect") == "{minutes} min more work, which its servants share."
    tab.click(css("#fuss"))
  }

  cookies = read(tab, "#cookies")
  tab.press("f")
  expect tab.is_visible("There's no room for another of those.")
  expect read(tab, "#cookies") == cookies and tab.count(css("#taste_milk .seal")) == 3
}

test "the card says when all three fusses are decreed, and offers the third again after a repeal" {
  tab = open_tab("/")
  play_days(tab, 8)
  expect read(tab, "#day, #cookies") == "9 of 30 | 261"
  tab.click("Taste the milk")
  for _ in 0..3 { tab.click(css("#fuss")) }
  expect read(tab, "#cookies, #nap") == "21 | 1:56"
  expect read(tab, "#fuss > *") == "Fuss: all 3 decreed | Even the King can't think of another."
  tab.click("Repeal")
  expect read(tab, "#fuss > :not(.effect)")
    == "Fuss 3 of 3 | No, the OTHER blue cup | Nap 16 min later | 150"
}

test "a decree can be bought with the very last cookie" {
  tab = open_tab("/")
  play_days(tab, 2)
  tab.click(css("#fuss"))
  expect read(tab, "#cookies, #red-tape .price:not(.too-dear)") == "80 | 80"
  tab.click(css("#red-tape"))
  tab.click("Taste the milk")
  expect read(tab, "#cookies, #red-tape .too-dear") == "0 | 200"
}
