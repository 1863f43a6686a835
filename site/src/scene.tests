import test_tabs { css, open_tab }
import ./helpers { play_days, read }

with test_tabs

test "offices pile up on their wing's roof, until there are three" {
  tab = open_tab("/")
  play_days(tab, 14)
  tab.click("Muster the ducks")
  for _ in 0..3 { tab.click(css("#office")) }
  expect read(tab, ".room[data-wing=bathroom] text")
    == "Office of Bubbles | Inspectorate of Ears | Admiralty of Ducks"
  expect tab.count(css(".office")) == 3 and tab.is_disabled(css("#office"))
}

test "the servants stand where Nanny put them, and only those who can start are working" {
  tab = open_tab("/")
  expect (tab.count(css(".figure")), tab.count(css("[data-chore=gather_down] .figure"))) == (50, 1)
  play_days(tab, 1)
  expect (tab.count(css(".figure")), tab.count(css("[data-chore=gather_down] .figure"))) == (50, 2)
  expect tab.count(css(".working")) == 0
  tab.click("Refuse to nap!")
  expect tab.count(css(".working")) == 11
}

test "the King complains, shouts and sleeps, and Nanny walks to the chore that she helps" {
  tab = open_tab("/")
  expect read(tab, ".speech") == "We are NOT tired. And that pillow is lumpy."
  tab.click("Refuse to nap!")
  expect tab.attribute(css(".king"), "data-mood") == "shouting"
  tab.click("Skip ahead")
  expect tab.attribute(css(".king"), "data-mood") == "asleep"

  // The sock is the laundry's fourth chore, and the down is the garden's last.
  expect tab.attribute(css(".rounds"), "style") == "--from: 850px; translate: 200px;"
  tab.click("Wake up")
  expect read(tab, ".speech") == "Somebody skipped a page. We noticed."
}
