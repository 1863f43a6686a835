import test_tabs { css, open_tab }
import ./helpers { play_days, read }

with test_tabs

test "offices pile up on their wing's roof, until there are three" {
  tab = open_tab("/")
  play_days(tab, 14)
  tab.click("Muster the ducks")
  for _ in 0..3 { tab.click(css("#office")) }
  expect read(tab, ".room[data-wing=bathroom] text")
    == "Office of Bubbles | Inspectorate of Ears | Admiralty of Ducks"
  expect tab.count(css(".office")) == 3 and tab.is_disabled(css("#office"))
}

test "the servants stand where Nanny put them, and only those who can start are working" {
  tab = open_tab("/")
  expect (tab.count(css(".figure")), tab.count(css("[data-chore=gather_down] .figure"))) == (50, 1)
  play_days(tab, 1)
  expect (tab.count(css(".figure")), tab.count(css("[data-chore=gather_down] .figure"))) == (50, 2)
  expect tab.count(css(".working")) == 0
  tab.click("Refuse to nap!")
  expect tab.count(css(".working")) == 11
}
