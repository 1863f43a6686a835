import test_tabs { open_tab }
import ./helpers { read }

with test_tabs

test "the help explains the months, the Queen and the tantrum" {
  tab = open_tab("/")
  tab.click("How to play")
  expect read(tab, "dialog li b").ends_with("The months | The Queen | A tantrum")
  expect read(tab, "dialog li").contains("puts back one tape that she has cut")
  expect read(tab, "dialog li").contains("every month but January, every 5 nights until day 25.")
}

test "a question mark opens the help, which lists the keys" {
  tab = open_tab("/")
  tab.press("?")
  tab.click("Keys")
  expect tab.is_visible("Decree a fuss") and tab.is_visible("Show this page")
}
