// What the page makes of a save that it can't wholly read.
import test_tabs { BrowserTab, css, open_blank_tab }
import ./helpers { play_days, read }

with test_tabs

fn open_save(text: Str) -> BrowserTab {
  tab = open_blank_tab()
  tab.store(:local, "reign", text)
  tab.visit("/")
  tab
}

fn figures(tab: BrowserTab) -> Text {
  read(tab, "#month, #day, #cookies, #nap")
    + if tab.count(css(".damaged")) == 0 { "" } else { " | damaged" }
}

const taped_february = `{"month":"february","days_played":9,"decrees":[`
  + `{"day":2,"decree":{"red_tape":["light_stove","draw_curtains"]}}`

test "a decree with an unknown chore is left out, and stays saved until the King plays on" {
  text = taped_february + `,{"day":9,"decree":{"fuss":"light_stov"}}]}`
  tab = open_save(text)
  expect figures(tab) == "February | 10 of 30 | 304 | 1:25 | damaged"
  tab.reload()
  expect figures(tab) == "February | 10 of 30 | 304 | 1:25 | damaged"
  expect tab.stored(:local, "reign") == text
  play_days(tab, 1)
  expect read(tab, "#day, #cookies, .damaged") == "11 of 30 | 329"
}

test "the decrees and the tantrum that follow an unknown wing are kept" {
  tab = open_save(
    taped_february
      + `,{"day":3,"decree":{"office":"dungeon"}},{"day":4,"decree":{"fuss":"make_bed"}}],`
      + `"tantrum":{"day":6,"turn":3,"chore":"light_stove","need":"draw_curtains"}}`
  )

  expect figures(tab) == "February | 10 of 30 | 366 | 1:41 | damaged"
  expect tab.count(css(".unused")) == 0
  tab.click("Statute book")
  expect tab.count(css(".statutes li")) == 2 and tab.count(css(".statutes s")) == 0
  expect read(tab, ".put-back") == "Put back by a tantrum on day 6"
}

test "a tantrum that can't be read is left out, and so is unused" {
  (fields, expected, unused) = each(
    (`"chore":"light_stove"`, "304 | 1:25 | damaged", 1),
    (`"turn":1,"chore":"light_stov"`, "304 | 1:25 | damaged", 1),
    (`"turn":1,"chore":"light_stove"`, "378 | 1:39", 0),
  )

  tab = open_save(taped_february + `],"tantrum":{"day":6,` + fields + `,"need":"draw_curtains"}}`)
  expect figures(tab) == "February | 10 of 30 | {expected}" and tab.count(css(".unused")) == unused
  tab.click("Statute book")
  expect tab.count(css(".statutes s")) == unused
}
