// What the page makes of a save that it can't wholly read, or that the rules refuse.
import json
import test_tabs { BrowserTab, css, wait }
import ./helpers { open_save, play_afternoon, play_days, read, start_month, status }
import ./months { Month }
import ./sample_saves {
  february, goose_decree, stove_decree, stove_tantrum, taped_february, won_february, won_month,
  wound_back,
}
import ./saving { DecreeOnFile, Save, SavedDecree }

with test_tabs

test "a decree with an unknown chore is left out, and stays saved until the King plays on" {
  text = taped_february(9, later_decrees: [`{"day":9,"decree":{"fuss":"light_stov"}}`])
  tab = open_save(text)
  expect status(tab) == "February | 10 of 30 | 304 | 1:25 | damaged"
  tab.reload()
  expect status(tab) == "February | 10 of 30 | 304 | 1:25 | damaged"
  expect tab.stored(:local, "reign") == text
  play_days(tab, 1)
  expect read(tab, "#day, #cookies, .damaged") == "11 of 30 | 329"
}

test "the decrees and the tantrum that follow an unknown wing are kept" {
  decrees: List<Text> = [
    `{"day":3,"decree":{"office":"dungeon"}}`,
    `{"day":4,"decree":{"fuss":"make_bed"}}`,
  ]

  tab = open_save(taped_february(9, later_decrees: decrees, tantrum: stove_tantrum(6, 3)))
  expect status(tab) == "February | 10 of 30 | 366 | 1:41 | damaged"
  expect tab.count(css(".unused")) == 0
  tab.click("Statute book")
  expect tab.count(css(".statutes li")) == 2 and tab.count(css(".statutes s")) == 0
  expect read(tab, ".put-back") == "Put back by a tantrum on day 6"
}

test "a tantrum keeps its turn when two decrees before it can't be read" {
  decrees: List<Text> = [`7`, stove_decree, `{}`, goose_decree]
  tab = open_save(february(9, decrees, tantrum: stove_tantrum(10, 3)))
  expect status(tab) == "February | 10 of 30 | 104 | 2:12 | damaged"

  // The tape came after the tantrum, so it's the first to be taken back.
  tab.click("Repeal")
  expect status(tab) == "February | 10 of 30 | 304 | 1:49"
  expect read(tab, "#red-tape .price") == "200"
  expect tab.stored(:local, "reign")
    == `{"month":"february","days_played":9,"decrees":[`
      + `{"day":2,"decree":{"red_tape":["light_stove","draw_curtains"]}}],`
      + `"tantrum":{"day":10,"turn":1,"chore":"light_stove","need":"draw_curtains"}}`
  tab.click("Repeal")
  expect read(tab, "#cookies, #nap, #red-tape .price") == "304 | 1:25 | 80"
}

test "a tantrum that can't be read is left out, and so is unused" {
  (fields, expected, unused) = each(
    (`"chore":"light_stove"`, "304 | 1:25 | damaged", 1),
    (`"turn":1,"chore":"light_stov"`, "304 | 1:25 | damaged", 1),
    (`"turn":1,"chore":"light_stove"`, "378 | 1:39", 0),
  )

  tab = open_save(taped_february(9, tantrum: `{"day":6,` + fields + `,"need":"draw_curtains"}`))
  expect status(tab) == "February | 10 of 30 | {expected}" and tab.count(css(".unused")) == unused
  tab.click("Statute book")
  expect tab.count(css(".statutes s")) == unused
}

// The tantrum comes between two of day 10's decrees, and the tape after it costs 200 in place
// of 80.
const sound_decrees: List<Text> = [
  stove_decree,
  `{"day":10,"decree":{"fuss":"gather_down"}}`,
  goose_decree,
]

// Every line of the statute book, and the figures at each step of repealing today's.
fn whole_story(tab: BrowserTab) -> List<Text> {
  tab.click("Statute book")
  var story: List<Text> = [read(tab, "#month, #day, #cookies, #nap, .statutes li")]
  while tab.is_enabled("Repeal") {
    tab.click("Repeal")
    story.push(read(tab, "#cookies, #nap"))
  }

  story
}

fn junk() -> Text {
  each(
    `{"day":10,"decree":{"red_tape":["make_bed","make_tea"]}}`,
    `{"day":10,"decree":{"red_tape":["make_bed"]}}`,
    `{"day":10,"decree":{"pardon":"make_bed"}}`,
    `{"day":1e99,"decree":{"fuss":"make_bed"}}`,
    `{"day":10,"day":10,"decree":{"fuss":"\ud800"}}`,
    `{}`,
    `7`,
    "[".repeat(200) + "]".repeat(200),
  )
}

test "wherever a decree can't be read, the month is the one that was saved without it" {
  set_time_limit(3m)
  at = each(0..=3)
  var decrees = sound_decrees
  decrees.insert(at, junk())
  tab = open_save(february(9, sound_decrees, tantrum: stove_tantrum(10, 2)))
  expect tab.count(css(".damaged")) == 0
  expected = whole_story(tab)
  tantrum = stove_tantrum(10, if at <= 2 { 3 } else { 2 })
  tab.store(:local, "reign", february(9, decrees, tantrum: tantrum))
  tab.reload()
  expect tab.count(css(".damaged")) == 1 and whole_story(tab) == expected
}

test "whatever is wrong with a tantrum, the month is the one that was saved without it" {
  set_time_limit(3m)
  tab = open_save(february(9, sound_decrees, tantrum: "null"))
  expect tab.count(css(".damaged")) == 0
  expected = whole_story(tab)
  tab.store(:local, "reign", february(9, sound_decrees, tantrum: junk()))
  tab.reload()
  expect tab.count(css(".damaged")) == 1 and whole_story(tab) == expected
}

test "only a save that's cut short, or has no readable month or count of days, is wholly lost" {
  whole = february(9, sound_decrees + [`null`], tantrum: "null")
  lost = "January | 1 of 30 | 50 | 1:31"
  (text, expected) = each(
    (whole.first_bytes(whole.size - 1), lost),
    ("crumbs", lost),
    (whole.replace("february", "smarch"), lost),
    (`{"month":"smarch","days_played":4}`, lost),
    (whole.replace(`"days_played":9`, `"days_played":"9"`), lost),
    (`{"month":"february","days_played":1,"decrees":"crumbs"}`, "February | 2 of 30 | 80 | 1:29"),
  )

  expect status(open_save(text)) == "{expected} | damaged"
}

test "a forged tantrum is left out, or put in a turn that it could have, under the notice" {
  (from, to, nap) = each(
    (`"tantrum":{"day":10`, `"tantrum":{"day":5`, "1:49"),
    (`"tantrum":{"day":10`, `"tantrum":{"day":11`, "1:49"),
    (`"need":"draw_curtains"`, `"need":"evict_monsters"`, "1:49"),
    (`"turn":2`, `"turn":-1`, "2:12"),
    (`"turn":2`, `"turn":3`, "2:12"),
  )

  with_tantrum = taped_february(9, later_decrees: [goose_decree], tantrum: stove_tantrum(10, 2))
  tab = open_save(with_tantrum)
  expect read(tab, "#cookies, #nap") == "224 | 2:12" and tab.count(css(".damaged")) == 0
  tab.store(:local, "reign", with_tantrum.replace(from, to))
  expect read(tab, "#cookies, #nap") == "224 | {nap}" and tab.count(css(".damaged")) == 1
}

test "a won month that no longer adds up isn't passed off as the one that was saved" {
  // The second day's decrees can't be paid for on the first.
  altered = won_month.replace(`"day":2,`, `"day":1,`).replace(`"day":3,`, `"day":1,`)
  tab = open_save(altered)
  expect read(tab, "#day") == "19 of 30" and tab.count(css(".damaged")) == 1

  // There's nothing to repeal, so this mustn't replace the save.
  tab.press("ctrl+z")
  expect tab.stored(:local, "reign") == altered
}

const early_month = Save {
  days_played: 2,
  decrees: [
    SavedDecree { day: 1, decree: :fuss(:make_bed) },
    SavedDecree { day: 3, decree: :office(:kitchen) },
  ],
}

test "the page has every decree of a save, or else says that it's damaged" {
  set_time_limit(3m)
  decree: DecreeOnFile = each(
    :fuss(:inspect_pillows),
    :fuss(:make_bed),
    :office(:garden),
    :red_tape(:wake_cow, :make_bed),
    :red_tape(:wake_cow, :milk_cow),
  )

  added = SavedDecree { day: each(0..5), decree }
  decrees = (early_month.decrees + [added]).sorted_by(saved => saved.day)
  tab = open_save(json.encode(Save { ..early_month, decrees }))
  tab.click("Statute book")
  is_whole = tab.count(css(".statutes li")) == decrees.size
  expect tab.count(css(".damaged")) == if is_whole { 0 } else { 1 }
}

test "a damaged save is reported, and left as it is until the King plays on" {
  whole = json.encode(early_month)
  text = each(
    whole.first_bytes(40),
    whole.replace("make_bed", "make_tea").replace(`"days_played":2`, `"days_played":3`),
    whole.replace(`"days_played":2`, `"days_played":1`),
    `{"days_played":-1}`,
    whole.replace("january", "smarch"),
    whole.replace(`"january"`, "13"),
    whole.replace(`"january"`, "null"),
  )

  tab = open_save(text)
  tab.press("ctrl+z")
  expect tab.count(css(".damaged")) == 1 and tab.stored(:local, "reign") == text
  presses: List<Text> = each(["Refuse to nap!"], ["Start over", "Abdicate", css("#fuss")])
  for target in presses { tab.click(target) }
  expect tab.count(css(".damaged")) == 0
}

test "repealing a decree that a damaged save still has is playing on" {
  text = json.encode(early_month).replace("make_bed", "make_tea")
  tab = open_save(text)
  expect tab.count(css(".damaged")) == 1 and tab.stored(:local, "reign") == text
  tab.press("ctrl+z")
  expect tab.count(css(".damaged")) == 0
  expect tab.stored(:local, "reign") == json.encode(Save { days_played: 2 })
}

const with_circle =
  taped_february(9, later_decrees: [`{"day":3,"decree":{"red_tape":["wake_cow","milk_cow"]}}`])

fn expect_notice_in_view(tab: BrowserTab, width: Int, height: Int) {
  notice = tab.bounding_box(css(".damaged"))
  expect 0.0 <= notice.x and notice.x + notice.width <= F64(width)
  expect 0.0 <= notice.y and notice.y + notice.height <= F64(height)
  others = tab.bounding_boxes(css("aside, .status-bar, button, h1, .speech"))
  expect others.count(other => other.overlaps(notice)) == 0
}

test "on a small phone, the whole notice can be read as the page opens" {
  set_time_limit(2m)
  (width, height) = each((360, 640), (320, 560), (844, 390))
  tab = open_save(with_circle, window: (width, height))
  expect status(tab) == "February | 10 of 30 | 304 | 1:25 | damaged"
  expect_notice_in_view(tab, width, height)
}

// These are on both sides of each width and height at which the layout changes.
test "the whole notice is in view in any window, whatever the King's papers hold" {
  set_time_limit(3m)
  tab = open_save(each("crumbs", with_circle, `{"days_played":31}`))
  for width in [320, 568, 703, 704, 767, 768, 959, 960, 1920] {
    for height in [280, 390, 543, 544, 560, 1080] {
      tab.resize(width, height)
      expect_notice_in_view(tab, width, height)
    }
  }
}

test "the notice is in view even if the page had been scrolled" {
  set_time_limit(2m)
  tab = open_save(taped_february(9))
  tab.resize(360, 640)
  tab.click("Taste the milk")
  expect tab.bounding_box(css("#palace")).y < 0.0
  is_heard = each(false, true)
  tab.store(:local, "reign", with_circle, is_heard: is_heard)
  if not is_heard { tab.reload() }
  wait(1s)
  expect_notice_in_view(tab, 360, 640)
}

test "starting over in January replaces a save that can't be read, and leaves the records" {
  text = each(`{"month":"february","days_pl`, `{"month":"smarch","days_played":4}`)
  tab = open_save(text, records: `{"days":[18]}`)
  tab.click("Start over")
  tab.click("Cancel")
  expect tab.count(css(".damaged")) == 1 and tab.stored(:local, "reign") == text
  tab.click("Start over")
  tab.click("Abdicate")
  expect status(tab) == "January | 1 of 30 | 50 | 1:31"
  tab.reload()
  expect status(tab) == "January | 1 of 30 | 50 | 1:31"
  tab.click("Start over")
  expect read(tab, "label:has([value=january]) small") == "Supper on day 18"
}

// Each kind of damage leaves January's first day, which is the hardest to tell from a new month.
test "however a save was damaged, and whenever, starting over saves just the month that's chosen" {
  set_time_limit(3m)
  text = each("", "crumbs", `{"decrees":[7]}`, `{"tantrum":7}`, `{"days_played":-1}`)
  month = each(Month.january, Month.march)
  tab = open_save(`{}`)
  tab.store(:local, "reign", text)
  if each(true, false) { tab.reload() }
  expect tab.count(css(".damaged")) == 1
  start_month(tab, month)
  expect tab.stored(:local, "reign") == json.encode(Save { month })
  expect read(tab, "#month, #day, .damaged") == "{month.title} | 1 of 30"
}

test "starting over replaces damage that a new January hasn't heard of" {
  tab = open_save(`{}`)
  tab.store(:local, "reign", "crumbs", is_heard: false)
  start_month(tab, :january)
  tab.reload()
  expect status(tab) == "January | 1 of 30 | 50 | 1:31"
}

test "a save that's damaged under an open month is replaced by the next move" {
  set_time_limit(3m)
  tab = open_save(`{"days_played":1,"decrees":[{"day":2,"decree":{"fuss":"make_bed"}}]}`)
  tab.store(:local, "reign", "crumbs", is_heard: each(true, false))
  (presses, days_played): (List<Text>, Int) = each((["Repeal"], 1), (["Start over", "Abdicate"], 0))
  for target in presses { tab.click(target) }
  expect tab.stored(:local, "reign") == json.encode(Save { days_played })
  expect tab.count(css(".damaged")) == 0
}

test "damaged records get no notice, and the next win becomes the only one" {
  tab = open_save(wound_back(won_february, 27), records: "crumbs")
  expect tab.count(css(".damaged")) == 0
  tab.click("Start over")
  expect tab.texts(css(".calendar small")) == List<Text>.filled(12, "No supper yet")
  tab.click("Cancel")

  play_afternoon(tab)
  tab.reload()
  expect read(tab, "#cookies, .ending b") == "392 | Otto the Stubborn"
  tab.click("Start over")
  expect tab.texts(css(".calendar small"))
    == ["No supper yet", "Supper on day 28"] + List<Text>.filled(10, "No supper yet")
}
