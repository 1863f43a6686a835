// Offering, throwing, refusing and repealing a tantrum on the page. game.tests has its rules.
import test_tabs { BrowserTab, css, open_tab }
import ./helpers { open_save, play_afternoon, play_days, read, start_month, tape, with_taped_stove }
import ./sample_saves { taped_february, won_february, wound_back }

with test_tabs

const curtains = "“Light the stove” shall wait for “Draw the curtains”"
const monsters = "“Light the stove” shall wait for “Evict the monsters”"
const first_cut = "Cut by the Queen on day 5"
const put_back = "{first_cut} | Put back by a tantrum on day 6"
const notice = "The King has a tantrum left. Pick a cut tape…"

const used = "This month's tantrum is used. On day 6, it put back the tape that makes"
  + " “Light the stove” wait for “Draw the curtains”."

// It's the morning of that day, and the Queen cut the stove's tape on day 5.
fn with_cut_stove(day: Int) -> BrowserTab { open_save(taped_february(day - 1)) }

// Reads one of the King's papers, and turns back to Today.
fn look_up(tab: BrowserTab, leaf: Str, selector: Str) -> Text {
  tab.click(leaf)
  text = read(tab, selector)
  tab.click("Today")
  text
}

fn offers(tab: BrowserTab) -> Text { look_up(tab, "Tantrum", ".howl strong, .howl .outcome") }

fn reason(tab: BrowserTab) -> Text { look_up(tab, "Tantrum", ".tantrum > *") }

// The lines of the statute book that are struck through, and then all its notes on cuts.
fn book(tab: BrowserTab) -> (Text, Text) {
  (look_up(tab, "Statute book", ".statutes s"), look_up(tab, "Statute book", ".cut, .put-back"))
}

// The cookies, the hour of the nap and the next tape's price.
fn jar_nap_and_tape(tab: BrowserTab) -> Text { read(tab, "#cookies, #nap, #red-tape .price") }

fn howl_for(tab: BrowserTab, wait: Str) {
  tab.click("Pick a cut tape…")
  tab.click(css(".howl strong", text: wait))
  tab.click("Today")
}

test "no tantrum is on offer until the morning after a cut, and the page says why" {
  tab = with_taped_stove(:february)
  always(
    () => tab.count(css(".unused, .howl")) == 0,
    () => {
      play_days(tab, 3)
      expect reason(tab) == "The Queen has cut no tape, so there's nothing to throw a tantrum for."
      for target in ["Refuse to nap!", "Skip ahead"] {
        tab.click(target)
        expect reason(tab) == "A tantrum can only be thrown in the morning."
      }
    },
  )

  tab.click("Wake up")
  expect read(tab, ".unused") == notice and offers(tab) == "{curtains} | Nap 23 min later"
  tab.click("Refuse to nap!")
  expect reason(tab) == "A tantrum can only be thrown in the morning."
}

test "a tantrum puts the tape back for nothing, also after a reload" {
  tab = with_cut_stove(6)
  expect jar_nap_and_tape(tab) == "203 | 1:26 | 80" and tab.count(css(".ribbon, .wait.tape")) == 0
  howl_for(tab, curtains)
  for _ in 0..2 {
    expect jar_nap_and_tape(tab) == "203 | 1:49 | 200"
      and tab.count(css(".ribbon, .wait.tape")) == 2
    expect read(tab, ".threat")
      == "The Queen comes on day 10. As things stand, she would save 23 min by cutting"
        + " the tape that makes “Light the stove” wait for “Draw the curtains”."
    expect tab.count(css(".unused, .damaged")) == 0 and reason(tab) == used
    expect look_up(tab, "Statute book", ".statutes b") == curtains and book(tab) == ("", put_back)
    expect look_up(tab, "The month", ".totals div:nth-child(2) > *") == "Decrees sealed | 1"
    tab.reload()
  }
}

test "after a reload, Repeal takes back a later fuss, and then the tantrum" {
  tab = with_cut_stove(6)
  howl_for(tab, curtains)
  tab.click("Light the stove")
  tab.click(css("#fuss"))
  expect jar_nap_and_tape(tab) == "173 | 1:55 | 200"
  tab.reload()
  tab.click("Repeal")
  expect jar_nap_and_tape(tab) == "203 | 1:49 | 200" and reason(tab) == used
  tab.click("Repeal")
  expect jar_nap_and_tape(tab) == "203 | 1:26 | 80" and tab.is_disabled("Repeal")
  expect read(tab, ".unused") == notice and offers(tab) == "{curtains} | Nap 23 min later"
  expect book(tab) == (curtains, first_cut) and tab.stored(:local, "reign") == taped_february(5)
}

test "a tape that she cuts again is gone for the month" {
  tab = with_cut_stove(6)
  howl_for(tab, curtains)
  play_days(tab, 1)
  expect jar_nap_and_tape(tab) == "252 | 1:44 | 200" and tab.is_disabled("Repeal")
  play_days(tab, 3)
  expect jar_nap_and_tape(tab) == "378 | 1:39 | 200"
  tab.click("Refuse to nap!")
  expect tab.count(css(".ribbon, .wait.tape")) == 2 and book(tab) == ("", put_back)
  tab.click("Skip ahead")
  expect read(tab, ".snip b") == "6 min" and tab.count(css(".ribbon, .wait.tape")) == 0
  tab.click("Wake up")
  expect jar_nap_and_tape(tab) == "417 | 1:29 | 80"
  expect book(tab) == (curtains, "{put_back} | Cut again on day 10")
  expect tab.count(css(".unused")) == 0 and reason(tab) == used
  tape(tab, "Light the stove", "Draw the curtains")
  expect tab.is_visible("The Queen has cut that tape, and won't have it tied again this month.")
  expect jar_nap_and_tape(tab) == "417 | 1:29 | 80"
}

test "he picks one of two cut tapes, and after a repeal the other" {
  tab = with_cut_stove(6)
  tape(tab, "Light the stove", "Evict the monsters")
  play_days(tab, 5)
  expect jar_nap_and_tape(tab) == "318 | 1:29 | 80"
  expect offers(tab) == "{curtains} | Nap 12 min later | {monsters} | Nap 8 min later"
  howl_for(tab, monsters)
  expect jar_nap_and_tape(tab) == "318 | 1:37 | 200" and tab.count(css(".ribbon, .wait.tape")) == 2
  expect reason(tab)
    == used.replace("day 6", "day 11").replace("Draw the curtains", "Evict the monsters")
  expect book(tab)
    == (curtains, "Cut by the Queen on day 10 | Put back by a tantrum on day 11 | {first_cut}")
  tab.click("Repeal")
  howl_for(tab, curtains)
  expect jar_nap_and_tape(tab) == "318 | 1:41 | 200"
}

test "a tape that's bought before the tantrum keeps its price, and is the younger" {
  tab = with_cut_stove(10)
  expect read(tab, "#cookies, #red-tape .price") == "304 | 80"
  tape(tab, "Gather goose down", "Sing the lullaby")
  howl_for(tab, curtains)
  expect jar_nap_and_tape(tab) == "224 | 2:12 | 360"
  tab.reload()
  expect jar_nap_and_tape(tab) == "224 | 2:12 | 360"
  expect read(tab, ".threat")
    .contains("23 min 30 s by cutting the tape that makes “Light the stove”")
  play_days(tab, 1)
  expect jar_nap_and_tape(tab) == "296 | 1:46 | 200"
  expect book(tab)
    == (curtains, "{first_cut} | Put back by a tantrum on day 10 | Cut again on day 10")
}

test "an old save has its tantrum, and so does the month after it" {
  tab = with_cut_stove(6)
  tab.reload()
  expect tab.count(css(".damaged")) == 0 and read(tab, ".unused") == notice
  howl_for(tab, curtains)
  start_month(tab, :february)
  play_days(tab, 1)
  tape(tab, "Light the stove", "Draw the curtains")
  play_days(tab, 4)
  expect read(tab, ".unused") == notice and offers(tab) == "{curtains} | Nap 23 min later"
}

test "January never offers a tantrum" {
  tab = with_taped_stove(:january)
  always(() => tab.count(css(".unused, .howl")) == 0, () => play_days(tab, 4))
  expect read(tab, "#day, #cookies, #nap") == "6 of 30 | 202 | 1:45"
  expect reason(tab) == "January has no Queen, and so no tantrum."
}

test "a tantrum that would close a circle is refused and explained, and nothing changes" {
  tab = with_cut_stove(6)
  tape(tab, "Evict the monsters", "Light the stove")
  before = (jar_nap_and_tape(tab), tab.stored(:local, "reign"))
  expect offers(tab) == "{curtains} | It would now close a circle"
  tab.click("Pick a cut tape…")
  tab.click(css(".howl"))
  expect read(tab, ".circle b")
    == "Light the stove | Draw the curtains | Evict the monsters | Light the stove"
  expect tab.is_visible("The tantrum is still unused.")
  tab.click("Hmph")
  tab.click("Today")
  expect (jar_nap_and_tape(tab), tab.stored(:local, "reign")) == before
    and read(tab, ".unused") == notice
}

test "a tape that would gain nothing today is offered as such" {
  tab = with_cut_stove(10)
  tape(tab, "Light the stove", "Find the other sock")
  tape(tab, "Find the other sock", "Draw the curtains")
  expect offers(tab) == "{curtains} | Nap no later"
}

test "the tantrum is on offer on the last morning, after the Queen's last visit, and no later" {
  tab = with_cut_stove(30)
  expect read(tab, ".unused") == notice
  play_afternoon(tab)
  expect reason(tab) == "The month is over, so it's too late for a tantrum."
}

test "it can be thrown by keyboard, and the focus isn't lost" {
  tab = with_cut_stove(6)
  tab.press("t")
  tab.press_in("Pick a cut tape…", "enter")
  expect tab.is_focused(css("#tantrum")) and tab.count(css(".prompt")) == 0
  tab.press("tab")
  tab.press("enter")
  expect tab.is_focused(css("#tantrum")) and read(tab, "#nap, #tantrum") == "1:49 | {used}"
  tab.press("ctrl+z")
  expect read(tab, "#nap, .howl .outcome") == "1:26 | Nap 23 min later"
}

test "two tabs have one tantrum between them, even if one hasn't heard of it" {
  first = with_cut_stove(6)
  tape(first, "Light the stove", "Evict the monsters")
  play_days(first, 5)
  unused = first.stored(:local, "reign")
  second = open_tab("/")
  howl_for(second, monsters)
  expect jar_nap_and_tape(first) == "318 | 1:37 | 200" and first.count(css(".unused")) == 0

  thrown = first.stored(:local, "reign")
  second.close()
  first.store(:local, "reign", unused)
  first.store(:local, "reign", thrown, is_heard: false)
  howl_for(first, curtains)
  expect first.is_visible("The month had moved on in another tab, so that wasn't done.")
  expect jar_nap_and_tape(first) == "318 | 1:37 | 200" and first.stored(:local, "reign") == thrown
}

test "the King howls from the tantrum until it's repealed, or the afternoon begins" {
  tab = with_cut_stove(6)
  for (target, mood) in [("Repeal", "sulking"), ("Refuse to nap!", "shouting")] {
    howl_for(tab, curtains)
    expect tab.attribute(css(".king"), "data-mood") == "howling" and tab.count(css(".tears")) == 1
    expect read(tab, ".speech") == "WAAAAAH! It is OUR tape! Put it BACK!"
    tab.click(target)
    expect tab.attribute(css(".king"), "data-mood") == mood
  }

  tab.click("Skip ahead")
  tab.click("Wake up")
  expect tab.attribute(css(".king"), "data-mood") == "sulking"
}

test "a tantrum brings the King into view, and his papers don't cover him" {
  set_time_limit(2m)
  tab = with_cut_stove(6)
  (width, height) = each((1280, 800), (360, 640))
  tab.resize(width, height)
  tab.click("Taste the milk")
  tab.click("Pick a cut tape…")
  expect tab.bounding_box(css("#palace")).y < 0.0
  tab.click(css(".howl"))
  palace = tab.bounding_box(css("#palace"))
  expect palace.y == 0.0 and not tab.bounding_box(css("aside")).overlaps(palace)
  expect not tab.overflows_horizontally(css("html"))
}

test "late in a long month, all five cut tapes are listed, and a phone can reach them" {
  set_time_limit(2m)
  tab = open_save(wound_back(won_february, 27), window: (360, 640))
  tab.click("Tantrum")
  circle = "It would now close a circle"
  expect tab.texts(css(".howl .outcome"))
    == ["Nap 27 min later", circle, "Nap 5 min later", "Nap 14 min later", circle]
  expect read(tab, "#cookies, #nap") == "75 | 6:17" and not tab.overflows_horizontally(css("aside"))
  tab.click(css(".howl:nth-of-type(4)"))
  expect read(tab, "#cookies, #nap") == "75 | 6:31"
  play_afternoon(tab)
  tab.reload()
  expect read(tab, "#nap, .totals div:nth-child(2) dd") == "6:31 | 60"
  expect tab.count(css(".damaged")) == 0
}
