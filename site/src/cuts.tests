// What the page shows of the Queen and her cuts.
import json
import test_tabs { css }
import ./balance { winning_game }
import ./helpers { open_save, play_afternoon, play_days, read, start_month, tape, with_taped_stove }
import ./saving { Save, save }

with test_tabs

const stove_tape = "the tape that makes “Light the stove” wait for “Draw the curtains”"

test "a tape is drawn until the night of its cut, and then only struck through in the book" {
  tab = with_taped_stove(:february)
  play_days(tab, 3)
  tab.click("Refuse to nap!")
  tab.click("Statute book")
  expect (tab.count(css(".ribbon, .wait.tape")), tab.count(css(".statutes s"))) == (2, 0)

  for target in ["Skip ahead", "Wake up"] {
    tab.click(target)
    tab.click("Statute book")
    expect tab.count(css(".ribbon, .bow, .wait.tape")) == 0
    expect read(tab, ".statutes s, .statutes small")
      == "“Light the stove” shall wait for “Draw the curtains”"
        + " | Day 2 · 80 cookies · gained 27 min 30 s | Cut by the Queen on day 5"
  }

  expect read(tab, "#day, #cookies, #nap") == "6 of 30 | 203 | 1:26"
  tab.reload()
  expect read(tab, "#day, #cookies, #nap") == "6 of 30 | 203 | 1:26"
}

test "a cut tape's row is marked and refused in the Queen's name, and no other's is" {
  tab = with_taped_stove(:february)
  play_days(tab, 4)
  tab.click(css("#red-tape"))
  expect read(tab, "#draw_curtains .tag") == "cut by the Queen" and tab.count(css(".tag.cut")) == 1
  tab.click("Draw the curtains")
  expect tab.is_visible("The Queen has cut that tape, and won't have it tied again this month.")
  expect read(tab, "#cookies, #red-tape .price") == "203 | 80"

  tape(tab, "Light the stove", "Evict the monsters")
  expect read(tab, "#cookies, #nap") == "123 | 1:45"
  tab.click("Statute book")
  expect (tab.count(css(".statutes li")), tab.count(css(".statutes s"))) == (2, 1)
  tab.click("Repeal")
  tape(tab, "Draw the curtains", "Light the stove")
  expect read(tab, "#cookies") == "123" and tab.count(css(".ribbon, .wait.tape")) == 2
}

test "a new month forgets what she cut" {
  tab = with_taped_stove(:february)
  play_days(tab, 4)
  start_month(tab, :february)
  play_days(tab, 1)
  tape(tab, "Light the stove", "Draw the curtains")
  expect read(tab, "#cookies, #nap") == "0 | 1:56"
}

test "her forecast follows each decree and repeal" {
  tab = with_taped_stove(:february)
  expect read(tab, "#nap, .threat")
    == "1:56 | The Queen comes on day 5. As things stand, she would save 27 min 30 s by cutting {stove_tape}."
  expect read(tab, ".forecast").starts_with("Tonight Nanny")
  tab.click("Repeal")
  expect read(tab, "#cookies, .threat")
    == "80 | The Queen comes on day 5. As things stand, she would cut nothing."
}

test "the forecast, and then the report, give her cut and Nanny's move, each with its saving" {
  tab = with_taped_stove(:february)
  play_days(tab, 3)
  move = "a servant from “Light the stove” to “Evict the monsters”"
  expect read(tab, "#cookies, #nap, .threat, .forecast")
    == "157 | 1:46"
      + " | The Queen comes tonight. As things stand, she would save 19 min by cutting {stove_tape}."
      + " | After that cut, Nanny will save 1 min 30 s by moving {move}."
  play_afternoon(tab)
  expect read(tab, ".earned, .snip, .overnight")
    == "+46 cookies | Snip! The Queen cuts {stove_tape}. That saves her 19 min."
      + " | By candlelight, Nanny moves {move}. That saves her 1 min 30 s."
  tab.click("Wake up")
  expect read(tab, ".threat b") == "The Queen comes on day 10."

  // The next night isn't hers.
  play_afternoon(tab)
  expect tab.count(css(".snip")) == 0
}

test "she comes even when there's nothing worth cutting" {
  tab = open_save(`{"month":"february","days_played":4}`)
  tape(tab, "Light the night-light", "Wake the cow")
  expect read(tab, ".threat") == "The Queen comes tonight. As things stand, she would cut nothing."
  play_afternoon(tab)
  expect read(tab, ".snip")
    == "The Queen comes with her scissors, but no cut would save her a second, so she cuts nothing."
  tab.click("Wake up")
  expect read(tab, "#cookies, #nap, #red-tape .price") == "107 | 1:25 | 200"
}

test "in January no Queen is forecast, and none comes" {
  tab = with_taped_stove(:january)
  always(
    () => not tab.has_text(css("body"), "Queen") and tab.count(css(".queen")) == 0,
    () => play_days(tab, 4),
  )
  expect read(tab, "#day, #cookies, #nap") == "6 of 30 | 202 | 1:45"
}

test "she's forecast on the morning of her last visit, and not after it" {
  tab = open_save(`{"month":"june","days_played":24}`)
  expect read(tab, ".threat b") == "The Queen comes tonight."
  play_days(tab, 1)
  expect tab.count(css(".threat")) == 0
}

test "no cut is forecast when the afternoon will win the month, and January follows December" {
  tab = open_save(json.encode(Save { ..save(winning_game(:december)), days_played: 24 }))
  expect read(tab, ".threat")
    == "The Queen is due on the night of day 25, but supper will come first."
  play_afternoon(tab)
  expect read(tab, "#day, .ending h2") == "25 of 30 | Supper is served!"
  tab.click("Statute book")
  expect tab.count(css(".statutes s")) == 4
  tab.click("Begin a new month")
  tab.click("Start afresh")
  expect read(tab, "#month, #day") == "January | 1 of 30"
}

test "she's in the palace with her scissors on her five nights, and at no other time" {
  set_time_limit(2m)
  tab = with_taped_stove(:february)
  var seen = List<Text>()
  for day in 2..30 {
    for (target, time) in [
      ("Refuse to nap!", "afternoon"), ("Skip ahead", "night"), ("Wake up", "dawn"),
    ] {
      tab.click(target)
      if tab.count(css("#palace .queen .scissors")) > 0 { seen.push("{time} {day}") }
      if tab.count(css(".scrap")) > 0 { seen.push("with a tape") }
    }
  }

  expect seen == ["night 5", "with a tape", "night 10", "night 15", "night 20", "night 25"]
}
