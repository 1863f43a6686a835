// The saves that the tests start from, as the text that a browser holds.
import json
import ./saving { Save }

// January, won on day 18, and a January on the morning of day 30. Neither names its month.
pub const won_month: Str = embed "golden/won_month.json"
pub const last_morning: Str = embed "golden/last_morning.json"

// It's won on day 28, after five cuts and no tantrum.
pub const won_february: Str = embed "golden/won_february.json"

// The same save with fewer days played. It keeps any later day's decrees, and is then damaged.
pub fn wound_back(text: Str, days_played: Int) -> Text {
  all_days = json.decode<Save>(text).days_played
  text.replace("\"days_played\":{all_days}", "\"days_played\":{days_played}")
}

// The Queen cuts this tape on day 5.
pub const stove_decree = `{"day":2,"decree":{"red_tape":["light_stove","draw_curtains"]}}`

// It costs 200 after a tantrum for the stove's tape, and 80 before one.
pub const goose_decree = `{"day":10,"decree":{"red_tape":["gather_down","sing_lullaby"]}}`

// A February whose first decree is the stove's tape.
pub fn taped_february(days_played: Int, later_decrees: [Text] = [], tantrum: Str? = none) -> Text {
  february(days_played, [stove_decree] + later_decrees, tantrum: tantrum)
}

// The decrees and the tantrum are JSON, which needn't make sense.
pub fn february(days_played: Int, decrees: [Text], tantrum: Str? = none) -> Text {
  ending = if tantrum is some(thrown) { ",\"tantrum\":{thrown}" } else { "" }
  "\{\"month\":\"february\",\"days_played\":{days_played},\"decrees\":[{decrees.join(",")}]{ending}}"
}

// It puts the stove's tape back.
pub fn stove_tantrum(day: Int, turn: Int) -> Text {
  "\{\"day\":{day},\"turn\":{turn}," + `"chore":"light_stove","need":"draw_curtains"}`
}
