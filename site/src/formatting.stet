// How times, chores and tapes are written on the page.
import ./chores { Chore }
import ./decrees { Tape }

// The time of day, so many seconds after lunch ends at one.
pub fn clock_face(seconds: Int) -> Text {
  minutes = seconds / 60
  "{minutes / 60 % 12 + 1}:{(minutes % 60).zero_pad(2)}"
}

pub fn time_span(seconds: Int) -> Text {
  (minutes, rest) = (seconds / 60, seconds % 60)
  if rest == 0 { return "{minutes} min" }
  if minutes == 0 { "{rest} s" } else { "{minutes} min {rest} s" }
}

pub fn cookie_count(count: Int) -> Text { count.with_noun("cookie", "cookies") }

pub fn quoted(chore: Chore) -> Text { "“{chore.title}”" }

pub fn describe_tape(tape: Tape) -> Text {
  "the tape that makes {quoted(tape.chore)} wait for {quoted(tape.need)}"
}

expect [0, 1919, 3600, 17_999, 18_000].map(clock_face) == ["1:00", "1:31", "2:00", "5:59", "6:00"]
expect [0, 45, 120, 450].map(time_span) == ["0 min", "45 s", "2 min", "7 min 30 s"]
