// On five nights of a month, the Queen cuts the one red tape whose loss saves the most time.
must not panic

import ./chores { Chore }
import ./decrees { Tape }
import ./months { Month }
import ./palace { Palace }
import ./schedule { Schedule }

pub const days_between_visits = 5
pub const last_visit = 25

// `saved` is how many seconds sooner the cut brings the nap.
pub data Cut { tape: Tape, saved: Int }

pub fn is_queens_day(month: Month, day: Int) -> Bool {
  claim result == (month != :january and day is 5 | 10 | 15 | 20 | 25)

  month != :january and 0 < day <= last_visit and day % days_between_visits == 0
}

// The first of her days from `today` on, if any is left.
pub fn next_visit(month: Month, today: Size) -> Int? {
  claim if result is some(day) { today <= day and is_queens_day(month, day) }
  claim every other: Int {
    if today <= other and is_queens_day(month, other) { result is some(day) and day <= other }
  }

  for day in today..=last_visit {
    if is_queens_day(month, day) { return day }
  }

  none
}

pub fn without(take palace: Palace, tape: Tape) -> Palace {
  // One wait is lifted, and nothing else changes.
  claim identical(result.jobs, palace.jobs)
  claim result.needs(tape.chore) == palace.needs(tape.chore).filter(need => need != tape.need)
  claim every other: Chore {
    other == tape.chore or result.needs(other) == palace.needs(other)
  }

  var next = palace
  next.network.unlink(tape.chore, tape.need)
  next
}

pub fn time_saved(palace: Palace, tape: Tape) -> Int {
  Int(Schedule(palace).end) - Schedule(without(palace, tape)).end
}

// `tapes` has the oldest first. Returns none if no cut would bring the nap any sooner.
pub fn best_cut(palace: Palace, tapes: [Tape]) -> Cut? {
  claim (result is none) == every tape in tapes { time_saved(palace, tape) <= 0 }
  claim if result is some(cut) {
    tapes.has(cut.tape)
      and 0 < cut.saved == time_saved(palace, cut.tape)
      and every tape in tapes { time_saved(palace, tape) <= cut.saved }
  }

  // Of cuts that save the same, she makes the one of the oldest tape.
  claim if result is some(cut) {
    tapes.first_where(tape => time_saved(palace, tape) == cut.saved) == cut.tape
  }

  tape = try tapes.max_by(tape => time_saved(palace, tape))
  saved = time_saved(palace, tape)
  if saved > 0 { Cut { tape, saved } } else { none }
}
