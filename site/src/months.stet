// The twelve months, each of which deals the same work and crews to different chores.
must not panic

import ./chores { Chore, chore_count }

pub const month_count = 12

// Saves are replayed from these, so their names and their order must never change.
pub table Month | title: Str {
  january       | "January"
  february      | "February"
  march         | "March"
  april         | "April"
  may           | "May"
  june          | "June"
  july          | "July"
  august        | "August"
  september     | "September"
  october       | "October"
  november      | "November"
  december      | "December"
}

pub fn Month.following(self) -> Month { Month.all[(Int(self) + 1) % month_count] }

// The row of chores.stet that gives this chore its first work and crew.
pub fn Month.row_for(self, chore: Chore) -> Chore {
  claim if self == :january { result == chore }

  // It's one row further down for each month, wrapping from bottom to top.
  spec row = Int(chore) + Int(self)
  claim Int(result) == if row < chore_count { row } else { row - chore_count }

  Chore.all[(Int(chore) + Int(self)) % chore_count]
}

expect Month.all.size == month_count
expect (Month.january.following(), Month.december.following()) == (:february, :january)
