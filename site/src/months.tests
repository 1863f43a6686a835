import ./formatting { clock_face }
import ./palace { Job, Palace }
import ./schedule { Schedule }

test "each month has its own first afternoon" {
  expect Month.all.map(month => clock_face(Schedule(Palace(month)).end)).join(" ")
    == "1:31 1:30 1:31 1:30 1:30 1:32 1:35 1:29 1:31 1:32 1:33 1:37"
}

test "a chore takes the work and crew of one further down, and the last wraps to the top" {
  expect Palace(:february).job(:hush_peacocks) == Job { work: 5, crew: 1 }
  expect Palace(:february).job(:taste_milk) == Job { work: 12, crew: 2 }
  expect Palace(:december).job(:hush_peacocks) == Job { work: 4, crew: 1 }
}
