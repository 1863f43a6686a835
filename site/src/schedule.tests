test "the first afternoon is set by the bed, in 31 and a half minutes" {
  schedule = Schedule(Palace(:january))

  // Down 7, stuffing 5:30, inspection 5, bed 5, monsters 5 and curtains 4.
  expect schedule.end == 31 * 60 + 30

  // The milk is ready after 6 + 7:30, which is later than the stove's 4.
  expect schedule.spans[Int(Chore.warm_milk)] == Span { start: 810, finish: 1230 }
}

test "the chores with no time to spare are those on the longest chain" {
  palace = Palace(:january)
  spare = Schedule(palace).time_to_spare(palace)
  expect Chore.all.filter(chore => spare[Int(chore)] == 0)
    == [:gather_down, :stuff_pillows, :inspect_pillows, :make_bed, :evict_monsters, :draw_curtains]
  expect spare[Int(Chore.warm_milk)] == 7 * 60
}

test "a delay moves the nap by just what's left of it after the time to spare" (
  links: List<(Chore, Chore)>,
  late: Chore,
  minutes: u8,
) {
  var palace = Palace(:january)
  for (chore, need) in links {
    palace.network.link(chore, need) catch _ { continue }
  }

  before = Schedule(palace)
  spare = before.time_to_spare(palace)[Int(late)]
  palace.jobs[Int(late)].paperwork += minutes
  expect Schedule(palace).end == before.end + max(0, Int(minutes) * 60 - spare)
}
