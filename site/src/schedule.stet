// When each chore starts and finishes, in seconds after lunch.
must not panic

import ./chores { Chore, chore_count }
import ./palace { Palace, Seconds, longest_duration }

pub data Span { start: Seconds = 0, finish: Seconds = 0 }

// `end` is when the nap begins.
pub data Schedule { spans: List<Span>, end: Seconds } where spans.size == chore_count

pub fn Schedule.start(self, chore: Chore) -> Seconds { @spans[Int(chore)].start }

pub fn Schedule.finish(self, chore: Chore) -> Seconds { @spans[Int(chore)].finish }

pub fn Schedule.is_under_way(self, chore: Chore, now: Int) -> Bool {
  @start(chore) <= now < @finish(chore)
}

// The chore takes its full time and never starts before a prerequisite has finished. Nor does it
// dawdle: it starts at lunch, or just as a prerequisite finishes.
spec fn is_on_time(palace: Palace, spans: [Span], chore: Chore) -> Bool {
  require spans.size == chore_count

  span = spans[Int(chore)]
  span.finish == span.start + palace.job(chore).duration()
    and (every need in palace.needs(chore) { spans[Int(need)].finish <= span.start })
    and (span.start == 0
      or any need in palace.needs(chore) { spans[Int(need)].finish == span.start })
}

// Every chore is on time, and the nap begins as the last of them finishes.
pub spec fn Schedule.fits(self, palace: Palace) -> Bool {
  (every chore: Chore { is_on_time(palace, @spans, chore) and @finish(chore) <= @end })
    and any chore: Chore { @finish(chore) == @end }
}

pub fn Schedule.new(palace: Palace) -> Schedule {
  claim result.fits(palace)

  var spans = List.filled(chore_count, Span {})
  order = palace.network.in_order()
  for at, chore in order {
    invariant every done in order[..at] { is_on_time(palace, spans, done) }
    invariant every span in spans { span.finish <= at * longest_duration }

    start = latest_finish(spans, palace.needs(chore))
    spans[Int(chore)] = Span { start, finish: start + palace.duration(chore) }
  }

  end = latest_finish(spans, order)
  Schedule { spans, end }
}

fn latest_finish(spans: [Span], chores: [Chore]) -> Seconds {
  require spans.size == chore_count
  claim every chore in chores { spans[Int(chore)].finish <= result }
  claim result == 0 or any chore in chores { spans[Int(chore)].finish == result }

  var latest: Seconds = 0
  for chore in chores { latest = max(latest, spans[Int(chore)].finish) }
  latest
}

// Longer chores and further waits never let a chore finish sooner.
pub proof fn more_to_do_ends_no_sooner(
  palace: Palace,
  slower: Palace,
  before: Schedule,
  after: Schedule,
  chore: Chore,
) {
  require before.fits(palace) and after.fits(slower)
  require every other: Chore {
    slower.duration(other) >= palace.duration(other)
      and every need in palace.needs(other) { slower.needs(other).has(need) }
  }

  claim after.finish(chore) >= before.finish(chore)

  decreases palace.network.rank(chore)

  if palace.needs(chore).first_where(need => before.finish(need) == before.start(chore))
      is some(need) {
    more_to_do_ends_no_sooner(palace, slower, before, after, need)
  }
}

pub proof fn more_to_do_never_hastens_the_nap(before: Palace, after: Palace) {
  require every chore: Chore {
    after.duration(chore) >= before.duration(chore)
      and every need in before.needs(chore) { after.needs(chore).has(need) }
  }

  claim Schedule(after).end >= Schedule(before).end

  prove every chore: Chore {
    Schedule(after).finish(chore) >= Schedule(before).finish(chore)
  } by {
    more_to_do_ends_no_sooner(before, after, Schedule(before), Schedule(after), chore)
  }
}

// How long each chore could overrun without delaying the nap. That's zero on a longest chain.
// time_to_spare.stet proves both of those things.
pub fn Schedule.time_to_spare(self, palace: Palace) -> List<Int> {
  proved require @fits(palace)
  claim result.size == chore_count
  claim every chore: Chore {
    0 <= result[Int(chore)] == @deadlines(palace)[Int(chore)] - @finish(chore)
  }

  deadlines = @deadlines(palace)
  Chore.all.map(chore => deadlines[Int(chore)] - @finish(chore))
}

// A chore's deadline is the nap, or else the last moment at which one that waits for it could
// start.
pub spec fn Schedule.has_deadlines(self, palace: Palace, deadlines: [Int]) -> Bool {
  deadlines.size == chore_count
    and (every chore: Chore { @finish(chore) <= deadlines[Int(chore)] <= @end })
    and (every chore: Chore {
      every need in palace.needs(chore) {
        deadlines[Int(need)] <= deadlines[Int(chore)] - palace.duration(chore)
      }
    })
    and every chore: Chore {
      deadlines[Int(chore)] == @end
        or any next in Chore.all { sets_deadline(palace, deadlines, next, chore) }
    }
}

pub spec fn sets_deadline(palace: Palace, deadlines: [Int], next: Chore, chore: Chore) -> Bool {
  require deadlines.size == chore_count

  palace.needs(next).has(chore)
    and deadlines[Int(chore)] == deadlines[Int(next)] - palace.duration(next)
}

pub fn Schedule.deadlines(self, palace: Palace) -> List<Int> {
  proved require @fits(palace)
  claim @has_deadlines(palace, result)
  claim never panics

  var deadlines = List.filled(chore_count, Int(@end))
  order = palace.network.in_order()
  for at, chore in reverse order {
    invariant every other: Chore { @finish(other) <= deadlines[Int(other)] <= @end }
    invariant every i in at..order.size {
      every need in palace.needs(order[i]) {
        deadlines[Int(need)] <= deadlines[Int(order[i])] - palace.duration(order[i])
      }
    }

    invariant every other: Chore {
      deadlines[Int(other)] == @end
        or any i in at..order.size { sets_deadline(palace, deadlines, order[i], other) }
    }

    // What's done is settled, since no chore waits for one that comes later in the order.
    prove every i in at..order.size { not palace.needs(chore).has(order[i]) }
    bring_forward(
      edit deadlines,
      palace.needs(chore),
      deadlines[Int(chore)] - palace.duration(chore),
    )
  }

  deadlines
}

fn bring_forward(edit deadlines: List<Int>, chores: [Chore], latest: Int) {
  require deadlines.size == chore_count
  claim deadlines.size == chore_count
  claim every chore: Chore {
    before = (old deadlines)[Int(chore)]
    deadlines[Int(chore)] == if chores.has(chore) { min(before, latest) } else { before }
  }

  for chore in chores { deadlines[Int(chore)] = min(deadlines[Int(chore)], latest) }
}
