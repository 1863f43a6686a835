// When each chore starts and finishes, in seconds after lunch.
import ./chores { Chore, chore_count }
import ./palace { Palace, Seconds }

pub data Span { start: Seconds = 0, finish: Seconds = 0 }

// `end` is when the nap begins.
pub data Schedule { spans: List<Span>, end: Seconds } where spans.size == chore_count

pub fn Schedule.start(self, chore: Chore) -> Seconds { @spans[Int(chore)].start }

pub fn Schedule.finish(self, chore: Chore) -> Seconds { @spans[Int(chore)].finish }

pub fn Schedule.is_under_way(self, chore: Chore, now: Int) -> Bool {
  @start(chore) <= now < @finish(chore)
}

// The chore takes its full time and never starts before a prerequisite has finished. Nor does it
// dawdle: it starts at lunch, or just as a prerequisite finishes.
spec fn is_on_time(palace: Palace, spans: [Span], chore: Chore) -> Bool {
  require spans.size == chore_count

  span = spans[Int(chore)]
  span.finish == span.start + palace.duration(chore)
    and (every need in palace.needs(chore) { spans[Int(need)].finish <= span.start })
    and (span.start == 0
      or any need in palace.needs(chore) { spans[Int(need)].finish == span.start })
}

// Every chore is on time, and the nap begins as the last of them finishes.
pub spec fn Schedule.fits(self, palace: Palace) -> Bool {
  (every chore: Chore { is_on_time(palace, @spans, chore) and @finish(chore) <= @end })
    and any chore: Chore { @finish(chore) == @end }
}

pub fn Schedule.new(palace: Palace) -> Schedule {
  claim result.fits(palace)

  var spans = List.filled(chore_count, Span {})
  order = palace.network.in_order()
  for at, chore in order {
    invariant every done in order[..at] { is_on_time(palace, spans, done) }

    start = latest_finish(spans, palace.needs(chore))
    spans[Int(chore)] = Span { start, finish: start + palace.duration(chore) }
  }

  end = latest_finish(spans, order)
  Schedule { spans, end }
}

fn latest_finish(spans: [Span], chores: [Chore]) -> Seconds {
  require spans.size == chore_count
  claim every chore in chores { spans[Int(chore)].finish <= result }
  claim result == 0 or any chore in chores { spans[Int(chore)].finish == result }

  var latest: Seconds = 0
  for chore in chores { latest = max(latest, spans[Int(chore)].finish) }
  latest
}

// How long each chore could overrun without delaying the nap. That's zero on a longest chain.
pub fn Schedule.slacks(self, palace: Palace) -> List<Int> {
  var deadlines = List.filled(chore_count, Int(@end))
  for chore in reverse palace.network.in_order() {
    latest_start = deadlines[Int(chore)] - palace.duration(chore)
    for need in palace.needs(chore) {
      deadlines[Int(need)] = min(deadlines[Int(need)], latest_start)
    }
  }

  Chore.all.map(chore => deadlines[Int(chore)] - @finish(chore))
}
