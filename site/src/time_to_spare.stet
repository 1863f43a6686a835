// Each chore's time to spare, which decides the chores that are gold, and what it means.
must not panic

import ./chores { Chore, chore_count }
import ./longest_chain { length, no_chain_is_longer, some_chain_is_as_long, tight_chain }
import ./palace { Palace }
import ./schedule { Schedule, sets_deadline }

// In seconds, for each chore in turn.
pub fn time_to_spare(palace: Palace) -> List<Int> { Schedule(palace).time_to_spare(palace) }

// A chore that takes longer delays the nap by just what its time to spare can't make up.
pub proof fn only_the_excess_delays_the_nap(
  palace: Palace,
  slower: Palace,
  late: Chore,
  overrun: Int,
) {
  require overruns(palace, slower, late, overrun)
  claim Schedule(slower).end
    == Schedule(palace).end + max(0, overrun - time_to_spare(palace)[Int(late)])

  spec before = Schedule(palace)
  spec after = Schedule(slower)
  spec deadlines = before.deadlines(palace)
  spec excess = max(0, overrun - (deadlines[Int(late)] - before.finish(late)))
  prove every chore: Chore {
    before.finish(chore) <= after.finish(chore) <= deadlines[Int(chore)] + excess
  } by {
    overrun_spreads(palace, slower, late, overrun, before, after, deadlines, chore)
  }

  overrun_spreads(palace, slower, late, overrun, before, after, deadlines, late)
  the_rest_is_no_quicker(palace, slower, late, overrun, before, after, deadlines, late)
}

// With the next lemma: the longest chain through a chore falls short of the nap by its time to
// spare. So a chore has none, and is gold, just when it's on a chain that fills the afternoon.
pub proof fn no_chain_through_it_is_longer(palace: Palace, chain: [Chore], at: Int) {
  require palace.network.is_chain(chain) and 0 <= at < chain.size
  claim length(palace, chain) <= Schedule(palace).end - time_to_spare(palace)[Int(chain[at])]

  chain_meets_deadline(palace, Schedule(palace), Schedule(palace).deadlines(palace), chain, at)
}

pub proof fn some_chain_through_it_is_as_long(palace: Palace, chore: Chore) {
  spec schedule = Schedule(palace)
  spec deadlines = schedule.deadlines(palace)
  spec chain = continued(palace, deadlines, tight_chain(palace, schedule, chore), chore)
  claim palace.network.is_chain(chain) and chain.has(chore)
  claim length(palace, chain) == schedule.end - time_to_spare(palace)[Int(chore)]

  some_chain_is_as_long(palace, schedule, chore)
  continues_until_the_nap(palace, schedule, deadlines, tight_chain(palace, schedule, chore), chore)
}

// `slower` is the same palace, but for one chore that takes `overrun` seconds longer.
spec fn overruns(palace: Palace, slower: Palace, late: Chore, overrun: Int) -> Bool {
  overrun >= 0 and every chore: Chore {
    slower.needs(chore) == palace.needs(chore)
      and slower.duration(chore)
        == palace.duration(chore) + (if chore == late { overrun } else { 0 })
  }
}

proof fn overrun_spreads(
  palace: Palace,
  slower: Palace,
  late: Chore,
  overrun: Int,
  before: Schedule,
  after: Schedule,
  deadlines: [Int],
  chore: Chore,
) {
  require overruns(palace, slower, late, overrun)
  require before.fits(palace) and after.fits(slower) and before.has_deadlines(palace, deadlines)

  spec excess = max(0, overrun - (deadlines[Int(late)] - before.finish(late)))
  claim before.finish(chore) <= after.finish(chore) <= deadlines[Int(chore)] + excess
  claim if palace.network.rank(chore) <= palace.network.rank(late) {
    after.start(chore) == before.start(chore)
  }

  decreases palace.network.rank(chore)

  prove every need in palace.needs(chore) {
    before.finish(need) <= after.finish(need) <= deadlines[Int(need)] + excess
      and if palace.network.rank(need) < palace.network.rank(late) {
        after.finish(need) == before.finish(need)
      }
  } by {
    overrun_spreads(palace, slower, late, overrun, before, after, deadlines, need)
  }
}

proof fn the_rest_is_no_quicker(
  palace: Palace,
  slower: Palace,
  late: Chore,
  overrun: Int,
  before: Schedule,
  after: Schedule,
  deadlines: [Int],
  chore: Chore,
) {
  require overruns(palace, slower, late, overrun)
  require after.fits(slower) and before.has_deadlines(palace, deadlines)
  claim after.end - after.finish(chore) >= before.end - deadlines[Int(chore)]

  decreases chore_count - palace.network.rank(chore)

  if pressed_by(palace, deadlines, chore) is some(next) {
    the_rest_is_no_quicker(palace, slower, late, overrun, before, after, deadlines, next)
    prove slower.needs(next).has(chore) and slower.duration(next) >= palace.duration(next)
    waits_its_turn(slower, after, next, chore)
  }
}

proof fn waits_its_turn(palace: Palace, schedule: Schedule, chore: Chore, need: Chore) {
  require schedule.fits(palace) and palace.needs(chore).has(need)
  claim schedule.finish(need) + palace.duration(chore) <= schedule.finish(chore)
}

proof fn chain_meets_deadline(
  palace: Palace,
  schedule: Schedule,
  deadlines: [Int],
  chain: [Chore],
  at: Int,
) {
  require schedule.fits(palace) and schedule.has_deadlines(palace, deadlines)
  require palace.network.is_chain(chain) and 0 <= at < chain.size

  spec spare = deadlines[Int(chain[at])] - schedule.finish(chain[at])
  claim length(palace, chain) + spare <= deadlines[Int(chain[chain.size - 1])]

  if at == chain.size - 1 {
    no_chain_is_longer(palace, schedule, chain)
  } else {
    chain_meets_deadline(palace, schedule, deadlines, chain[..chain.size - 1], at)
  }
}

proof fn continues_until_the_nap(
  palace: Palace,
  schedule: Schedule,
  deadlines: [Int],
  chain: [Chore],
  last: Chore,
) {
  require schedule.has_deadlines(palace, deadlines)
  require palace.network.is_chain(chain) and chain.last() == last

  spec whole = continued(palace, deadlines, chain, last)
  claim palace.network.is_chain(whole) and every chore in chain { whole.has(chore) }
  claim length(palace, whole) == length(palace, chain) + schedule.end - deadlines[Int(last)]

  decreases chore_count - palace.network.rank(last)

  if pressed_by(palace, deadlines, last) is some(next) {
    continues_until_the_nap(palace, schedule, deadlines, chain + [next], next)
  }
}

spec fn continued(palace: Palace, deadlines: [Int], chain: [Chore], last: Chore) -> [Chore] {
  require deadlines.size == chore_count
  decreases chore_count - palace.network.rank(last)

  next = pressed_by(palace, deadlines, last) else return chain
  continued(palace, deadlines, chain + [next], next)
}

spec fn pressed_by(palace: Palace, deadlines: [Int], chore: Chore) -> Chore? {
  require deadlines.size == chore_count

  Chore.all.first_where(next => sets_deadline(palace, deadlines, next, chore))
}
