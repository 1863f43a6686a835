// These two lemmas together say that the longest chain of chores sets the hour of the nap.
import ./chores { Chore }
import ./palace { Palace }
import ./schedule { Schedule }

pub proof fn no_chain_is_longer(palace: Palace, schedule: Schedule, chain: [Chore]) {
  require schedule.fits(palace) and chain.size > 0 and palace.network.is_chain(chain)
  claim length(palace, chain) <= schedule.finish(chain[chain.size - 1]) <= schedule.end

  if chain.size > 1 {
    no_chain_is_longer(palace, schedule, chain[..chain.size - 1])
  }
}

// Some chain fills all the time until any chore finishes, and so it does for the last of them.
pub proof fn some_chain_is_as_long(palace: Palace, schedule: Schedule, last: Chore) {
  require schedule.fits(palace)

  spec chain = tight_chain(palace, schedule, last)
  claim palace.network.is_chain(chain) and chain.last() == last
  claim length(palace, chain) == schedule.finish(last)

  decreases palace.network.rank(last)

  if held_up_by(palace, schedule, last) is some(need) {
    some_chain_is_as_long(palace, schedule, need)
  }
}

pub spec fn length(palace: Palace, chain: [Chore]) -> Int {
  chain.sum(chore => palace.duration(chore))
}

pub spec fn tight_chain(palace: Palace, schedule: Schedule, last: Chore) -> [Chore] {
  decreases palace.network.rank(last)

  need = held_up_by(palace, schedule, last) else return [last]
  tight_chain(palace, schedule, need) + [last]
}

spec fn held_up_by(palace: Palace, schedule: Schedule, chore: Chore) -> Chore? {
  palace.needs(chore).first_where(need => schedule.finish(need) == schedule.start(chore))
}
