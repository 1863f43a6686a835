// Which chores wait for which. A Network can't hold a circular wait.
must not panic

import ./chores { Chore, chore_count, customary_needs }

// In `chain`, each chore already waits for the one before it, so the first can't wait for the last.
pub data Circle { chain: List<Chore> }

pub type Rank = Int where 0 <= it <= chore_count

pub type Network { prerequisites: List<List<Chore>>, ranks: List<Rank> }
  claim @prerequisites.size == chore_count and @ranks.size == chore_count
  // A chore outranks all that it waits for, which leaves no room for a circle.
  claim every chore: Chore {
    every need in @prerequisites[Int(chore)] { @ranks[Int(need)] < @ranks[Int(chore)] }
  }

pub fn Network.unlinked() -> Network {
  claim every chore: Chore { result.needs(chore).is_empty() }

  Network {
    prerequisites: List.filled(chore_count, List<Chore>()),
    ranks: List.filled(chore_count, 0),
  }
}

pub fn Network.customary() -> Network {
  claim every chore: Chore { result.needs(chore) == customary_needs(chore) }

  customary_network
}

// This is worked out by the build, so a circle in the table could never reach a player.
const customary_network = link_customary_needs() else panic("the customary chores wait in a circle")

fn link_customary_needs() -> Network? {
  var network = Network.unlinked()
  for chore in Chore.all {
    for need in customary_needs(chore) {
      network.link(chore, need) catch _ { return none }
    }
  }

  network
}

pub fn Network.needs(self, chore: Chore) -> [Chore] { @prerequisites[Int(chore)] }

pub fn Network.rank(self, chore: Chore) -> Rank { @ranks[Int(chore)] }

// In a chain, each chore waits for the one before it.
pub spec fn Network.is_chain(self, chain: [Chore]) -> Bool {
  every i in 1..chain.size { @needs(chain[i]).has(chain[i - 1]) }
}

pub spec fn Network.leads(self, chain: [Chore], first: Chore, last: Chore) -> Bool {
  chain.size > 0 and chain[0] == first and chain[chain.size - 1] == last and @is_chain(chain)
}

// Whether `later` is `earlier`, or waits for it through any number of other chores.
pub spec fn Network.follows(self, later: Chore, earlier: Chore) -> Bool {
  decreases @rank(later)

  later == earlier or any need in @needs(later) { @follows(need, earlier) }
}

// Every chore once, each after all that it waits for.
pub fn Network.in_order(self) -> List<Chore> {
  claim every chore: Chore { result.has(chore) }
  claim every i in 0..result.size { not result[..i].has(result[i]) }
  claim every i in 0..result.size {
    every need in @needs(result[i]) { result[..i].has(need) }
  }

  @sorted_by_rank(Chore.all)
}

// This is quicker to prove for any list than for one of 32 known chores.
fn Network.sorted_by_rank(self, chores: [Chore]) -> List<Chore> {
  proved require chores.all_distinct(chore => Int(chore))
  claim every chore in chores { result.has(chore) }
  claim every i in 0..result.size {
    every j in 0..i {
      result[j] != result[i] and @rank(result[j]) <= @rank(result[i])
    }
  }

  chores.sorted_by(chore => @rank(chore))
}

// For each chore, a chain that leads to it from `first`, or an empty list if none does.
pub fn Network.chains_from(self, first: Chore) -> List<List<Chore>> {
  claim result.size == chore_count and not result[Int(first)].is_empty()
  claim every chore: Chore { result[Int(chore)].is_empty() != @follows(chore, first) }
  claim every chore: Chore {
    result[Int(chore)].is_empty() or @leads(result[Int(chore)], first, chore)
  }

  claim every chore: Chore {
    every need in @needs(chore) {
      result[Int(need)].is_empty() or not result[Int(chore)].is_empty()
    }
  }

  var chains = List.filled(chore_count, List<Chore>())
  order = @in_order()
  for at, chore in order {
    invariant if order[..at].has(first) { not chains[Int(first)].is_empty() }
    invariant every other: Chore {
      chains[Int(other)].is_empty()
        or (order[..at].has(other) and @leads(chains[Int(other)], first, other))
    }

    invariant every done in order[..at] { chains[Int(done)].is_empty() != @follows(done, first) }
    invariant every done in order[..at] {
      every need in @needs(done) {
        chains[Int(need)].is_empty() or not chains[Int(done)].is_empty()
      }
    }

    if chore == first {
      chains[Int(chore)] = [first]
    } else if @needs(chore).first_where(need => not chains[Int(need)].is_empty()) is some(need) {
      chains[Int(chore)] = chains[Int(need)] + [chore]
    }
  }

  chains
}

// Makes `chore` wait for `need`, unless that would close a circle.
pub fn Network.link(edit self, chore: Chore, need: Chore) fails Circle {
  claim fails == (old self).follows(need, chore)
  claim if fails { identical(self, old self) }
  claim if fails Circle { chain } { (old self).leads(chain, chore, need) }

  claim if succeeds { @needs(chore) == old @needs(chore) + [need] }
  claim every other: Chore { other == chore or @needs(other) == old @needs(other) }

  chains = @chains_from(chore)
  if not chains[Int(need)].is_empty() { fail Circle { chain: chains[Int(need)] } }

  // The chore and all that follow it move up together, until they outrank `need`.
  lift = max(0, @rank(need) + 1 - @rank(chore))
  lifted = List.filled_by(chore_count, i => if chains[i].is_empty() {
    @ranks[i]
  } else {
    @ranks[i] + lift
  })

  @ranks = closed_up(lifted)
  @prerequisites[Int(chore)].push(need)
}

// Lifts the wait of `chore` for `need`. The ranks still hold, with one wait fewer to keep in order.
pub fn Network.unlink(edit self, chore: Chore, need: Chore) {
  claim @needs(chore) == (old self).needs(chore).filter(other => other != need)
  claim every other: Chore { other == chore or @needs(other) == old @needs(other) }

  @prerequisites[Int(chore)].retain(other => other != need)
}

// Lists what `chore` waits for in another order.
pub fn Network.reorder(edit self, chore: Chore, take needs: List<Chore>) {
  proved require every need: Chore { needs.has(need) == @needs(chore).has(need) }
  claim @needs(chore) == old needs
  claim every other: Chore { other == chore or @needs(other) == old @needs(other) }

  @prerequisites[Int(chore)] = needs
}

// Ranks in the same order with the gaps taken out, since each lift could otherwise double them.
fn closed_up(ranks: [Int]) -> List<Rank> {
  require ranks.size == chore_count
  claim result.size == chore_count
  claim every i in 0..chore_count {
    every j in 0..chore_count {
      if ranks[i] < ranks[j] { result[i] < result[j] }
    }
  }

  ranks.map(rank => ranks.count(other => other < rank))
}

// No chain of waits, however long, comes back to where it began.
pub proof fn never_circular(network: Network, chain: [Chore]) {
  require chain.size > 1 and network.is_chain(chain)
  claim network.rank(chain[0]) < network.rank(chain[chain.size - 1])
  claim chain[0] != chain[chain.size - 1]

  if chain.size > 2 { never_circular(network, chain[..chain.size - 1]) }
}
