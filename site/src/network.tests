test "a chore can't wait for itself" {
  var network = Network.unlinked()
  expect network.link(:warm_milk, :warm_milk) fails Circle { chain: [:warm_milk] }
}

test "a circular wait is refused, with the chain that it would close" {
  var network = Network.customary()
  expect network.link(:wake_cow, :taste_milk) fails Circle {
    chain: [:wake_cow, :milk_cow, :warm_milk, :taste_milk],
  }

  expect network.needs(:wake_cow).is_empty()
}

test "two waits that are each allowed can't both be had if they make a circle" {
  var network = Network.customary()
  network.link(:wake_cow, :draw_curtains)
  expect network.link(:gather_down, :taste_milk) fails Circle { .. }
}

test "once a wait is lifted, the two chores can be tied the other way round" {
  var network = Network.customary()
  network.link(:wake_cow, :draw_curtains)
  network.unlink(:wake_cow, :draw_curtains)
  network.link(:draw_curtains, :wake_cow)
  expect network.needs(:wake_cow).is_empty() and network.needs(:draw_curtains).has(:wake_cow)
}

// A plain search that knows nothing of ranks.
fn waits_for(network: Network, chore: Chore, other: Chore) -> Bool {
  var seen = Set<Chore>(), pending: List<Chore> = [chore]
  while pending.pop() is some(next) {
    if not seen.has(next) { pending.extend(network.needs(next)) }
    seen.add(next)
  }

  seen.has(other)
}

test "just the circular waits are refused" (links: List<(Chore, Chore)>) {
  var network = Network.customary()
  for (chore, need) in links {
    if waits_for(network, need, chore) {
      expect network.link(chore, need) fails Circle { .. }
    } else {
      network.link(chore, need)
      expect network.needs(chore).has(need)
    }
  }
}
