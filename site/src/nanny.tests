import ./network { Network }

// No chore waits for another, and each takes one servant a minute unless it's listed.
fn palace_with(jobs: [(Chore, Job)]) -> Palace {
  var palace = Palace {
    network: Network.unlinked(),
    jobs: Chore.all.map(_ => Job { work: 1, crew: 1 }),
  }

  for (chore, job) in jobs { palace.jobs[Int(chore)] = job }
  palace
}

test "Nanny doesn't take a servant whose own chore would then be the longest" {
  palace = palace_with([
    (:wake_cow, Job { work: 18, crew: 2 }),
    (:find_sock, Job { work: 12, crew: 2 }),
    (:make_bed, Job { work: 20, crew: 1 }),
  ])
  expect best_reassignment(palace) == Reassignment { from: :find_sock, to: :make_bed }
}

test "of equal moves, she takes the servant who has most time to spare" {
  palace = palace_with([
    (:wake_cow, Job { work: 8, crew: 2 }),
    (:find_sock, Job { work: 2, crew: 2 }),
    (:make_bed, Job { work: 20, crew: 1 }),
  ])
  expect best_reassignment(palace) == Reassignment { from: :find_sock, to: :make_bed }
}

test "two separate chains of the same length leave her nothing to do" {
  palace = palace_with([
    (:wake_cow, Job { work: 20, crew: 1 }),
    (:find_sock, Job { work: 2, crew: 2 }),
    (:make_bed, Job { work: 20, crew: 1 }),
  ])
  expect best_reassignment(palace) is none
}

test "she neither empties a chore nor overfills one" {
  expect best_reassignment(palace_with([(:make_bed, Job { work: 20, crew: 1 })])) is none
  crowded =
    palace_with([(:make_bed, Job { work: 80, crew: 4 }), (:find_sock, Job { work: 2, crew: 2 })])
  expect best_reassignment(crowded) is none
}
