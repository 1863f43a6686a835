import ./palace { Job }

fn taped(tapes: [Tape]) -> Palace {
  var palace = Palace(:february)
  for tape in tapes { palace.network.link(tape.chore, tape.need) }
  palace
}

test next_visit {
  :january, 1   => none
  :january, 5   => none
  :february, 1  => 5
  :february, 5  => 5
  :february, 6  => 10
  :december, 25 => 25
  :december, 26 => none
}

test "with no tape, or one that gains nothing, she cuts none" {
  tapes: List<Tape> = each([], [Tape { chore: :light_lamp, need: :wake_cow }])
  expect best_cut(taped(tapes), tapes) is none
}

test "two separate chains of the same length leave her nothing to cut" {
  tapes = [
    Tape { chore: :light_lamp, need: :find_sock },
    Tape { chore: :fetch_honey, need: :find_sock },
  ]
  var palace = taped(tapes)
  palace.jobs = Chore.all.map(_ => Job { work: 1, crew: 1 })
  palace.jobs[Int(Chore.find_sock)].work = 20
  expect best_cut(palace, tapes) is none
}

// Each palace here is built afresh from the tapes that it keeps, so nothing is ever unlinked.
test "she cuts what a search of every palace with one tape fewer finds" (wishes: [Tape; 8]) {
  var tapes = List<Tape>()
  for wish in wishes {
    is_new = not taped(tapes).needs(wish.chore).has(wish.need)
    _ = taped(tapes + [wish]) catch _ { continue }
    if is_new { tapes.push(wish) }
  }

  end = Int(Schedule(taped(tapes)).end)
  var expected: Cut? = none
  for i, tape in tapes {
    saved = end - Schedule(taped(tapes[..i] + tapes[i + 1..])).end
    if saved > (expected?.saved else 0) { expected = Cut { tape, saved } }
  }

  expect best_cut(taped(tapes), tapes) == expected
}
