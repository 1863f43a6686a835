// Each night, Nanny moves the one servant whose move saves the most time.
must not panic

import ./chores { Chore, Crew, largest_crew }
import ./palace { Job, Palace, Seconds }
import ./schedule { Schedule }

pub data Reassignment { from: Chore, to: Chore }

pub fn is_possible(palace: Palace, move: Reassignment) -> Bool {
  // Every move that leaves both chores with a proper crew is open to her.
  spec left = Crew.of(palace.job(move.from).crew - 1)
  spec joined = Crew.of(palace.job(move.to).crew + 1)
  claim if move.from != move.to and left is not none and joined is not none { result }

  move.from != move.to
    and palace.job(move.from).crew > 1
    and palace.job(move.to).crew < largest_crew
}

pub fn reassigned(take palace: Palace, move: Reassignment) -> Palace {
  require is_possible(palace, move)

  // One servant moves, and nothing else changes.
  claim identical(result.network, palace.network)
  claim every chore: Chore {
    job = palace.job(chore)
    change = if chore == move.from { -1 } else if chore == move.to { 1 } else { 0 }
    result.job(chore) == Job { ..job, crew: job.crew + change }
  }

  var next = palace
  next.jobs[Int(move.from)].crew -= 1
  next.jobs[Int(move.to)].crew += 1
  next
}

pub fn end_after(palace: Palace, move: Reassignment) -> Seconds {
  require is_possible(palace, move)

  Schedule(reassigned(palace, move)).end
}

// Returns none if no reassignment would bring the nap any sooner.
pub fn best_reassignment(palace: Palace) -> Reassignment? {
  spec best_end = if result is some(move) { end_after(palace, move) } else { Schedule(palace).end }
  claim if result is some(move) {
    is_possible(palace, move) and best_end < Schedule(palace).end
  }

  claim every other: Reassignment {
    if is_possible(palace, other) { best_end <= end_after(palace, other) }
  }

  // Of moves that save the same, she takes the servant from the chore with the most time to spare.
  spec to_spare = Schedule(palace).time_to_spare(palace)
  claim if result is some(move) {
    every other: Reassignment {
      if is_possible(palace, other) and end_after(palace, other) == best_end {
        to_spare[Int(other.from)] <= to_spare[Int(move.from)]
      }
    }
  }

  schedule = Schedule(palace)
  spare = schedule.time_to_spare(palace)
  best =
    try possible_moves(palace).min_by(move => (end_after(palace, move), -spare[Int(move.from)]))
  if end_after(palace, best) < schedule.end { best } else { none }
}

fn possible_moves(palace: Palace) -> List<Reassignment> {
  claim every move: Reassignment { result.has(move) == is_possible(palace, move) }

  var moves = List<Reassignment>()
  for from in Chore.all {
    for to in Chore.all {
      if is_possible(palace, Reassignment { from, to }) { moves.push(Reassignment { from, to }) }
    }
  }

  moves
}
