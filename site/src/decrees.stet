// What the King may decree, what it costs, and what it does to the palace.
must not panic

import ./chores { Chore, Wing, wing_count }
import ./network { Circle }
import ./palace { Job, Palace }
import ./schedule { Schedule, more_to_do_never_hastens_the_nap }

// A chore can bear this many fusses, and a wing this many offices.
pub const top_level = 3

// An office adds this many minutes to each chore in its wing.
pub const office_paperwork = 2

// Red tape that makes `chore` wait for `need`.
pub data Tape { chore: Chore, need: Chore }

pub type Decree =
  | fuss(Chore)     // More work for one chore, which its crew shares.
  | office(Wing)    // Paperwork for every chore in a wing.
  | red_tape(Tape)  // One more wait.

// How many fusses its chore had before it, how many offices its wing had, or how many tapes stood.
// Game proves that a month can't pay for more.
pub type Level = Int where 0 <= it <= 10_000

pub table fuss_work(level: Level) -> u16 {
  0    => 6
  1    => 10
  else => 16
}

// The King holds a grudge against a different wing each day, and its fusses are half price.
pub fn grudge(day: Size) -> Wing { Wing.all[day % wing_count] }

pub fn tape_price(level: Level) -> Size { 80 + 100 * level + 20 * level * level }

pub fn Decree.full_price(self, level: Level) -> Size {
  match self {
    :fuss(_) => 30 + 30 * level * level
    :office(_) => 60 + 60 * level
    :red_tape(_) => tape_price(level)
  }
}

pub fn Decree.price(self, level: Level, day: Size) -> Size {
  is_grudge = self is :fuss(chore) and chore.wing == grudge(day)
  if is_grudge { @full_price(level) / 2 } else { @full_price(level) }
}

// All that a decree adds to one chore: work, paperwork and waits.
pub spec fn Decree.new_work(self, level: Level, chore: Chore) -> Int {
  if self == :fuss(chore) { fuss_work(level) } else { 0 }
}

pub spec fn Decree.new_paperwork(self, chore: Chore) -> Int {
  if self == :office(chore.wing) { office_paperwork } else { 0 }
}

pub spec fn Decree.new_needs(self, chore: Chore) -> [Chore] {
  if self is :red_tape(tape) and tape.chore == chore { [tape.need] } else { [] }
}

// `after` is `before` with this decree carried out, and with no other change.
pub spec fn Decree.is_carried_out(self, level: Level, before: Palace, after: Palace) -> Bool {
  every chore: Chore {
    after.job(chore).work == before.job(chore).work + @new_work(level, chore)
      and after.job(chore).paperwork == before.job(chore).paperwork + @new_paperwork(chore)
      and after.job(chore).crew == before.job(chore).crew
      and after.needs(chore) == before.needs(chore) + @new_needs(chore)
  }
}

pub spec fn Decree.is_circular(self, palace: Palace) -> Bool {
  self is :red_tape(tape) and palace.network.follows(tape.need, tape.chore)
}

pub spec fn Decree.is_needless(self, palace: Palace) -> Bool {
  self is :red_tape(tape) and palace.network.follows(tape.chore, tape.need)
}

// Fails with a Circle if the decree is red tape that would close one.
pub fn Decree.applied_to(self, take palace: Palace, level: Level) -> Palace {
  // A Job's numbers have room for what's added.
  proved require every chore: Chore {
    palace.job(chore).work + @new_work(level, chore) <= u16.max_value()
      and palace.job(chore).paperwork + @new_paperwork(chore) <= u16.max_value()
  }

  claim if succeeds { @is_carried_out(level, palace, result) }
  claim fails == @is_circular(palace)
  claim if fails Circle { chain } {
    self is :red_tape(tape) and palace.network.leads(chain, tape.chore, tape.need)
  }

  // The King never pays to have a chore hurried, a servant moved or a wait lifted.
  claim if succeeds {
    every chore: Chore { is_no_easier(result.job(chore), palace.job(chore)) }
  }

  claim if succeeds {
    every chore: Chore {
      every need in palace.needs(chore) { result.needs(chore).has(need) }
    }
  }

  var next = palace
  match self {
    :fuss(chore) => next.jobs[Int(chore)].work += fuss_work(level)
    :office(wing) => for at, chore in Chore.all {
      invariant every other: Chore {
        next.job(other).paperwork
          == (old palace).job(other).paperwork
            + (if Int(other) < at { @new_paperwork(other) } else { 0 })
      }

      if chore.wing == wing { next.jobs[Int(chore)].paperwork += office_paperwork }
    }
    :red_tape(tape) => next.network.link(tape.chore, tape.need)
  }

  next
}

spec fn is_no_easier(job: Job, before: Job) -> Bool {
  job.work >= before.work and job.paperwork >= before.paperwork and job.crew == before.crew
}

pub proof fn decree_never_hastens_the_nap(
  decree: Decree,
  level: Level,
  before: Palace,
  after: Palace,
) {
  require decree.is_carried_out(level, before, after)
  claim Schedule(after).end >= Schedule(before).end

  more_to_do_never_hastens_the_nap(before, after)
}

expect (grudge(1), grudge(2), grudge(6), grudge(7)) == (:bedroom, :library, :garden, :bedroom)
expect Decree.fuss(:inspect_pillows).price(0, 1) == 15
expect Decree.fuss(:inspect_pillows).price(0, 2) == 30
expect Decree.office(:bedroom).price(0, 1) == 60
