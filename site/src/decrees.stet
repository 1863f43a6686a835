// What the King may decree, what it costs, and what it does to the palace.
import ./chores { Chore, Wing, wing_count }
import ./palace { Job, Palace }

// A chore can bear this many fusses, and a wing this many offices.
pub const top_level = 3

// An office adds this many minutes to each chore in its wing.
pub const office_paperwork = 2

pub type Decree =
  | fuss(Chore)                          // More work for one chore, which its crew shares.
  | office(Wing)                         // Paperwork for every chore in a wing.
  | red_tape(chore: Chore, need: Chore)  // The chore has to wait for another.

// A decree's `level` is how many of its series came before it. All red tape is one series.
pub fn Decree.is_in_series_with(self, other: Decree) -> Bool {
  self == other or (self is :red_tape(_, _) and other is :red_tape(_, _))
}

pub table fuss_work(level: Size) -> u16 {
  0    => 6
  1    => 10
  else => 16
}

// The King holds a grudge against a different wing each day, and its fusses are half price.
pub fn grudge(day: Size) -> Wing { Wing.all[day % wing_count] }

pub fn Decree.full_price(self, level: Size) -> Size {
  match self {
    :fuss(_) => 30 + 30 * level * level
    :office(_) => 60 + 60 * level
    :red_tape(_, _) => 80 + 100 * level + 20 * level * level
  }
}

pub fn Decree.price(self, level: Size, day: Size) -> Size {
  is_grudge = self is :fuss(chore) and chore.wing == grudge(day)
  if is_grudge { @full_price(level) / 2 } else { @full_price(level) }
}

// Fails with a Circle if the decree is red tape that would close one.
pub fn Decree.applied_to(self, take palace: Palace, level: Size) -> Palace {
  claim if succeeds and self is :red_tape(chore, need) { result.needs(chore).has(need) }
  claim if fails {
    self is :red_tape(chore, need)
      and palace.network.leads(palace.network.chains_from(chore)[Int(need)], chore, need)
  }

  // The King never pays to have a chore hurried, a servant moved or a wait lifted.
  claim if succeeds {
    every chore: Chore { is_no_easier(result.job(chore), palace.job(chore)) }
  }

  claim if succeeds {
    every chore: Chore {
      every need in palace.needs(chore) { result.needs(chore).has(need) }
    }
  }

  var next = palace
  match self {
    :fuss(chore) => next.jobs[Int(chore)].work += fuss_work(level)
    :office(wing) => for chore in wing.chores() {
      next.jobs[Int(chore)].paperwork += office_paperwork
    }
    :red_tape(chore, need) => next.network.link(chore, need)
  }

  next
}

spec fn is_no_easier(job: Job, before: Job) -> Bool {
  job.work >= before.work and job.paperwork >= before.paperwork and job.crew == before.crew
}

expect (grudge(1), grudge(2), grudge(6), grudge(7)) == (:bedroom, :library, :garden, :bedroom)
expect Decree.fuss(:inspect_pillows).price(0, 1) == 15
expect Decree.fuss(:inspect_pillows).price(0, 2) == 30
expect Decree.office(:bedroom).price(0, 1) == 60
