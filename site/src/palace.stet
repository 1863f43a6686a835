// All that decides how long an afternoon lasts: the waits, the work and who does it.
must not panic

import ./chores { Chore, Crew, chore_count, customary_needs }
import ./months { Month }
import ./network { Network }

pub type Seconds = Int where it >= 0

// No chore can take longer than this, with all the work and paperwork that a Job can hold.
pub const longest_duration = 2 * 60 * Int(u16.max_value())

// `work` and `paperwork` are in minutes. A crew shares the work, but nobody can hurry paperwork.
pub data Job { work: u16, paperwork: u16 = 0, crew: Crew }

// A minute divides evenly among a crew of any size, so nothing is rounded here.
pub fn Job.duration(self) -> Seconds {
  claim (result - @paperwork * 60) * @crew == @work * 60
  claim result <= longest_duration

  Int(@work) * 60 / @crew + Int(@paperwork) * 60
}

claim every crew: Crew { 60 % crew == 0 }

pub data Palace { network: Network, jobs: List<Job> } where jobs.size == chore_count

pub fn Palace.new(month: Month) -> Palace {
  claim every chore: Chore { result.needs(chore) == customary_needs(chore) }
  claim every chore: Chore {
    row = month.row_for(chore)
    result.job(chore) == Job { work: row.work, crew: row.first_crew }
  }

  rows = Chore.all.map(chore => month.row_for(chore))
  jobs = rows.map(row => Job { work: row.work, crew: row.first_crew })
  Palace { network: Network.customary(), jobs }
}

pub fn Palace.job(self, chore: Chore) -> Job { @jobs[Int(chore)] }

pub fn Palace.duration(self, chore: Chore) -> Seconds { @job(chore).duration() }

pub fn Palace.needs(self, chore: Chore) -> [Chore] { @network.needs(chore) }

expect Job { work: 15, crew: 2 }.duration() == 450
expect Job { work: 15, paperwork: 2, crew: 4 }.duration() == 345
