// The statute book, the diary and the tantrum, which account for everything in the palace.
must not panic

import ./chores { Chore, customary_needs }
import ./decrees { Decree, Level, Tape, fuss_work, office_paperwork, top_level }
import ./months { Month }
import ./nanny { Reassignment }
import ./palace { Palace, Seconds }
import ./queen { Cut }

// `delay` is how much later the decree made the nap, when it was sealed.
pub data Statute { decree: Decree, day: Size, level: Level, price: Size, delay: Int }

pub fn Statute.tape(self) -> Tape? {
  if @decree is :red_tape(tape) { tape } else { none }
}

// An afternoon, and the night after it. `saved` is the seconds that Nanny's move saved, once the
// Queen had made her cut.
pub data Entry { end: Seconds, cut: Cut? = none, move: Reassignment? = none, saved: Int = 0 }

pub fn Entry.earnings(self) -> Int {
  claim result * 60 <= @end < (result + 1) * 60

  @end / 60
}

// It put `tape` back on the morning of `day`, when the statute book had `turn` lines.
pub data Tantrum { tape: Tape, day: Size, turn: Size }

pub fn is_cut(diary: [Entry], tantrum: Tantrum?, tape: Tape) -> Bool {
  // The Queen has cut it, and no tantrum on a later day has put it back.
  claim result == any i in 0..diary.size {
    diary[i].cut?.tape == tape
      and not (tantrum is some(thrown) and thrown.tape == tape and thrown.day > i + 1)
  }

  last = diary.find_last_where(entry => entry.cut?.tape == tape) else return false
  not (tantrum is some(thrown) and thrown.tape == tape and thrown.day > last + 1)
}

pub fn days_of_cuts(diary: [Entry], tape: Tape) -> List<Int> {
  var days = List<Int>()
  for i, entry in diary {
    if entry.cut?.tape == tape { days.push(i + 1) }
  }

  days
}

// The red tape that doesn't lie cut, oldest first.
pub fn standing_tapes(statutes: [Statute], diary: [Entry], tantrum: Tantrum?) -> List<Tape> {
  claim every tape: Tape {
    result.has(tape) == uncut_needs(statutes, diary, tantrum, tape.chore).has(tape.need)
  }

  claim every tape in result { is_decreed(statutes, tape) }

  tapes = statutes.filter_map(statute => statute.tape())
  prove every tape: Tape {
    tapes.has(tape) == taped_needs(statutes, tape.chore).has(tape.need)
  }

  tapes.filter(tape => not is_cut(diary, tantrum, tape))
}

// All that a chore waits for, with the customary waits first, and then the oldest tape.
pub fn needs_on_the_books(
  statutes: [Statute],
  diary: [Entry],
  tantrum: Tantrum?,
  chore: Chore,
) -> List<Chore> {
  claim result == customary_needs(chore) + uncut_needs(statutes, diary, tantrum, chore)

  var needs = customary_needs(chore)
  for statute in statutes {
    tape = statute.tape() else continue
    if tape.chore == chore and not is_cut(diary, tantrum, tape) { needs.push(tape.need) }
  }

  needs
}

pub spec fn is_decreed(statutes: [Statute], tape: Tape) -> Bool {
  statutes.any(statute => statute.tape() == tape)
}

pub spec fn times_decreed(statutes: [Statute], decree: Decree) -> Int {
  statutes.count(statute => statute.decree == decree)
}

// The palace is the month's first, changed by these decrees, cuts and moves, by this tantrum and by
// nothing else.
pub spec fn is_accounted_for(
  month: Month,
  palace: Palace,
  statutes: [Statute],
  diary: [Entry],
  tantrum: Tantrum?,
) -> Bool {
  every chore: Chore {
    fusses = times_decreed(statutes, :fuss(chore))
    offices = times_decreed(statutes, :office(chore.wing))
    job = palace.job(chore)
    row = month.row_for(chore)
    fusses <= top_level
      and offices <= top_level
      and job.work == row.work + work_of_fusses(fusses)
      and job.paperwork == offices * office_paperwork
      and job.crew == row.first_crew + diary.sum(entry => servants_gained(entry, chore))
      and (every need in taped_needs(statutes, chore) { not customary_needs(chore).has(need) })
      and palace.needs(chore)
        == customary_needs(chore) + uncut_needs(statutes, diary, tantrum, chore)
  }
}

spec fn taped_needs(statutes: [Statute], chore: Chore) -> [Chore] {
  statutes.flat_map(statute => statute.decree.new_needs(chore))
}

pub spec fn uncut_needs(
  statutes: [Statute],
  diary: [Entry],
  tantrum: Tantrum?,
  chore: Chore,
) -> [Chore] {
  taped_needs(statutes, chore).filter(need => not is_cut(diary, tantrum, Tape { chore, need }))
}

// A decree that the rules allow keeps the books true, once it's written in them.
pub proof fn decree_is_accounted_for(
  month: Month,
  before: Palace,
  after: Palace,
  statutes: [Statute],
  diary: [Entry],
  tantrum: Tantrum?,
  statute: Statute,
) {
  require is_accounted_for(month, before, statutes, diary, tantrum)
  require statute.decree.is_carried_out(statute.level, before, after)
  require if statute.decree is :red_tape(tape) {
    not before.needs(tape.chore).has(tape.need) and not is_cut(diary, tantrum, tape)
  } else {
    statute.level == times_decreed(statutes, statute.decree) < top_level
  }

  claim is_accounted_for(month, after, statutes + [statute], diary, tantrum)
}

// A night's entry takes the tape that was cut off the books, and no other.
pub proof fn night_lifts_only_its_cut(
  statutes: [Statute],
  diary: [Entry],
  tantrum: Tantrum?,
  entry: Entry,
  chore: Chore,
) {
  require diary.size < Size.max_items()
  require if tantrum is some(thrown) { thrown.day <= diary.size + 1 }

  spec before = uncut_needs(statutes, diary, tantrum, chore)
  spec after = uncut_needs(statutes, diary + [entry], tantrum, chore)
  claim if entry.cut is some(cut) and cut.tape.chore == chore {
    after == before.filter(need => need != cut.tape.need)
  } else {
    after == before
  }
}

// No tape stands in for a customary wait, so one that lies cut leaves no wait behind.
pub proof fn cut_tape_is_gone(
  month: Month,
  palace: Palace,
  statutes: [Statute],
  diary: [Entry],
  tantrum: Tantrum?,
  tape: Tape,
) {
  require is_accounted_for(month, palace, statutes, diary, tantrum) and is_decreed(statutes, tape)
  claim if is_cut(diary, tantrum, tape) { not palace.needs(tape.chore).has(tape.need) }

  prove taped_needs(statutes, tape.chore).has(tape.need)
  prove not customary_needs(tape.chore).has(tape.need)
}

// A tantrum puts the tape that was picked back on the books, and no other.
pub proof fn tantrum_restores_only_its_tape(
  statutes: [Statute],
  diary: [Entry],
  thrown: Tantrum,
  chore: Chore,
) {
  require diary.size < Size.max_items()
  require thrown.day > diary.size and is_decreed(statutes, thrown.tape)

  spec before = uncut_needs(statutes, diary, none, chore)
  spec after = uncut_needs(statutes, diary, thrown, chore)
  claim if chore != thrown.tape.chore { after == before }
  claim every need: Chore {
    after.has(need) == (before.has(need) or thrown.tape == Tape { chore, need })
  }
}

spec fn work_of_fusses(fusses: Int) -> Int {
  (if fusses > 0 { fuss_work(0) } else { 0 })
    + (if fusses > 1 { fuss_work(1) } else { 0 })
    + (if fusses > 2 { fuss_work(2) } else { 0 })
}

spec fn servants_gained(entry: Entry, chore: Chore) -> Int {
  move = entry.move else return 0
  if chore == move.to { 1 } else if chore == move.from { -1 } else { 0 }
}
