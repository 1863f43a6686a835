// A month of afternoons: the cookie jar, the statute book and the diary.
must not panic

import ./books {
  Entry, Statute, Tantrum, cut_tape_is_gone, decree_is_accounted_for, is_accounted_for, is_cut,
  is_decreed, tantrum_restores_only_its_tape, needs_on_the_books, night_lifts_only_its_cut,
  standing_tapes, times_decreed, uncut_needs,
}
import ./chores { Chore, customary_needs }
import ./decrees { Decree, Level, Tape, decree_never_hastens_the_nap, tape_price, top_level }
import ./months { Month }
import ./nanny { best_reassignment, end_after, is_possible, reassigned }
import ./palace { Job, Palace, Seconds }
import ./queen { Cut, best_cut, is_queens_day, without }
import ./schedule { Schedule, more_to_do_never_hastens_the_nap }

pub const days_in_month = 30
pub const first_cookies = 50

// Lunch ends at one o'clock, and supper is at six.
pub const supper: Seconds = 5 * 60 * 60

// Until a month is won, each of its afternoons ends before supper.
const most_cookies = first_cookies + days_in_month * supper / 60

pub type Refusal =
  | month_over
  | cut_by_queen
  | circular(chain: List<Chore>)
  | already_waits
  | no_more_room
  | too_dear(shortfall: Int)

pub type TantrumRefusal = month_over | used | not_cut | circular(chain: List<Chore>)

// The game as it was before one of today's deeds, each of which is a decree or the tantrum. `lines`
// is how many the statute book had.
data Checkpoint { palace: Palace, cookies: Int, lines: Size, tantrum: Tantrum? }

pub type Game {
  pub readonly month: Month,
  pub readonly palace: Palace,
  pub readonly cookies: Int = first_cookies,
  pub readonly statutes: List<Statute> = [],
  pub readonly diary: List<Entry> = [],
  pub readonly tantrum: Tantrum? = none,
  checkpoints: List<Checkpoint> = [],
}
  // The King is never in debt, and no cookie comes from nowhere or goes missing.
  claim 0 <= @cookies == cookies_left(@statutes, @diary)

  // Play stops at the first supper, which limits what can be earned, and so what can be bought.
  claim @diary.size <= days_in_month and @statutes.size <= most_cookies
  claim every i in 1..@diary.size { @diary[i - 1].end < supper }
  claim every statute in @statutes { statute.price > 0 }

  // Nothing happens to the palace that isn't in the books.
  claim is_accounted_for(@month, @palace, @statutes, @diary, @tantrum)

  // There's a checkpoint for each of today's deeds, and none for an earlier day's.
  claim every i, point in @checkpoints { @was_at(point, @earlier_deeds() + i) }
  claim if @is_over() { @checkpoints.is_empty() }
  claim every i, statute in @statutes { @is_dated(statute.day, i < @earlier_lines()) }
  claim if @tantrum is some(thrown) {
    thrown.turn <= @statutes.size and @is_dated(thrown.day, thrown.turn < @earlier_deeds())
  }

  // The Queen cuts only on her own nights, never after supper, and only tape that the King has
  // decreed and can no longer repeal.
  claim every i, entry in @diary {
    if entry.cut is some(cut) {
      is_queens_day(@month, i + 1)
        and entry.end < supper
        and is_decreed(@statutes[..@earlier_lines()], cut.tape)
    }
  }

  // A tantrum is for a tape that she cut on an earlier night, so there's none in January.
  claim if @tantrum is some(thrown) {
    @month != :january
      and any i in 0..@diary.size { @diary[i].cut?.tape == thrown.tape and i + 1 < thrown.day }
  }

  // The past is never rewritten, even by a method that's added later.
  claim every method {
    @month == (old self).month
      and @diary.starts_with((old self).diary)
      and @statutes.starts_with((old self).statutes[..(old self).earlier_lines()])
  }

  // A tantrum never gives way to another. It can only be taken back, and only on its own morning.
  claim every method {
    if (old self).tantrum is some(thrown) {
      @tantrum == thrown or (@tantrum is none and thrown.day == @diary.size + 1)
    }
  }

spec fn cookies_left(statutes: [Statute], diary: [Entry]) -> Int {
  first_cookies + diary.sum(entry => entry.end / 60) - statutes.sum(statute => Int(statute.price))
}

spec fn deed_count(lines: Int, tantrum: Tantrum?) -> Int {
  if tantrum is none { lines } else { lines + 1 }
}

// How many deeds were done before today, and how many lines of the statute book they wrote.
spec fn Game.earlier_deeds(self) -> Int { deed_count(@statutes.size, @tantrum) - @checkpoints.size }

spec fn Game.earlier_lines(self) -> Int { @checkpoints.first()?.lines else @statutes.size }

spec fn Game.is_dated(self, day: Int, is_earlier: Bool) -> Bool {
  if is_earlier { day <= @diary.size } else { day == @diary.size + 1 }
}

// The checkpoint has just what the books give for the month's first so many deeds.
spec fn Game.was_at(self, point: Checkpoint, deeds: Int) -> Bool {
  is_thrown = @tantrum is some(thrown) and thrown.turn < deeds
  point.tantrum == (if is_thrown { @tantrum } else { none })
    and deed_count(point.lines, point.tantrum) == deeds
    and point.lines <= @statutes.size
    and 0 <= point.cookies == cookies_left(@statutes[..point.lines], @diary)
    and is_accounted_for(@month, point.palace, @statutes[..point.lines], @diary, point.tantrum)
}

fn Game.checkpoint(self) -> Checkpoint {
  Checkpoint { palace: @palace, cookies: @cookies, lines: @statutes.size, tantrum: @tantrum }
}

pub fn Game.new(month: Month) -> Game {
  claim result.month == month and identical(result.palace, Palace(month))
  claim result.statutes.is_empty() and result.diary.is_empty() and result.tantrum is none

  Game { month, palace: Palace(month) }
}

pub fn Game.is_won(self) -> Bool { @diary.last() is some(entry) and entry.end >= supper }

pub fn Game.is_over(self) -> Bool { @is_won() or @diary.size == days_in_month }

// Once the game is over, this stays at its last day.
pub fn Game.day(self) -> Size {
  if @is_over() { @diary.size } else { @diary.size + 1 }
}

// Oldest first.
pub fn Game.tapes(self) -> List<Tape> {
  // These are just the waits in the palace that aren't customary.
  claim every tape: Tape {
    result.has(tape)
      == (@palace.needs(tape.chore).has(tape.need)
        and not customary_needs(tape.chore).has(tape.need))
  }

  standing_tapes(@statutes, @diary, @tantrum)
}

// The red tape that lies cut, oldest first.
pub fn Game.cut_tapes(self) -> List<Tape> {
  claim every tape: Tape { result.has(tape) == is_cut(@diary, @tantrum, tape) }

  @statutes.filter_map(statute => statute.tape()).filter(tape => is_cut(@diary, @tantrum, tape))
}

// This very tape lies cut.
pub fn Game.forbids(self, decree: Decree) -> Bool {
  decree is :red_tape(tape) and is_cut(@diary, @tantrum, tape)
}

pub fn Game.level(self, decree: Decree) -> Level {
  claim if decree is :red_tape(_) {
    result == @statutes.count(
      statute => statute.tape() is some(tape) and not is_cut(@diary, @tantrum, tape)
    )
  } else {
    result == times_decreed(@statutes, decree)
  }

  if decree is :red_tape(_) { return @tape_level() }
  @statutes.count(statute => statute.decree == decree)
}

pub fn Game.tape_level(self) -> Level {
  @statutes.count(statute => statute.decree is :red_tape(_) and not @forbids(statute.decree))
}

pub fn Game.next_tape_price(self) -> Size {
  // Red tape costs the same whichever chores it ties.
  claim every tape: Tape {
    result == Decree.red_tape(tape).price(@level(:red_tape(tape)), @day())
  }

  tape_price(@tape_level())
}

// The decree could be sealed today, if the King had the cookies.
pub spec fn Game.allows(self, decree: Decree) -> Bool {
  not @is_over()
    and not @has_run_out_of(decree)
    and not @forbids(decree)
    and not decree.is_circular(@palace)
    and not decree.is_needless(@palace)
}

pub spec fn Game.has_run_out_of(self, decree: Decree) -> Bool {
  decree is not :red_tape(_) and times_decreed(@statutes, decree) >= top_level
}

// The reason that the King is given is a true one, and a rule is named before a price. The
// Queen is named before any other rule of red tape.
pub spec fn Game.is_reason(self, refusal: Refusal, decree: Decree) -> Bool {
  match refusal {
    :month_over => @is_over()
    :no_more_room => not @is_over() and @has_run_out_of(decree)
    :cut_by_queen => not @is_over() and @forbids(decree)
    :circular(chain) => not @is_over()
      and not @forbids(decree)
      and decree is :red_tape(tape)
      and @palace.network.leads(chain, tape.chore, tape.need)
    :already_waits => not @is_over()
      and not @forbids(decree)
      and decree.is_needless(@palace)
      and not decree.is_circular(@palace)
    :too_dear(shortfall) =>
      @allows(decree) and 0 < shortfall == decree.price(@level(decree), @day()) - @cookies
  }
}

// What the decree would do to the palace, whether or not the King can afford it.
pub fn Game.preview(self, decree: Decree) -> Palace fails Refusal {
  claim succeeds == @allows(decree)
  claim if succeeds { decree.is_carried_out(@level(decree), @palace, result) }
  claim if fails refusal { @is_reason(refusal, decree) }

  if @is_over() { fail Refusal.month_over }
  if decree is not :red_tape(_) and @level(decree) >= top_level { fail Refusal.no_more_room }
  if @forbids(decree) { fail Refusal.cut_by_queen }
  next = decree.applied_to(@palace, @level(decree)) catch circle {
    fail Refusal.circular(circle.chain)
  }

  if decree is :red_tape(tape)
      and not @palace.network.chains_from(tape.need)[Int(tape.chore)].is_empty() {
    fail Refusal.already_waits
  }

  next
}

pub fn Game.enact(edit self, decree: Decree) fails Refusal {
  spec before = old self
  spec cost = decree.price(before.level(decree), before.day())
  claim succeeds == (before.allows(decree) and cost <= before.cookies)
  claim if fails refusal {
    before.is_reason(refusal, decree) and identical(self, before)
  }

  claim if succeeds {
    decree.is_carried_out(before.level(decree), before.palace, @palace)
      and @cookies == before.cookies - cost
      and identical(@diary, before.diary)
      and @tantrum == before.tantrum
  }

  // The statute book gains one line, which says what was done.
  claim if succeeds {
    @statutes.size == before.statutes.size + 1
      and @statutes[..before.statutes.size] == before.statutes
      and @statutes.last() is some(statute)
      and statute.decree == decree
      and statute.day == before.day()
      and statute.level == before.level(decree)
      and statute.price == cost
      and statute.delay == Schedule(@palace).end - Schedule(before.palace).end
  }

  claim if succeeds {
    identical(@checkpoints, before.checkpoints + [before.checkpoint()])
  }

  claim if succeeds { identical(@palace, before.preview(decree)) }

  // The King never pays for an earlier nap.
  claim Schedule(@palace).end >= Schedule(before.palace).end

  proof funds_are_limited(self)
  next = @preview(decree)
  level = @level(decree)
  day = @day()
  price = decree.price(level, day)
  if price > @cookies { fail Refusal.too_dear(price - @cookies) }

  proof decree_never_hastens_the_nap(decree, level, @palace, next)
  delay = Int(Schedule(next).end) - Schedule(@palace).end
  statute = Statute { decree, day, level, price, delay }
  prove if decree is :red_tape(tape) {
    @palace.network.follows(tape.need, tape.need) and not @palace.needs(tape.chore).has(tape.need)
  }

  proof decree_is_accounted_for(@month, @palace, next, @statutes, @diary, @tantrum, statute)
  @checkpoints.push(@checkpoint())
  @palace = next
  @cookies -= price
  @statutes.push(statute)
}

pub spec fn Game.allows_tantrum(self, tape: Tape) -> Bool {
  not @is_over()
    and @tantrum is none
    and @diary.any(entry => entry.cut?.tape == tape)
    and not @palace.network.follows(tape.need, tape.chore)
}

pub spec fn Game.is_reason_against_tantrum(self, refusal: TantrumRefusal, tape: Tape) -> Bool {
  match refusal {
    :month_over => @is_over()
    :used => @tantrum is not none
    :not_cut => not @diary.any(entry => entry.cut?.tape == tape)
    :circular(chain) => @palace.network.leads(chain, tape.chore, tape.need)
  }
}

// What a tantrum for this tape would do to the palace.
pub fn Game.preview_tantrum(self, tape: Tape) -> Palace fails TantrumRefusal {
  claim succeeds == @allows_tantrum(tape)
  claim if fails refusal { @is_reason_against_tantrum(refusal, tape) }
  claim if succeeds {
    is_accounted_for(@month, result, @statutes, @diary, @tantrum_for(tape))
  }

  // That one wait comes back, and nothing else changes.
  claim if succeeds {
    identical(result.jobs, @palace.jobs)
      and not @palace.needs(tape.chore).has(tape.need)
      and every chore: Chore {
        every need: Chore {
          result.needs(chore).has(need)
            == (@palace.needs(chore).has(need) or tape == Tape { chore, need })
        }
      }
  }

  if @is_over() { fail TantrumRefusal.month_over }
  if @tantrum is not none { fail TantrumRefusal.used }
  if not is_cut(@diary, none, tape) { fail TantrumRefusal.not_cut }
  proof cut_tape_is_gone(@month, @palace, @statutes, @diary, none, tape)
  prove every chore: Chore {
    if chore != tape.chore {
      uncut_needs(@statutes, @diary, @tantrum_for(tape), chore)
        == uncut_needs(@statutes, @diary, none, chore)
    }
  } by {
    tantrum_restores_only_its_tape(@statutes, @diary, @tantrum_for(tape), chore)
  }

  proof tantrum_restores_only_its_tape(@statutes, @diary, @tantrum_for(tape), tape.chore)
  var next = @palace
  next.network.link(tape.chore, tape.need) catch circle {
    fail TantrumRefusal.circular(circle.chain)
  }

  // The tape goes back to its old place among the chore's waits.
  next.network.reorder(
    tape.chore,
    needs_on_the_books(@statutes, @diary, @tantrum_for(tape), tape.chore),
  )
  next
}

fn Game.tantrum_for(self, tape: Tape) -> Tantrum {
  Tantrum { tape, day: @day(), turn: @statutes.size }
}

pub fn Game.throw_tantrum(edit self, tape: Tape) fails TantrumRefusal {
  spec before = old self
  claim succeeds == before.allows_tantrum(tape)
  claim if fails refusal {
    before.is_reason_against_tantrum(refusal, tape) and identical(self, before)
  }

  claim if succeeds {
    identical(@palace, before.preview_tantrum(tape))
      and @tantrum == Tantrum { tape, day: before.day(), turn: before.statutes.size }
  }

  // It's free, it isn't a decree, and it never brings the nap sooner.
  claim @cookies == before.cookies and @statutes == before.statutes and @diary == before.diary
  claim Schedule(@palace).end >= Schedule(before.palace).end

  next = @preview_tantrum(tape)
  proof more_to_do_never_hastens_the_nap(@palace, next)
  thrown = @tantrum_for(tape)
  @checkpoints.push(@checkpoint())
  @palace = next
  @tantrum = thrown
}

pub fn Game.can_repeal(self) -> Bool {
  claim result
    == ((@statutes.last() is some(statute) and statute.day > @diary.size)
      or (@tantrum is some(thrown) and thrown.day > @diary.size))

  not @checkpoints.is_empty()
}

// Takes back the latest thing that was done today: the tantrum, or a decree for a full refund.
pub fn Game.repeal(edit self) {
  spec before = old self
  claim if before.can_repeal() {
    identical(@checkpoints + [@checkpoint()], before.checkpoints)
      and identical(@diary, before.diary)
  } else {
    identical(self, before)
  }

  // The books lose that one deed, and no other.
  claim if before.tantrum is some(thrown)
      and thrown.day > before.diary.size
      and thrown.turn == before.statutes.size {
    @tantrum is none and @statutes == before.statutes and @cookies == before.cookies
  } else if before.can_repeal() and before.statutes.last() is some(statute) {
    @statutes + [statute] == before.statutes
      and @cookies == before.cookies + statute.price
      and @tantrum == before.tantrum
  }

  Checkpoint { palace, cookies, lines, tantrum } = @checkpoints.pop() else return
  @palace = palace
  @cookies = cookies
  @statutes.truncate(lines)
  @tantrum = tantrum
}

// Nothing calls this. It proves that a repeal puts back the whole game, just as it was.
pub fn repeal_undoes(game: Game, decree: Decree) -> ProofOnly<Bool> {
  claim result

  var changed = game
  changed.enact(decree) catch _ { return proof_only(true) }
  changed.repeal()
  proof_only(identical(changed, game))
}

// Nothing calls this either. It proves the same of a tantrum.
pub fn repeal_undoes_tantrum(game: Game, tape: Tape) -> ProofOnly<Bool> {
  claim result

  var changed = game
  changed.throw_tantrum(tape) catch _ { return proof_only(true) }
  changed.repeal()
  proof_only(identical(changed, game))
}

// The Queen is never overruled twice. Of all her cuts, the only one that can be undone is of the
// tantrum's tape, on a night before the tantrum.
pub proof fn cut_stays_cut(game: Game, night: Int, tape: Tape) {
  require 1 <= night <= game.diary.size and game.diary[night - 1].cut?.tape == tape
  claim if game.palace.needs(tape.chore).has(tape.need) {
    game.tantrum is some(thrown) and thrown.tape == tape and night < thrown.day
  }

  proof cut_tape_is_gone(game.month, game.palace, game.statutes, game.diary, game.tantrum, tape)
}

pub fn Game.would_end_with(self, today: Entry) -> Bool {
  today.end >= supper or @day() == days_in_month
}

// What the Queen would cut, as things stand.
pub fn Game.threatened_cut(self) -> Cut? { best_cut(@palace, @tapes()) }

fn as_cut(take palace: Palace, cut: Cut?) -> Palace {
  if cut is some(made) { without(palace, made.tape) } else { palace }
}

// How today will go, if nothing more is decreed.
pub fn Game.forecast(self) -> Entry {
  afternoon = Entry { end: Schedule(@palace).end }
  if @would_end_with(afternoon) { return afternoon }
  cut = if is_queens_day(@month, @day()) { @threatened_cut() } else { none }
  palace = as_cut(@palace, cut)
  move = best_reassignment(palace) else return Entry { ..afternoon, cut }
  Entry { ..afternoon, cut, move, saved: Int(Schedule(palace).end) - end_after(palace, move) }
}

// Plays the afternoon, and then the night unless the game is over.
pub fn Game.play_day(edit self) {
  require not @is_over()
  spec before = old @palace
  claim @cookies == old @cookies + Schedule(before).end / 60
  claim @diary.size == old @diary.size + 1

  // The Queen cuts first, if it's her night, and Nanny chooses her move in the palace as cut.
  spec is_visited = is_queens_day(old @month, old @day()) and Schedule(before).end < supper
  spec cut = if is_visited { best_cut(before, old @tapes()) } else { none }
  spec after_cut = if cut is some(made) { without(before, made.tape) } else { before }
  claim if not @is_over() and best_reassignment(after_cut) is some(move) {
    identical(@palace, reassigned(after_cut, move))
  } else {
    identical(@palace, after_cut)
  }

  // The diary gains the entry that was forecast, and it says what really happened.
  claim @diary == old @diary + [(old self).forecast()]
  claim @diary.last() is some(entry)
    and entry.end == Schedule(before).end
    and entry.cut == cut
    and entry.saved == Schedule(after_cut).end - Schedule(@palace).end
    and if entry.move is some(move) {
      is_possible(after_cut, move)
        and identical(@palace, reassigned(after_cut, move))
        and entry.saved > 0
    } else {
      identical(@palace, after_cut)
    }

  // The King loses no wait but the one tape that's reported, and no work or paperwork. The two
  // savings add up to all the time that he loses.
  claim @diary.last() is some(entry) and every chore: Chore {
    @palace.job(chore) == Job { ..before.job(chore), crew: @palace.job(chore).crew }
      and every need: Chore {
        is_lifted = entry.cut?.tape == Tape { chore, need } and not customary_needs(chore).has(need)
        @palace.needs(chore).has(need) == (before.needs(chore).has(need) and not is_lifted)
      }
  }

  claim @diary.last() is some(entry)
    and Schedule(@palace).end == entry.end - (entry.cut?.saved else 0) - entry.saved

  claim @is_won() == (Schedule(before).end >= supper)
  claim @is_over() == (@is_won() or old @day() == days_in_month)
  claim identical(@statutes, old @statutes) and @tantrum == old @tantrum and not @can_repeal()

  proof funds_are_limited(self)
  entry = @forecast()
  prove if entry.cut is some(made) { not customary_needs(made.tape.chore).has(made.tape.need) }
  spec diary = @diary
  @palace = as_cut(@palace, entry.cut)
  if entry.move is some(move) { @palace = reassigned(@palace, move) }
  @cookies += entry.earnings()
  @diary.push(entry)
  @checkpoints.clear()
  prove every chore: Chore {
    @palace.needs(chore) == customary_needs(chore) + uncut_needs(@statutes, @diary, @tantrum, chore)
  } by {
    night_lifts_only_its_cut(@statutes, diary, @tantrum, entry, chore)
  }
}

proof fn funds_are_limited(game: Game) {
  spec spent = game.statutes.sum(statute => Int(statute.price))
  claim if not game.is_over() { game.statutes.size <= spent <= most_cookies - game.cookies }
}
