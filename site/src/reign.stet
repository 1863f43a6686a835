// The game that's being played, and how far through the day the page has got.
import widgets/toasts
import ./books { is_cut }
import ./decrees { Decree, Tape }
import ./game { Game, Refusal, TantrumRefusal }
import ./months { Month }
import ./queen { is_queens_day }
import ./save_store { save_store }
import ./schedule { Schedule }
import ./time_to_spare as spare

pub type Phase = morning | afternoon | night | ended

live store = save_store(on.outside_change: take_up_save())

// A day is played all at once, and then acted out, so that nothing can interrupt it halfway.
// Until the next morning, `at_lunch` has the game as it was at lunch.
var latest: Game = @store.load()
var at_lunch: Game? = none
var clock = 0
var is_night = false

// These are what the page shows. `now` is in seconds after lunch.
pub live game = @at_lunch else @latest
pub live schedule = Schedule(@game.palace)
pub live time_to_spare = spare.time_to_spare(@game.palace)
pub live now = if @phase == :ended { Int(@schedule.end) } else { @clock }
pub live cookies = @game.cookies + @clock / 60
pub live diary = if @phase == :afternoon { @game.diary } else { @latest.diary }
pub live last_move = @diary.last()?.move
pub live is_queen_here = @phase == :night and is_queens_day(@game.month, @game.day())
pub live records = @store.records
pub live suggested_month = if @latest.is_won() { @latest.month.following() } else { @latest.month }
pub live can_repeal = @latest.can_repeal()
pub live is_save_damaged = @store.is_damaged(@latest)

pub live phase: Phase = if @at_lunch is not none {
  if @is_night { :night } else { :afternoon }
} else {
  if @latest.is_over() { :ended } else { :morning }
}

// A tape goes on the night of its cut, while `game` is still the afternoon's.
pub fn is_gone(tape: Tape) -> Bool { is_cut(@diary, @game.tantrum, tape) }

pub fn enact(decree: Decree) fails Refusal {
  if @phase != :morning { return }
  @latest.enact(decree)
  keep()
}

pub fn throw_tantrum(tape: Tape) fails TantrumRefusal {
  if @phase != :morning { return }
  @latest.throw_tantrum(tape)
  keep()
}

pub fn repeal() {
  if not @can_repeal { return }
  @latest.repeal()
  keep()
}

pub fn begin_afternoon() {
  if @phase != :morning { return }
  @at_lunch = @latest
  @latest.play_day()
  if keep() and @latest.is_won() { @store.record_win(@latest.month, @latest.day()) }
}

pub fn end_afternoon() {
  if @phase != :afternoon { return }
  if @latest.is_over() { return show_latest() }
  @clock = @schedule.end
  @is_night = true
}

// Stops acting out the day.
pub fn show_latest() {
  @at_lunch = none
  @clock = 0
  @is_night = false
}

pub fn start_over(month: Month) {
  show_latest()
  @latest = Game(month)
  keep()
}

// If another tab has saved meanwhile, it's this tab's change that gives way, and this returns
// false.
fn keep() -> ignorable Bool {
  if @store.save_month(@latest) { return true }
  take_up_save()
  toasts.show("The month had moved on in another tab, so that wasn't done.")
  false
}

fn take_up_save() {
  show_latest()
  @latest = @store.load()
}

task run_clock {
  run while @phase == :afternoon

  // An afternoon plays for four seconds, and one more for each hour in it.
  end = Int(@schedule.end)
  length_ms = 4000 + end * 1000 / 3600
  var played_ms = 0, last_frame = await Window.next_frame()
  while played_ms < length_ms {
    @clock = end * played_ms / length_ms
    frame = await Window.next_frame()

    // A hidden tab gets no frames, and goes on from where it was.
    played_ms += (frame - last_frame).round().to_int_clamped(1, 250)
    last_frame = frame
  }

  end_afternoon()
}
