// The game that's being played, and how far through the day the page has got.
import json
import storage
import widgets/toasts
import ./backup { back_up }
import ./books { is_cut }
import ./decrees { Decree }
import ./game { Game, Refusal, TantrumRefusal }
import ./months { Month }
import ./queen { Tape, is_queens_day }
import ./saving { Save, Wins, read_save, save }
import ./schedule { Schedule }
import ./time_to_spare { time_to_spare }

pub type Phase = morning | afternoon | night | ended

live saved = storage.slot("reign", Save {}, from_text: read_save, on.outside_change: take_up_save())
live wins = storage.slot("wins", Wins {})

// A day is played all at once, and then acted out, so that nothing can interrupt it halfway.
// Until the next morning, `replayed` has the game as it was at lunch.
var latest: Game = @saved.value.load()
var replayed: Game? = none
var replay_clock = 0
var is_night = false

// These are what the page shows. `now` is in seconds after lunch.
pub live game = @replayed else @latest
pub live schedule = Schedule(@game.palace)
pub live slacks = time_to_spare(@game.palace)
pub live now = if @phase == :ended { Int(@schedule.end) } else { @replay_clock }
pub live cookies = @game.cookies + @replay_clock / 60
pub live diary = if @phase == :afternoon { @game.diary } else { @latest.diary }
pub live last_move = @diary.last()?.move
pub live is_queen_here = @phase == :night and is_queens_day(@game.month, @game.day())
pub live records = @wins.value
pub live suggested_month = if @latest.is_won() { @latest.month.following() } else { @latest.month }
pub live can_repeal = @latest.can_repeal()

// Loading leaves out whatever it can't read or the rules refuse.
pub live is_save_damaged = @saved.is_unreadable or @saved.value != save(@latest)

pub live phase: Phase = if @replayed is not none {
  if @is_night { :night } else { :afternoon }
} else {
  if @latest.is_over() { :ended } else { :morning }
}

// A tape goes on the night of its cut, while `game` is still the afternoon's.
pub fn is_gone(tape: Tape) -> Bool { is_cut(@diary, @game.tantrum, tape) }

pub fn enact(decree: Decree) fails Refusal {
  if @phase != :morning { return }
  @latest.enact(decree)
  keep()
}

pub fn throw_tantrum(tape: Tape) fails TantrumRefusal {
  if @phase != :morning { return }
  @latest.throw_tantrum(tape)
  keep()
}

pub fn repeal() {
  if not @can_repeal { return }
  @latest.repeal()
  keep()
}

pub fn begin_afternoon() {
  if @phase != :morning { return }
  @replayed = @latest
  @latest.play_day()
  (month, day) = (@latest.month, @latest.day())
  if keep() and @latest.is_won() {
    @wins.change(it => it.add(month, day))
    back_up()
  }
}

pub fn end_afternoon() {
  if @phase != :afternoon { return }
  if @latest.is_over() { return end_replay() }
  @replay_clock = @schedule.end
  @is_night = true
}

pub fn end_replay() {
  @replayed = none
  @replay_clock = 0
  @is_night = false
}

pub fn start_over(month: Month) {
  end_replay()
  @latest = Game(month)
  keep()
}

// Saves the game, unless another tab has saved since this one last heard. Then it's this tab's
// change that gives way, and the result is false.
fn keep() -> ignorable Bool {
  known = copy @saved.value
  next = save(@latest)
  is_cleared = Storage.get(:local, "reign") is none
  is_kept = @saved.change(it => {
    may_replace = it == known or is_cleared
    if may_replace { it = next }
    may_replace
  })

  if is_kept {
    // The slot writes nothing if its value is unchanged, though that may stand for damaged text.
    text = json.encode(next)
    if Storage.get(:local, "reign") != text { _ = Storage.set(:local, "reign", text) }
    back_up()
  } else {
    take_up_save()
    toasts.show("The month had moved on in another tab, so that wasn't done.")
  }

  is_kept
}

// The save has come from another tab, or come back after a crash.
fn take_up_save() {
  end_replay()
  @latest = @saved.value.load()
}

task run_clock {
  run while @phase == :afternoon

  // An afternoon plays for four seconds, and one more for each hour in it.
  end = Int(@schedule.end)
  length_ms = 4000 + end * 1000 / 3600
  var played_ms = 0, last_frame = await Window.next_frame()
  while played_ms < length_ms {
    @replay_clock = end * played_ms / length_ms
    frame = await Window.next_frame()

    // A hidden tab gets no frames, and goes on from where it was.
    played_ms += (frame - last_frame).round().to_int_clamped(1, 250)
    last_frame = frame
  }

  end_afternoon()
}
