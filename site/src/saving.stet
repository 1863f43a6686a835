// A save has only what the player did. Loading plays that again through the rules, so no save can
// hold a circle or a cookie that wasn't earned.
must not panic

import json { Json, RawJson }
import ./chores { Chore, Wing }
import ./decrees { Decree, Tape }
import ./game { Game, days_in_month }
import ./months { Month }

// A decree as saves spell it, with a tape's two chores side by side. Players have these, so this
// can't follow Decree's shape.
pub type DecreeOnFile = fuss(Chore) | office(Wing) | red_tape(chore: Chore, need: Chore)

fn DecreeOnFile.new(decree: Decree) -> DecreeOnFile {
  claim result.in_game() == decree

  match decree {
    :fuss(chore) => :fuss(chore)
    :office(wing) => :office(wing)
    :red_tape(tape) => :red_tape(tape.chore, tape.need)
  }
}

fn DecreeOnFile.in_game(self) -> Decree {
  match self {
    :fuss(chore) => :fuss(chore)
    :office(wing) => :office(wing)
    :red_tape(chore, need) => :red_tape(Tape { chore, need })
  }
}

pub data SavedDecree { day: Int, decree: DecreeOnFile }
SavedDecree is Json

// `turn` is how many of the save's decrees came before it, which matters to prices and repeals.
pub data SavedTantrum { day: Int, turn: Int, chore: Chore, need: Chore }
SavedTantrum is Json

// A save from before there were months is January's. `is_partial` says that some of its text
// couldn't be read.
pub data Save {
  month: Month = :january,
  days_played: Int = 0,
  decrees: List<SavedDecree> = [],
  tantrum: SavedTantrum? = none,
  is_partial: Bool = false,
}

pub Save is Json { skip is_partial }

// A save whose decrees and tantrum are still to be read.
data Outline is Json {
  month: Month = :january,
  days_played: Int = 0,
  decrees: RawJson? = none,
  tantrum: RawJson? = none,
}

// Leaves out each decree or tantrum that can't be read. Returns none if the text isn't whole, or if
// its month or its count of days can't be read.
pub fn read_save(text: Str) -> Save? {
  // A save that can be read is taken as it is, and no other is passed off as whole.
  claim if json.try_decode<Save>(text) is some(whole) {
    result == whole
  } else if result is some(salvaged) {
    salvaged.is_partial
  }

  if json.try_decode<Save>(text) is some(whole) { return whole }
  outline = try json.try_decode<Outline>(text)
  entries = read_part<List<RawJson>>(outline.decrees) else []
  var decrees = List<SavedDecree>(), tantrum = read_part<SavedTantrum>(outline.tantrum)
  for entry in entries {
    if json.try_decode<SavedDecree>(entry.text()) is some(decree) {
      decrees.push(decree)
    } else if edit tantrum is some(saved) and saved.turn > decrees.size {
      // One decree fewer now comes before the tantrum.
      saved.turn -= 1
    }
  }

  Save {
    month: outline.month,
    days_played: outline.days_played,
    decrees,
    tantrum,
    is_partial: true,
  }
}

fn read_part<T: Json + Owned>(part: RawJson?) -> T? { json.try_decode<T>((try part).text()) }

// The day on which each month that was won reached supper. `days` has January's, as it did before
// there were other months.
pub data Win { month: Month, day: Int }
pub data Wins { days: List<Int> = [], other_months: List<Win> = [] }
pub Wins is Json

pub fn Wins.earliest(self, month: Month) -> Int? { @days_in(month).min() }

fn Wins.days_in(self, month: Month) -> List<Int> {
  if month == :january { return @days }
  @other_months.filter(win => win.month == month).map(win => win.day)
}

pub fn Wins.add(edit self, month: Month, day: Int) {
  // A win goes on its own month's record, and on no other's.
  claim @days_in(month) == old @days_in(month) + [day]
  claim every other: Month { other == month or @days_in(other) == old @days_in(other) }

  if month == :january { @days.push(day) } else { @other_months.push(Win { month, day }) }
}

pub fn save(game: Game) -> Save {
  decrees = game.statutes.map(statute => SavedDecree {
    day: statute.day,
    decree: DecreeOnFile(statute.decree),
  })

  tantrum = game.tantrum.map(thrown => SavedTantrum {
    day: thrown.day,
    turn: thrown.turn,
    chore: thrown.tape.chore,
    need: thrown.tape.need,
  })

  Save { month: game.month, days_played: game.diary.size, decrees, tantrum }
}

// A decree or a tantrum that the rules refuse is left out.
pub fn Save.load(self) -> Game {
  // No save, however it was made, hangs the page or plays an afternoon that it doesn't list.
  claim terminates
  claim result.month == @month
  claim result.diary.size <= max(0, @days_played)
  claim result.is_over() or result.diary.size >= @days_played

  // A save that names no tantrum still has it.
  claim if @tantrum is none { result.tantrum is none }

  turn = @tantrums_turn()
  var game = Game(@month)
  while not game.is_over() {
    decreases days_in_month - game.diary.size

    replay_decrees(@decrees[..turn], edit game)
    @replay_tantrum(edit game)
    replay_decrees(@decrees[turn..], edit game)
    if game.diary.size >= @days_played { break }
    game.play_day()
  }

  game
}

// A turn that the save can't have had is taken to be the last.
fn Save.tantrums_turn(self) -> Size {
  if @tantrum is some(saved) and 0 <= saved.turn <= @decrees.size {
    saved.turn
  } else {
    @decrees.size
  }
}

// This and the next do only what was saved for the day that the game has reached.
fn replay_decrees(decrees: [SavedDecree], edit game: Game) {
  for saved in decrees {
    if saved.day == game.day() {
      game.enact(saved.decree.in_game()) catch _ { continue }
    }
  }
}

fn Save.replay_tantrum(self, edit game: Game) {
  if @tantrum is some(saved) and saved.day == game.day() {
    game.throw_tantrum(Tape { chore: saved.chore, need: saved.need }) catch _ { return }
  }
}
