// A save has only what the player did. Loading plays that again through the rules, so no save can
// hold a circle or a cookie that wasn't earned.
must not panic

import json { Json }
import ./chores { Chore }
import ./decrees { Decree }
import ./game { Game, days_in_month }
import ./months { Month }
import ./queen { Tape }

pub data SavedDecree { day: Int, decree: Decree }

// `turn` is how many of the save's decrees came before it, which matters to prices and repeals.
pub data SavedTantrum { day: Int, turn: Int, chore: Chore, need: Chore }

// A save from before there were months is January's.
pub data Save {
  month: Month = :january,
  days_played: Int = 0,
  decrees: List<SavedDecree> = [],
  tantrum: SavedTantrum? = none,
}

pub Save is Json

// The day on which each month that was won reached supper. `days` has January's, as it did before
// there were other months.
pub data Win { month: Month, day: Int }
pub data Wins { days: List<Int> = [], other_months: List<Win> = [] }
pub Wins is Json

pub fn Wins.earliest(self, month: Month) -> Int? { @days_in(month).min() }

fn Wins.days_in(self, month: Month) -> List<Int> {
  if month == :january { return @days }
  @other_months.filter(win => win.month == month).map(win => win.day)
}

pub fn Wins.add(edit self, month: Month, day: Int) {
  // A win goes on its own month's record, and on no other's.
  claim @days_in(month) == old @days_in(month) + [day]
  claim every other: Month { other == month or @days_in(other) == old @days_in(other) }

  if month == :january { @days.push(day) } else { @other_months.push(Win { month, day }) }
}

pub fn save(game: Game) -> Save {
  decrees = game.statutes.map(statute => SavedDecree { day: statute.day, decree: statute.decree })
  tantrum = game.tantrum.map(thrown => SavedTantrum {
    day: thrown.day,
    turn: thrown.turn,
    chore: thrown.tape.chore,
    need: thrown.tape.need,
  })

  Save { month: game.month, days_played: game.diary.size, decrees, tantrum }
}

// A decree or a tantrum that the rules refuse is left out.
pub fn Save.load(self) -> Game {
  // No save, however it was made, hangs the page or plays an afternoon that it doesn't list.
  claim terminates
  claim result.month == @month
  claim result.diary.size <= max(0, @days_played)
  claim result.is_over() or result.diary.size >= @days_played

  // A save that names no tantrum still has it.
  claim if @tantrum is none { result.tantrum is none }

  var game = Game(@month)
  while not game.is_over() {
    decreases days_in_month - game.diary.size

    for i, saved in @decrees {
      if @tantrum?.turn == i { @replay_tantrum(edit game) }
      if saved.day == game.day() {
        game.enact(saved.decree) catch _ { continue }
      }
    }

    // This is its turn if no decree came after it.
    @replay_tantrum(edit game)
    if game.diary.size >= @days_played { break }
    game.play_day()
  }

  game
}

fn Save.replay_tantrum(self, edit game: Game) {
  if @tantrum is some(saved) and saved.day == game.day() {
    game.throw_tantrum(Tape { chore: saved.chore, need: saved.need }) catch _ { return }
  }
}
