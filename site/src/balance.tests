// Whole months, played by simple strategies, to keep the game winnable but not by luck.
import random
import ./chores { Chore, Wing }
import ./decrees { Decree, Tape }
import ./game { Game }
import ./months { Month }
import ./schedule { Schedule }

const fusses = Chore.all.map(chore => Decree.fuss(chore))
const offices = Wing.all.map(wing => Decree.office(wing))

const red_tape =
  Chore.all.flat_map(chore => Chore.all.map(need => Decree.red_tape(Tape { chore, need })))

// The decree that buys the most delay for each cookie, among those that he could afford tomorrow.
fn best_bargain(game: Game, choices: [Decree]) -> Decree? {
  end = Schedule(game.palace).end
  var best: Decree? = none, best_value = 0
  for decree in choices {
    price = decree.price(game.level(decree), game.day())
    if price > game.cookies + end / 60 { continue }
    next = game.preview(decree) catch _ { continue }
    value = (Schedule(next).end - end) * 1000 / price
    if value > best_value { (best, best_value) = (decree, value) }
  }

  best
}

fn play_shrewdly(month: Month, choices: [Decree]) -> Game {
  var game = Game(month)
  while not game.is_over() {
    while best_bargain(game, choices) is some(decree) {
      game.enact(decree) catch _ { break }
    }

    game.play_day()
  }

  game
}

pub fn winning_game(month: Month) -> Game { play_shrewdly(month, fusses + offices + red_tape) }

fn play_at_random(seed: u64) -> Game {
  var game = Game(:january), dice = random.new(seed)
  while not game.is_over() {
    for _ in 0..4 {
      for choices in [red_tape, offices, fusses] {
        game.enact(choices[dice.below(choices.size)]) catch _ { continue }
      }
    }

    game.play_day()
  }

  game
}

test "a king who saves up for the best bargain reaches supper with a week to spare" {
  game = winning_game(:january)
  expect game.is_won() and 15 <= game.day() <= 23
}

test "the same king doesn't get there without red tape" {
  expect not play_shrewdly(:january, fusses + offices).is_won()
}

test "nor does a king who decrees at random" { expect not play_at_random(each(1, 2, 3)).is_won() }
