// The page's state: the game that's being played, and what's derived from it.
import ./game { Game }
import ./schedule { Schedule }

pub var game = Game()

pub live schedule = Schedule(@game.palace)
pub live slacks = @schedule.slacks(@game.palace)
