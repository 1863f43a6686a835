// The page's state: the game that's being played, and what's derived from it.
import ./decrees { Decree }
import ./game { Game, Refusal }
import ./schedule { Schedule }

pub var game = Game()

pub live schedule = Schedule(@game.palace)
pub live slacks = @schedule.slacks(@game.palace)

pub fn enact(decree: Decree) fails Refusal { @game.enact(decree) }

pub fn repeal() { @game.repeal() }
