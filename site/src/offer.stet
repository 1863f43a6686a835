// What the desk says about a decree before it's bought, and a tantrum before it's thrown.
must not panic

import ./books { Statute }
import ./decrees { Decree, Level, Tape }
import ./game { Game, Refusal }
import ./schedule { Schedule }

// `schedule` is the afternoon as it would be, and `delay` is how much later its nap is.
pub data Offer { decree: Decree, level: Level, price: Size, schedule: Schedule, delay: Int }

pub fn Offer.new(game: Game, decree: Decree) -> Offer fails Refusal {
  schedule = Schedule(game.preview(decree))
  level = game.level(decree)
  delay = Int(schedule.end) - Schedule(game.palace).end
  Offer { decree, level, price: decree.price(level, game.day()), schedule, delay }
}

// Nothing calls this. It proves that the King is charged what he was quoted, and gets what he was
// shown.
pub fn offer_is_honored(game: Game, decree: Decree) -> Bool {
  claim result

  offer = offer_for(game, decree)
  var sealed = game
  sealed.enact(decree) catch refusal {
    return if offer is some(quoted) {
      refusal == :too_dear(quoted.price - game.cookies)
    } else {
      true
    }
  }

  quoted = offer else return false
  quoted.price == game.cookies - sealed.cookies
    and quoted.schedule == Schedule(sealed.palace)
    and sealed.statutes.last() == Statute {
      decree,
      day: game.day(),
      level: quoted.level,
      price: quoted.price,
      delay: quoted.delay,
    }
}

pub fn Offer.is_half_price(self) -> Bool { @price < @decree.full_price(@level) }

pub fn offer_for(game: Game, decree: Decree) -> Offer? {
  claim (result is not none) == game.allows(decree)

  Offer(game, decree) catch _ { return none }
}

// How much later a tantrum for this tape would make the nap, or none if it can't be had.
pub fn tantrum_delay(game: Game, tape: Tape) -> Int? {
  claim (result is not none) == game.allows_tantrum(tape)

  palace = game.preview_tantrum(tape) catch _ { return none }
  Int(Schedule(palace).end) - Schedule(game.palace).end
}

// Nothing calls this. It proves that a tantrum gains just the delay that was quoted.
pub fn tantrum_is_honored(game: Game, tape: Tape) -> Bool {
  claim result

  quoted = tantrum_delay(game, tape)
  var thrown = game
  thrown.throw_tantrum(tape) catch _ { return quoted is none }
  quoted == Int(Schedule(thrown.palace).end) - Schedule(game.palace).end
}
