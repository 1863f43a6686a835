// What the desk says about a decree before it's bought.
must not panic

import ./decrees { Decree, Level }
import ./game { Game, Refusal }
import ./schedule { Schedule }

// `schedule` is the afternoon as it would be, and `delay` is how much later its nap is.
pub data Offer { decree: Decree, level: Level, price: Size, schedule: Schedule, delay: Int }

pub fn Offer.new(game: Game, decree: Decree) -> Offer fails Refusal {
  schedule = Schedule(game.preview(decree))
  level = game.level(decree)
  delay = Int(schedule.end) - Schedule(game.palace).end
  Offer { decree, level, price: decree.price(level, game.day()), schedule, delay }
}

pub fn Offer.is_half_price(self) -> Bool { @price < @decree.full_price(@level) }

pub fn offer_for(game: Game, decree: Decree) -> Offer? {
  Offer(game, decree) catch _ { return none }
}
