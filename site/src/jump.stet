// Finds the jump that a verdict names. A jump is a rise in price made by giving up. Giving up
// can also bring a price down, to a ceiling that a rewrite has just lowered.
must only panic explicitly

import ./blame { Move }
import ./history { History, Repeat, a_repeat_lasts_forever }

// The first jump since the last rewrite, or in a cycle, the first after the earlier of the two
// matching days.
pub fn first_jump(history: History) -> Move? {
  spec eve = history.cycle()?.first else history.market.fresh_start()

  // That shop really gave up on that day, and its price rose to the one that's named.
  claim if result is some(jump) {
    eve < jump.day < history.days.size
      and jump.shop < history.market.sellers.size
      and history.day(jump.day).changes[jump.shop] == jump.change
      and jump.change.reason == :gave_up
      and history.day(jump.day - 1).prices[jump.shop] < jump.change.to
      and history.day(jump.day).prices[jump.shop] == jump.change.to
  }

  // No earlier one is overlooked.
  claim every day in eve + 1..history.days.size {
    every shop, change in history.days[day].changes {
      if change?.reason == :gave_up
          and history.days[day].prices[shop] > history.days[day - 1].prices[shop] {
        result is some(jump) and (jump.day < day or (jump.day == day and jump.shop <= shop))
      }
    }
  }

  for day in (history.cycle()?.first else history.market.fresh_start()) + 1..history.days.size {
    for shop, turn in history.days[day].changes {
      if turn is some(change) and change.reason == :gave_up and change.to > change.from {
        return Move { day, shop, change }
      }
    }
  }

  none
}

// "Each lap": the same shop makes the same jump, however many laps later.
pub proof fn a_cycles_jump_comes_every_lap(
  history: History,
  repeat: Repeat,
  jump: Move,
  laps: Size,
) {
  require history.cycle() == repeat and first_jump(history) == jump
  require Size.of(jump.day + laps * repeat.length()) is not none
  claim history.day(jump.day + laps * repeat.length()).changes[jump.shop] == jump.change

  if laps > 0 {
    a_cycles_jump_comes_every_lap(history, repeat, jump, laps - 1)
    a_repeat_lasts_forever(history, repeat, jump.day + (laps - 1) * repeat.length())
  }
}
