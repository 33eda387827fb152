// Finds a drift, in which rounding alone takes a shop's price the same way, lap after lap.
must only panic explicitly

import ./blame { Loop, denominator, loop_behind, numerator }
import ./direction { Direction, goes }
import ./history { History, every_day_follows_the_rules }
import ./shop { Shop }

const laps_in_a_drift = 10

// The way of the drift that's first to finish its laps, since the fresh start. It's level if
// there's none.
pub fn first_drift(history: History) -> Direction {
  claim if result != :level {
    any day in 0..history.days.size {
      any shop in 0..history.market.sellers.size { has_crept(history, shop, day, result) }
    }
  }

  for day in history.market.fresh_start() + 1..history.days.size {
    for shop, change in history.days[day].changes {
      if change is none { continue }
      way = drift_to(history, shop, day)
      if way != :level { return way }
    }
  }

  :level
}

// Since the fresh start, the shop's price has gone that way by at least ten kuruş.
spec fn has_crept(history: History, shop: Shop, day: Size, way: Direction) -> Bool {
  any earlier in history.market.fresh_start()..day {
    (from, to) = (history.day(earlier).prices[shop], history.day(day).prices[shop])
    goes(way, from, to) and (to - from).abs() >= 10
  }
}

// The way of the drift that led to a shop's price on that day. It goes back a lap at a time, each
// ending at the price that the next began from.
fn drift_to(history: History, shop: Shop, day: Size) -> Direction {
  require day < history.days.size and shop < history.market.sellers.size
  claim if result != :level { has_crept(history, shop, day, result) }

  var way = Direction.level
  var reached = day
  for laps in 0..laps_in_a_drift {
    invariant history.market.fresh_start() <= reached <= day or laps == 0
    invariant if laps == 0 {
      reached == day
    } else {
      (from, to) = (history.day(reached).prices[shop], history.day(day).prices[shop])
      goes(way, from, to) and (to - from).abs() >= laps
    }

    circle = loop_behind(history, shop, reached) else return :level
    first = circle.first_move()
    if circle.lap[0].shop != shop or first.day <= history.market.fresh_start() { return :level }

    push = rounding_push(circle)
    if push == :level or (laps > 0 and push != way) { return :level }
    way = push
    reached = if shop < first.shop { first.day } else { first.day - 1 }
    proof every_day_follows_the_rules(history, first.day)
  }

  way
}

// The way that a lap took its price, if that can only have been rounding.
fn rounding_push(circle: Loop) -> Direction {
  claim every way: Direction {
    if way != :level {
      (result == way)
        == (goes(way, circle.first_move().change.rival_price, circle.lap[0].change.to)
          and not goes(way, denominator(circle.markups), numerator(circle.markups))
          and every step in circle.lap {
            step.change.reason is not :held_at_floor | :held_at_ceiling | :gave_up
          })
    }
  }

  if not circle.lap.all(step => step.change.reason is :followed | :rounded) { return :level }

  went = circle.lap_direction()
  if went == circle.markup_direction() { :level } else { went }
}
