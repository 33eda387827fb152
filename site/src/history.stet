// A market's days, played until its whole state comes round again.
must only panic explicitly

import ./market { Day, Market, state_settles_next_day }
import ./money { Price }

// The page gives up looking for a repeat after three years.
pub const horizon = 3 * 365

// Day `again` ended in the same state as day `first`.
pub data Repeat { first: Size, again: Size } where first < again

pub fn Repeat.length(self) -> Size { @again - @first }

spec fn is_same_state(market: Market, days: [Day], a: Size, b: Size) -> Bool {
  days[a].prices == days[b].prices and market.place_in_schedule(a) == market.place_in_schedule(b)
}

spec fn is_played_out(market: Market, days: [Day]) -> Bool {
  days.size >= 1
    and (every day in days {
      market.is_within_limits(day.prices) and day.changes.size == market.sellers.size
    })
    and (every shop, seller in market.sellers { days[0].prices[shop] == seller.opening_price() })
    and (every change in days[0].changes { change is none })
    and every number in 1..days.size {
      market.leads_to(number, days[number - 1].prices, days[number])
    }
}

pub type History {
  pub readonly market: Market,
  pub readonly days: List<Day>,
  pub readonly repeat: Repeat?,
}
  // Every price is within its seller's limits, nobody who is due skips a turn, and every change
  // names the rival that caused it.
  claim is_played_out(@market, @days)
  // A repeat is declared only when all the prices and the schedule have returned.
  claim match @repeat {
    some(repeat) =>
      repeat.again == @days.size - 1 and is_same_state(@market, @days, repeat.first, repeat.again)
    none => @days.size == horizon + 1
  }
  claim @days.size <= horizon + 1

pub fn History.new(take market: Market) -> History {
  claim result.market == market

  // No repeat is overlooked: if two days ended in the same state, they're the two that it names.
  claim every again in 0..result.days.size {
    every first in 0..again {
      if is_same_state(market, result.days, first, again) {
        result.repeat == Repeat { first, again }
      }
    }
  }

  var days: List<Day> = [market.opening_day()]
  var seen = Map<(List<Price>, Int), Size>()
  loop {
    invariant is_played_out(market, days) and days.size <= horizon + 1

    // The map holds exactly the days before today, each under its own state.
    invariant every key, number in seen {
      number < days.size - 1 and key == (days[number].prices, market.place_in_schedule(number))
    }

    invariant every number in 0..days.size - 1 {
      seen.get((days[number].prices, market.place_in_schedule(number))) == number
    }

    today = days.size - 1
    state = (days[today].prices, market.place_in_schedule(today))
    if seen.get(state) is some(first) {
      return History { market, days, repeat: Repeat { first, again: today } }
    }

    if today == horizon { return History { market, days, repeat: none } }
    seen[state] = today
    days.push(market.play_day(today + 1, days[today].prices))
  }
}

pub fn History.reaches(self, number: Size) -> Bool { number < @days.size or @repeat is not none }

// After a repeat, a day is the same as the one a whole number of laps before it.
pub fn History.day(self, number: Size) -> read Day {
  require @reaches(number)

  if number >= @days.size and @repeat is some(repeat) {
    return @days[repeat.first + 1 + (number - repeat.again - 1) % repeat.length()]
  }

  @days[number]
}

// This is 0 if no price ever changed.
pub fn History.last_busy_day(self) -> Size {
  @days.find_last_where(day => day.changes.any(change => change is not none)) else 0
}

// A repeat in which nothing moves is a standstill, and not a cycle.
pub fn History.cycle(self) -> Repeat? {
  claim result is none or result == @repeat
  claim if @repeat is some(repeat) {
    (result is none) == every number in repeat.first + 1..=repeat.again {
      every change in @days[number].changes { change is none }
    }
  }

  repeat = try @repeat
  if @last_busy_day() > repeat.first { repeat } else { none }
}

// The first two days that look like a cycle and aren't one. The prices left and came back, but at
// another place in the schedule, and the next day went differently.
pub fn History.false_alarm(self) -> (Size, Size)? {
  claim if result is some((earlier, later)) {
    earlier + 1 < later < @days.size - 1
      and @days[earlier].prices == @days[later].prices
      and @days[earlier + 1].prices != @days[later + 1].prices
      and @market.place_in_schedule(earlier) != @market.place_in_schedule(later)
  }

  var last_seen = Map<List<Price>, Size>()
  for number in 0..@days.size - 1 {
    invariant every key, earlier in last_seen { earlier < number and key == @days[earlier].prices }

    prices = @days[number].prices
    if last_seen.get(prices) is some(earlier)
        and earlier + 1 < number
        and @days[earlier + 1].prices != @days[number + 1].prices {
      proof if @market.place_in_schedule(earlier) == @market.place_in_schedule(number) {
        state_settles_next_day(
          @market,
          earlier,
          number,
          prices,
          @days[earlier + 1],
          @days[number + 1],
        )
      }

      return (earlier, number)
    }

    last_seen[prices] = number
  }

  none
}
