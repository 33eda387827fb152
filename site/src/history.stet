// A market's days, played until its whole state comes round again.
must only panic explicitly

import ./direction { Direction, direction_of }
import ./edits { earlier_rules_ignore_a_rewrite, without_rewrite }
import ./market {
  Day, Market, first_turns_agree, last_rules_stay, same_place_means_same_schedule,
  state_settles_next_day,
}
import ./money { Price }
import ./shop { Shop }
import ./week { weekday_of }

// The page gives up looking for a repeat after three years.
pub const horizon = 3 * 365

// Day `again` ended in the same state as day `first`.
pub data Repeat { first: Size, again: Size } where first < again

pub fn Repeat.length(self) -> Size { @again - @first }

// A day before the last rewrite matches no other, since the rules have yet to change.
spec fn is_same_state(market: Market, days: [Day], a: Size, b: Size) -> Bool {
  min(a, b) >= market.last_rewrite_day()
    and days[a].prices == days[b].prices
    and market.place_in_schedule(a) == market.place_in_schedule(b)
}

spec fn is_played_out(market: Market, days: [Day]) -> Bool {
  days.size >= 1
    and (every number, day in days {
      market.is_within_limits(number, day.prices) and day.changes.size == market.sellers.size
    })
    and (every shop, seller in market.sellers { days[0].prices[shop] == seller.opening_price() })
    and days[0].is_quiet()
    and every number in 1..days.size {
      market.leads_to(number, days[number - 1].prices, days[number])
    }
}

pub type History {
  pub readonly market: Market,
  pub readonly days: List<Day>,
  pub readonly repeat: Repeat?,
}
  // Every price is within the limits then in force, nobody who is due skips a turn, and every
  // change names the rival that caused it.
  claim is_played_out(@market, @days)
  // A repeat is declared only when all the prices and the schedule have returned, under the last
  // rules.
  claim match @repeat {
    some(repeat) =>
      repeat.again == @days.size - 1 and is_same_state(@market, @days, repeat.first, repeat.again)
    none => @days.size == horizon + 1
  }
  claim @days.size <= horizon + 1

pub fn History.new(take market: Market) -> History {
  claim terminates
  claim result.market == market

  // No repeat is overlooked: if two days ended in the same state, they're the two that it names.
  claim every again in 0..result.days.size {
    every first in 0..again {
      if is_same_state(market, result.days, first, again) {
        result.repeat == Repeat { first, again }
      }
    }
  }

  settled = market.last_rewrite_day()
  var days: List<Day> = [market.opening_day()]
  var seen = Map<(List<Price>, Int), Size>()
  loop {
    decreases horizon + 1 - days.size
    invariant is_played_out(market, days) and days.size <= horizon + 1

    // The map holds exactly the days from the last rewrite to yesterday, each under its own state.
    invariant every key, number in seen {
      settled <= number < days.size - 1
        and key == (days[number].prices, market.place_in_schedule(number))
    }

    invariant every number in settled..days.size - 1 {
      seen.get((days[number].prices, market.place_in_schedule(number))) == number
    }

    today = days.size - 1
    state = (days[today].prices, market.place_in_schedule(today))
    if seen.get(state) is some(first) {
      return History { market, days, repeat: Repeat { first, again: today } }
    }

    if today == horizon { return History { market, days, repeat: none } }
    if today >= settled { seen[state] = today }
    days.push(market.play_day(today + 1, days[today].prices))
  }
}

pub fn History.reaches(self, number: Size) -> Bool { number < @days.size or @repeat is not none }

// The day that was played in place of this one. After a repeat, it's a whole number of laps
// earlier.
fn History.played_as(self, number: Size) -> Size {
  require @reaches(number)
  claim result < @days.size

  if number >= @days.size and @repeat is some(repeat) {
    return repeat.first + 1 + (number - repeat.again - 1) % repeat.length()
  }

  number
}

// The page reads every day through this, including those after a repeat, which are never played.
pub fn History.day(self, number: Size) -> read Day {
  require @reaches(number)
  claim @market.is_within_limits(number, result.prices)
    and result.changes.size == @market.sellers.size
  claim if number < @days.size { result == @days[number] }

  proof if number >= @days.size {
    last_rules_stay(@market, number)
    last_rules_stay(@market, @played_as(number))
  }

  @days[@played_as(number)]
}

// Played or not, each day is the one that the rules make of the day before.
pub proof fn every_day_follows_the_rules(history: History, number: Size) {
  require number >= 1 and history.reaches(number)
  claim history.market.leads_to(number, history.day(number - 1).prices, history.day(number))

  if number >= history.days.size and history.repeat is some(repeat) {
    (today, yesterday) = (history.played_as(number), history.played_as(number - 1))
    laps_keep_the_schedule(history, number - 1)
    laps_go_round(history, number)

    // Even where one lap meets the next, today's copy was played from the state that yesterday's
    // ended in.
    prove is_same_state(history.market, history.days, today - 1, yesterday)

    // So the rules led from yesterday's prices to today's, on the day that was played.
    prove history.market.leads_to(today, history.day(number - 1).prices, history.day(number))

    // The rules were the same then as now.
    last_rules_stay(history.market, today)
    last_rules_stay(history.market, number)

    // The same sellers were due then as now.
    same_place_means_same_schedule(history.market, today - 1, number - 1, 1)
  }
}

// Before a rewrite's day, every price and cause is what it would be without it.
pub proof fn a_rewrite_never_changes_the_past(
  history: History,
  without: History,
  index: Size,
  number: Size,
) {
  require index < history.market.rewrites.size and number < history.market.rewrites[index].day
  require without.market == without_rewrite(history.market, index)
  claim history.reaches(number) and without.reaches(number)
  claim history.day(number) == without.day(number)

  if number > 0 {
    a_rewrite_never_changes_the_past(history, without, index, number - 1)

    // So both days begin with the same prices. This one follows its market's rules.
    every_day_follows_the_rules(history, number)

    // The one without the rewrite does too.
    every_day_follows_the_rules(without, number)

    // Those rules are the same until the rewrite's day.
    prove every shop in 0..history.market.sellers.size {
      history.market.rule_on(shop, number) == without.market.rule_on(shop, number)
    } by {
      earlier_rules_ignore_a_rewrite(history.market, index, shop, number)
    }

    first_turns_agree(
      history.market,
      without.market,
      number,
      history.day(number - 1).prices,
      history.day(number),
      without.day(number),
      history.market.sellers.size,
    )
  }
}

// A robot only moves out of turn on the day of its own rewrite, and from outside the new limits.
pub proof fn only_new_limits_wake_a_robot(history: History, shop: Shop, number: Size) {
  require number >= 1 and history.reaches(number) and shop < history.market.sellers.size
  require history.day(number).changes[shop] is not none
  require not history.market.rule_on(shop, number).updates_on(number)
  claim any rewrite in history.market.rewrites {
    rewrite.shop == shop
      and rewrite.day == number
      and not rewrite.rule.allows(history.day(number - 1).prices[shop])
  }

  every_day_follows_the_rules(history, number)
}

proof fn laps_go_round(history: History, number: Size) {
  require number >= history.days.size and history.reaches(number)

  spec yesterday = history.played_as(number - 1)
  claim if history.repeat is some(repeat) {
    history.played_as(number)
      == (if yesterday == repeat.again { repeat.first } else { yesterday }) + 1
  }
}

proof fn laps_keep_the_schedule(history: History, number: Size) {
  require history.reaches(number)
  claim history.market.place_in_schedule(history.played_as(number))
    == history.market.place_in_schedule(number)

  if number >= history.days.size {
    laps_keep_the_schedule(history, number - 1)
    laps_go_round(history, number)
  }
}

// "It all happens again, forever": each later day comes back a lap on, with the same changes.
pub proof fn a_repeat_lasts_forever(history: History, repeat: Repeat, number: Size) {
  require history.repeat == repeat and number > repeat.first
  require Size.of(number + repeat.length()) is not none
  claim history.day(number + repeat.length()) == history.day(number)

  if number > repeat.again {
    remainder_comes_round(number - repeat.again - 1, repeat.length())
  }

  prove history.played_as(number + repeat.length()) == history.played_as(number)
}

proof fn remainder_comes_round(count: Int, length: Int) {
  require count >= 0 and length > 0
  claim (count + length) % length == count % length
}

// The prices on the last day that was played.
pub fn History.final_prices(self) -> [Price] { @days[@days.size - 1].prices }

// The way that a shop's price has gone, from the end of that day to the end of the last.
pub fn History.direction_since(self, number: Size, shop: Shop) -> Direction {
  require number < @days.size and shop < @market.sellers.size

  direction_of(@days[number].prices[shop], @final_prices()[shop])
}

// This is 0 if no price ever changed.
pub fn History.last_busy_day(self) -> Size {
  claim result < @days.size
  claim result == 0 or @days[result].prices != @days[result - 1].prices
  claim every number in result + 1..@days.size { @days[number].is_quiet() }

  @days.find_last_where(day => day.changes.any(change => change is not none)) else 0
}

// A repeat in which nothing moves is a standstill, and not a cycle.
pub fn History.cycle(self) -> Repeat? {
  claim result is none or result == @repeat
  claim if @repeat is some(repeat) {
    (result is none) == every number in repeat.first + 1..=repeat.again { @days[number].is_quiet() }
  }

  repeat = try @repeat
  if @last_busy_day() > repeat.first { repeat } else { none }
}

// Its state has come round again with nothing moving in between.
pub fn History.has_stopped(self) -> Bool { @repeat is not none and @cycle() is none }

// "Nothing moves after day N".
pub proof fn a_stop_lasts_forever(history: History, number: Size) {
  require history.has_stopped() and number > history.last_busy_day()
  claim history.day(number).is_quiet()
  claim history.day(number).prices == history.day(history.last_busy_day()).prices

  prove history.played_as(number) > history.last_busy_day()

  every_day_follows_the_rules(history, number)
  if number - 1 > history.last_busy_day() { a_stop_lasts_forever(history, number - 1) }
}

// A market only stops when nobody who updates has anything left to do, whatever their day.
pub proof fn a_stop_contents_everyone(history: History, shop: Shop) {
  require history.has_stopped() and shop < history.market.sellers.size
  claim history.market.last_rule(shop).days.is_empty()
    or history.market.last_rule(shop).is_content(shop, history.day(history.last_busy_day()).prices)

  if history.market.last_rule(shop).days.first() is some(weekday) {
    // One of the seller's own days, after the stop.
    due = 7 * history.days.size + Int(weekday) + 1
    prove weekday_of(due) == weekday
    a_stop_lasts_forever(history, due - 1)
    a_stop_lasts_forever(history, due)
    every_day_follows_the_rules(history, due)
    last_rules_stay(history.market, due)
  }
}

// Under the last rules, the prices left and came back, and the next day went differently.
spec fn is_false_alarm(market: Market, days: [Day], earlier: Size, later: Size) -> Bool {
  market.last_rewrite_day() <= earlier < later < days.size - 1
    and days[earlier].prices == days[later].prices
    and (any between in earlier + 1..later { days[between].prices != days[later].prices })
    and days[earlier + 1].prices != days[later + 1].prices
}

// The first two days that look like a cycle, but are at different places in the schedule.
pub fn History.false_alarm(self) -> (Size, Size)? {
  claim if result is some((earlier, later)) {
    is_false_alarm(@market, @days, earlier, later)
      and @market.place_in_schedule(earlier) != @market.place_in_schedule(later)
  }

  claim every later in 0..(result else (0, @days.size)).1 {
    every earlier in 0..later { not is_false_alarm(@market, @days, earlier, later) }
  }

  for later in 0..@days.size - 1 {
    earlier = @false_match_for(later) else continue
    proof if @market.place_in_schedule(earlier) == @market.place_in_schedule(later) {
      state_settles_next_day(
        @market,
        earlier,
        later,
        @days[later].prices,
        @days[earlier + 1],
        @days[later + 1],
      )
    }

    return (earlier, later)
  }

  none
}

fn History.false_match_for(self, later: Size) -> Size? {
  require later < @days.size - 1
  claim match result {
    some(earlier) => is_false_alarm(@market, @days, earlier, later)
    none => every earlier in 0..later { not is_false_alarm(@market, @days, earlier, later) }
  }

  var has_left = false
  for earlier in reverse @market.last_rewrite_day()..later {
    invariant has_left
      == any between in earlier..later { @days[between].prices != @days[later].prices }

    if @days[earlier].prices != @days[later].prices {
      has_left = true
    } else if has_left and @days[earlier + 1].prices != @days[later + 1].prices {
      return earlier
    }
  }

  none
}
