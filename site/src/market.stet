// A few sellers who watch one another, and what they do in a day.
must only panic explicitly

import ./money { Markup, Price }
import ./rewrite { Rewrite, are_possible }
import ./rule { Reason, Rule }
import ./seller { Seller }
import ./shop { Shop, max_shops }
import ./week { Weekday }

pub const min_shops = 2

// `sellers` has the rules and prices that the shops open with. The rewrites are in no order.
pub data Market { sellers: List<Seller>, rewrites: List<Rewrite> = [] }
  where min_shops <= sellers.size <= max_shops
    and all_have_rivals(sellers)
    and are_possible(rewrites, sellers.size)

// A seller moved their price, because of the price that `rival` was asking at that moment. `markup`
// is the percentage that it was made with.
pub data Change {
  from: Price,
  to: Price,
  rival: Shop,
  rival_price: Price,
  markup: Markup,
  reason: Reason,
}

// Both lists go by shop. The prices are those at the day's end.
pub data Day { prices: List<Price>, changes: List<Change?> }

pub spec fn Day.is_quiet(self) -> Bool {
  every change in @changes { change is none }
}

// Nobody watches their own shop, or one that isn't there.
pub fn all_have_rivals(sellers: [Seller]) -> Bool {
  claim result == every shop in 0..sellers.size {
    if sellers[shop].rule.watch is :shop(rival) { rival != shop and rival < sellers.size }
  }

  for shop, seller in sellers {
    if not seller.rule.has_a_rival(shop, sellers.size) { return false }
  }

  true
}

// The rewrite is the shop's latest, on or before that day.
spec fn Market.is_in_force(self, rewrite: Rewrite, shop: Shop, number: Size) -> Bool {
  rewrite.shop == shop and rewrite.day <= number and every other in @rewrites {
    other.shop != shop or other.day <= rewrite.day or other.day > number
  }
}

// The rule that a shop goes by when its turn comes on that day.
pub fn Market.rule_on(self, shop: Shop, number: Size) -> read Rule {
  require shop < @sellers.size
  claim if @rewrites.all(it => it.shop != shop or it.day > number) {
    result == @sellers[shop].rule
  } else {
    any rewrite in @rewrites { @is_in_force(rewrite, shop, number) }
  }

  claim every rewrite in @rewrites {
    if @is_in_force(rewrite, shop, number) { result == rewrite.rule }
  }

  claim result.has_a_rival(shop, @sellers.size)

  var latest: Size? = none
  for at, rewrite in @rewrites {
    invariant if latest is some(found) {
      found < at and @rewrites[found].shop == shop and @rewrites[found].day <= number
    }

    invariant every seen in @rewrites[..at] {
      if seen.shop == shop and seen.day <= number {
        latest is some(found) and seen.day <= @rewrites[found].day
      }
    }

    if rewrite.shop != shop or rewrite.day > number { continue }
    if latest is some(found) and @rewrites[found].day > rewrite.day { continue }
    latest = at
  }

  if latest is some(found) { @rewrites[found].rule } else { @sellers[shop].rule }
}

// The day from which no rule changes again. It's 0 if there are no rewrites.
pub fn Market.last_rewrite_day(self) -> Size {
  claim every rewrite in @rewrites { rewrite.day <= result }
  claim if @rewrites.is_empty() { result == 0 } else { @rewrites.any(it => it.day == result) }

  @rewrites.map(it => it.day).max() else 0
}

// The verdict takes the market to open with this day's prices. It's the night before the last
// rewrite.
pub fn Market.fresh_start(self) -> Size {
  claim result == if @rewrites.is_empty() { 0 } else { @last_rewrite_day() - 1 }

  max(@last_rewrite_day() - 1, 0)
}

pub fn Market.last_rule(self, shop: Shop) -> read Rule {
  require shop < @sellers.size

  @rule_on(shop, @last_rewrite_day())
}

pub fn Market.rival_of(self, shop: Shop, number: Size, prices: [Price]) -> Shop {
  require shop < @sellers.size and prices.size == @sellers.size
  claim @rule_on(shop, number).watches(shop, result, prices)

  watch = @rule_on(shop, number).watch
  if watch is :shop(rival) { return rival }

  var best: Shop = if shop == 0 { 1 } else { 0 }
  for other, price in prices {
    is_better = if watch == :cheapest { price < prices[best] } else { price > prices[best] }
    if other != shop and is_better { best = other }
  }

  best
}

// Going from each shop to the rival that it watches on that day, at these prices, leads back to
// this one.
pub fn Market.leads_back_to(self, shop: Shop, number: Size, prices: [Price]) -> Bool {
  require shop < @sellers.size and prices.size == @sellers.size

  var reached = shop
  for _ in @sellers {
    reached = @rival_of(reached, number, prices)
    if reached == shop { return true }
  }

  false
}

pub spec fn Market.is_within_limits(self, number: Size, prices: [Price]) -> Bool {
  prices.size == @sellers.size and every shop in 0..prices.size {
    @rule_on(shop, number).floor <= prices[shop] <= @rule_on(shop, number).ceiling
  }
}

// The prices that a shop sees when its turn comes. Those with an earlier turn have already updated,
// and the rest haven't.
pub spec fn prices_seen(shop: Shop, before: [Price], after: [Price]) -> [Price] {
  after[..shop] + before[shop..]
}

// A price stands still only if its seller isn't due or is content. Otherwise a change names the
// rival that the seller watches, and answers what that rival was asking at that moment.
pub spec fn accounts_for(rule: Rule, shop: Shop, number: Size, before: [Price], day: Day) -> Bool {
  seen = prices_seen(shop, before, day.prices)
  match day.changes[shop] {
    none => day.prices[shop] == before[shop]
      and (not rule.is_due(number, before[shop]) or rule.is_content(shop, seen))
    some(change) => change.from == before[shop]
      and change.to == day.prices[shop]
      and change.from != change.to
      and rule.is_due(number, before[shop])
      and rule.watches(shop, change.rival, seen)
      and change.rival_price == seen[change.rival]
      and change.markup == rule.markup
      and change.to == rule.answer(change.rival_price).price
      and change.reason == rule.answer(change.rival_price).reason
  }
}

// The rules turn the prices `before` into `day`, on the day with this number.
pub spec fn Market.leads_to(self, number: Size, before: [Price], day: Day) -> Bool {
  before.size == @sellers.size
    and @is_within_limits(number, day.prices)
    and day.changes.size == @sellers.size
    and every shop in 0..@sellers.size {
      accounts_for(@rule_on(shop, number), shop, number, before, day)
    }
}

pub fn Market.opening_day(self) -> Day {
  claim @is_within_limits(0, result.prices)
  claim every shop, seller in @sellers { result.prices[shop] == seller.opening_price() }

  Day {
    prices: @sellers.map(seller => seller.opening_price()),
    changes: List.filled(@sellers.size, none),
  }
}

// What a shop does when its turn comes on day `number`, and it sees these prices.
fn Market.take_turn(self, shop: Shop, number: Size, prices: [Price]) -> Change? {
  require shop < @sellers.size and prices.size == @sellers.size

  // A seller who is due never sits on a price that their rule would change.
  spec answered = @rule_on(shop, number).answer(prices[@rival_of(shop, number, prices)]).price
  claim (result is not none)
    == (@rule_on(shop, number).is_due(number, prices[shop]) and answered != prices[shop])
  claim if result is some(change) { change.rival == @rival_of(shop, number, prices) }

  rule = @rule_on(shop, number)
  if not rule.is_due(number, prices[shop]) { return none }
  rival = @rival_of(shop, number, prices)
  answer = rule.answer(prices[rival])
  if answer.price == prices[shop] { return none }

  Change {
    from: prices[shop],
    to: answer.price,
    rival,
    rival_price: prices[rival],
    markup: rule.markup,
    reason: answer.reason,
  }
}

pub fn Market.play_day(self, number: Size, before: [Price]) -> Day {
  require before.size == @sellers.size
  claim @leads_to(number, before, result)

  var day = Day { prices: before, changes: [] }
  for shop in 0..@sellers.size {
    invariant day.prices.size == before.size and day.changes.size == shop
    invariant day.prices[shop..] == before[shop..]
    invariant every earlier in 0..shop {
      @rule_on(earlier, number).allows(day.prices[earlier])
        and accounts_for(@rule_on(earlier, number), earlier, number, before, day)
    }

    turn = @take_turn(shop, number, day.prices)
    if turn is some(change) { day.prices[shop] = change.to }
    day.changes.push(turn)
  }

  day
}

// The schedule comes round every week, or every day if none of the last rules cares which day it
// is.
pub fn Market.place_in_schedule(self, number: Size) -> Int {
  spec are_days_alike = every shop in 0..@sellers.size {
    every weekday: Weekday {
      @last_rule(shop).days.has(weekday) == @last_rule(shop).days.has(:monday)
    }
  }

  claim result == if are_days_alike { 0 } else { number % 7 }

  for shop in 0..@sellers.size {
    if @last_rule(shop).minds_the_weekday() { return number % 7 }
  }

  0
}

// From the last rewrite on, every day has the same rules.
pub proof fn last_rules_stay(market: Market, number: Size) {
  require number >= market.last_rewrite_day()
  claim every shop in 0..market.sellers.size {
    market.rule_on(shop, number) == market.last_rule(shop)
  }
}

// From two days at the same place in the schedule, the last rules have the same sellers update on
// every day after.
pub proof fn same_place_means_same_schedule(market: Market, a: Size, b: Size, later: Size) {
  require market.place_in_schedule(a) == market.place_in_schedule(b)
  require Size.of(a + later) is not none and Size.of(b + later) is not none
  claim every shop in 0..market.sellers.size {
    market.last_rule(shop).updates_on(a + later) == market.last_rule(shop).updates_on(b + later)
  }
}

// From the last rewrite on, the prices and the place in the schedule leave only one way for the
// next day to go.
pub proof fn state_settles_next_day(
  market: Market,
  a: Size,
  b: Size,
  prices: [Price],
  after_a: Day,
  after_b: Day,
) {
  require market.place_in_schedule(a) == market.place_in_schedule(b)
  require a >= market.last_rewrite_day() and b >= market.last_rewrite_day()
  require Size.of(a + 1) is not none and Size.of(b + 1) is not none
  require market.leads_to(a + 1, prices, after_a) and market.leads_to(b + 1, prices, after_b)
  claim after_a == after_b

  last_rules_stay(market, a + 1)

  // The second day goes by the same rules as the first.
  last_rules_stay(market, b + 1)

  // The same sellers are due on both days, and each turn is settled by the ones before it.
  same_place_means_same_schedule(market, a, b, 1)
  first_turns_agree(market, market, a + 1, prices, after_a, after_b, market.sellers.size)
}

// Two markets with the same rules in force make the same of a day.
pub proof fn first_turns_agree(
  market: Market,
  twin: Market,
  number: Size,
  before: [Price],
  one: Day,
  other: Day,
  turns: Size,
) {
  require market.leads_to(number, before, one) and twin.leads_to(number, before, other)
  require every shop in 0..market.sellers.size {
    market.rule_on(shop, number) == twin.rule_on(shop, number)
  }

  require turns <= market.sellers.size
  claim one.prices[..turns] == other.prices[..turns]
  claim one.changes[..turns] == other.changes[..turns]

  if turns > 0 {
    first_turns_agree(market, twin, number, before, one, other, turns - 1)
  }
}
