// A few sellers who watch one another, and what they do in a day.
must only panic explicitly

import ./money { Markup, Price }
import ./seller { Reason, Seller, Shop, max_shops }
import ./week { Weekday }

pub const min_shops = 2

pub data Market { sellers: List<Seller> }
  where min_shops <= sellers.size <= max_shops and all_have_rivals(sellers)

// A seller moved their price, because of the price that `rival` was asking at that moment. `markup`
// is the percentage that it was made with.
pub data Change {
  from: Price,
  to: Price,
  rival: Shop,
  rival_price: Price,
  markup: Markup,
  reason: Reason,
}

// Both lists go by shop. The prices are those at the day's end.
pub data Day { prices: List<Price>, changes: List<Change?> }

pub spec fn Day.is_quiet(self) -> Bool {
  every change in @changes { change is none }
}

// Nobody watches their own shop, or one that isn't there.
pub fn all_have_rivals(sellers: [Seller]) -> Bool {
  claim result == every shop in 0..sellers.size {
    if sellers[shop].watch is :shop(rival) { rival != shop and rival < sellers.size }
  }

  for shop, seller in sellers {
    if seller.watch is :shop(rival) and (rival == shop or rival >= sellers.size) { return false }
  }

  true
}

// Whether `rival` is the one that a shop goes by when it sees these prices. A tie goes to the one
// who comes first in the market.
pub spec fn Market.watches(self, shop: Shop, rival: Shop, prices: [Price]) -> Bool {
  rival != shop and rival < prices.size and match @sellers[shop].watch {
    :shop(named) => rival == named
    :cheapest => every other in 0..prices.size {
      other == shop
        or prices[rival] < prices[other]
        or (prices[rival] == prices[other] and rival <= other)
    }
    :dearest => every other in 0..prices.size {
      other == shop
        or prices[rival] > prices[other]
        or (prices[rival] == prices[other] and rival <= other)
    }
  }
}

pub fn Market.rival_of(self, shop: Shop, prices: [Price]) -> Shop {
  require shop < @sellers.size and prices.size == @sellers.size
  claim @watches(shop, result, prices)

  watch = @sellers[shop].watch
  if watch is :shop(rival) { return rival }

  var best: Shop = if shop == 0 { 1 } else { 0 }
  for other, price in prices {
    is_better = if watch == :cheapest { price < prices[best] } else { price > prices[best] }
    if other != shop and is_better { best = other }
  }

  best
}

// Going from each shop to the rival that it watches at these prices leads back to this one.
pub fn Market.leads_back_to(self, shop: Shop, prices: [Price]) -> Bool {
  require shop < @sellers.size and prices.size == @sellers.size

  var reached = shop
  for _ in @sellers {
    reached = @rival_of(reached, prices)
    if reached == shop { return true }
  }

  false
}

pub spec fn Market.is_within_limits(self, prices: [Price]) -> Bool {
  prices.size == @sellers.size and every shop in 0..prices.size {
    @sellers[shop].floor <= prices[shop] <= @sellers[shop].ceiling
  }
}

// The prices that a shop sees when its turn comes. Those with an earlier turn have already updated,
// and the rest haven't.
pub spec fn prices_seen(shop: Shop, before: [Price], after: [Price]) -> [Price] {
  after[..shop] + before[shop..]
}

// A shop's rule would leave its price where it is.
pub spec fn Market.is_content(self, shop: Shop, prices: [Price]) -> Bool {
  every rival in 0..@sellers.size {
    if @watches(shop, rival, prices) { prices[shop] == @sellers[shop].answer(prices[rival]).price }
  }
}

// A price stands still only if its seller isn't due or is content. Otherwise a change names the
// rival that the seller watches, and answers what that rival was asking at that moment.
pub spec fn Market.accounts_for(self, shop: Shop, number: Size, before: [Price], day: Day) -> Bool {
  seller = @sellers[shop]
  seen = prices_seen(shop, before, day.prices)
  match day.changes[shop] {
    none => day.prices[shop] == before[shop]
      and (not seller.updates_on(number) or @is_content(shop, seen))
    some(change) => change.from == before[shop]
      and change.to == day.prices[shop]
      and change.from != change.to
      and seller.updates_on(number)
      and @watches(shop, change.rival, seen)
      and change.rival_price == seen[change.rival]
      and change.markup == seller.markup
      and change.to == seller.answer(change.rival_price).price
      and change.reason == seller.answer(change.rival_price).reason
  }
}

// The rules turn the prices `before` into `day`, on the day with this number.
pub spec fn Market.leads_to(self, number: Size, before: [Price], day: Day) -> Bool {
  @is_within_limits(before)
    and @is_within_limits(day.prices)
    and day.changes.size == @sellers.size
    and every shop in 0..@sellers.size { @accounts_for(shop, number, before, day) }
}

pub fn Market.opening_day(self) -> Day {
  claim @is_within_limits(result.prices)
  claim every shop, seller in @sellers { result.prices[shop] == seller.opening_price() }

  Day {
    prices: @sellers.map(seller => seller.opening_price()),
    changes: List.filled(@sellers.size, none),
  }
}

// What a shop does when its turn comes on day `number`, and it sees these prices.
fn Market.take_turn(self, shop: Shop, number: Size, prices: [Price]) -> Change? {
  require shop < @sellers.size and prices.size == @sellers.size

  // A seller who is due never sits on a price that their rule would change.
  spec wanted = @sellers[shop].answer(prices[@rival_of(shop, prices)]).price
  claim (result is not none) == (@sellers[shop].updates_on(number) and wanted != prices[shop])
  claim if result is some(change) { change.rival == @rival_of(shop, prices) }

  if not @sellers[shop].updates_on(number) { return none }
  rival = @rival_of(shop, prices)
  answer = @sellers[shop].answer(prices[rival])
  if answer.price == prices[shop] { return none }

  Change {
    from: prices[shop],
    to: answer.price,
    rival,
    rival_price: prices[rival],
    markup: @sellers[shop].markup,
    reason: answer.reason,
  }
}

pub fn Market.play_day(self, number: Size, before: [Price]) -> Day {
  proved require @is_within_limits(before)
  claim @leads_to(number, before, result)

  var day = Day { prices: before, changes: [] }
  for shop in 0..@sellers.size {
    invariant @is_within_limits(day.prices) and day.changes.size == shop
    invariant day.prices[shop..] == before[shop..]
    invariant every earlier in 0..shop { @accounts_for(earlier, number, before, day) }

    turn = @take_turn(shop, number, day.prices)
    if turn is some(change) { day.prices[shop] = change.to }
    day.changes.push(turn)
  }

  day
}

// The schedule comes round every week, or every day if nobody cares which day it is.
pub fn Market.place_in_schedule(self, number: Size) -> Int {
  spec are_days_alike = every seller in @sellers {
    every weekday: Weekday { seller.days.has(weekday) == seller.days.has(:monday) }
  }

  claim result == if are_days_alike { 0 } else { number % 7 }

  if @sellers.any(seller => seller.minds_the_weekday()) { number % 7 } else { 0 }
}

// From two days at the same place in the schedule, the same sellers are due on every day after.
pub proof fn same_place_means_same_schedule(market: Market, a: Size, b: Size, later: Size) {
  require market.place_in_schedule(a) == market.place_in_schedule(b)
  require Size.of(a + later) is not none and Size.of(b + later) is not none
  claim every seller in market.sellers {
    seller.updates_on(a + later) == seller.updates_on(b + later)
  }
}

// The prices and the place in the schedule leave only one way for the next day to go.
pub proof fn state_settles_next_day(
  market: Market,
  a: Size,
  b: Size,
  prices: [Price],
  after_a: Day,
  after_b: Day,
) {
  require market.place_in_schedule(a) == market.place_in_schedule(b)
  require Size.of(a + 1) is not none and Size.of(b + 1) is not none
  require market.leads_to(a + 1, prices, after_a) and market.leads_to(b + 1, prices, after_b)
  claim after_a == after_b

  // The same sellers are due on both days, and each turn is settled by the ones before it.
  same_place_means_same_schedule(market, a, b, 1)
  first_turns_agree(market, a + 1, prices, after_a, after_b, market.sellers.size)
}

proof fn first_turns_agree(
  market: Market,
  number: Size,
  before: [Price],
  one: Day,
  other: Day,
  turns: Size,
) {
  require market.leads_to(number, before, one) and market.leads_to(number, before, other)
  require turns <= market.sellers.size
  claim one.prices[..turns] == other.prices[..turns]
  claim one.changes[..turns] == other.changes[..turns]

  if turns > 0 {
    first_turns_agree(market, number, before, one, other, turns - 1)
  }
}

pub fn Market.with_newcomer(self) -> Market {
  require @sellers.size < max_shops

  Market {
    sellers: @sellers + [Seller { watch: :cheapest, markup: -10, floor: 20_00, ceiling: 500_00 }],
  }
}

// Anyone who watched the shop that closes turns to the cheapest rival.
pub fn Market.without_last_shop(self) -> Market {
  require @sellers.size > min_shops

  last = @sellers.size - 1
  Market {
    sellers: @sellers[..last].map(it => Seller {
      ..it,
      watch: if it.watch == :shop(last) { :cheapest } else { it.watch },
    }),
  }
}
