import ./market { Change }
import ./samples { Sketch, copycats, lively_market, market_from, pair }
import ./scenes
import ./seller { Reason, Seller, Shop }
import ./week { Weekday }

test "daily sellers cycle as soon as their prices return" {
  history = History(copycats(Weekday.all))
  expect history.cycle() == Repeat { first: 0, again: 2 }
  expect history.day(1001).prices == [20_00, 10_00, 20_00]
}

test "prices that return on another weekday aren't a cycle yet" {
  history = History(copycats([:monday, :tuesday, :wednesday]))
  expect history.day(2).prices == history.day(0).prices
  expect history.cycle() == Repeat { first: 0, again: 14 }
}

test "a false alarm is found when the prices had stood for several days" {
  var market = scenes.weekly_war
  market.sellers[0].days = [:tuesday, :wednesday, :thursday, :friday]
  market.sellers[1].days = [:monday, :tuesday, :wednesday, :thursday, :friday]
  market.sellers[2].days = [:wednesday, :friday, :sunday]
  history = History(market)

  // They stand from day 5 to day 8. When they return on day 17, they last only a day.
  expect history.day(each(5, 8, 17)).prices == [150_00, 142_50, 165_00]
  expect history.false_alarm() == (7, 17)
}

test "a market that has stopped repeats, but isn't a cycle" {
  history = History(pair(-200, 250))
  expect history.repeat == Repeat { first: 1, again: 2 }
  expect history.cycle() is none and history.last_busy_day() == 1
}

test "a slow drift is never declared anything" {
  history = History(pair(0, 1))
  expect history.repeat is none and history.days.size == 1096
}

// The rules again, written the long way and sharing no code with the market.
fn plain_turn(seller: Seller, shop: Shop, number: Int, prices: [Price]) -> Change? {
  if not seller.days.has(Weekday.all[(number - 1) % 7]) { return none }

  others = List.filled_by(prices.size, other => other).filter(other => other != shop)
  rival: Shop = match seller.watch {
    :shop(named) => named
    :cheapest => others.sorted_by(other => (prices[other], other))[0]
    :dearest => others.sorted_by(other => (-prices[other], other))[0]
  }

  thousandths = prices[rival] * 1000 + prices[rival] * seller.markup
  var to = thousandths / 1000 + (if thousandths % 1000 >= 500 { 1 } else { 0 })
  var reason = Reason.followed
  if to > seller.ceiling { (to, reason) = (seller.ceiling, :held_at_ceiling) }
  if to < seller.floor and seller.at_floor == :hold {
    (to, reason) = (seller.floor, :held_at_floor)
  }

  if to < seller.floor { (to, reason) = (seller.ceiling, :gave_up) }
  if to == prices[shop] { return none }

  Change {
    from: prices[shop],
    to,
    rival,
    rival_price: prices[rival],
    markup: seller.markup,
    reason,
  }
}

test "every price and change matches a plain model, even long after a repeat" (
  a: Sketch,
  b: Sketch,
  more: List<Sketch>,
  seed: u32,
) {
  market = each(market_from(a, b, more), lively_market(seed))
  history = History(market)
  var prices: List<Price> = market.sellers.map(it => max(it.floor, min(it.opening, it.ceiling)))
  expect history.day(0).prices == prices
  for number in 1..=(if history.repeat is none { horizon } else { 3 * history.days.size }) {
    for shop, seller in market.sellers {
      turn = plain_turn(seller, shop, number, prices)
      if turn is some(change) { prices[shop] = change.to }
      expect history.day(number).changes[shop] == turn
    }

    expect history.day(number).prices == prices
  }
}
