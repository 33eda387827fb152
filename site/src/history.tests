import ./samples { Sketch, copycats, market_from, pair }
import ./week { Weekday }

test "daily sellers cycle as soon as their prices return" {
  history = History(copycats(Weekday.all))
  expect history.cycle() == Repeat { first: 0, again: 2 }
  expect history.day(1001).prices == [20_00, 10_00, 20_00]
}

test "prices that return on another weekday aren't a cycle yet" {
  history = History(copycats([:monday, :tuesday, :wednesday]))
  expect history.day(2).prices == history.day(0).prices
  expect history.cycle() == Repeat { first: 0, again: 14 }
}

test "a market that has stopped repeats, but isn't a cycle" {
  history = History(pair(-200, 250))
  expect history.repeat == Repeat { first: 1, again: 2 }
  expect history.cycle() is none and history.last_busy_day() == 1
}

test "a slow drift is never declared anything" {
  history = History(pair(0, 1))
  expect history.repeat is none and history.days.size == 1096
}

// The rules again, written the long way and sharing no code with the market.
fn plain_day(market: Market, number: Int, edit prices: List<Int>) {
  for shop, seller in market.sellers {
    if not seller.days.has(Weekday.all[(number - 1) % 7]) { continue }

    var others = copy prices
    _ = others.remove(shop)
    others.sort()
    watched = match seller.watch {
      :shop(rival) => prices[rival]
      :cheapest => others[0]
      :dearest => others[others.size - 1]
    }

    thousandths = watched * 1000 + watched * seller.markup
    var price = thousandths / 1000 + (if thousandths % 1000 >= 500 { 1 } else { 0 })
    if price < seller.floor {
      price = if seller.at_floor == :hold { seller.floor } else { seller.ceiling }
    }

    prices[shop] = min(price, seller.ceiling)
  }
}

test "every day matches a plain model, even long after a repeat" (
  a: Sketch,
  b: Sketch,
  more: List<Sketch>,
) {
  market = market_from(a, b, more)
  history = History(market)
  var prices = market.sellers.map(it => Int(max(it.floor, min(it.opening, it.ceiling))))
  for number in 1..=(if history.repeat is none { horizon } else { 3 * history.days.size }) {
    plain_day(market, number, edit prices)
    expect history.day(number).prices.map(price => Int(price)) == prices
  }
}
