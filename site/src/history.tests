import ./market { Change }
import ./rewrite { Rewrite }
import ./rule { Reason, Rule }
import ./samples {
  Sketch, copycats, lively_market, market_from, mixed_rounding_market, rewritten, rewritten_market,
}
import ./scenes { pair }
import ./shop { Shop }
import ./week { Weekday }

test "daily sellers cycle as soon as their prices return" {
  history = History(copycats(Weekday.all))
  expect history.cycle() == Repeat { first: 0, again: 2 }
  expect history.day(1001).prices == [20_00, 10_00, 20_00]
}

test "prices that return on another weekday aren't a cycle yet" {
  history = History(copycats([:monday, :tuesday, :wednesday]))
  expect history.day(2).prices == history.day(0).prices
  expect history.cycle() == Repeat { first: 0, again: 14 }
}

test "a false alarm is found when the prices had stood for several days" {
  var market = scenes.weekly_war
  market.sellers[0].rule.days = [:tuesday, :wednesday, :thursday, :friday]
  market.sellers[1].rule.days = [:monday, :tuesday, :wednesday, :thursday, :friday]
  market.sellers[2].rule.days = [:wednesday, :friday, :sunday]
  history = History(market)

  // They stand from day 5 to day 8. When they return on day 17, they last only a day.
  expect history.day(each(5, 8, 17)).prices == [150_00, 142_50, 165_00]
  expect history.false_alarm() == (7, 17)
}

test "a market that has stopped repeats, but isn't a cycle" {
  history = History(pair(-200, 250))
  expect history.repeat == Repeat { first: 1, again: 2 }
  expect history.cycle() is none and history.last_busy_day() == 1
}

test "a slow climb has no repeat when the search ends" {
  history = History(pair(0, 1))
  expect history.repeat is none and history.days.size == 1096
}

// The rules again, written the long way and sharing no code with the market.
fn plain_turn(rule: Rule, shop: Shop, number: Int, prices: [Price]) -> Change? {
  is_outside = prices[shop] < rule.floor or prices[shop] > rule.ceiling
  if not rule.days.has(Weekday.all[(number - 1) % 7]) and not is_outside { return none }

  others = List.filled_by(prices.size, other => other).filter(other => other != shop)
  rival: Shop = match rule.watch {
    :shop(named) => named
    :cheapest => others.sorted_by(other => (prices[other], other))[0]
    :dearest => others.sorted_by(other => (-prices[other], other))[0]
  }

  thousandths = prices[rival] * 1000 + prices[rival] * rule.markup
  var to = thousandths / 1000 + (if thousandths % 1000 >= 500 { 1 } else { 0 })
  var reason = Reason.followed
  if rule.rounding == :to_90 and to % 100 != 90 {
    var under = to, over = to
    while over % 100 != 90 { over += 1 }
    while under > 0 and under % 100 != 90 { under -= 1 }
    (to, reason) = (if under > 0 and to - under < over - to { under } else { over }, :rounded)
  }

  if to > rule.ceiling { (to, reason) = (rule.ceiling, :held_at_ceiling) }
  if to < rule.floor and rule.at_floor == :hold { (to, reason) = (rule.floor, :held_at_floor) }

  if to < rule.floor { (to, reason) = (rule.ceiling, :gave_up) }
  if to == prices[shop] { return none }

  Change { from: prices[shop], to, rival, rival_price: prices[rival], markup: rule.markup, reason }
}

test "every price and change matches a plain model, even long after a repeat" (
  a: Sketch,
  b: Sketch,
  more: List<Sketch>,
  seed: u32,
) {
  market = each(
    market_from(a, b, more),
    lively_market(seed),
    rewritten_market(seed),
    mixed_rounding_market(seed),
  )
  history = History(market)
  var prices: List<Price> =
    market.sellers.map(it => max(it.rule.floor, min(it.opening, it.rule.ceiling)))
  var rules = market.sellers.map(it => it.rule)
  expect history.day(0).prices == prices
  for number in 1..=(if history.repeat is none { horizon } else { 400 + 3 * history.days.size }) {
    for shop in 0..prices.size {
      for rewrite in market.rewrites {
        if rewrite.shop == shop and rewrite.day == number { rules[shop] = rewrite.rule }
      }

      turn = plain_turn(rules[shop], shop, number, prices)
      if turn is some(change) { prices[shop] = change.to }
      expect history.day(number).changes[shop] == turn
      expect rules[shop].floor <= prices[shop] <= rules[shop].ceiling
    }

    expect history.day(number).prices == prices
  }
}

test "before a rewrite's day, every price and cause is what it would be without it" (seed: u32) {
  market = each(rewritten_market(seed), mixed_rounding_market(seed))
  history = History(market)
  for rewrite in market.rewrites {
    without = History(Market { ..market, rewrites: market.rewrites.filter(it => it != rewrite) })
    for number in 0..rewrite.day { expect history.day(number) == without.day(number) }
  }
}

test "a robot that isn't due only moves on its rewrite's day if its price is outside the limits" {
  cem = scenes.bazaar.sellers[2].rule
  floored = History(rewritten(scenes.bazaar, 2, 63, Rule {
    ..cem,
    floor: 120_00,
    days: each(cem.days, []),
  }))

  expect floored.day(63).changes[2] == Change {
    from: 66_89,
    to: 120_00,
    rival: 0,
    rival_price: 64_88,
    markup: -50,
    reason: :held_at_floor,
  }

  // A price that's just on its new floor is within the limits.
  expect History(rewritten(scenes.bazaar, 2, 63, Rule { ..cem, floor: 66_89 })).day(63).changes[2]
    is none

  keener = History(rewritten(scenes.bazaar, 2, 63, Rule { ..cem, markup: -100 }))
  expect keener.day(63).prices[2] == 66_89 and keener.day(64).prices[2] == 58_39
}

test "a repeat is only looked for from the last rewrite's day" {
  history = History(rewritten(scenes.bazaar, 1, 100, scenes.bazaar.sellers[1].rule))
  expect history.cycle() == Repeat { first: 100, again: 128 }

  usual = History(scenes.bazaar)
  for number in 0..=horizon { expect history.day(number) == usual.day(number) }
}

test "the last rules settle the schedule" {
  var market = copycats(Weekday.all)
  daily = copy market.sellers[0].rule
  weekly = Rule { ..daily, days: [:monday] }
  market.rewrites = [Rewrite(0, 10, weekly)]
  expect History(market).repeat?.length() == 7

  market.sellers[0].rule = weekly
  market.rewrites = [Rewrite(0, 10, daily)]
  expect History(market).repeat == Repeat { first: 10, again: 11 }
}

test "the search still ends on day 1,095" {
  market = rewritten(pair(0, 0), 1, 365, pair(0, 1).sellers[1].rule)
  expect History(market).repeat is none and History(market).days.size == 1096
}
