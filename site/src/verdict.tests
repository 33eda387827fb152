import random
import ./blame { gain }
import ./caption { caption_of, comparison_with, headline_of, said_of }
import ./days_shown { final_loops }
import ./market { Market }
import ./money { Markup, million_lira }
import ./rule { Rule }
import ./samples {
  Kind, first_counted_day, late_jump, linked, rewritten, rewritten_market, weekly_climb,
  weekly_fall,
}
import ./scenes { pair }
import ./seller { Seller }
import ./wording { product_text }

test "the whole story outweighs a last lap that goes the other way" {
  (address, prices, headline, product) = each(
    (weekly_fall, [1_21, 1_31, 1_32], "A race downward", "= 0.946036"),
    (late_jump, [52_91, 45_87, 46_01], "A race downward", "= 0.997"),
    (weekly_climb, [7_729_85, 7_729_85, 6_879_57], "A spiral upward", "= 1.05732"),
  )
  history = History(linked(address))
  expect history.final_prices() == prices
  expect caption_of(history).headline == headline
  expect loops_behind_verdict(history).map(it => product_text(it.markups)) == [product]
}

test "the last lap still decides if one shop that moved doesn't end lower" {
  // Ayla moves first, so her opening price changes nothing else. She ends at ₺1.21.
  var market = linked(weekly_fall)
  market.sellers[0].opening = 1_22
  expect verdict_on(History(market)) is :race(_)
  market.sellers[0].opening = each(1_21, 1_00)
  expect verdict_on(History(market)) is :spiral(_)
}

test "the whole story begins at the last rewrite, and is told without rewrites too" {
  var market = linked(weekly_fall)
  expect comparison_with(History(market)) == "Without rewrites: a race downward."
  market.sellers[0].opening = 1_00
  expect caption_of(History(rewritten(market, 0, 30, market.sellers[0].rule))).headline
    == "From day 30: a race downward"
}

// Such markets are one in thousands, so these are drawn from around three. Some have a rewrite, or
// a shop that never moves.
test "the headline and its loop go the way that every moving price has gone a long way" {
  set_time_limit(120s)
  var met = Set<Text>()
  for seed in 0..300 {
    var rng = random.new(seed)
    var market = linked([weekly_fall, weekly_climb, late_jump][seed % 3])
    for edit seller in market.sellers {
      if rng.chance(0.5) { seller.rule.markup += rng.below(21) - 10 }
    }

    if rng.chance(0.3) {
      market = rewritten(market, 0, 1 + rng.below(300), market.sellers[0].rule)
    }

    if rng.chance(0.3) {
      opening = if seed % 3 == 1 { 1 } else { million_lira }
      market.sellers.push(Seller(Rule { watch: :cheapest, markup: 0, days: [] }, opening: opening))
    }

    history = History(market)
    if history.cycle() is not none { continue }

    (from, to) = (history.day(first_counted_day(history) - 1).prices, history.final_prices())
    products = loops_behind_verdict(history).map(it => gain(it.markups))
    if [0, 1, 2].all(shop => 3 * to[shop] < 2 * from[shop]) {
      expect verdict_on(history) is :race(_) and products.map(it => it.0 < it.1) == [true]
    } else if [0, 1, 2].all(shop => 2 * to[shop] > 3 * from[shop]) and first_jump(history) is none {
      expect verdict_on(history) is :spiral(_) and products.map(it => it.0 > it.1) == [true]
    } else {
      continue
    }

    last_laps = final_loops(history).map(it => it.direction().name).join(" ")
    _ = met.add("{headline_of(verdict_on(history))} after {last_laps}")
  }

  expect met.has("A race downward after up") and met.has("A spiral upward after down")
}

test "two shops with no limits go the way that their percentages multiply" (a: Markup, b: Markup) {
  // Within a thousandth of 1, rounding can have the last word.
  millionths = (1000 + a) * (1000 + b)
  verdict = verdict_on(History(pair(a, b)))
  if millionths >= 1_001_000 { expect verdict is :spiral(_) }
  if millionths <= 999_000 { expect verdict is :race(_) }
  if millionths >= 1_000_000 { expect verdict is :spiral(_) | :standstill }
  if millionths <= 1_000_000 { expect verdict is :race(_) | :standstill }
}

test "balanced rules are a standstill" {
  expect said_of(pair(-200, 250))
    == "A standstill. Nothing moves after day 1: the percentages cancel exactly."
  expect said_of(pair(0, 0)) == "A standstill. No price ever changes."
}

test "a race that's undone on the very last day is too soon to tell" {
  var market = pair(0, -1)
  market.sellers[0].rule = Rule {
    ..market.sellers[0].rule,
    floor: 33_56,
    ceiling: 200_00,
    at_floor: :give_up,
  }

  expect History(market).final_prices() == [200_00, 199_80]
  expect said_of(market)
    == "Too soon to tell. After three years, nothing has repeated yet. On day 1095, Ayla gives up and jumps to ₺200.00."
}

test "a spiral's headline goes by what happens once Burak rewrites his rule" {
  (spiral, rule) = (pair(-20, 150), pair(-20, 150).sellers[1].rule)
  expect said_of(rewritten(spiral, 1, 60, Rule { ..rule, markup: 20 }))
    == "From day 60: a race downward. After three years, nothing has repeated yet."
  expect said_of(rewritten(spiral, 1, 60, Rule { ..rule, days: [] }))
    == "From day 60: a standstill. Nothing moves after day 60: Burak never updates."

  capped = rewritten(spiral, 1, 60, Rule { ..rule, ceiling: 150_00 })
  expect said_of(capped)
    == "From day 60: a standstill. Nothing moves after day 61: Burak is at a ceiling of ₺150.00."
  expect said_of(rewritten(capped, 1, 90, rule))
    == "From day 90: a spiral upward. It reaches a million lira on day 163. Nothing moves after day 183: the site won’t let Burak ask more than ₺9,999,999.99."
}

// The rewrite is put on a Monday, so that the reopened market has the same weekdays.
test "the headline is that of a market which opened the night before the last rewrite" {
  set_time_limit(120s)
  var met = Set<Text>()
  for seed in 0..3000 {
    var market = rewritten_market(seed)
    eve = 7 * (first_counted_day(History(market)) - 1).ceil_div(7)
    market.rewrites.sort_by(it => it.day)
    market.rewrites[market.rewrites.size - 1].day = eve + 1
    history = History(market)

    var sellers = market.sellers
    for rewrite in market.rewrites { sellers[rewrite.shop].rule = rewrite.rule }
    for shop, price in history.day(eve).prices { sellers[shop].opening = price }

    // No market can open outside its limits, and the reopened one's search ends later.
    if sellers.any(it => not it.rule.allows(it.opening)) or history.repeat is none { continue }

    reopened = headline_of(verdict_on(History(Market { sellers })))
    expect caption_of(history).headline == "From day {eve + 1}: {reopened.lower_ascii()}"
    _ = met.add(if history.cycle() is none { reopened } else { "A cycle" })
  }

  expect met.size == 5
}

// It only looks at prices. The seeds are fixed since the cases that matter are a few in a thousand.
test "a headline never contradicts the prices" {
  var met = Set<Text>()
  kind = each(Kind.all)
  for seed in 0..2000 {
    history = History(kind.market(seed))
    verdict = verdict_on(history)
    if verdict is :cycle(_) | :undecided { continue }

    var has_risen = false, has_fallen = false, has_run_away = false
    for shop in 0..history.market.sellers.size {
      line = history.days[first_counted_day(history) - 1..].map(day => day.prices[shop])
      (first, last) = (line[0], line[line.size - 1])
      has_risen = has_risen or line.any(price => price < last)
      has_fallen = has_fallen or line.any(price => price > last)
      if Set.of(line).size > 15 and max(first, last) > 2 * min(first, last) { has_run_away = true }
    }

    if verdict is :spiral(_) | :split(_, _) { expect has_risen }
    if verdict is :race(_) | :split(_, _) { expect has_fallen }
    if verdict is :standstill { expect not has_run_away }
    _ = met.add(headline_of(verdict))
  }

  expect met.size == 4
}
