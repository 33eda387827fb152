import crc
import random
import ./amounts { lira_text }
import ./blame { gain }
import ./brake { why_stopped }
import ./caption { caption_of, comparison_with, events_in, headline_of, said_of }
import ./days_shown { final_loops }
import ./link
import ./market { Market }
import ./money { Markup, million_lira }
import ./rule { Rule }
import ./samples {
  Sketch, all_rounding_to_90, balanced_ring, copycats, late_jump, linked, lively_market,
  market_from, mixed_rounding_market, rewritten, rewritten_market, rounded_climb, rounded_fall,
  weekly_climb, weekly_fall,
}
import ./scenes { market_of, pair }
import ./seller { Seller }
import ./wording { cause_text, name_of, product_text }

test "a spiral ends at the site's limit" {
  expect said_of(pair(-20, 150))
    == "A spiral upward. It reaches a million lira on day 78. Nothing moves after day 98: the site won’t let Burak ask more than ₺9,999,999.99."
}

test "a race ends at a floor, or else in the rounding" {
  // Burak reaches a kuruş in 14 halvings, and Ayla joins him the next day, since a half rounds up.
  expect said_of(pair(-500, -500))
    == "A race downward. Nothing moves after day 8: what’s left of each step is lost in rounding."

  var floored = pair(-500, -500)
  floored.sellers[1].rule.floor = 20_00
  expect said_of(floored)
    == "A race downward. Nothing moves after day 3: Burak is at a floor of ₺20.00."
}

test "balanced rules are a standstill" {
  expect said_of(pair(-200, 250))
    == "A standstill. Nothing moves after day 1: the percentages cancel exactly."
  expect said_of(pair(0, 0)) == "A standstill. No price ever changes."
}

test "a stop is put down to the shop that holds the last mover, however far off" {
  var market = market_of([
    Rule { watch: :shop(1), markup: 100 },
    Rule { watch: :shop(2), markup: 100 },
    Rule { watch: :shop(3), markup: -500, floor: 60_00, ceiling: 200_00 },
    Rule { watch: :shop(0), markup: 0, days: [] },
  ])

  expect said_of(market) == "A standstill. Nothing moves after day 3: Cem is at a floor of ₺60.00."
  market.sellers[2].rule.at_floor = :give_up
  expect said_of(market)
    == "A standstill. Nothing moves after day 3: Cem is at a ceiling of ₺200.00. On day 1, Cem gives up and jumps to ₺200.00."
  market.sellers[2].rule.floor = 50_00
  expect said_of(market) == "A standstill. Nothing moves after day 3: Defne never updates."
}

test "a race that's undone on the very last day is too soon to tell" {
  var market = pair(0, -1)
  market.sellers[0].rule = Rule {
    ..market.sellers[0].rule,
    floor: 33_56,
    ceiling: 200_00,
    at_floor: :give_up,
  }

  expect History(market).final_prices() == [200_00, 199_80]
  expect said_of(market)
    == "Too soon to tell. After three years, nothing has repeated yet. On day 1095, Ayla gives up and jumps to ₺200.00."
}

test "the whole story outweighs a last lap that goes the other way" {
  (address, prices, headline, product) = each(
    (weekly_fall, [1_21, 1_31, 1_32], "A race downward", "= 0.946036"),
    (late_jump, [52_91, 45_87, 46_01], "A race downward", "= 0.997"),
    (weekly_climb, [7_729_85, 7_729_85, 6_879_57], "A spiral upward", "= 1.05732"),
  )
  history = History(linked(address))
  expect history.final_prices() == prices
  expect caption_of(history).headline == headline
  expect loops_behind_verdict(history).map(it => product_text(it.markups)) == [product]
}

test "the last lap still decides if one shop that moved doesn't end lower" {
  // Ayla moves first, so her opening price changes nothing else. She ends at ₺1.21.
  var market = linked(weekly_fall)
  market.sellers[0].opening = 1_22
  expect verdict_on(History(market)) is :race(_)
  market.sellers[0].opening = each(1_21, 1_00)
  expect verdict_on(History(market)) is :spiral(_)
}

test "the whole story begins at the last rewrite, and is told without rewrites too" {
  var market = linked(weekly_fall)
  expect comparison_with(History(market)) == "Without rewrites: a race downward."
  market.sellers[0].opening = 1_00
  expect caption_of(History(rewritten(market, 0, 30, market.sellers[0].rule))).headline
    == "From day 30: a race downward"
}

test "two shops with no limits go the way that their percentages multiply" (a: Markup, b: Markup) {
  // Within a thousandth of 1, rounding can have the last word.
  millionths = (1000 + a) * (1000 + b)
  verdict = verdict_on(History(pair(a, b)))
  if millionths >= 1_001_000 { expect verdict is :spiral(_) }
  if millionths <= 999_000 { expect verdict is :race(_) }
  if millionths >= 1_000_000 { expect verdict is :spiral(_) | :standstill }
  if millionths <= 1_000_000 { expect verdict is :race(_) | :standstill }
}

fn first_counted_day(history: History) -> Int {
  history.market.rewrites.map(it => it.day).max() else 1
}

type Kind = lively | rewritten | mixed_rounding

fn Kind.market(self, seed: Int) -> Market {
  match self {
    :lively => lively_market(seed)
    :rewritten => rewritten_market(seed)
    :mixed_rounding => mixed_rounding_market(seed)
  }
}

// It only looks at prices. The seeds are fixed since the cases that matter are a few in a thousand.
test "a headline never contradicts the prices" {
  var met = Set<Text>()
  kind = each(Kind.all)
  for seed in 0..2000 {
    history = History(kind.market(seed))
    verdict = verdict_on(history)
    if verdict is :cycle(_) | :undecided { continue }

    var has_risen = false, has_fallen = false, has_run_away = false
    for shop in 0..history.market.sellers.size {
      line = history.days[first_counted_day(history) - 1..].map(day => day.prices[shop])
      (first, last) = (line[0], line[line.size - 1])
      has_risen = has_risen or line.any(price => price < last)
      has_fallen = has_fallen or line.any(price => price > last)
      if Set.of(line).size > 15 and max(first, last) > 2 * min(first, last) { has_run_away = true }
    }

    if verdict is :spiral(_) | :split(_, _) { expect has_risen }
    if verdict is :race(_) | :split(_, _) { expect has_fallen }
    if verdict is :standstill { expect not has_run_away }
    _ = met.add(headline_of(verdict))
  }

  expect met.size == 4
}

// Such markets are one in thousands, so these are drawn from around three. Some have a rewrite, or
// a shop that never moves.
test "the headline and its loop go the way that every moving price has gone a long way" {
  set_time_limit(120s)
  var met = Set<Text>()
  for seed in 0..300 {
    var rng = random.new(seed)
    var market = linked([weekly_fall, weekly_climb, late_jump][seed % 3])
    for edit seller in market.sellers {
      if rng.chance(0.5) { seller.rule.markup += rng.below(21) - 10 }
    }

    if rng.chance(0.3) {
      market = rewritten(market, 0, 1 + rng.below(300), market.sellers[0].rule)
    }

    if rng.chance(0.3) {
      opening = if seed % 3 == 1 { 1 } else { million_lira }
      market.sellers.push(Seller(Rule { watch: :cheapest, markup: 0, days: [] }, opening: opening))
    }

    history = History(market)
    if history.cycle() is not none { continue }

    (from, to) = (history.day(first_counted_day(history) - 1).prices, history.final_prices())
    products = loops_behind_verdict(history).map(it => gain(it.markups))
    if [0, 1, 2].all(shop => 3 * to[shop] < 2 * from[shop]) {
      expect verdict_on(history) is :race(_) and products.map(it => it.0 < it.1) == [true]
    } else if [0, 1, 2].all(shop => 2 * to[shop] > 3 * from[shop]) and first_jump(history) is none {
      expect verdict_on(history) is :spiral(_) and products.map(it => it.0 > it.1) == [true]
    } else {
      continue
    }

    last_laps = final_loops(history).map(it => it.direction().name).join(" ")
    _ = met.add("{headline_of(verdict_on(history))} after {last_laps}")
  }

  expect met.has("A race downward after up") and met.has("A spiral upward after down")
}

// Each jump on these days, in the order that they were made, as its day and its words.
fn jumps_between(history: History, first: Size, last: Size) -> List<(Int, Text)> {
  var jumps = List<(Int, Text)>()
  for day in first..=last {
    for shop, price in history.day(day).prices {
      if history.day(day).changes[shop]?.reason == :gave_up
          and price > history.day(day - 1).prices[shop] {
        jumps.push((day, "{name_of(shop)} gives up and jumps to {lira_text(price)}."))
      }
    }
  }

  jumps
}

test "the words end with the first jump of the market or of every lap, and name no other" {
  var met = Set<Text>()
  kind = each(Kind.all)
  markets = List.filled_by(2000, seed => kind.market(seed))
  for market in markets + [copycats([:friday])] {
    history = History(market)
    words = events_in(history)
    jumps = jumps_between(history, first_counted_day(history), history.days.size - 1)
    var named: Text? = jumps.first().map(((day, jump)) => "On day {day}, {jump}")
    if history.cycle() is some(repeat) {
      // This lap is long past those that were played.
      eve = repeat.again + 5 * repeat.length()
      lap = jumps_between(history, eve + 1, eve + repeat.length())
      named = lap.first().map(((_, jump)) => "Each lap, {jump}")
      if lap.first()?.1 != jumps.first()?.1 { _ = met.add("another jump before the cycle") }
    }

    expect words.split_text("gives up").list().size == (if named is none { 1 } else { 2 })
    if named is some(sentence) { expect words.ends_with(". {sentence}") }
    _ = met.add("{history.cycle() is none} {named is none}")
  }

  expect met.size == 5
}

// Its link, verdict and loops, and every change with its cause.
fn all_told_of(market: Market) -> Text {
  history = History(market)
  var told = "{link.encode(market)} {said_of(market)}"
  for circle in loops_behind_verdict(history) + final_loops(history) {
    told.add(" {circle.shops.map(it => name_of(it)).join(" ")}")
    told.add(" {product_text(circle.markups)}")
  }

  for day in 1..=last_day_to_show(history) {
    for shop, turn in history.day(day).changes {
      change = turn else continue
      told.add(" {day} {shop} {change.to} {cause_text(change)}")
    }
  }

  told
}

// The checksum was taken from the page as it was before it had rewrites.
test "a market with no rewrites has the prices, causes and words that it always had" {
  set_time_limit(120s)
  var checksum: u32 = 0
  for seed in 0..1000 {
    checksum = crc.crc32(checksum, all_told_of(lively_market(seed)))
  }

  expect checksum == 416_724_835
}

// This one was taken before a price could be made to end in 90 kuruş.
test "a market with rewrites and no ending has the prices, causes and words that it always had" {
  set_time_limit(120s)
  var checksum: u32 = 0
  for seed in 0..1000 {
    checksum = crc.crc32(checksum, all_told_of(rewritten_market(seed)))
  }

  expect checksum == 1_719_847_349
}

test "a spiral's headline goes by what happens once Burak rewrites his rule" {
  (spiral, rule) = (pair(-20, 150), pair(-20, 150).sellers[1].rule)
  expect said_of(rewritten(spiral, 1, 60, Rule { ..rule, markup: 20 }))
    == "From day 60: a race downward. After three years, nothing has repeated yet."
  expect said_of(rewritten(spiral, 1, 60, Rule { ..rule, days: [] }))
    == "From day 60: a standstill. Nothing moves after day 60: Burak never updates."

  capped = rewritten(spiral, 1, 60, Rule { ..rule, ceiling: 150_00 })
  expect said_of(capped)
    == "From day 60: a standstill. Nothing moves after day 61: Burak is at a ceiling of ₺150.00."
  expect said_of(rewritten(capped, 1, 90, rule))
    == "From day 90: a spiral upward. It reaches a million lira on day 163. Nothing moves after day 183: the site won’t let Burak ask more than ₺9,999,999.99."
}

test "a jump on the last rewrite's day is named, and one on the day before isn't" {
  // Ayla jumps on day 96, and Cem's rewrite then leaves her nothing to chase.
  idle = Rule { ..scenes.bazaar.sellers[2].rule, floor: 200_00, days: [] }
  expect said_of(rewritten(scenes.bazaar, 2, 96, idle))
    .ends_with("On day 96, Ayla gives up and jumps to ₺240.00.")
  expect not said_of(rewritten(scenes.bazaar, 2, 97, idle)).contains("gives up")
}

test "giving up isn't called a jump when it brings a price down to a new ceiling" {
  proud = Rule { watch: :shop(1), markup: -500, floor: 60_00, ceiling: 80_00, at_floor: :give_up }
  var market = rewritten(pair(0, 0), 0, 5, proud)
  expect History(market).day(5).changes[0]?.reason == :gave_up
  expect said_of(market)
    == "From day 5: a race downward. Nothing moves after day 5: Ayla is at a ceiling of ₺80.00."

  market.rewrites[0].rule.ceiling = 100_01
  expect said_of(market).ends_with("On day 5, Ayla gives up and jumps to ₺100.01.")
}

// The rewrite is put on a Monday, so that the reopened market has the same weekdays.
test "the headline is that of a market which opened the night before the last rewrite" {
  set_time_limit(120s)
  var met = Set<Text>()
  for seed in 0..3000 {
    var market = rewritten_market(seed)
    eve = 7 * (first_counted_day(History(market)) - 1).ceil_div(7)
    market.rewrites.sort_by(it => it.day)
    market.rewrites[market.rewrites.size - 1].day = eve + 1
    history = History(market)

    var sellers = market.sellers
    for rewrite in market.rewrites { sellers[rewrite.shop].rule = rewrite.rule }
    for shop, price in history.day(eve).prices { sellers[shop].opening = price }

    // No market can open outside its limits, and the reopened one's search ends later.
    if sellers.any(it => not it.rule.allows(it.opening)) or history.repeat is none { continue }

    reopened = headline_of(verdict_on(History(Market { sellers })))
    expect caption_of(history).headline == "From day {eve + 1}: {reopened.lower_ascii()}"
    _ = met.add(if history.cycle() is none { reopened } else { "A cycle" })
  }

  expect met.size == 5
}

test "ending in 90 kuruş stops a slow race on its first day" {
  slow = pair(-3, -3)
  expect said_of(slow)
    == "A race downward. Nothing moves after day 663: what’s left of each step is lost in rounding."
  expect History(slow).final_prices() == [1_66, 1_66]

  var market = all_rounding_to_90(slow)
  expect History(market).day(1).prices == [99_90, 99_90]
  expect said_of(market)
    == "A race downward. Nothing moves after day 1: what’s left of each step is lost in rounding."

  for shop in 0..2 { market.sellers[shop].opening = 99_90 }
  expect said_of(market) == "A standstill. No price ever changes."
}

test "ending in 90 kuruş doesn't stop the first spiral" {
  history = History(all_rounding_to_90(scenes.spiral))
  expect history.day(1).prices == [97_90, 112_90]
  expect history.day(30).prices == [3_160_90, 3_634_90]
  expect said_of(history.market)
    .starts_with("A spiral upward. It reaches a million lira on day 77.")
  expect events_in(history).ends_with("the site won’t let Burak ask more than ₺9,999,999.99.")
}

test "a long drift is put down to rounding, and a single step isn't" {
  expect said_of(linked(rounded_climb))
    == "A drift upward. Rounding moved these prices, not the percentages. Nothing moves after day 42: what’s left of each step is lost in rounding."
  expect History(linked(rounded_climb)).final_prices() == [101_90, 100_90, 100_90]

  expect said_of(linked(rounded_fall))
    == "A drift downward. Rounding moved these prices, not the percentages. Nothing moves after day 307: what’s left of each step is lost in rounding."
  expect History(linked(rounded_fall)).final_prices().all(it => it == 125_90)

  expect said_of(all_rounding_to_90(pair(0, 0)))
    == "A standstill. Nothing moves after day 1: the percentages cancel exactly."
}

// It only looks at prices. Rounding moves one by less than a step for each shop in a lap, so twelve
// steps for each is well over ten laps.
test "a ring whose prices have all gone far has a headline that says which way" {
  set_time_limit(120s)
  var met = Set<Text>()
  for seed in 0..1000 {
    history = History(balanced_ring(seed))
    if history.cycle() is not none { continue }

    (from, to, headline) =
      (history.day(0).prices, history.final_prices(), caption_of(history).headline)
    rounding = history.market.sellers[0].rule.rounding
    far = 12 * from.size * (if rounding == :to_90 { 1_00 } else { 1 })
    if to.all(end => from.all(start => end > start + far)) { expect headline.ends_with("upward") }
    if to.all(end => from.all(start => end < start - far)) { expect headline.ends_with("downward") }

    if headline == "A drift upward" { expect to.any(end => from.all(start => end > start)) }
    if headline == "A drift downward" { expect to.any(end => from.all(start => end < start)) }
    expect caption_of(history).words.starts_with("Rounding moved")
      == headline.starts_with("A drift")
    if headline.starts_with("A drift") {
      _ = met.add("{headline} {rounding.name} {history.has_stopped()}")
    }
  }

  expect met.size == 8
}

test "a stop is put down to a limit only if the rounded price is past it" {
  // Each aims at ₺99.70 or so, which the ending turns into ₺99.90.
  var market = all_rounding_to_90(pair(-3, -3))
  market.sellers[1].rule.floor = 99_80
  expect said_of(market).ends_with("what’s left of each step is lost in rounding.")

  market.sellers[1].rule.ceiling = 99_80
  market.sellers[1].rule.floor = 1
  expect said_of(market).ends_with("Burak is at a ceiling of ₺99.80.")
}

// It holds the words against the prices and the rules, and works out no answer of its own.
test "what's said of a change or a stop is true with the ending on" {
  set_time_limit(120s)
  var met = Set<Text>()
  for seed in 0..1000 {
    history = History(mixed_rounding_market(seed))
    for number, day in history.days {
      for shop, turn in day.changes {
        change = turn else continue
        (rule, cause) = (history.market.rule_on(shop, number), cause_text(change))
        thousandths_off = (change.to * 1000 - change.rival_price * (1000 + rule.markup)).abs()
        if cause.ends_with(", then rounded") {
          expect cause.starts_with("went ") or cause.starts_with("matched ")
          expect rule.rounding == :to_90 and change.to % 100 == 90
          expect 500 <= thousandths_off and (thousandths_off <= 50_500 or change.to == 90)
          _ = met.add("rounded")
        } else if cause.starts_with("hit the floor") {
          expect change.to == rule.floor
        } else if cause.starts_with("hit the ceiling") or cause.starts_with("gave up") {
          expect change.to == rule.ceiling
        } else {
          expect thousandths_off <= 500
        }
      }
    }

    words = events_in(history)
    for shop, price in history.final_prices() {
      rule = history.market.last_rule(shop)
      for (name, limit) in [("floor", rule.floor), ("ceiling", rule.ceiling)] {
        if not words.contains("{name_of(shop)} is at a {name}") { continue }
        expect price == limit and words.contains("{name} of {lira_text(limit)}.")
        _ = met.add(name)
      }
    }

    // If rounding is blamed, then without it something would still move.
    if words.contains("lost in rounding") {
      prices = history.final_prices()
      stop = why_stopped(history) else panic("it has stopped")
      expect stop.chain.any(shop => {
        rival = history.market.rival_of(shop, horizon, prices)
        prices[shop] * 1000 != prices[rival] * (1000 + history.market.last_rule(shop).markup)
      })

      _ = met.add("lost")
    }
  }

  expect met.size == 4
}
