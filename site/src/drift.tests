import random
import test_tabs { open_tab }
import ./blame { Move }
import ./caption { caption_of, comparison_with, said_of }
import ./market { Market }
import ./reader { add_rewrite, caption_in }
import ./rewrite { Rewrite }
import ./rule { Rule, Watch }
import ./samples {
  all_rounding_to_90, balanced_ring, linked, rewritten, rounded_climb, rounded_fall,
}
import ./scenes { pair }
import ./seller { Seller }

// Cem ends each lap, and gains a lira in it, until he asks ₺100.90.
fn climb_from(opening: Int) -> Market {
  Market { sellers: linked(rounded_climb).sellers.map(it => Seller { ..it, opening }) }
}

test "a long drift is put down to rounding, and a single step isn't" {
  expect said_of(linked(rounded_climb))
    == "A drift upward. Rounding moved these prices, not the percentages. Nothing moves after day 42: what’s left of each step is lost in rounding."
  expect History(linked(rounded_climb)).final_prices() == [101_90, 100_90, 100_90]

  expect said_of(linked(rounded_fall))
    == "A drift downward. Rounding moved these prices, not the percentages. Nothing moves after day 307: what’s left of each step is lost in rounding."
  expect History(linked(rounded_fall)).final_prices().all(it => it == 125_90)

  expect said_of(all_rounding_to_90(pair(0, 0)))
    == "A standstill. Nothing moves after day 1: the percentages cancel exactly."
}

test "a drift is in the headline, and in the line without rewrites" with test_tabs {
  tab = open_tab("/?market={rounded_climb}")
  expect caption_in(tab, "sandbox") == [
    "A drift upward",
    "Rounding moved these prices, not the percentages. Nothing moves after day 42: what’s left of each step is lost in rounding.",
  ]

  add_rewrite(tab, 0, 50)
  expect caption_in(tab, "sandbox") == [
    "From day 50: a standstill",
    "Nothing moves after day 42: what’s left of each step is lost in rounding.",
    "Without rewrites: a drift upward.",
  ]
}

test "ten laps are a drift, and nine aren't" {
  expect caption_of(History(climb_from(90_90))).headline == "A drift upward"
  expect caption_of(History(climb_from(91_90))).headline == "A standstill"
}

test "a lap in which a limit had the last word isn't counted, but the ten before it are" {
  var market = climb_from(60_90)
  market.sellers[0].rule.ceiling = 70_90
  expect caption_of(History(market)).headline == "A drift upward"
  expect caption_of(History(market)).words.ends_with("Ayla is at a ceiling of ₺70.90.")

  // The tenth lap still rises.
  market.sellers[0].rule.ceiling = 70_89
  expect History(market).final_prices()[2] == 70_90
  expect caption_of(History(market)).headline == "A standstill"
}

test "laps count from the last rewrite, and all of them count without rewrites" {
  market = climb_from(60_90)
  expect comparison_with(History(market)) == "Without rewrites: a drift upward."

  // The fortieth lap is the last, on day 40.
  (day, headline) = each((31, "From day 31: a drift upward"), (32, "From day 32: a standstill"))
  expect caption_of(History(rewritten(market, 0, day, market.sellers[0].rule))).headline == headline
}

test "a line that zigzags can drift" {
  history = History(
    linked(
      "1.7.7900.1.999999999.0.1111111.90_2.-4.7900.1.999999999.0.1111111.90_0.-4.8900.1.999999999.0.1111111.90"
    )
  )
  expect history.days[1..5].map(day => day.prices[0]) == [79_90, 89_90, 80_90, 90_90]
  expect caption_of(history).headline == "A drift upward"
  expect caption_of(history).words.contains("Nothing moves after day 94:")
  expect history.final_prices() == [126_90, 125_90, 125_90]
}

// Each of three shops watches the one before it, at these places in the market.
fn ring_at(first: Int, markups: [Int], opening: Int) -> List<Seller> {
  List.filled_by(
    3,
    place => Seller(
      Rule { watch: :shop(first + (place + 2) % 3), markup: markups[place], rounding: :to_90 },
      opening: opening,
    ),
  )
}

test "of two drifts, the first to finish ten laps decides" {
  sellers = ring_at(0, [10, -5, -5], 60_90) + ring_at(3, [-9, 5, 5], 90_90)
  (slower, headline) = each((0, "A drift downward"), (3, "A drift upward"))
  var market = Market { sellers }
  market.sellers[slower].rule.days = [:monday, :thursday]
  history = History(market)
  expect history.final_prices()[2] > 70_90 and history.final_prices()[5] < 80_90
  expect caption_of(history).headline == headline
}

// The place of the move that this one answered, among all those that were made.
fn answered(moves: [Move], at: Size) -> Size? {
  moves[..at].find_last_where(it => it.shop == moves[at].change.rival)
}

// Reads the ledger from the top, and keeps a score for each move: the number of laps running that
// end with it, which is negative if they went down.
fn plain_drift(history: History) -> Direction {
  var moves = List<Move>()
  for day in history.market.fresh_start() + 1..history.days.size {
    for shop, turn in history.days[day].changes {
      if turn is some(change) { moves.push(Move { day, shop, change }) }
    }
  }

  var scores = List.filled(moves.size, 0)
  for at, last in moves {
    var lap: List<Size> = [at]
    while moves[lap[lap.size - 1]].change.rival != last.shop {
      cause = answered(moves, lap[lap.size - 1]) else break
      if lap.any(it => moves[it].shop == moves[cause].shop) { break }
      lap.push(cause)
    }

    first = lap[lap.size - 1]
    if moves[first].change.rival != last.shop { continue }
    if lap.any(it => moves[it].change.reason is :held_at_floor | :held_at_ceiling | :gave_up) {
      continue
    }

    var product: i128 = 1, one: i128 = 1
    for it in lap {
      product *= 1000 + moves[it].change.markup
      one *= 1000
    }

    before = answered(moves, first).map(it => scores[it]) else 0
    rise = last.change.to - moves[first].change.rival_price
    if rise > 0 and not (product > one) { scores[at] = max(before, 0) + 1 }
    if rise < 0 and not (product < one) { scores[at] = min(before, 0) - 1 }
    if scores[at] == 10 { return :up }
    if scores[at] == -10 { return :down }
  }

  :level
}

test "a drift is the one that reading the ledger finds" {
  set_time_limit(120s)
  var met = Set<Text>()
  for seed in 0..1000 {
    var rng = random.new(seed + 1)
    var market = balanced_ring(seed)
    shop = rng.below(market.sellers.size)
    seller = copy market.sellers[shop]
    reach = rng.below(15) * (if seller.rule.rounding == :to_90 { 1_00 } else { 1 })
    twist = rng.below(5)
    match twist {
      0 => market.sellers[shop].rule.watch = [Watch.cheapest, :dearest][rng.below(2)]
      1 => market.sellers[shop].rule.ceiling = seller.opening + reach
      2 => market.sellers[shop].rule = Rule {
        ..seller.rule,
        floor: seller.opening - reach,
        ceiling: seller.opening + reach,
        at_floor: :give_up,
      }
      3 => market.rewrites = [Rewrite(shop, 1 + rng.below(100), seller.rule)]
      else => {}
    }

    history = History(market)
    expect first_drift(history) == plain_drift(history)
    _ = met.add("{twist} {first_drift(history).name}")
  }

  expect met.size == 15
}

// It only looks at prices. Rounding moves one by less than a step for each shop in a lap, so twelve
// steps for each is well over ten laps.
test "a ring whose prices have all gone far has a headline that says which way" {
  set_time_limit(120s)
  var met = Set<Text>()
  for seed in 0..1000 {
    history = History(balanced_ring(seed))
    if history.cycle() is not none { continue }

    (from, to, headline) =
      (history.day(0).prices, history.final_prices(), caption_of(history).headline)
    rounding = history.market.sellers[0].rule.rounding
    far = 12 * from.size * (if rounding == :to_90 { 1_00 } else { 1 })
    if to.all(end => from.all(start => end > start + far)) { expect headline.ends_with("upward") }
    if to.all(end => from.all(start => end < start - far)) { expect headline.ends_with("downward") }

    if headline == "A drift upward" { expect to.any(end => from.all(start => end > start)) }
    if headline == "A drift downward" { expect to.any(end => from.all(start => end < start)) }
    expect caption_of(history).words.starts_with("Rounding moved")
      == headline.starts_with("A drift")
    if headline.starts_with("A drift") {
      _ = met.add("{headline} {rounding.name} {history.has_stopped()}")
    }
  }

  expect met.size == 8
}
