import ./amounts { lira_text }
import ./caption { events_in, said_of }
import ./history { horizon }
import ./samples { all_rounding_to_90, mixed_rounding_market }
import ./scenes { market_of, pair }
import ./wording { name_of }

test "a spiral ends at the site's limit" {
  expect said_of(pair(-20, 150))
    == "A spiral upward. It reaches a million lira on day 78. Nothing moves after day 98: the site won’t let Burak ask more than ₺9,999,999.99."
}

test "a race ends at a floor, or else in the rounding" {
  // Burak reaches a kuruş in 14 halvings, and Ayla joins him the next day, since a half rounds up.
  expect said_of(pair(-500, -500))
    == "A race downward. Nothing moves after day 8: what’s left of each step is lost in rounding."

  var floored = pair(-500, -500)
  floored.sellers[1].rule.floor = 20_00
  expect said_of(floored)
    == "A race downward. Nothing moves after day 3: Burak is at a floor of ₺20.00."
}

test "a stop is put down to the shop that holds the last mover, however far off" {
  var market = market_of([
    Rule { watch: :shop(1), markup: 100 },
    Rule { watch: :shop(2), markup: 100 },
    Rule { watch: :shop(3), markup: -500, floor: 60_00, ceiling: 200_00 },
    Rule { watch: :shop(0), markup: 0, days: [] },
  ])

  expect said_of(market) == "A standstill. Nothing moves after day 3: Cem is at a floor of ₺60.00."
  market.sellers[2].rule.at_floor = :give_up
  expect said_of(market)
    == "A standstill. Nothing moves after day 3: Cem is at a ceiling of ₺200.00. On day 1, Cem gives up and jumps to ₺200.00."
  market.sellers[2].rule.floor = 50_00
  expect said_of(market) == "A standstill. Nothing moves after day 3: Defne never updates."
}

test "a stop is put down to a limit only if the rounded price is past it" {
  // Each percentage gives ₺99.70 or so, which rounds to ₺99.90.
  var market = all_rounding_to_90(pair(-3, -3))
  market.sellers[1].rule.floor = 99_80
  expect said_of(market).ends_with("what’s left of each step is lost in rounding.")

  market.sellers[1].rule.ceiling = 99_80
  market.sellers[1].rule.floor = 1
  expect said_of(market).ends_with("Burak is at a ceiling of ₺99.80.")
}

test "rounding to 90 stops a slow race on its first day" {
  slow = pair(-3, -3)
  expect said_of(slow)
    == "A race downward. Nothing moves after day 663: what’s left of each step is lost in rounding."
  expect History(slow).final_prices() == [1_66, 1_66]

  var market = all_rounding_to_90(slow)
  expect History(market).day(1).prices == [99_90, 99_90]
  expect said_of(market)
    == "A race downward. Nothing moves after day 1: what’s left of each step is lost in rounding."

  for shop in 0..2 { market.sellers[shop].opening = 99_90 }
  expect said_of(market) == "A standstill. No price ever changes."
}

test "rounding to 90 doesn't stop the first spiral" {
  history = History(all_rounding_to_90(scenes.spiral))
  expect history.day(1).prices == [97_90, 112_90]
  expect history.day(30).prices == [3_160_90, 3_634_90]
  expect said_of(history.market)
    .starts_with("A spiral upward. It reaches a million lira on day 77.")
  expect events_in(history).ends_with("the site won’t let Burak ask more than ₺9,999,999.99.")
}

// It holds the words against the prices and the rules, and works out no answer of its own.
test "what's said of a stop is true when prices are rounded to 90" {
  set_time_limit(120s)
  var met = Set<Text>()
  for seed in 0..1000 {
    history = History(mixed_rounding_market(seed))
    words = events_in(history)
    for shop, price in history.final_prices() {
      rule = history.market.last_rule(shop)
      for (name, limit) in [("floor", rule.floor), ("ceiling", rule.ceiling)] {
        if not words.contains("{name_of(shop)} is at a {name}") { continue }
        expect price == limit and words.contains("{name} of {lira_text(limit)}.")
        _ = met.add(name)
      }
    }

    // If rounding is blamed, then without it something would still move.
    if words.contains("lost in rounding") {
      prices = history.final_prices()
      stop = why_stopped(history) else panic("it has stopped")
      expect stop.chain.any(shop => {
        rival = history.market.rival_of(shop, horizon, prices)
        prices[shop] * 1000 != prices[rival] * (1000 + history.market.last_rule(shop).markup)
      })

      _ = met.add("lost")
    }
  }

  expect met.size == 3
}
