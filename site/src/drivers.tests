import random
import ./caption { said_of }
import ./market { Market }
import ./money { million_lira }
import ./rule { Rule }
import ./scenes { market_of, pair }
import ./seller { Seller }
import ./verdict { verdict_on }
import ./week { Weekday }

test "two loops can pull opposite ways" {
  racers = [Rule { watch: :shop(3), markup: -100 }, Rule { watch: :shop(2), markup: 0 }]
  market = Market { sellers: pair(-20, 150).sellers + racers.map(it => Seller(it)) }
  expect verdict_on(History(market)) is :split(_, _)
}

test "a race elsewhere doesn't hide a spiral whose last lap is level" {
  market = market_of([
    Rule { watch: :shop(1), markup: 100 },
    Rule { watch: :shop(2), markup: -50 },
    Rule { watch: :shop(0), markup: 50 },
    Rule { watch: :shop(4), markup: 100 },
    Rule { watch: :shop(3), markup: -250, floor: 10_00 },
  ])

  history = History(market)
  expect history.final_prices() == [9_999_999_99, 9_499_999_99, 9_999_999_99, 11_00, 10_00]
  expect verdict_on(history) is :split(_, _)
}

test "two rings of shops that run away in opposite directions are both in the headline" {
  var met = 0
  for seed in 0..1000 {
    var rng = random.new(seed)
    var rules = List<Rule>()
    for _ in 0..2 {
      (first, count) = (rules.size, 2 + rng.below(2))
      for place in 0..count {
        rules.push(Rule {
          watch: :shop(first + (place + 1) % count),
          markup: 50 * (rng.below(11) - 5),
          days: Weekday.all.filter(_ => rng.chance(0.8)),
        })
      }
    }

    // Everyone opens at ₺100.
    history = History(market_of(rules))
    prices = history.final_prices()
    if prices.any(it => it > 1000_00) and prices.any(it => it < 10_00) and history.cycle() is none {
      expect verdict_on(history) is :split(_, _)
      met += 1
    }
  }

  expect met > 300
}

test "a spiral or a race isn't a standstill for ending at a bystander's price" {
  var climb = pair(-20, 150)
  climb.sellers.push(
    Seller(Rule { watch: :cheapest, markup: 0, days: [] }, opening: 2 * million_lira)
  )
  climb.sellers[0].rule.watch = :cheapest
  expect said_of(climb) == "A spiral upward. Nothing moves after day 84: Cem never updates."

  var slide = pair(-100, -100)
  slide.sellers.push(Seller(Rule { watch: :cheapest, markup: 0, days: [] }, opening: 1_00))
  slide.sellers[0].rule.watch = :dearest
  expect said_of(slide) == "A race downward. Nothing moves after day 23: Cem never updates."
}

test "a race isn't a standstill for having a level last lap" {
  history = History(Market {
    sellers: [
      Seller(Rule { watch: :shop(1), markup: 200 }, opening: 240_00),
      Seller(Rule { watch: :cheapest, markup: 50 }, opening: 80_00),
      Seller(Rule { watch: :shop(0), markup: -250 }, opening: 120_00),
    ],
  })

  expect history.day(233).prices == [22, 18, 17]
  expect verdict_on(history) is :race(_)
}

test "one lap upward isn't a spiral if every price ends lower" {
  // Defne's only move leads back to Ayla and Burak's first lap, of 0.95 × 1.1. Then Cem joins their
  // loop with 0.8.
  history = History(market_of([
    Rule { watch: :cheapest, markup: -50, floor: 70_00 },
    Rule { watch: :shop(0), markup: 100 },
    Rule { watch: :dearest, markup: -200 },
    Rule { watch: :cheapest, markup: -250, floor: 90_00 },
    Rule { watch: :cheapest, markup: 0, days: [] },
  ]))

  expect history.day(9).prices == [76_00, 83_60, 80_00, 90_00, 100_00]
  expect verdict_on(history) is :race(_)
}

test "a race is still a race if a seller gives up, and leaves others at the bottom" {
  history = History(Market {
    sellers: [
      Seller(Rule { watch: :cheapest, markup: 250 }, opening: 110_00),
      Seller(Rule {
        watch: :cheapest,
        markup: 100,
        floor: 10_00,
        ceiling: 170_00,
        at_floor: :give_up,
        days: [:wednesday, :sunday],
      }),
      Seller(Rule { watch: :shop(1), markup: -100, ceiling: 90_01 }),
      Seller(Rule { watch: :shop(2), markup: -150, days: [:wednesday, :thursday, :friday] }),
      Seller(Rule { watch: :shop(0), markup: -200, days: [:monday] }, opening: 80_00),
    ],
  })

  expect history.final_prices().map(price => price < 20_00) == [true, false, false, false, true]
  expect verdict_on(history) is :race(_)
}
