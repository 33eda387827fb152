import ./scenes { market_of }

const undercutter = Rule { watch: :shop(1), markup: -20 }
const premium = Rule { watch: :shop(0), markup: 150 }

test "a later seller sees what an earlier one has just done" {
  day = market_of([undercutter, premium]).play_day(1, [100_00, 100_00])
  expect day.prices == [98_00, 112_70]
  expect day.changes[0] == Change {
    from: 100_00,
    to: 98_00,
    rival: 1,
    rival_price: 100_00,
    markup: -20,
    reason: :followed,
  }

  expect day.changes[1] == Change {
    from: 100_00,
    to: 112_70,
    rival: 0,
    rival_price: 98_00,
    markup: 150,
    reason: :followed,
  }
}

test "a seller only moves on their own days, and a price that stays put isn't a change" {
  market = market_of([undercutter, Rule { ..premium, days: [:tuesday] }])
  expect market.play_day(1, [98_00, 100_00]).changes.all(change => change is none)
  expect market.play_day(2, [98_00, 100_00]).prices == [98_00, 112_70]
}

test "the cheapest or dearest rival is never oneself, and a tie goes to the first" {
  low = Rule { watch: :cheapest, markup: 0 }
  high = Rule { watch: :dearest, markup: 0 }
  market = market_of([low, low, high, high])
  expect market.rival_of(0, 1, [1, 7, 5, 5]) == 2
  expect market.rival_of(1, 1, [5, 1, 5, 5]) == 0
  expect market.rival_of(2, 1, [1, 7, 9, 7]) == 1
}

test "a market can't have a seller who watches their own shop or a missing one" {
  expect all_have_rivals([undercutter, premium].map(it => Seller(it)))
  expect not all_have_rivals([premium, premium].map(it => Seller(it)))
  expect not all_have_rivals(
    [undercutter, Rule { watch: :shop(2), markup: 0 }].map(it => Seller(it))
  )
}
