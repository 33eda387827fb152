import ./scenes { market_of }

const undercutter = Rule { watch: :shop(1), markup: -20 }
const premium = Rule { watch: :shop(0), markup: 150 }

test "a later seller sees what an earlier one has just done" {
  day = market_of([undercutter, premium]).play_day(1, [100_00, 100_00])
  expect day.prices == [98_00, 112_70]
  expect day.changes[0] == Change {
    from: 100_00,
    to: 98_00,
    rival: 1,
    rival_price: 100_00,
    markup: -20,
    reason: :followed,
  }

  expect day.changes[1] == Change {
    from: 100_00,
    to: 112_70,
    rival: 0,
    rival_price: 98_00,
    markup: 150,
    reason: :followed,
  }
}

test "a seller only moves on their own days, and a price that stays put isn't a change" {
  market = market_of([undercutter, Rule { ..premium, days: [:tuesday] }])
  expect market.play_day(1, [98_00, 100_00]).changes.all(change => change is none)
  expect market.play_day(2, [98_00, 100_00]).prices == [98_00, 112_70]
}

test "the cheapest or dearest rival is never oneself, and a tie goes to the first" {
  low = Rule { watch: :cheapest, markup: 0 }
  high = Rule { watch: :dearest, markup: 0 }
  market = market_of([low, low, high, high])
  expect market.rival_of(0, 1, [1, 7, 5, 5]) == 2
  expect market.rival_of(1, 1, [5, 1, 5, 5]) == 0
  expect market.rival_of(2, 1, [1, 7, 9, 7]) == 1
}

test "a market can't have a seller who watches their own shop or a missing one" {
  expect all_have_rivals([undercutter, premium].map(it => Seller(it)))
  expect not all_have_rivals([premium, premium].map(it => Seller(it)))
  expect not all_have_rivals(
    [undercutter, Rule { watch: :shop(2), markup: 0 }].map(it => Seller(it))
  )
}

test "a new rewrite copies the rule then in force, unless its day is taken or there are four" {
  gentle = Rule { ..premium, markup: 20 }
  var market = Market {
    sellers: [Seller(undercutter), Seller(premium, opening: 5_00)],
    rewrites: [Rewrite(1, 60, gentle)],
  }

  expect market.with_rewrite(1, 60) is none
  for (shop, day) in [(1, 61), (1, 59), (0, 60)] {
    market = market.with_rewrite(shop, day) else panic("there's room")
  }

  expect market.rewrites.map(it => it.rule) == [gentle, gentle, premium, undercutter]
  expect market.with_rewrite(each(0, 1), 9) is none
  expect market.without_rewrite(1).rewrites.map(it => it.day) == [60, 59, 60]
}

test "a rewrite can be moved to any day on which its shop has no other" {
  market = Market {
    sellers: [Seller(undercutter), Seller(premium)],
    rewrites: [Rewrite(1, 60, premium), Rewrite(1, 90, premium), Rewrite(0, 70, undercutter)],
  }

  expect market.with_rewrite_moved(0, 90) is none
  day = each(1, 60, 70, 365)
  expect market.with_rewrite_moved(0, day)?.rewrites.map(it => it.day) == [day, 90, 70]
}

test "a shop that opens leaves the rewrites alone, and one that closes takes its own" {
  two = Market {
    sellers: [Seller(undercutter), Seller(premium)],
    rewrites: [Rewrite(0, 5, undercutter)],
  }

  var three = two.with_newcomer()
  expect three.rewrites == two.rewrites

  three.rewrites.extend([
    Rewrite(2, 7, premium),
    Rewrite(1, 9, Rule { ..premium, watch: :shop(2) }),
  ])
  expect three.without_last_shop() == Market {
    ..two,
    rewrites: two.rewrites + [Rewrite(1, 9, Rule { ..premium, watch: :cheapest })],
  }
}
