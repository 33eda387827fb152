const undercutter = Rule { watch: :shop(1), markup: -20 }
const premium = Rule { watch: :shop(0), markup: 150 }

test "a new rewrite copies the rule then in force, unless its day is taken or there are four" {
  gentle = Rule { ..premium, markup: 20 }
  var market = Market {
    sellers: [Seller(undercutter), Seller(premium, opening: 5_00)],
    rewrites: [Rewrite(1, 60, gentle)],
  }

  expect with_rewrite(market, 1, 60) is none
  for (shop, day) in [(1, 61), (1, 59), (0, 60)] {
    market = with_rewrite(market, shop, day) else panic("there's room")
  }

  expect market.rewrites.map(it => it.rule) == [gentle, gentle, premium, undercutter]
  expect with_rewrite(market, each(0, 1), 9) is none
  expect without_rewrite(market, 1).rewrites.map(it => it.day) == [60, 59, 60]
}

test "a rewrite can be moved to any day on which its shop has no other" {
  market = Market {
    sellers: [Seller(undercutter), Seller(premium)],
    rewrites: [Rewrite(1, 60, premium), Rewrite(1, 90, premium), Rewrite(0, 70, undercutter)],
  }

  expect with_rewrite_moved(market, 0, 90) is none
  day = each(1, 60, 70, 365)
  expect with_rewrite_moved(market, 0, day)?.rewrites.map(it => it.day) == [day, 90, 70]
}

test "a shop that opens leaves the rewrites alone, and one that closes takes its own" {
  two = Market {
    sellers: [Seller(undercutter), Seller(premium)],
    rewrites: [Rewrite(0, 5, undercutter)],
  }

  var three = with_newcomer(two)
  expect three.rewrites == two.rewrites

  three.rewrites.extend([
    Rewrite(2, 7, premium),
    Rewrite(1, 9, Rule { ..premium, watch: :shop(2) }),
  ])
  expect without_last_shop(three) == Market {
    ..two,
    rewrites: two.rewrites + [Rewrite(1, 9, Rule { ..premium, watch: :cheapest })],
  }
}
