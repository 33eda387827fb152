import ./samples { Sketch, market_from, pair }

const first = "1.-20.10000.1.999999999.0.1111111"

expect decode("{first}_0.150.10000.1.999999999.0.1111111") == pair(-20, 150)

test "any market comes back from its link" (a: Sketch, b: Sketch, more: List<Sketch>) {
  market = market_from(a, b, more)

  // A link keeps which days a seller has, but not their order.
  sellers =
    market.sellers.map(it => Seller { ..it, days: Weekday.all.filter(day => it.days.has(day)) })
  expect decode(encode(market)) == Market { sellers }
}

test "a link that breaks any rule is refused" {
  second = each(
    "",
    "1.0.100.1.200.0.1111111",
    "2.0.100.1.200.0.1111111",
    "0.501.100.1.200.0.1111111",
    "0.0.0.1.200.0.1111111",
    "0.0.100.201.200.0.1111111",
    "0.0.100.1.200.-1.1111111",
    "0.0.100.1.200.0.111",
    "0.0.100.1.200.0.111111x",
  )
  expect decode("{first}_{second}") is none
  expect decode(List.filled(each(1, 7), "low.0.100.1.200.0.1111111").join("_")) is none
}
