import ./samples { Sketch, market_from, mixed_rounding_market, rewritten_market }
import ./scenes { pair }

const first = "1.-20.10000.1.999999999.0.1111111"

expect decode("{first}_0.150.10000.1.999999999.0.1111111") == pair(-20, 150)

test "any market comes back from its link" (a: Sketch, b: Sketch, more: List<Sketch>) {
  market = market_from(a, b, more)

  // A link keeps which days a seller has, but not their order.
  var sellers = market.sellers
  for edit seller in sellers {
    seller.rule.days = Weekday.all.filter(day => seller.rule.days.has(day))
  }

  expect decode(encode(market)) == Market { sellers }
}

test "a link that breaks any rule is refused" {
  second = each(
    "",
    "1.0.100.1.200.0.1111111",
    "2.0.100.1.200.0.1111111",
    "0.501.100.1.200.0.1111111",
    "0.0.0.1.200.0.1111111",
    "0.0.100.201.200.0.1111111",
    "0.0.100.1.200.-1.1111111",
    "0.0.100.1.200.0.111",
    "0.0.100.1.200.0.111111x",
  )
  expect decode("{first}_{second}") is none
  expect decode(List.filled(each(1, 7), "low.0.100.1.200.0.1111111").join("_")) is none
}

const spiral = "{first}_0.150.10000.1.999999999.0.1111111"

test "a link's rewrites follow its shops" {
  rule = Rule {
    watch: :dearest,
    markup: -20,
    floor: 5,
    ceiling: 700,
    at_floor: :give_up,
    days: [:tuesday],
  }

  market = Market { ..pair(-20, 150), rewrites: [Rewrite(1, 365, rule), Rewrite(0, 1, rule)] }
  text = "{spiral}~1.365.high.-20.5.700.1.0100000~0.1.high.-20.5.700.1.0100000"
  expect encode(market) == text and decode(text) == market
}

test "any rewrites come back from their link" (seed: u32) {
  expect decode(encode(rewritten_market(seed))) == rewritten_market(seed)
}

test "a link with an impossible rewrite is refused" {
  rule = "low.0.1.200.0.1111111"
  expect decode("{spiral}~1.60.{rule}~0.60.{rule}~1.1.{rule}~1.365.{rule}") is not none

  rewrites = each(
    "",
    "1.60",
    "1.0.{rule}",
    "1.366.{rule}",
    "2.60.{rule}",
    "-1.60.{rule}",
    "1.60.{rule}.1",
    "1.60.{rule}_{first}",
    "1.60.1.0.1.200.0.1111111",
    "1.60.2.0.1.200.0.1111111",
    "1.60.0.501.1.200.0.1111111",
    "1.60.0.0.201.200.0.1111111",
    "1.60.0.0.1.200.2.1111111",
    "1.60.0.0.1.200.0.111111",
    "1.60.{rule}~0.9.{rule}~1.60.high.5.1.200.0.1111111",
    "1.1.{rule}~1.2.{rule}~1.3.{rule}~0.4.{rule}~0.5.{rule}",
  )
  expect decode("{spiral}~{rewrites}") is none
}

test "a rule that rounds to 90 has one more field" {
  var market = pair(-20, 150)
  market.sellers[0].rule.rounding = :to_90
  market.rewrites = [
    Rewrite(0, 6, pair(-20, 150).sellers[0].rule),
    Rewrite(0, 9, market.sellers[0].rule),
  ]
  rule = "1.-20.1.999999999.0.1111111"
  text = "{first}.90_0.150.10000.1.999999999.0.1111111~0.6.{rule}~0.9.{rule}.90"
  expect encode(market) == text and decode(text) == market
}

test "any mix of roundings comes back from its link" (seed: u32) {
  expect decode(encode(mixed_rounding_market(seed))) == mixed_rounding_market(seed)
}

test "a link with any other rounding is refused" {
  rounding = each("", "0", "1", "9", "99", "090", "90.", "90.90")
  expect decode("{spiral}.{rounding}") is none
  expect decode("{spiral}~1.60.low.0.1.200.0.1111111.{rounding}") is none
}
