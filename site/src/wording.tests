import ./history { History }
import ./market { Market }
import ./money { site_limit }
import ./rule { Rule }
import ./samples { mixed_rounding_market }
import ./seller { Seller }

test "a cause adds that the price was rounded only if rounding to 90 had the last word" {
  (opening, ceiling, price, cause) = each(
    (100_40, site_limit, 100_90, "matched Burak’s ₺100.40, then rounded"),
    (100_39, site_limit, 99_90, "matched Burak’s ₺100.39, then rounded"),
    (100_90, site_limit, 100_90, "matched Burak’s ₺100.90"),
    (100_40, 100_50, 100_50, "hit the ceiling chasing Burak’s ₺100.40"),
  )
  ayla = Rule { watch: :shop(1), markup: 0, ceiling, rounding: :to_90 }
  burak = Seller(Rule { watch: :shop(0), markup: 0, days: [] }, opening: opening)
  day = History(Market { sellers: [Seller(ayla), burak] }).day(1)
  expect day.prices[0] == price and day.changes[0].map(it => cause_text(it)) == cause
}

// It holds the words against the prices and the rules, and works out no answer of its own.
test "what's said of a change is true when prices are rounded to 90" {
  set_time_limit(120s)
  var met = Set<Text>()
  for seed in 0..1000 {
    history = History(mixed_rounding_market(seed))
    for number, day in history.days {
      for shop, turn in day.changes {
        change = turn else continue
        (rule, cause) = (history.market.rule_on(shop, number), cause_text(change))
        thousandths_off = (change.to * 1000 - change.rival_price * (1000 + rule.markup)).abs()
        if cause.ends_with(", then rounded") {
          expect cause.starts_with("went ") or cause.starts_with("matched ")
          expect rule.rounding == :to_90 and change.to % 100 == 90
          expect 500 <= thousandths_off and (thousandths_off <= 50_500 or change.to == 90)
          _ = met.add("rounded")
        } else if cause.starts_with("hit the floor") {
          expect change.to == rule.floor
        } else if cause.starts_with("hit the ceiling") or cause.starts_with("gave up") {
          expect change.to == rule.ceiling
        } else {
          expect thousandths_off <= 500
        }
      }
    }
  }

  expect met.size == 1
}

test "a product says when it's been rounded" {
  expect product_text([-1, -1, -1]) == "≈ 0.997003"
  expect product_text([-1, 1]) == "= 0.999999"
}
