import ./history { History }
import ./market { Market }
import ./money { site_limit }
import ./rule { Rule }
import ./seller { Seller }

test "a cause adds that the price was rounded only if the ending had the last word" {
  (opening, ceiling, price, cause) = each(
    (100_40, site_limit, 100_90, "matched Burak’s ₺100.40, then rounded"),
    (100_39, site_limit, 99_90, "matched Burak’s ₺100.39, then rounded"),
    (100_90, site_limit, 100_90, "matched Burak’s ₺100.90"),
    (100_40, 100_50, 100_50, "hit the ceiling chasing Burak’s ₺100.40"),
  )
  ayla = Rule { watch: :shop(1), markup: 0, ceiling, rounding: :to_90 }
  burak = Seller(Rule { watch: :shop(0), markup: 0, days: [] }, opening: opening)
  day = History(Market { sellers: [Seller(ayla), burak] }).day(1)
  expect day.prices[0] == price and day.changes[0].map(it => cause_text(it)) == cause
}

test "a product says when it's been rounded" {
  expect product_text([-1, -1, -1]) == "≈ 0.997003"
  expect product_text([-1, 1]) == "= 0.999999"
}
