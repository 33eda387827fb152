expect lira_text(5) == "₺0.05"
expect lira_text(site_limit) == "₺9,999,999.99"
expect markup_text(-5) == "0.5% below"
expect signed_text(150) == "+15.0%"

test "a price can be typed the English way or the Turkish way" {
  expect read_price(each("1250.5", "1,250.50", "1.250,50", " ₺1250,5 ")) == 1250_50
  expect read_price(each("1250", "1,250", "1.250", "1250.")) == 1250_00
}

test "what isn't a price is refused, and never rounded" {
  expect read_price(each("", "0", "-5", "five", "0.005", "1.2345", "1,2,3", "10000000")) is none
}

test "a slip in typing is refused, and isn't read as a far larger number" {
  expect read_price(each("1,250.505", "1.250,500", "1234.567", "12₺50")) is none
  expect read_markup(each("1+2", "2%5")) is none
}

test "a percentage takes a sign or a word" {
  expect read_markup(each("-2.5", "−2,5%", "2.5% below", "-2.5 Below")) == -25
  expect read_markup(each("15", "+15", "%15", "15.0% above")) == 150
  expect read_markup(each("", "50.1", "-51", "2.55", "lots")) is none
}

test "whatever the page prints reads back" (price: Price, markup: Markup) {
  expect read_price(lira_text(price)) == price
  expect read_markup(markup_text(markup)) == markup
}

test "no typing makes it panic" (typed: Text) {
  _ = read_price(typed)
  _ = read_markup(typed)
}

test "dragging a price visits round numbers, and stops at the ends" {
  expect nudged_price(100_00, 2) == 120_00 and nudged_price(100_00, -2) == 98_00
  expect nudged_price(112_70, 1) == 120_00 and nudged_price(112_70, -1) == 110_00
  expect nudged_price(112_70, 0) == 112_70
  expect nudged_price(3, -9) == 1 and nudged_price(9_800_000_00, 9) == site_limit
}
