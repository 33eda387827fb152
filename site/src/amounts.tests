expect lira_text(5) == "₺0.05"
expect lira_text(site_limit) == "₺9,999,999.99"
expect markup_text(-5) == "0.5% below"
expect signed_text(150) == "+15.0%"

test "a price can be typed the English way or the Turkish way" {
  expect read_price(each("1250.5", "1,250.50", "1.250,50", " ₺1250,5 ")) == 1250_50
  expect read_price(each("1250", "1,250", "1.250", "1250.")) == 1250_00
}

test "what isn't a price is refused, and never rounded" {
  expect read_price(each("", "0", "-5", "five", "0.005", "1.2345", "1,2,3", "10000000")) is none
}

test "a slip in typing is refused, and isn't read as a far larger number" {
  expect read_price(each("1,250.505", "1.250,500", "1234.567", "12₺50")) is none
  expect read_markup(each("1+2", "2%5"), each(-20, 20)) is none
}

test "a percentage takes a sign or a word" {
  expect read_markup(each("-2.5", "−2,5%", "-%2,5", "2.5% below", "-2.5 Below"), each(-20, 20))
    == -25
  expect read_markup(each("+15", "15.0% above"), each(-20, 20)) == 150
  expect read_markup(each("15", "%15"), 20) == 150
  expect read_markup(each("", "50.1", "-51", "2.55", "lots"), each(-20, 20)) is none
}

test "a bare number stays on the side that was showing" (markup: Markup, showing: Markup) {
  (whole, tenth) = (markup.abs() / 10, markup.abs() % 10)
  typed = each("{whole}.{tenth}", "%{whole},{tenth}", " {whole}.{tenth}% ")
  side = if markup_text(showing).ends_with("below") { -1 } else { 1 }
  expect read_markup(typed, showing) == side * markup.abs()
}

test "whatever the page prints reads back" (price: Price, markup: Markup, showing: Markup) {
  expect read_price(lira_text(price)) == price
  expect read_markup(markup_text(markup), showing) == markup
}

// Every way to write a price in English and in Turkish, without a sign or leading zeros.
fn spellings(price: Price) -> List<Text> {
  (liras, kurus) = (price / 100, price % 100)
  var decimals: List<Text> = [".{kurus.zero_pad(2)}"]
  if kurus % 10 == 0 { decimals.push(".{kurus / 10}") }
  if kurus == 0 { decimals += [".", ""] }

  wholes: List<Text> = if liras == 0 { [""] } else { ["{liras}", liras.with_commas()] }
  english = wholes.flat_map(whole => decimals.map(part => whole + part))
  english + english.map(it => it.replace(",", "_").replace(".", ",").replace("_", "."))
}

test "every way to write a price is read as that price" (price: Price) {
  for typed in spellings(price) { expect read_price(typed) == price }
}

test "whatever is read as a price is a way to write that price" {
  var texts: List<Text> = [""]
  for _ in 0..5 {
    texts = texts.flat_map(text => ["", "0", "5", "125", ".", ",", "₺", "e"].map(it => text + it))
  }

  for typed in texts {
    expect read_price(typed.replace("₺", "TL")) == read_price(typed)
    price = read_price(typed) else continue
    var bare = typed.strip_prefix("₺") else typed.strip_suffix("₺") else typed
    while bare.strip_prefix("0") is some(rest) { bare = rest }
    expect spellings(price).has(bare)
  }
}

test "one currency mark may stand on either side of a price, but never two" (price: Price) {
  marks: List<Text> = ["₺", "TL", "tl", "Tl"]
  space = each("", " ")
  for number in spellings(price) {
    for mark in marks {
      expect read_price("{mark}{space}{number}") == price
      expect read_price("{number}{space}{mark}") == price
      for other in marks {
        expect read_price("{mark}{space}{other}{number}") is none
        expect read_price("{mark}{number}{space}{other}") is none
        expect read_price("{number}{mark}{space}{other}") is none
      }
    }
  }
}

test "a sign or a word may stand beside a percentage, but never inside it" (
  markup: Markup,
  showing: Markup,
) {
  number = "{markup.abs() / 10}.{markup.abs() % 10}".replace(".0", "")
  stray = each("%", "+", "-", " ", "above", "below")
  for at in 1..number.size {
    expect read_markup("{number[..at]}{stray}{number[at..]}", showing) is none
  }

  expect read_markup("{stray}{number}", showing)?.abs() == markup.abs()
}

test "no typing makes it panic" (typed: Text, showing: Markup) {
  _ = read_price(typed)
  _ = read_markup(typed, showing)
}

test "dragging a price visits round numbers, and stops at the ends" {
  expect nudged_price(100_00, 2) == 120_00 and nudged_price(100_00, -2) == 98_00
  expect nudged_price(112_70, 1) == 120_00 and nudged_price(112_70, -1) == 110_00
  expect nudged_price(112_70, 0) == 112_70
  expect nudged_price(3, -9) == 1 and nudged_price(9_800_000_00, 9) == site_limit
}

test "a day is a whole number, with or without its word" {
  expect read_day(each("60", " day 60 ", "Day60")) == 60
  expect read_day(each("", "day", "6 0", "60.5", "60 days", "day day 60")) is none
}
