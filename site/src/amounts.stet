// Prices, percentages and days as the reader sees them, types them and drags them.
import ./money { Markup, Price, lira, max_markup, site_limit }

type Percent = Decimal(1)

pub fn lira_text(kurus: Int) -> Text {
  "₺{(kurus / lira).with_commas()}.{(kurus % lira).zero_pad(2)}"
}

fn percent_text(tenths: Int) -> Text { "{tenths.abs() / 10}.{tenths.abs() % 10}%" }

// For a sentence, as in "2.0% below".
pub fn markup_text(markup: Markup) -> Text {
  "{percent_text(markup)} {if markup < 0 { "below" } else { "above" }}"
}

// For a label, as in "−2.0%".
pub fn signed_text(markup: Markup) -> Text {
  "{if markup < 0 { "−" } else { "+" }}{percent_text(markup)}"
}

// Takes the English "1,250.50" and the Turkish "1.250,50". Kuruş never have three digits, so a mark
// that's followed by three always separates thousands. One "₺" or "TL" may stand on either side.
pub fn read_price(typed: Str) -> Price? {
  text = typed.trim().lower_ascii().replace("tl", "₺")
  number = (text.strip_prefix("₺") else text.strip_suffix("₺") else text).trim()
  read_with_marks(number, ',', '.') else read_with_marks(number, '.', ',')
}

fn read_with_marks(text: Str, thousands: u8, point: u8) -> Price? {
  (whole, fraction) = text.cut(point)
  (groups, kurus) = (whole.split(thousands).list(), fraction else "")
  if groups.size > 1 and (groups[0].to_int() else 0) is not 1..=999 { return none }
  if groups[1..].any(group => group.size != 3) or kurus.size > 2 { return none }
  Price.of(try "{groups.join("")}{kurus.pad_end(2, fill: '0')}".parse_digits(10))
}

// Takes a signed number such as "-2,5" or "-%2,5", or the page's own "2.5% below". A number with no
// sign and no word stays on the side that's `showing`.
pub fn read_markup(typed: Str, showing: Markup) -> Markup? {
  spec is_bare = every byte in typed.bytes { byte is '0'..='9' | '.' | ',' | '%' | ' ' }
  claim if is_bare and result is some(markup) { markup == 0 or (markup < 0) == (showing < 0) }

  var text = typed.lower_ascii().replace("−", "-").replace("-%", "-").replace(",", ".")
  says_above = text.contains("above") or text.contains("+")
  is_below = text.contains("below") or (showing < 0 and not says_above)
  for word in ["below", "above", "%", "+"] {
    invariant if is_bare { not text.bytes.has('-') }

    text = text.replace(word, " ")
  }

  markup = try Markup.of((try Percent.read(text.trim())).units)
  if is_below { -markup.abs() } else { markup }
}

// Takes "60", or the page's own "day 60".
pub fn read_day(typed: Str) -> Int? {
  text = typed.trim().lower_ascii()
  (text.strip_prefix("day") else text).trim().to_int()
}

pub fn nudged_markup(markup: Markup, steps: Int) -> Markup {
  (markup + steps).clamp(-max_markup, max_markup)
}

// Moves along a ladder of round prices, whose rungs get further apart as it goes up.
pub fn nudged_price(price: Price, steps: Int) -> Price {
  var nudged: Int = price
  for _ in 0..steps.abs() {
    gap = rung_gap(if steps > 0 { nudged } else { nudged - 1 })
    rung = if steps > 0 { nudged / gap + 1 } else { (nudged - 1) / gap }
    nudged = (rung * gap).clamp(1, site_limit)
  }

  nudged
}

fn rung_gap(kurus: Int) -> Int {
  var unit = 1
  while kurus >= 100 * unit { unit *= 10 }
  unit
}
