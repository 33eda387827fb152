// A market as a short text for an address. Dots separate fields, and underscores the
// sellers. Each rewrite follows a tilde.
import ./market { Market, all_have_rivals, min_shops }
import ./money { Markup, Price }
import ./rewrite { Rewrite, RewriteDay, are_possible }
import ./seller { AtFloor, Seller, Shop, Watch, max_shops, usual_opening }
import ./week { Weekday }

pub fn encode(market: Market) -> Text {
  var text = market.sellers.map(it => "{encode_aim(it)}.{it.opening}.{encode_habits(it)}").join("_")
  for rewrite in market.rewrites {
    text.add(
      "~{rewrite.shop}.{rewrite.day}.{encode_aim(rewrite.rule)}.{encode_habits(rewrite.rule)}"
    )
  }

  text
}

// Anyone can edit an address, so this is none for whatever isn't a valid market.
pub fn decode(text: Str) -> Market? {
  parts = text.split('~').list()
  var sellers = List<Seller>(), rewrites = List<Rewrite>()
  for part in parts[0].split('_') { sellers.push(try decode_seller(part.split('.').list())) }
  for part in parts[1..] { rewrites.push(try decode_rewrite(part)) }
  if min_shops <= sellers.size <= max_shops
      and all_have_rivals(sellers)
      and are_possible(rewrites, sellers.size) {
    Market { sellers, rewrites }
  } else {
    none
  }
}

// The fields that come before a seller's opening price, which a rewrite doesn't have.
fn encode_aim(seller: Seller) -> Text {
  watch = match seller.watch {
    :shop(rival) => "{rival}"
    :cheapest => "low"
    :dearest => "high"
  }

  "{watch}.{seller.markup}"
}

// The fields that come after it. The last is only there with the ending on, so that every other
// rule keeps the link that it had.
fn encode_habits(seller: Seller) -> Text {
  days = Weekday.all.map(weekday => "{if seller.days.has(weekday) { 1 } else { 0 }}").join("")
  ending = if seller.rounding == :to_90 { ".90" } else { "" }
  "{seller.floor}.{seller.ceiling}.{Int(seller.at_floor)}.{days}{ending}"
}

fn decode_rewrite(text: Str) -> Rewrite? {
  fields = text.split('.').list()
  [shop, day, watch, markup, ..] = fields else return none
  opening = "{usual_opening}"
  rule = try decode_seller([watch, markup, opening] + fields[4..])
  Rewrite(try Shop.of(try shop.to_int()), try RewriteDay.of(try day.to_int()), rule)
}

fn decode_seller(fields: [Str]) -> Seller? {
  [watch, markup, opening, low, high, at_floor, days, ..] = fields else return none
  (floor, ceiling) = (try decode_price(low), try decode_price(high))
  if floor > ceiling or days.size != 7 or days.bytes.any(it => it is not '0' | '1') { return none }

  Seller {
    watch: try decode_watch(watch),
    markup: try Markup.of(try markup.to_int()),
    opening: try decode_price(opening),
    floor,
    ceiling,
    at_floor: try AtFloor.all.get(try at_floor.to_int()),
    days: Weekday.all.filter(weekday => days[Int(weekday)] == '1'),
    rounding: match fields[7..] {
      [] => :to_kurus
      ["90"] => :to_90
      else => return none
    },
  }
}

fn decode_watch(text: Str) -> Watch? {
  match text {
    "low" => :cheapest
    "high" => :dearest
    else => :shop(try Shop.of(try text.to_int()))
  }
}

fn decode_price(text: Str) -> Price? { Price.of(try text.to_int()) }
