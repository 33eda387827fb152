// A market as a short text for an address. Dots separate a seller's fields, and underscores the
// sellers.
import ./market { Market, all_have_rivals, min_shops }
import ./money { Markup, Price }
import ./seller { AtFloor, Seller, Shop, Watch, max_shops }
import ./week { Weekday }

pub fn encode(market: Market) -> Text { market.sellers.map(it => encode_seller(it)).join("_") }

// Anyone can edit an address, so this is none for whatever isn't a valid market.
pub fn decode(text: Str) -> Market? {
  var sellers = List<Seller>()
  for part in text.split('_') { sellers.push(try decode_seller(part)) }
  if min_shops <= sellers.size <= max_shops and all_have_rivals(sellers) {
    Market { sellers }
  } else {
    none
  }
}

fn encode_seller(seller: Seller) -> Text {
  watch = match seller.watch {
    :shop(rival) => "{rival}"
    :cheapest => "low"
    :dearest => "high"
  }

  prices = "{seller.opening}.{seller.floor}.{seller.ceiling}"
  days = Weekday.all.map(weekday => "{if seller.days.has(weekday) { 1 } else { 0 }}").join("")
  "{watch}.{seller.markup}.{prices}.{Int(seller.at_floor)}.{days}"
}

fn decode_seller(text: Str) -> Seller? {
  [watch, markup, opening, low, high, at_floor, days] = text.split('.').list() else return none
  (floor, ceiling) = (try decode_price(low), try decode_price(high))
  if floor > ceiling or days.size != 7 or days.bytes.any(it => it is not '0' | '1') { return none }

  Seller {
    watch: try decode_watch(watch),
    markup: try Markup.of(try markup.to_int()),
    opening: try decode_price(opening),
    floor,
    ceiling,
    at_floor: try AtFloor.all.get(try at_floor.to_int()),
    days: Weekday.all.filter(weekday => days[Int(weekday)] == '1'),
  }
}

fn decode_watch(text: Str) -> Watch? {
  match text {
    "low" => :cheapest
    "high" => :dearest
    else => :shop(try Shop.of(try text.to_int()))
  }
}

fn decode_price(text: Str) -> Price? { Price.of(try text.to_int()) }
