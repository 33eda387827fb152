// A market as a short text for an address. Dots separate fields, and underscores the
// sellers. Each rewrite follows a tilde.
import ./market { Market, all_have_rivals, min_shops }
import ./money { Markup, Price }
import ./rewrite { Rewrite, RewriteDay, are_possible }
import ./rule { AtFloor, Rule, Watch }
import ./seller { Seller }
import ./shop { Shop, max_shops }
import ./week { Weekday }

// A seller's opening price stands among the fields of their rule, after the percentage.
const opening_field = 2

pub fn encode(market: Market) -> Text {
  var text = market.sellers.map(it => encode_seller(it)).join("_")
  for rewrite in market.rewrites {
    text.add("~{rewrite.shop}.{rewrite.day}.{rule_fields(rewrite.rule).join(".")}")
  }

  text
}

fn encode_seller(seller: Seller) -> Text {
  var fields = rule_fields(seller.rule)
  fields.insert(opening_field, "{seller.opening}")
  fields.join(".")
}

fn rule_fields(rule: Rule) -> List<Text> {
  var fields: List<Text> = [
    match rule.watch {
      :shop(rival) => "{rival}"
      :cheapest => "low"
      :dearest => "high"
    },
    "{rule.markup}",
    "{rule.floor}",
    "{rule.ceiling}",
    "{Int(rule.at_floor)}",
    Weekday.all.map(weekday => "{if rule.days.has(weekday) { 1 } else { 0 }}").join(""),
  ]
  if rule.rounding == :to_90 { fields.push("90") }
  fields
}

// Anyone can edit an address, so this is none for whatever isn't a valid market.
pub fn decode(text: Str) -> Market? {
  parts = text.split('~').list()
  var sellers = List<Seller>(), rewrites = List<Rewrite>()
  for part in parts[0].split('_') { sellers.push(try decode_seller(part)) }
  for part in parts[1..] { rewrites.push(try decode_rewrite(part)) }
  if min_shops <= sellers.size <= max_shops
      and all_have_rivals(sellers)
      and are_possible(rewrites, sellers.size) {
    Market { sellers, rewrites }
  } else {
    none
  }
}

fn decode_seller(text: Str) -> Seller? {
  var fields = text.split('.').list()
  if fields.size <= opening_field { return none }
  opening = try decode_price(fields.remove(opening_field))
  Seller { rule: try decode_rule(fields), opening }
}

fn decode_rewrite(text: Str) -> Rewrite? {
  fields = text.split('.').list()
  [shop, day, ..] = fields else return none
  Rewrite {
    shop: try Shop.of(try shop.to_int()),
    day: try RewriteDay.of(try day.to_int()),
    rule: try decode_rule(fields[2..]),
  }
}

fn decode_rule(fields: [Str]) -> Rule? {
  [watch, markup, low, high, at_floor, days, ..] = fields else return none
  (floor, ceiling) = (try decode_price(low), try decode_price(high))
  if floor > ceiling or days.size != 7 or days.bytes.any(it => it is not '0' | '1') { return none }

  Rule {
    watch: try decode_watch(watch),
    markup: try Markup.of(try markup.to_int()),
    floor,
    ceiling,
    at_floor: try AtFloor.all.get(try at_floor.to_int()),
    days: Weekday.all.filter(weekday => days[Int(weekday)] == '1'),
    rounding: match fields[6..] {
      [] => :to_kurus
      ["90"] => :to_90
      else => return none
    },
  }
}

fn decode_watch(text: Str) -> Watch? {
  match text {
    "low" => :cheapest
    "high" => :dearest
    else => :shop(try Shop.of(try text.to_int()))
  }
}

fn decode_price(text: Str) -> Price? { Price.of(try text.to_int()) }
