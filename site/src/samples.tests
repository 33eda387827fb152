// Markets for the tests to share.
import random
import ./history { History }
import ./link
import ./market { Market }
import ./money { Markup, Price, site_limit }
import ./rewrite { Rewrite, latest_rewrite_day, max_rewrites }
import ./rule { AtFloor, Rounding, Rule, Watch }
import ./seller { Seller }
import ./shop { max_shops }
import ./week { Weekday }

pub fn linked(address: Str) -> Market { link.decode(address) else panic("it's a valid link") }

// The market with one more rewrite.
pub fn rewritten(market: Market, shop: Int, day: Int, rule: Rule) -> Market {
  Market { ..market, rewrites: market.rewrites + [Rewrite(shop, day, rule)] }
}

pub fn all_rounding_to_90(market: Market) -> Market {
  Market {
    ..market,
    sellers: market.sellers.map(it => Seller { ..it, rule: Rule { ..it.rule, rounding: :to_90 } }),
  }
}

// Each of three sellers copies the next, so two prices chase each other round.
pub fn copycats(days: List<Weekday>) -> Market {
  Market {
    sellers: [
      Seller(Rule { watch: :shop(1), markup: 0, days }, opening: 10_00),
      Seller(Rule { watch: :shop(2), markup: 0, days }, opening: 20_00),
      Seller(Rule { watch: :shop(0), markup: 0, days }, opening: 10_00),
    ],
  }
}

// As a link. Ayla sits on her floor from day 2, while the other three go up and down.
pub const loopless_cycle = "low.0.8000.8000.999999999.0.1111111_low.200.12000.1.999999999.0.1111111_low.-200.10000.6000.15000.1.1111111_1.-300.12000.6000.15000.1.1111111"

// As a link. It's the first spiral, with Burak only 2% above from day 60.
pub const two_percent_cure = "1.-20.10000.1.999999999.0.1111111_0.150.10000.1.999999999.0.1111111~1.60.0.20.1.999999999.0.1111111"

// As a link. It's the bazaar, in which Cem turns to 10% below on a Sunday, when he isn't due.
pub const keener_cem = "low.-30.10000.5000.24000.1.1111111_high.150.10000.8000.40000.0.0100010_0.-50.10000.3000.30000.0.1111100~2.63.0.-100.3000.30000.0.1111100"

// As links. Two loops take turns in each, and the last lap goes against the rest of the story. In
// the third, that's because Burak jumps on day 1,094.
pub const weekly_fall = "low.-80.10000.1.999999999.0.0100000_0.130.10000.1.999999999.0.0000010_1.-90.10000.1.999999999.0.0001000"
pub const weekly_climb = "low.100.10000.1.999999999.0.0000010_high.80.10000.1.999999999.0.0001000_high.-110.10000.1.999999999.0.0100000"
pub const late_jump = "low.150.10000.1.25000.0.1111111_2.-3.10000.4000.999999999.1.1111111_low.0.10000.1.999999999.0.1101101"

// As links. Every shop ends its prices in 90 kuruş, which takes them against their percentages.
pub const rounded_climb = "2.10.6000.1.999999999.0.1111111.90_0.-5.6000.1.999999999.0.1111111.90_1.-5.6000.1.999999999.0.1111111.90"
pub const rounded_fall = "5.-4.49000.1.999999999.0.1111111.90_0.1.49000.1.999999999.0.1111111.90_1.1.49000.1.999999999.0.1111111.90_2.1.49000.1.999999999.0.1111111.90_3.1.49000.1.999999999.0.1111111.90_4.1.49000.1.999999999.0.1111111.90"

// As a link. It's the first spiral until day 30, when Ayla matches an idle Cem, and Burak stops.
pub const broken_loop = "1.-20.10000.1.999999999.0.1111111_0.150.10000.1.999999999.0.1111111_low.0.10000.1.999999999.0.0000000~0.30.2.0.1.999999999.0.1111111~1.30.0.150.1.999999999.0.0000000"

// A generated seller, which `market_from` makes fit its market.
pub data Sketch {
  watch: Watch,
  markup: Markup,
  opening: Price,
  limits: (Price, Price),
  at_floor: AtFloor,
  days: List<Weekday>?,
  rounding: Rounding,
}

pub fn market_from(first: Sketch, second: Sketch, more: [Sketch]) -> Market {
  var sketches: List<Sketch> = [first, second]
  sketches.extend(more)
  sketches.truncate(max_shops)

  var sellers = List<Seller>()
  for shop, sketch in sketches {
    rule = Rule {
      watch: match sketch.watch {
        :shop(n) => :shop((shop + 1 + n % (sketches.size - 1)) % sketches.size)
        else => sketch.watch
      },
      markup: sketch.markup,
      floor: min(sketch.limits.0, sketch.limits.1),
      ceiling: max(sketch.limits.0, sketch.limits.1),
      at_floor: sketch.at_floor,
      days: sketch.days else Weekday.all,
      rounding: sketch.rounding,
    }

    sellers.push(Seller { rule, opening: sketch.opening })
  }

  Market { sellers }
}

// A market such as a reader might build. Sketches lean to the extremes, where little happens, but
// these prices are round and close together, so shops tie, meet their limits and change rivals.
pub fn lively_market(seed: Int) -> Market {
  var rng = random.new(seed)
  count = 2 + rng.below(max_shops - 1)

  // At a few kuruş, rounding matters as much as the percentages do.
  unit = if rng.chance(0.2) { 1 } else { 10_00 }
  var sellers = List<Seller>()
  for shop in 0..count { sellers.push(lively_seller(edit rng, shop, count, unit)) }
  Market { sellers }
}

fn lively_seller(edit rng: random.Rng, shop: Int, count: Int, unit: Int) -> Seller {
  floor = if rng.chance(0.5) { 1 } else { unit * (1 + rng.below(10)) }
  watch: Watch = match rng.below(4) {
    0 => :cheapest
    1 => :dearest
    else => :shop((shop + 1 + rng.below(count - 1)) % count)
  }

  markup = 50 * (rng.below(11) - 5)
  opening = unit * (if rng.chance(0.5) { 10 } else { 1 + rng.below(30) })
  rule = Rule {
    watch,
    markup,
    floor,
    ceiling: if rng.chance(0.5) { site_limit } else { floor + unit * rng.below(40) },
    at_floor: if rng.chance(0.25) { :give_up } else { :hold },
    days: match rng.below(10) {
      0 => []
      1..=3 => Weekday.all.filter(_ => rng.chance(0.4))
      else => Weekday.all
    },
  }

  Seller { rule, opening }
}

// A lively market with one to four rewrites, in no order. They often share a day or a shop, and
// some change nothing.
pub fn rewritten_market(seed: Int) -> Market {
  sellers = lively_market(seed).sellers
  var rng = random.new(seed + 1)
  unit = if sellers[0].opening < 10_00 { 1 } else { 10_00 }
  span = [3, 30, latest_rewrite_day][rng.below(3)]
  var rewrites = List<Rewrite>()
  for _ in 0..=rng.below(max_rewrites) {
    (shop, day) = (rng.below(sellers.size), 1 + rng.below(span))
    if rewrites.any(it => it.shop == shop and it.day == day) { continue }
    rule = if rng.chance(0.2) {
      sellers[shop].rule
    } else {
      lively_seller(edit rng, shop, sellers.size, unit).rule
    }

    rewrites.push(Rewrite(shop, day, rule))
  }

  Market { sellers, rewrites }
}

// A lively market, with or without rewrites, in which most rules end their prices in 90 kuruş. Some
// percentages are small enough to be lost in that, and some limits lie close to such a price.
pub fn mixed_rounding_market(seed: Int) -> Market {
  var rng = random.new(seed + 2)
  var market = if rng.chance(0.5) { lively_market(seed) } else { rewritten_market(seed) }
  for shop in 0..market.sellers.size {
    market.sellers[shop].rule = with_drawn_rounding(edit rng, market.sellers[shop].rule)
  }

  for index in 0..market.rewrites.size {
    market.rewrites[index].rule = with_drawn_rounding(edit rng, market.rewrites[index].rule)
  }

  market
}

// It may round to 90 or not, and has its percentage and limits moved to where that matters.
fn with_drawn_rounding(edit rng: random.Rng, rule: Rule) -> Rule {
  shift = 10 * rng.below(10)
  Rule {
    ..rule,
    markup: if rng.chance(0.3) { rule.markup / 50 } else { rule.markup },
    floor: if rule.floor == 1 { 1 } else { rule.floor + shift },
    ceiling: min(rule.ceiling + shift, site_limit),
    rounding: if rng.chance(0.7) { :to_90 } else { :to_kurus },
  }
}

// A ring with no limits, whose percentages all but cancel. One shop takes a step that shows, and
// those of the others are so small that they're often lost in rounding, of either kind.
pub fn balanced_ring(seed: Int) -> Market {
  var rng = random.new(seed)
  count = 3 + rng.below(max_shops - 2)
  small = (1 + rng.below(3)) * [-1, 1][rng.below(2)]
  large = rng.below(3) - 1 - small * (count - 1)
  (unit, rounding) = [(1, Rounding.to_kurus), (1_00, :to_90)][rng.below(2)]
  (opening, spread) = (20 + rng.below(500 / small.abs()), [1, 5][rng.below(2)])

  // If each watches a shop with a later turn, several laps are under way at once.
  ahead = [1, count - 1][rng.below(2)]
  is_weekly = rng.chance(0.3)
  var sellers = List<Seller>()
  for shop in 0..count {
    price = unit * (opening + rng.below(spread))
    rule = Rule {
      watch: :shop((shop + ahead) % count),
      markup: if shop == 0 { large } else { small },
      days: if is_weekly { [Weekday.all[rng.below(7)]] } else { Weekday.all },
      rounding,
    }

    sellers.push(Seller(rule, opening: price))
  }

  Market { sellers }
}

// The kinds of market that a reader might build, for a test that tries each.
pub type Kind = lively | rewritten | mixed_rounding

pub fn Kind.market(self, seed: Int) -> Market {
  match self {
    :lively => lively_market(seed)
    :rewritten => rewritten_market(seed)
    :mixed_rounding => mixed_rounding_market(seed)
  }
}

// The first day whose moves count toward a verdict. It shares nothing with `Market.fresh_start`.
pub fn first_counted_day(history: History) -> Int {
  history.market.rewrites.map(it => it.day).max() else 1
}
