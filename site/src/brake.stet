// Finds what holds a shop still in a market that has stopped. It goes by the last rules.
must only panic explicitly

import ./blame { are_different, denominator, gain, numerator }
import ./history { History, a_stop_contents_everyone }
import ./market { Market }
import ./money { Price, site_limit }
import ./rule { Rule }
import ./shop { Shop, max_shops }

pub type Brake = never_updates | at_site_limit | at_ceiling | at_floor | canceling | rounding

// Each shop in the chain goes by the next, and the brake holds the last.
pub data Stop { chain: List<Shop>, brake: Brake } where chain.size >= 1

pub fn Stop.shop(self) -> Shop { @chain[@chain.size - 1] }

// A shop updates, and is asking just what its percentage of the rival that it watches rounds to.
spec fn follows(market: Market, prices: [Price], shop: Shop, rival: Shop) -> Bool {
  shop < market.sellers.size
    and prices.size == market.sellers.size
    and market.last_rule(shop).watches(shop, rival, prices)
    and not market.last_rule(shop).days.is_empty()
    and prices[shop] == market.last_rule(shop).aim(prices[rival])
}

spec fn each_follows_the_next(market: Market, prices: [Price], chain: [Shop]) -> Bool {
  (every shop in chain { shop < market.sellers.size })
    and are_different(chain)
    and every i in 1..chain.size { follows(market, prices, chain[i - 1], chain[i]) }
}

// The seller never updates, or is on a limit since their percentage, once it's rounded, would take
// them past one.
spec fn is_held(rule: Rule, price: Price, rival_price: Price, brake: Brake) -> Bool {
  aim = rule.aim(rival_price)
  match brake {
    :never_updates => rule.days.is_empty()
    :at_site_limit => price == site_limit and aim > site_limit
    :at_ceiling => price == rule.ceiling
      and (aim > rule.ceiling or (aim < rule.floor and rule.at_floor == :give_up))
    :at_floor => price == rule.floor and aim < rule.floor
    :canceling | :rounding => false
  }
}

pub spec fn Stop.is_true_of(self, market: Market, prices: [Price]) -> Bool {
  prices.size == market.sellers.size
    and each_follows_the_next(market, prices, @chain)
    and match @brake {
      :canceling | :rounding => any at in 0..@chain.size {
        markups = @chain[at..].map(it => market.last_rule(it).markup)
        follows(market, prices, @shop(), @chain[at])
          and (@brake == :canceling) == (numerator(markups) == denominator(markups))
      }
      else => is_held(
        market.last_rule(@shop()),
        prices[@shop()],
        prices[market.rival_of(@shop(), market.last_rewrite_day(), prices)],
        @brake,
      )
    }
}

// What holds the shop that moved last. It's none if no price ever changed.
pub fn why_stopped(history: History) -> Stop? {
  require history.has_stopped()
  claim (result is none) == every day in history.days { day.is_quiet() }
  claim if result is some(stop) {
    stop.is_true_of(history.market, history.day(history.last_busy_day()).prices)
      and history.day(history.last_busy_day()).changes[stop.chain[0]] is not none
      and every later in stop.chain[0] + 1..history.market.sellers.size {
        history.day(history.last_busy_day()).changes[later] is none
      }
  }

  day = history.day(history.last_busy_day())
  last_mover = try day.changes.find_last_where(it => it is not none)
  prove every shop in 0..day.prices.size {
    history.market.last_rule(shop).days.is_empty()
      or history.market.last_rule(shop).is_content(shop, day.prices)
  } by {
    a_stop_contents_everyone(history, shop)
  }

  brake_on(history.market, last_mover, day.prices)
}

// It goes from rival to rival, until one is stuck or they form a loop.
fn brake_on(market: Market, start: Shop, prices: [Price]) -> Stop {
  require start < prices.size and prices.size == market.sellers.size
  proved require every shop in 0..prices.size {
    market.last_rule(shop).days.is_empty() or market.last_rule(shop).is_content(shop, prices)
  }

  claim terminates
  claim result.chain[0] == start and result.is_true_of(market, prices)

  var chain: List<Shop> = [start]
  loop {
    decreases max_shops - chain.size
    invariant each_follows_the_next(market, prices, chain)

    shop = chain[chain.size - 1]
    rival = market.rival_of(shop, market.last_rewrite_day(), prices)
    if why_stuck(market.last_rule(shop), prices[rival]) is some(brake) {
      return Stop { chain, brake }
    }

    if chain.find(rival) is some(at) {
      (above, below) = gain(chain[at..].map(it => market.last_rule(it).markup))
      return Stop { chain, brake: if above == below { :canceling } else { :rounding } }
    }

    chain.push(rival)
    proof pigeonhole_in_range(chain, it => it, 0, max_shops)
  }
}

fn why_stuck(rule: Rule, rival_price: Price) -> Brake? {
  if rule.days.is_empty() { return :never_updates }

  answer = rule.answer(rival_price)
  match answer.reason {
    :followed | :rounded => none
    :held_at_ceiling if answer.price == site_limit => :at_site_limit
    :held_at_ceiling | :gave_up => :at_ceiling
    :held_at_floor => :at_floor
  }
}
