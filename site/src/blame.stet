// Follows a price back through the rivals that caused it, to find the loop of rules behind it.
import ./history { History, every_day_follows_the_rules }
import ./market { Change, Market }
import ./money { Price }
import ./seller { Shop }

// A change, with who made it and when.
pub data Move { day: Size, shop: Shop, change: Change }

// Each shop here follows the next, and the last follows the first. Its latest lap began with the
// price `lap_from`, and ended when `closer` replaced that price.
pub data Loop { shops: List<Shop>, lap_from: Price, closer: Move }

pub type Direction = up | down | level

spec fn really_happened(history: History, step: Move) -> Bool {
  history.reaches(step.day)
    and step.shop < history.market.sellers.size
    and step.change.rival < history.market.sellers.size
    and history.day(step.day).changes[step.shop] == step.change
}

spec fn is_before(day: Size, shop: Shop, later: Move) -> Bool {
  day < later.day or (day == later.day and shop < later.shop)
}

// The rival that a move names made no move of its own between day `since` and that one.
spec fn rival_stood_still(history: History, since: Size, effect: Move) -> Bool {
  rival = effect.change.rival
  every day in since + 1..=effect.day {
    if is_before(day, rival, effect) { history.day(day).changes[rival] is none }
  }
}

// `cause` was the rival's last move before `effect`, and set the very price that it answered.
spec fn caused(history: History, cause: Move, effect: Move) -> Bool {
  cause.shop == effect.change.rival
    and cause.change.to == effect.change.rival_price
    and is_before(cause.day, cause.shop, effect)
    and rival_stood_still(history, cause.day, effect)
}

spec fn answers_an_opening_price(history: History, effect: Move) -> Bool {
  rival_stood_still(history, 0, effect)
    and effect.change.rival_price == history.market.sellers[effect.change.rival].opening_price()
}

// Real moves by different shops, each of which was caused by the next.
pub spec fn is_chain(history: History, moves: [Move]) -> Bool {
  (every step in moves { really_happened(history, step) })
    and (every i in 1..moves.size { caused(history, moves[i], moves[i - 1]) })
    and every i in 0..moves.size {
      every j in 0..i { moves[i].shop != moves[j].shop }
    }
}

// The move that set the price which a shop was asking at the end of day `by_day`.
pub fn latest_move(history: History, shop: Shop, by_day: Size) -> Move? {
  require history.reaches(by_day) and shop < history.market.sellers.size
  claim if result is some(found) {
    found.shop == shop
      and 1 <= found.day <= by_day
      and history.day(found.day).changes[shop] == found.change
  }

  claim every day in (result?.day else 0) + 1..=by_day { history.day(day).changes[shop] is none }
  claim history.day(by_day).prices[shop]
    == (result?.change.to else history.market.sellers[shop].opening_price())

  for day in reverse 1..=by_day {
    invariant history.day(by_day).prices[shop] == history.day(day).prices[shop]

    proof every_day_follows_the_rules(history, day)
    if history.day(day).changes[shop] is some(change) { return Move { day, shop, change } }
  }

  none
}

// The rival's move that this one answered. It's none if the rival still had their opening price.
fn cause_of(history: History, effect: Move) -> Move? {
  proved require really_happened(history, effect)
  claim match result {
    some(cause) => really_happened(history, cause) and caused(history, cause, effect)
    none => answers_an_opening_price(history, effect)
  }

  proof every_day_follows_the_rules(history, effect.day)
  rival = effect.change.rival
  latest_move(history, rival, if rival < effect.shop { effect.day } else { effect.day - 1 })
}

// A shop's latest move, then its cause, and so on, until a shop comes up twice or the causes run
// out.
pub fn trail(history: History, shop: Shop, day: Size) -> List<Move> {
  require history.reaches(day) and shop < history.market.sellers.size
  claim result.first() == latest_move(history, shop, day)
  claim is_chain(history, result)
  claim if result.last() is some(oldest) {
    result.any(it => it.shop == oldest.change.rival) or answers_an_opening_price(history, oldest)
  }

  var moves = List<Move>()
  var next = latest_move(history, shop, day)
  while next is some(step) and not moves.any(it => it.shop == step.shop) {
    invariant is_chain(history, moves)
    invariant if next is some(cause) { really_happened(history, cause) }
    invariant (if moves.is_empty() { next } else { moves.first() })
      == latest_move(history, shop, day)
    invariant if moves.last() is some(effect) {
      match next {
        some(cause) => caused(history, cause, effect)
        none => answers_an_opening_price(history, effect)
      }
    }

    moves.push(step)
    next = cause_of(history, step)
  }

  moves
}

// The part of a trail that closes on itself.
pub fn loop_in(moves: [Move]) -> Loop? {
  oldest = (try moves.last()).change
  start = try moves.find_where(it => it.shop == oldest.rival)
  shops = moves[start..].map(it => it.shop)

  // A loop begins with its earliest shop, so that it reads the same wherever the trail joined it.
  lead = try shops.find(try shops.min())
  Loop { shops: shops[lead..] + shops[..lead], lap_from: oldest.rival_price, closer: moves[start] }
}

// The loops that the shops' prices on that day lead back to. A shop that stopped moving long ago
// may lead to a loop whose members have since joined another, and then only the newer one counts.
pub fn loops(history: History, day: Size) -> List<Loop> {
  var candidates = List<Loop>()
  for shop in 0..history.market.sellers.size {
    if loop_in(trail(history, shop, day)) is some(circle) { candidates.push(circle) }
  }

  var found = List<Loop>()
  for circle in candidates.sorted_by(it => (-it.closer.day, -it.closer.shop)) {
    is_outdated = found.any(newer => newer.shops.any(shop => circle.shops.has(shop)))
    if not is_outdated { found.push(circle) }
  }

  found.sorted_by(it => it.shops[0])
}

// What one lap multiplies a price by before any rounding or limit, as an exact fraction.
pub fn gain(market: Market, shops: [Shop]) -> (i128, i128) {
  var above: i128 = 1, below: i128 = 1
  for shop in shops {
    above *= 1000 + market.sellers[shop].markup
    below *= 1000
  }

  (above, below)
}

// A loop only counts as pushing one way if its percentages and its latest lap agree.
pub fn Loop.direction(self, market: Market) -> Direction {
  (above, below) = gain(market, @shops)
  if above > below and @closer.change.to > @lap_from { return :up }
  if above < below and @closer.change.to < @lap_from { return :down }
  :level
}

// The rival that a shop follows in this loop, if it's in it.
pub fn Loop.rival_of(self, shop: Shop) -> Shop? {
  at = try @shops.find(shop)
  @shops[(at + 1) % @shops.size]
}
