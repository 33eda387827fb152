// Follows a price back through the rivals that caused it, to find the loop of rules behind it.
must only panic explicitly

import ./direction { Direction, direction_of, goes }
import ./history { History, every_day_follows_the_rules }
import ./market { Change }
import ./money { Markup }
import ./shop { Shop, max_shops }

// A change, with who made it and when.
pub data Move { day: Size, shop: Shop, change: Change }

// Each shop here follows the next, and the last follows the first. `lap` has one move by each of
// them, newest first, and `markups` has those moves' percentages, in the order of `shops`.
pub type Loop {
  pub readonly shops: List<Shop>,
  pub readonly markups: List<Markup>,
  pub readonly lap: List<Move>,
}
  claim 2 <= @lap.size <= max_shops and are_different(@shops)
  claim @lap[@lap.size - 1].change.rival == @lap[0].shop
  claim is_permutation(@shops, @lap.map(it => it.shop))
  claim every at, shop in @shops {
    every step in @lap {
      if step.shop == shop { step.change.rival == next_round(@shops, at) }
    }
  }
  claim @markups.size == @shops.size and every at, shop in @shops {
    every step in @lap {
      if step.shop == shop { step.change.markup == @markups[at] }
    }
  }
  // It begins with its earliest shop, so that it reads the same wherever a trail joined it.
  claim every shop in @shops { @shops[0] <= shop }

pub spec fn are_different(shops: [Shop]) -> Bool {
  every i in 0..shops.size {
    every j in 0..i { shops[i] != shops[j] }
  }
}

spec fn next_round(shops: [Shop], at: Size) -> Shop {
  shops[if at + 1 == shops.size { 0 } else { at + 1 }]
}

spec fn really_happened(history: History, step: Move) -> Bool {
  step.day >= 1
    and history.reaches(step.day)
    and step.shop < history.market.sellers.size
    and step.change.rival < history.market.sellers.size
    and history.day(step.day).changes[step.shop] == step.change
}

spec fn is_before(day: Size, shop: Shop, later: Move) -> Bool {
  day < later.day or (day == later.day and shop < later.shop)
}

// The rival that a move names made no move of its own between day `since` and that one.
spec fn rival_stood_still(history: History, since: Size, effect: Move) -> Bool {
  rival = effect.change.rival
  every day in since + 1..=effect.day {
    if is_before(day, rival, effect) { history.day(day).changes[rival] is none }
  }
}

// `cause` was the rival's last move before `effect`, and set the very price that it answered.
spec fn caused(history: History, cause: Move, effect: Move) -> Bool {
  cause.shop == effect.change.rival
    and cause.change.to == effect.change.rival_price
    and is_before(cause.day, cause.shop, effect)
    and rival_stood_still(history, cause.day, effect)
}

spec fn answers_an_opening_price(history: History, effect: Move) -> Bool {
  rival_stood_still(history, 0, effect)
    and effect.change.rival_price == history.market.sellers[effect.change.rival].opening_price()
}

// Moves by different shops, each of which names the next one's shop, and never its own.
spec fn is_linked(moves: [Move]) -> Bool {
  moves.size <= max_shops
    and (every step in moves { step.change.rival != step.shop })
    and (every i in 1..moves.size { moves[i].shop == moves[i - 1].change.rival })
    and every i in 0..moves.size {
      every j in 0..i { moves[i].shop != moves[j].shop }
    }
}

// Real moves, each of which was caused by the next.
spec fn is_chain(history: History, moves: [Move]) -> Bool {
  (every step in moves { really_happened(history, step) })
    and every i in 1..moves.size { caused(history, moves[i], moves[i - 1]) }
}

// The oldest move names a shop that has come up already.
spec fn closes(moves: [Move]) -> Bool {
  moves.last() is some(oldest) and moves.any(it => it.shop == oldest.change.rival)
}

// The move that set the price which a shop was asking at the end of day `by_day`.
pub fn latest_move(history: History, shop: Shop, by_day: Size) -> Move? {
  require history.reaches(by_day) and shop < history.market.sellers.size
  claim if result is some(found) {
    found.shop == shop
      and 1 <= found.day <= by_day
      and history.day(found.day).changes[shop] == found.change
  }

  claim every day in (result?.day else 0) + 1..=by_day { history.day(day).changes[shop] is none }
  claim history.day(by_day).prices[shop]
    == (result?.change.to else history.market.sellers[shop].opening_price())

  for day in reverse 1..=by_day {
    invariant history.day(by_day).prices[shop] == history.day(day).prices[shop]

    proof every_day_follows_the_rules(history, day)
    if history.day(day).changes[shop] is some(change) { return Move { day, shop, change } }
  }

  none
}

// The rival's move that this one answered. It's none if the rival still had their opening price.
fn cause_of(history: History, effect: Move) -> Move? {
  proved require really_happened(history, effect)
  claim match result {
    some(cause) => really_happened(history, cause) and caused(history, cause, effect)
    none => answers_an_opening_price(history, effect)
  }

  proof every_day_follows_the_rules(history, effect.day)
  rival = effect.change.rival
  latest_move(history, rival, if rival < effect.shop { effect.day } else { effect.day - 1 })
}

// A shop's latest move, then its cause, and so on, until a shop comes up twice or the causes run
// out.
pub fn trail(history: History, shop: Shop, day: Size) -> List<Move> {
  require history.reaches(day) and shop < history.market.sellers.size
  claim terminates
  claim never panics
  claim result.first() == latest_move(history, shop, day)
  claim is_chain(history, result) and is_linked(result)
  claim every step in result { step.day <= day }
  claim if result.last() is some(oldest) {
    closes(result) or answers_an_opening_price(history, oldest)
  }

  var moves = List<Move>()
  var next = latest_move(history, shop, day)
  while next is some(step) and not moves.any(it => it.shop == step.shop) {
    decreases max_shops - moves.size

    // The trail so far is unbroken, and `next` is the move that would extend it.
    invariant is_chain(history, moves) and is_linked(moves)
    invariant if next is some(cause) { really_happened(history, cause) and cause.day <= day }
    invariant (if moves.is_empty() { next } else { moves.first() })
      == latest_move(history, shop, day)
    invariant if moves.last() is some(effect) {
      match next {
        some(cause) => caused(history, cause, effect)
        none => answers_an_opening_price(history, effect)
      }
    }

    proof every_day_follows_the_rules(history, step.day)
    moves.push(step)
    proof pigeonhole_in_range(moves, it => it.shop, 0, max_shops)
    next = cause_of(history, step)
  }

  moves
}

spec fn is_end_of(lap: [Move], moves: [Move]) -> Bool {
  lap.size <= moves.size and lap == moves[moves.size - lap.size..]
}

pub spec fn Loop.went_round(self, history: History, by_day: Size) -> Bool {
  is_chain(history, @lap)
    and @lap[0].day <= by_day
    and every shop in @shops { shop < history.market.sellers.size }
}

// The part of a trail that closes on itself.
fn loop_in(moves: [Move]) -> Loop? {
  proved require is_linked(moves)
  claim (result is not none) == closes(moves)
  claim if result is some(circle) { is_end_of(circle.lap, moves) }

  oldest = (try moves.last()).change
  start = try moves.find_where(it => it.shop == oldest.rival)
  shops = moves[start..].map(it => it.shop)
  markups = moves[start..].map(it => it.change.markup)
  lead = try shops.find(try shops.min())
  Loop {
    shops: shops[lead..] + shops[..lead],
    markups: markups[lead..] + markups[..lead],
    lap: moves[start..],
  }
}

// The loop that a shop's price on that day leads back to.
pub fn loop_behind(history: History, shop: Shop, day: Size) -> Loop? {
  require history.reaches(day) and shop < history.market.sellers.size

  spec moves = trail(history, shop, day)
  claim (result is not none) == closes(moves)
  claim match result {
    some(circle) => is_end_of(circle.lap, moves) and circle.went_round(history, day)
    none => if moves.last() is some(oldest) { answers_an_opening_price(history, oldest) }
  }

  loop_in(trail(history, shop, day))
}

pub fn Loop.overlaps(self, other: Loop) -> Bool {
  claim result == any shop in @shops {
    any another in other.shops { shop == another }
  }

  @shops.any(shop => other.shops.has(shop))
}

spec fn are_apart(listed: [Loop]) -> Bool {
  every i in 0..listed.size {
    every j in 0..listed.size { i == j or not listed[i].overlaps(listed[j]) }
  }
}

// It's listed, or it shares a shop with a listed loop that's at least as new.
spec fn is_covered(circle: Loop, listed: [Loop]) -> Bool {
  any other in listed {
    other.overlaps(circle) and not is_before(other.lap[0].day, other.lap[0].shop, circle.lap[0])
  }
}

// The loops that the shops' prices on that day lead back to. A shop that stopped moving long ago
// may lead to a loop whose members have since joined another, and then only the newer one counts.
// A loop with a move on or before day `after` is left out, and so hides no other.
pub fn loops(history: History, day: Size, after: Size = 0) -> List<Loop> {
  require history.reaches(day)

  // Each had really gone round by that day, and is behind some shop's price.
  claim every circle in result {
    circle.went_round(history, day) and circle.first_move().day > after
  }

  claim every circle in result {
    any shop in 0..history.market.sellers.size { loop_behind(history, shop, day) == circle }
  }

  claim are_apart(result)
  claim every shop in 0..history.market.sellers.size {
    if loop_behind(history, shop, day) is some(circle) and circle.first_move().day > after {
      is_covered(circle, result)
    }
  }

  var candidates = List<Loop>()
  for shop in 0..history.market.sellers.size {
    invariant every circle in candidates {
      circle.went_round(history, day)
        and circle.first_move().day > after
        and any earlier in 0..shop { loop_behind(history, earlier, day) == circle }
    }

    invariant every earlier in 0..shop {
      if loop_behind(history, earlier, day) is some(circle) and circle.first_move().day > after {
        candidates.has(circle)
      }
    }

    if loop_behind(history, shop, day) is some(circle) and circle.first_move().day > after {
      candidates.push(circle)
    }
  }

  listed = without_outdated(candidates).sorted_by(it => it.shops[0])
  prove every circle in candidates { is_covered(circle, listed) }
  listed
}

fn without_outdated(candidates: [Loop]) -> List<Loop> {
  claim every circle in result { candidates.has(circle) }
  claim are_apart(result)
  claim every circle in candidates { is_covered(circle, result) }

  newest_first = candidates.sorted_by(it => (-it.lap[0].day, -it.lap[0].shop))
  var found = List<Loop>()
  for at, circle in newest_first {
    invariant every newer in found { newest_first[..at].has(newer) }
    invariant every newer in newest_first[..at] { is_covered(newer, found) }

    if not found.any(newer => newer.overlaps(circle)) { found.push(circle) }
  }

  found
}

// The percentages multiply to `numerator / denominator`.
pub spec fn numerator(markups: [Markup]) -> Int {
  last = markups.last() else return 1
  numerator(markups[..markups.size - 1]) * (1000 + last)
}

pub spec fn denominator(markups: [Markup]) -> Int { Int(1000).power(markups.size) }

// What one lap multiplies a price by before any rounding or limit, as an exact fraction.
pub fn gain(markups: [Markup]) -> (i128, i128) {
  require markups.size <= max_shops
  claim result.0 == numerator(markups) and result.1 == denominator(markups)

  var above: i128 = 1, below: i128 = 1
  for markup in markups {
    above *= 1000 + markup
    below *= 1000
  }

  (above, below)
}

// The move that began its lap, in answer to the shop that ended it.
pub fn Loop.first_move(self) -> Move { @lap[@lap.size - 1] }

// The way that its lap took the price, from the one that was first answered to the last one set.
pub fn Loop.lap_direction(self) -> Direction {
  direction_of(@first_move().change.rival_price, @lap[0].change.to)
}

// The way that its percentages alone would take a price.
pub fn Loop.markup_direction(self) -> Direction {
  (above, below) = gain(@markups)
  direction_of(below, above)
}

// A loop only counts as pushing one way if its percentages and its latest lap agree.
pub spec fn Loop.pushes(self, way: Direction) -> Bool {
  opaque
  goes(way, denominator(@markups), numerator(@markups))
    and goes(way, @first_move().change.rival_price, @lap[0].change.to)
}

pub fn Loop.direction(self) -> Direction {
  claim (result == :up) == @pushes(:up)
  claim (result == :down) == @pushes(:down)

  way = @lap_direction()
  if way == @markup_direction() { way } else { :level }
}

// By that day, one of its shops has made a later change that names another rival.
pub fn Loop.is_broken(self, history: History, day: Size) -> Bool {
  require history.reaches(day) and @lap.all(step => step.shop < history.market.sellers.size)

  // Until then, each of its shops last named the same rival as in its lap.
  claim if @went_round(history, day) and not result {
    every step in @lap {
      latest_move(history, step.shop, day)?.change.rival == step.change.rival
    }
  }

  for at, step in @lap {
    invariant if @went_round(history, day) {
      (at == @lap.size or @lap[at].day <= day) and every seen in @lap[..at] {
        latest_move(history, seen.shop, day)?.change.rival == seen.change.rival
      }
    }

    for later in step.day + 1..=day {
      invariant every earlier in step.day + 1..later {
        if history.day(earlier).changes[step.shop] is some(change) {
          change.rival == step.change.rival
        }
      }

      change = history.day(later).changes[step.shop] else continue
      if change.rival != step.change.rival { return true }
    }
  }

  false
}
