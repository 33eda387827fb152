// The rule by which a shop's robot answers a rival's price.
must only panic explicitly

import ./money { Markup, Price, rounded_to_90, lira, marked_up, site_limit }
import ./shop { Shop }
import ./week { Weekday, weekday_of }

pub type Watch = shop(Shop) | cheapest | dearest

// What a seller does when following the rival would take them below their floor.
pub type AtFloor = hold | give_up

// Whether a seller's prices go to the nearest kuruş, or on to the nearest that ends in 90. The page
// calls the second "Ends in 90 kuruş", and the code calls it rounding to 90.
pub type Rounding = to_kurus | to_90

pub data Rule {
  watch: Watch,
  markup: Markup,
  floor: Price = 1,
  ceiling: Price = site_limit,
  at_floor: AtFloor = :hold,
  days: List<Weekday> = Weekday.all,
  rounding: Rounding = :to_kurus,
} where floor <= ceiling

// The part of the rule that had the last word on a price. It's `rounded` if rounding to 90 moved
// it.
pub type Reason = followed | rounded | held_at_floor | held_at_ceiling | gave_up

pub data Answer { price: Price, reason: Reason }

pub fn Rule.allows(self, price: Int) -> Bool { @floor <= price <= @ceiling }

pub fn Rule.updates_on(self, day: Size) -> Bool { @days.has(weekday_of(day)) }

// A robot also takes its turn when a rewrite has left its price outside its limits.
pub fn Rule.is_due(self, day: Size, price: Price) -> Bool {
  claim result == (@updates_on(day) or price < @floor or price > @ceiling)

  @updates_on(day) or not @allows(price)
}

pub fn Rule.is_daily(self) -> Bool { Weekday.all.all(weekday => @days.has(weekday)) }

pub fn Rule.minds_the_weekday(self) -> Bool { not @days.is_empty() and not @is_daily() }

// What the robot would ask on seeing a rival's price, if there were no limits.
pub fn Rule.aim(self, rival_price: Price) -> Int {
  claim result == match @rounding {
    :to_kurus => marked_up(rival_price, @markup)
    :to_90 => rounded_to_90(marked_up(rival_price, @markup))
  }

  exact = marked_up(rival_price, @markup)
  if @rounding == :to_90 { rounded_to_90(exact) } else { exact }
}

// The price that the robot asks on seeing a rival's. The limits come last, so that rounding can't
// take a price past one.
pub fn Rule.answer(self, rival_price: Price) -> Answer {
  claim @floor <= result.price <= @ceiling

  spec exact = marked_up(rival_price, @markup)
  spec aim = @aim(rival_price)
  claim match result.reason {
    :followed => result.price == aim and aim == exact
    :rounded => result.price == aim and aim != exact
    :held_at_ceiling => aim > @ceiling and result.price == @ceiling
    :held_at_floor => aim < @floor and @at_floor == :hold and result.price == @floor
    :gave_up => aim < @floor and @at_floor == :give_up and result.price == @ceiling
  }

  // Only a limit keeps a rule that rounds to 90 from asking such a price.
  claim if @rounding == :to_90 {
    result.price % lira == 90 or result.price == @floor or result.price == @ceiling
  }

  // "Then rounded" is never said of a rule that rounds to the kuruş, of a price that doesn't show
  // it, or to cover a difference of a lira.
  claim if result.reason == :rounded {
    @rounding == :to_90 and result.price % lira == 90 and (result.price - exact).abs() < lira
  }

  price = @aim(rival_price)
  if price > @ceiling { return Answer { price: @ceiling, reason: :held_at_ceiling } }
  if price >= @floor {
    is_rounded = price != marked_up(rival_price, @markup)
    return Answer { price, reason: if is_rounded { :rounded } else { :followed } }
  }

  match @at_floor {
    :hold => Answer { price: @floor, reason: :held_at_floor }
    :give_up => Answer { price: @ceiling, reason: :gave_up }
  }
}

// Among this many shops, the seller doesn't watch their own, or one that isn't there.
pub fn Rule.has_a_rival(self, own: Size, shops: Size) -> Bool {
  if @watch is :shop(rival) { rival != own and rival < shops } else { true }
}

// Whether `rival` is the one that the seller in `shop` goes by on seeing these prices. A tie goes
// to the one who comes first in the market.
pub spec fn Rule.watches(self, shop: Shop, rival: Shop, prices: [Price]) -> Bool {
  rival != shop and rival < prices.size and match @watch {
    :shop(named) => rival == named
    :cheapest => every other in 0..prices.size {
      other == shop
        or prices[rival] < prices[other]
        or (prices[rival] == prices[other] and rival <= other)
    }
    :dearest => every other in 0..prices.size {
      other == shop
        or prices[rival] > prices[other]
        or (prices[rival] == prices[other] and rival <= other)
    }
  }
}

// The rule would leave the shop's price where it is.
pub spec fn Rule.is_content(self, shop: Shop, prices: [Price]) -> Bool {
  every rival in 0..prices.size {
    if @watches(shop, rival, prices) { prices[shop] == @answer(prices[rival]).price }
  }
}
