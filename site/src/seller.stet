// One seller's pricing rule.
must only panic explicitly

import ./money { Markup, Price, marked_up, site_limit }
import ./week { Weekday, weekday_of }

pub const max_shops = 6

// A seller's position in the market, which is also their turn in the day.
pub type Shop = Int where 0 <= it < max_shops

pub type Watch = shop(Shop) | cheapest | dearest

// What a seller does when following the rival would take them below their floor.
pub type AtFloor = hold | give_up

pub data Seller {
  watch: Watch,
  markup: Markup,
  // This is kept as it was asked for, so dragging a floor past it and back doesn't lose it.
  opening: Price = 100_00,
  floor: Price = 1,
  ceiling: Price = site_limit,
  at_floor: AtFloor = :hold,
  days: List<Weekday> = Weekday.all,
} where floor <= ceiling

// The part of the rule that had the last word on a price.
pub type Reason = followed | held_at_floor | held_at_ceiling | gave_up

pub data Answer { price: Price, reason: Reason }

pub fn Seller.allows(self, price: Int) -> Bool { @floor <= price <= @ceiling }

pub fn Seller.opening_price(self) -> Price {
  claim @floor <= result <= @ceiling
  claim if @allows(@opening) { result == @opening }

  @opening.clamp(@floor, @ceiling)
}

pub fn Seller.updates_on(self, day: Size) -> Bool { @days.has(weekday_of(day)) }

pub fn Seller.is_daily(self) -> Bool { Weekday.all.all(weekday => @days.has(weekday)) }

pub fn Seller.minds_the_weekday(self) -> Bool { not @days.is_empty() and not @is_daily() }

// The price that this seller asks on seeing a rival's.
pub fn Seller.answer(self, rival_price: Price) -> Answer {
  claim @floor <= result.price <= @ceiling

  spec exact = marked_up(rival_price, @markup)
  claim match result.reason {
    :followed => result.price == exact
    :held_at_ceiling => exact > @ceiling and result.price == @ceiling
    :held_at_floor => exact < @floor and @at_floor == :hold and result.price == @floor
    :gave_up => exact < @floor and @at_floor == :give_up and result.price == @ceiling
  }

  wanted = marked_up(rival_price, @markup)
  if wanted > @ceiling { return Answer { price: @ceiling, reason: :held_at_ceiling } }
  if wanted >= @floor { return Answer { price: wanted, reason: :followed } }

  match @at_floor {
    :hold => Answer { price: @floor, reason: :held_at_floor }
    :give_up => Answer { price: @ceiling, reason: :gave_up }
  }
}
