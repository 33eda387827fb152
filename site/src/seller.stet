// What a shop opens with: a rule, and a price to start from.
must only panic explicitly

import ./money { Price }
import ./rule { Rule }

const usual_opening = 100_00

// `opening` is kept as it was asked for, so dragging a floor past it and back doesn't lose it.
pub data Seller { rule: Rule, opening: Price }

pub fn Seller.new(take rule: Rule, opening: Price = usual_opening) -> Seller {
  Seller { rule, opening }
}

pub fn Seller.opening_price(self) -> Price {
  claim @rule.floor <= result <= @rule.ceiling
  claim if @rule.allows(@opening) { result == @opening }

  @opening.clamp(@rule.floor, @rule.ceiling)
}
