// The geometry of the staircase diagram, which has Burak's price across and Ayla's up.
import ./axis { Axis, linear_axis }
import ./history { History }
import ./money { Price, site_limit }
import ./plot { x_at, y_at }
import ./rule { Rule }
import ./scenes { ayla, burak }
import ./shop { Shop }

pub data Frame { across: Axis, up: Axis }

// The frame holds still for this many days, and then backs away to keep the stairs in view.
const steady_days = 12
const samples_per_rule = 200

pub fn frame_for(history: History, day: Size) -> Frame {
  count = max(day, steady_days) + 1
  Frame {
    across: linear_axis(List.filled_by(count, number => history.day(number).prices[burak])),
    up: linear_axis(List.filled_by(count, number => history.day(number).prices[ayla])),
  }
}

pub fn Frame.x(self, price: Int) -> F64 { x_at(@across.fraction(price)) }

pub fn Frame.y(self, price: Int) -> F64 { y_at(@up.fraction(price)) }

// The point where `shop` asks `own` and the other shop asks `rival`.
fn Frame.point(self, shop: Shop, own: Price, rival: Price) -> Text {
  if shop == ayla { "{@x(rival)} {@y(own)}" } else { "{@x(own)} {@y(rival)}" }
}

// One stroke for each of a shop's changes in those days.
pub fn Frame.steps_path(self, history: History, shop: Shop, from: Size, to: Int) -> Text {
  var strokes = List<Text>()
  for number in from..=to {
    change = history.day(number).changes[shop] else continue
    start = @point(shop, change.from, change.rival_price)
    strokes.push("M{start} L{@point(shop, change.to, change.rival_price)}")
  }

  strokes.join(" ")
}

// A shop's answer to each price of its rival's. The line breaks where the shop gives up.
pub fn Frame.rule_path(self, shop: Shop, rule: Rule) -> Text {
  ticks = if shop == ayla { @across.ticks } else { @up.ticks }
  (low, high) = (max(ticks[0], 1), min(ticks[ticks.size - 1], site_limit))

  var strokes = List<Text>()
  var was_giving_up: Bool? = none
  for sample in 0..=samples_per_rule {
    rival = low + (high - low) * sample / samples_per_rule
    answer = rule.answer(rival)
    is_giving_up = answer.reason == :gave_up
    pen = if was_giving_up == is_giving_up { "L" } else { "M" }
    strokes.push("{pen}{@point(shop, answer.price, rival)}")
    was_giving_up = is_giving_up
  }

  strokes.join(" ")
}
