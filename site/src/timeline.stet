// Every shop's price, day by day.
import ./axis { Axis, fitting_axis }
import ./history { History }
import ./money { Price }
import ./plot { BottomTick, BottomTitle, PriceGrid, x_at, y_at }
import ./amounts { lira_text }
import ./seller { Shop }

// The days after `day` are drawn faintly.
pub view Timeline(history: History, last_day: Size, day: Size, guess: Price? = none, ...svg) {
  live axis = axis_for(history, last_day, guess)

  <svg
    class="chart timeline"
    viewBox="0 0 {plot.width} {plot.height}"
    role="img"
    aria-label="Each shop’s price over {last_day} days"
    ...
  >
    <PriceGrid
      axis={@axis}
      title={
        if @axis.is_logarithmic { "Price (each line is ten times the one below)" } else { "Price" }
      }
    />
    for tick in day_ticks(last_day) { <BottomTick x={day_x(tick, last_day)} label="{tick}"/> }
    <BottomTitle title="Day"/>
    if guess is some(price) {
      <Level y={y_at(@axis.fraction(price))} label="Your guess, {lira_text(price)}"/>
    }
    <line
      class="cursor"
      x1={day_x(day, last_day)}
      x2={day_x(day, last_day)}
      y1={plot.top}
      y2={plot.bottom}
    />
    for shop, price in history.day(day).prices key shop {
      <g class="shop-{shop}">
        <path class="price-line ahead" d={price_path(history, shop, last_day, last_day, @axis)}/>
        <path class="price-line so-far" d={price_path(history, shop, day, last_day, @axis)}/>
        <circle class="dot" cx={day_x(day, last_day)} cy={y_at(@axis.fraction(price))} r="5"/>
      </g>
    }
  </svg>
}

view Level(y: F64, label: Str) {
  <line class="level" x1={plot.left} x2={plot.right} y1={y} y2={y}/>
  <text class="note" x={plot.right - 10.0} y={y - 7.0} text-anchor="end">{label}</text>
}

fn axis_for(history: History, last_day: Size, guess: Price?) -> Axis {
  var prices = List<Price>()
  for day in 0..=last_day { prices.extend(history.day(day).prices) }
  if guess is some(price) { prices.push(price) }
  fitting_axis(prices)
}

fn day_x(day: Size, last_day: Size) -> F64 { x_at(F64(day) / F64(last_day)) }

fn day_ticks(last_day: Size) -> List<Size> {
  gap = [7, 14, 30, 60, 90].first_where(it => it * 8 > last_day) else 180
  List.filled_by(last_day / gap + 1, i => i * gap)
}

// A price holds until it's changed, so its line goes in steps.
fn price_path(history: History, shop: Shop, until: Size, last_day: Size, axis: Axis) -> Text {
  var path = "M{plot.left} {y_at(axis.fraction(history.day(0).prices[shop]))}"
  for day in 1..=until {
    if history.day(day).changes[shop] is some(change) {
      path.add(" H{day_x(day, last_day)} V{y_at(axis.fraction(change.to))}")
    }
  }

  "{path} H{day_x(until, last_day)}"
}
