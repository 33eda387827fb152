// Every shop's price, day by day.
import ./axis { Axis, fitting_axis }
import ./history { History, Repeat }
import ./money { Price, million_lira, site_limit }
import ./plot { BottomTick, BottomTitle, PriceGrid, x_at, y_at }
import ./amounts { lira_text }
import ./seller { Seller, Shop }

// The days after `day` are drawn faintly.
pub view Timeline(history: History, last_day: Size, day: Size, guess: Price? = none, ...svg) {
  live axis = axis_for(history, last_day, guess)

  <svg
    class="chart timeline"
    viewBox="0 0 {plot.width} {plot.height}"
    role="img"
    aria-label="Each shop’s price over {last_day} days"
    ...
  >
    if history.cycle() is some(repeat) { <Laps repeat={repeat} last_day={last_day}/> }
    <PriceGrid
      axis={@axis}
      title={
        if @axis.is_logarithmic { "Price (each line is ten times the one below)" } else { "Price" }
      }
    />
    for tick in day_ticks(last_day) { <BottomTick x={day_x(tick, last_day)} label="{tick}"/> }
    <BottomTitle title="Day"/>
    if guess is some(price) {
      <Level
        axis={@axis}
        price={price}
        label="Your guess, {lira_text(price)}"
        indent={if price < 400_00 { 270.0 } else { 0.0 }}
      />
    }
    <Level axis={@axis} price={million_lira} label="a million lira"/>
    <line
      class="cursor"
      x1={day_x(day, last_day)}
      x2={day_x(day, last_day)}
      y1={plot.top}
      y2={plot.bottom}
    />
    for shop, price in history.day(day).prices key shop {
      <g class="shop-{shop}">
        <Limits axis={@axis} seller={history.market.sellers[shop]} indent={75.0 * F64(shop)}/>
        <path class="price-line ahead" d={price_path(history, shop, last_day, last_day, @axis)}/>
        <path class="price-line so-far" d={price_path(history, shop, day, last_day, @axis)}/>
        <circle class="dot" cx={day_x(day, last_day)} cy={y_at(@axis.fraction(price))} r="5"/>
      </g>
    }
  </svg>
}

view Laps(repeat: Repeat, last_day: Size) {
  for lap in 0..(last_day - repeat.first).ceil_div(repeat.length()) {
    start = repeat.first + lap * repeat.length()
    (from, to) = (day_x(start, last_day), day_x(min(start + repeat.length(), last_day), last_day))
    <rect class="lap" x={from} y={plot.top} width={to - from} height={plot.bottom - plot.top}/>
  }
}

// The site's own limits are everyone's, so they aren't marked.
view Limits(axis: Axis, seller: Seller, indent: F64) {
  if seller.floor > 1 {
    <Level
      axis={axis}
      price={seller.floor}
      label="floor"
      drop={if axis.fraction(seller.floor) > 0.06 { 14.0 } else { -5.0 }}
      indent={indent}
    />
  }
  if seller.ceiling < site_limit {
    <Level axis={axis} price={seller.ceiling} label="ceiling" indent={indent}/>
  }
}

// A dashed line across the chart. `indent` and `drop` move its label clear of other things.
view Level(axis: Axis, price: Price, label: Str, indent: F64 = 0.0, drop: F64 = -5.0) {
  if axis.covers(price) {
    y = y_at(axis.fraction(price))
    <line class="level" x1={plot.left} x2={plot.right} y1={y} y2={y}/>
    <text class="note" x={plot.left + 6.0 + indent} y={y + drop}>{label}</text>
  }
}

fn axis_for(history: History, last_day: Size, guess: Price?) -> Axis {
  var prices = List<Price>()
  for day in 0..=last_day { prices.extend(history.day(day).prices) }
  if guess is some(price) { prices.push(price) }
  fitting_axis(prices)
}

fn day_x(day: Size, last_day: Size) -> F64 { x_at(F64(day) / F64(last_day)) }

pub fn day_under(event: PointerEvent, last_day: Size) -> Size {
  fraction = (event.x * plot.width / event.width - plot.left) / (plot.right - plot.left)
  (fraction * F64(last_day)).round().to_int_clamped(0, last_day)
}

fn day_ticks(last_day: Size) -> List<Size> {
  gap = [7, 14, 30, 60, 90].first_where(it => it * 8 > last_day) else 180
  List.filled_by(last_day / gap + 1, i => i * gap)
}

// A price holds until it's changed, so its line goes in steps.
fn price_path(history: History, shop: Shop, until: Size, last_day: Size, axis: Axis) -> Text {
  var path = "M{plot.left} {y_at(axis.fraction(history.day(0).prices[shop]))}"
  for day in 1..=until {
    if history.day(day).changes[shop] is some(change) {
      path.add(" H{day_x(day, last_day)} V{y_at(axis.fraction(change.to))}")
    }
  }

  "{path} H{day_x(until, last_day)}"
}
