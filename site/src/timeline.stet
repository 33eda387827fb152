// Every shop's price, day by day.
import ./axis { Axis, fitting_axis }
import ./history { History, Repeat }
import ./market { Market }
import ./money { Price, million_lira, site_limit }
import ./plot { BottomTick, BottomTitle, PriceGrid, x_at, y_at }
import ./amounts { lira_text }
import ./rewrite { Rewrite }
import ./rule { Rule }
import ./shop { Shop }
import ./wording { name_of }

// The days after `day` are drawn faintly, and so are the prices of `unrewritten`.
pub view Timeline(
  history: History,
  last_day: Size,
  day: Size,
  guess: Price? = none,
  unrewritten: History? = none,
  ...svg,
) {
  live axis = axis_for(history, last_day, guess, unrewritten)

  <svg
    class="chart timeline"
    viewBox="0 0 {plot.width} {plot.height}"
    role="img"
    aria-label="Each shop’s price over {last_day} days"
    ...
  >
    if history.cycle() is some(repeat) { <Laps repeat={repeat} last_day={last_day}/> }
    <PriceGrid
      axis={@axis}
      title={
        if @axis.is_logarithmic { "Price (each line is ten times the one below)" } else { "Price" }
      }
    />
    for tick in day_ticks(last_day) { <BottomTick x={day_x(tick, last_day)} label="{tick}"/> }
    <BottomTitle title="Day"/>
    if guess is some(price) {
      <Level
        axis={@axis}
        price={price}
        label="Your guess, {lira_text(price)}"
        indent={if price < 400_00 { 270.0 } else { 0.0 }}
      />
    }
    <Level
      axis={@axis}
      price={million_lira}
      label="a million lira"
      drop={if @axis.fraction(million_lira) > 0.94 { 16.0 } else { -5.0 }}
    />
    <line
      class="cursor"
      x1={day_x(day, last_day)}
      x2={day_x(day, last_day)}
      y1={plot.top}
      y2={plot.bottom}
    />
    if unrewritten is some(other) {
      for shop in 0..other.market.sellers.size {
        <path
          class="price-line unrewritten shop-{shop}"
          d={price_path(other, shop, last_day, last_day, @axis)}
        />
      }
    }
    for index, rewrite in history.market.rewrites key index {
      <Flag rewrite={rewrite} index={index} last_day={last_day}/>
    }
    for shop, price in history.day(day).prices key shop {
      <g class="shop-{shop}">
        <Limits axis={@axis} market={history.market} shop={shop} last_day={last_day}/>
        <path class="price-line ahead" d={price_path(history, shop, last_day, last_day, @axis)}/>
        <path class="price-line so-far" d={price_path(history, shop, day, last_day, @axis)}/>
        <circle class="dot" cx={day_x(day, last_day)} cy={y_at(@axis.fraction(price))} r="5"/>
      </g>
    }
  </svg>
}

view Laps(repeat: Repeat, last_day: Size) {
  for lap in 0..(last_day - repeat.first).ceil_div(repeat.length()) {
    start = repeat.first + lap * repeat.length()
    (from, to) = (day_x(start, last_day), day_x(min(start + repeat.length(), last_day), last_day))
    <rect class="lap" x={from} y={plot.top} width={to - from} height={plot.bottom - plot.top}/>
  }
}

// Each flag hangs at its own height, so that two rewrites on one day can both be seen.
view Flag(rewrite: Rewrite, index: Size, last_day: Size) {
  live x = day_x(rewrite.day, last_day)

  <g class="flag shop-{rewrite.shop}">
    <title>"{name_of(rewrite.shop)}’s rule is rewritten on day {rewrite.day}"</title>
    <line x1={@x} x2={@x} y1={plot.top} y2={plot.bottom}/>
    <path d="M{@x} {plot.top + 13.0 * F64(index)} l13 6 l-13 6 Z"/>
  </g>
}

// A limit holds from day `from` until its shop's turn on day `to`.
data Stretch { price: Price, from: Size, to: Size }

fn stretches(
  market: Market,
  shop: Shop,
  last_day: Size,
  limit_of: fn(Rule) -> Price,
) -> List<Stretch> {
  var found: List<Stretch> = [
    Stretch { price: limit_of(market.sellers[shop].rule), from: 0, to: last_day },
  ]
  for rewrite in market.rewrites.filter(it => it.shop == shop).sorted_by(it => it.day) {
    price = limit_of(rewrite.rule)
    if price == found[found.size - 1].price { continue }
    found[found.size - 1].to = rewrite.day
    found.push(Stretch { price, from: rewrite.day, to: last_day })
  }

  found
}

// The site's own limits are everyone's, so they aren't marked.
view Limits(axis: Axis, market: Market, shop: Shop, last_day: Size) {
  live indent = 75.0 * F64(shop)

  for floor in stretches(market, shop, last_day, it => it.floor) key floor.from {
    if floor.price == 1 { continue }
    <Level
      axis={axis}
      price={floor.price}
      label="floor"
      from={day_x(floor.from, last_day)}
      to={day_x(floor.to, last_day)}
      drop={if axis.fraction(floor.price) > 0.06 { 14.0 } else { -5.0 }}
      indent={@indent}
    />
  }
  for ceiling in stretches(market, shop, last_day, it => it.ceiling) key ceiling.from {
    if ceiling.price == site_limit { continue }
    <Level
      axis={axis}
      price={ceiling.price}
      label="ceiling"
      from={day_x(ceiling.from, last_day)}
      to={day_x(ceiling.to, last_day)}
      indent={@indent}
    />
  }
}

const label_width = 50.0

// A dashed line across the chart, or part of it. `indent` and `drop` move its label clear of other
// things, though not past the line's end.
view Level(
  axis: Axis,
  price: Price,
  label: Str,
  from: F64 = plot.left,
  to: F64 = plot.right,
  indent: F64 = 0.0,
  drop: F64 = -5.0,
) {
  if axis.covers(price) {
    y = y_at(axis.fraction(price))
    x = max(plot.left + 6.0, min(from + 6.0 + indent, to - label_width))
    <line class="level" x1={from} x2={to} y1={y} y2={y}/>
    <text class="note" x={x} y={y + drop}>{label}</text>
  }
}

fn axis_for(history: History, last_day: Size, guess: Price?, unrewritten: History?) -> Axis {
  var prices = List<Price>()
  for day in 0..=last_day {
    prices.extend(history.day(day).prices)
    if unrewritten is some(other) { prices.extend(other.day(day).prices) }
  }

  if guess is some(price) { prices.push(price) }
  fitting_axis(prices)
}

fn day_x(day: Size, last_day: Size) -> F64 { x_at(F64(day) / F64(last_day)) }

pub fn day_under(event: PointerEvent, last_day: Size) -> Size {
  fraction = (event.x * plot.width / event.width - plot.left) / (plot.right - plot.left)
  (fraction * F64(last_day)).round().to_int_clamped(0, last_day)
}

fn day_ticks(last_day: Size) -> List<Size> {
  gap = [7, 14, 30, 60, 90].first_where(it => it * 8 > last_day) else 180
  List.filled_by(last_day / gap + 1, i => i * gap)
}

// A price holds until it's changed, so its line goes in steps.
fn price_path(history: History, shop: Shop, until: Size, last_day: Size, axis: Axis) -> Text {
  var path = "M{plot.left} {y_at(axis.fraction(history.day(0).prices[shop]))}"
  for day in 1..=until {
    if history.day(day).changes[shop] is some(change) {
      path.add(" H{day_x(day, last_day)} V{y_at(axis.fraction(change.to))}")
    }
  }

  "{path} H{day_x(until, last_day)}"
}
