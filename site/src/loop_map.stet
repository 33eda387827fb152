// The shops in a ring, each pointing at the rival who made it move.
import ./amounts { signed_text }
import ./blame { Loop, latest_move, loops }
import ./history { History }
import ./prose { Name, Product }
import ./shop { Shop }
import ./verdict { loops_behind_verdict }
import ./wording { name_of }
import ./plot

const height = 296.0
const radius = 35.0
const full_turn = 6.283185307179586

data Point { x: F64, y: F64 }

fn Point.toward(self, other: Point, distance: F64) -> Point {
  (dx, dy) = (other.x - @x, other.y - @y)
  share = distance / (dx * dx + dy * dy).sqrt()
  Point { x: @x + dx * share, y: @y + dy * share }
}

fn place_of(shop: Shop, count: Size) -> Point {
  first = if count % 2 == 0 { 0.5 } else { 0.75 }
  angle = full_turn * (first + F64(shop) / F64(count))
  Point { x: plot.width / 2.0 + 190.0 * angle.cos(), y: 161.0 + 98.0 * angle.sin() }
}

pub view LoopMap(history: History, day: Size) {
  live sellers = history.market.sellers
  live found = loops(history, day)
  live behind_verdict = loops_behind_verdict(history)
  live changes = List.filled_by(@sellers.size, shop => latest_move(history, shop, day)?.change)
  live members = @found.filter(it => not it.is_broken(history, day)).flat_map(it => it.shops)

  <svg
    class="chart"
    viewBox="0 0 {plot.width} {height}"
    role="img"
    aria-label="Who caused whose latest change"
  >
    <text class="axis-title" x="4" y="14">"Each shop points at the rival it blames"</text>
    for shop, change in @changes key shop {
      rival = change?.rival else continue
      <g class="arrow shop-{shop}" class.driving={@members.has(Shop(shop))}>
        <title>"{name_of(shop)} blames {name_of(rival)}"</title>
        <Arrow from={place_of(shop, @sellers.size)} to={place_of(rival, @sellers.size)}/>
      </g>
    }
    for shop, change in @changes key shop {
      markup = change?.markup else history.market.rule_on(shop, day).markup
      place = place_of(shop, @sellers.size)
      <g class="node shop-{shop}" class.driving={@members.has(Shop(shop))}>
        <circle cx={place.x} cy={place.y} r={radius}/>
        <text class="who" x={place.x} y={place.y - 2.0}>{name_of(shop)}</text>
        <text class="markup" x={place.x} y={place.y + 15.0}>{signed_text(markup)}</text>
      </g>
    }
  </svg>
  <div class="loops" class.rewritten={not history.market.rewrites.is_empty()}>
    for i, circle in @found key i {
      <Round
        label={if circle.is_broken(history, day) { "An earlier loop" } else { "The loop" }}
        circle={circle}
      />
    }
    if @found.is_empty() {
      <p>"No loop: every price on this day leads back to someone’s opening price."</p>
    }
    for i, circle in @behind_verdict key i {
      if @found.any(it => it.shops == circle.shops and it.markups == circle.markups) { continue }
      <Round label="The loop behind the result" circle={circle}/>
    }
    if history.cycle() is not none and @behind_verdict.is_empty() {
      <p>"No single loop of rules explains this cycle."</p>
    }
  </div>
}

view Round(label: Str, circle: Loop) {
  <p>
    "{label}: "
    for shop in circle.shops { <Name shop={shop}/> " → " }
    <Name shop={circle.shops[0]}/> " "
    <br/> <Product shops={circle.shops} markups={circle.markups}/>
  </p>
}

// It bows to one side, so that two shops can point at each other.
view Arrow(from: Point, to: Point) {
  live middle = Point { x: (from.x + to.x) / 2.0, y: (from.y + to.y) / 2.0 }
  live bend =
    @middle.toward(Point { x: @middle.x + from.y - to.y, y: @middle.y + to.x - from.x }, 28.0)
  live tip = to.toward(@bend, radius + 3.0)
  live neck = to.toward(@bend, radius + 17.0)
  live barb = Point { x: (@tip.y - @neck.y) / 2.0, y: (@neck.x - @tip.x) / 2.0 }

  <path class="shaft" d="M{from.x} {from.y} Q{@bend.x} {@bend.y} {@neck.x} {@neck.y}"/>
  <path
    class="head"
    d="M{@tip.x} {@tip.y} L{@neck.x + @barb.x} {@neck.y + @barb.y} L{@neck.x - @barb.x} {@neck.y - @barb.y} Z"
  />
}
