// The staircase diagram, for a market of two shops.
import ./axis { tick_text }
import ./history { History }
import ./plot { BottomTick, BottomTitle, PriceGrid, bottom, left, right, top }
import ./scenes { ayla, burak }
import ./steps { frame_for }
import ./wording { name_of }

pub view Staircase(history: History, day: Size) {
  live frame = frame_for(history, day)
  live opening = history.day(0).prices
  live latest = history.day(day).prices

  // Once a cycle has closed, the steps that led into it fade, so that the lap stands out.
  live lead_in: Size = if history.cycle() is some(repeat) and day >= repeat.again {
    repeat.first
  } else {
    0
  }

  <svg
    class="chart staircase"
    viewBox="0 0 {plot.width} {plot.height}"
    role="img"
    aria-label="Ayla’s price against Burak’s, stepping between their rules for {day} days"
  >
    <PriceGrid axis={@frame.up} title="Ayla’s price ↑"/>
    for tick in @frame.across.ticks {
      <line class="grid-line" x1={@frame.x(tick)} x2={@frame.x(tick)} y1={top} y2={bottom}/>
      <BottomTick x={@frame.x(tick)} label={tick_text(tick)}/>
    }
    <BottomTitle title="Burak’s price →"/>
    for shop, seller in history.market.sellers key shop {
      <g class="shop-{shop}">
        <Legend x={right - 270.0 + 140.0 * F64(shop)} label="{name_of(shop)}’s rule"/>
        // The inner drawing cuts a rule's line off at the edge of the plot.
        <svg
          x={left}
          y={top}
          width={right - left}
          height={bottom - top}
          viewBox="{left} {top} {right - left} {bottom - top}"
        >
          <path class="rule" d={@frame.rule_path(shop, seller.rule)}/>
        </svg>
        <path class="steps lead-in" d={@frame.steps_path(history, shop, 1, @lead_in)}/>
        <path class="steps earlier" d={@frame.steps_path(history, shop, @lead_in + 1, day - 1)}/>
        <path
          class="steps newest"
          key={day}
          pathLength="1"
          d={@frame.steps_path(history, shop, day, day)}
        />
      </g>
    }
    <circle class="origin" cx={@frame.x(@opening[burak])} cy={@frame.y(@opening[ayla])} r="4"/>
    <text
      class="note"
      x={@frame.x(@opening[burak])}
      y={@frame.y(@opening[ayla]) - 12.0}
      text-anchor="middle"
    >
      "start"
    </text>
    <circle class="dot" cx={@frame.x(@latest[burak])} cy={@frame.y(@latest[ayla])} r="6"/>
  </svg>
}

view Legend(x: F64, label: Str) {
  <path class="rule-key" d="M{x} 10 h22"/>
  <text class="note" x={x + 28.0} y="14">{label}</text>
}
