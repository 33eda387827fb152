// A chart's price axis, which is rounded out to tidy ticks.
import ./amounts { lira_text }
import ./money { Price, lira, million_lira }

// The ticks are in kuruş, and the first and the last are the axis's ends.
pub data Axis { ticks: List<Int>, is_logarithmic: Bool } where ticks.size >= 2

pub fn linear_axis(prices: [Price]) -> Axis {
  (least, most) = extent(prices)

  // The margin keeps lines off the edges, and gives a flat line some room.
  margin = max((most - least) / 30, most / 40 - (most - least) / 2) + 1
  (low, high) = (max(least - margin, 0), most + margin)
  gap = tidy_gap((high - low).ceil_div(6))
  first = low / gap
  Axis {
    ticks: List.filled_by(high.ceil_div(gap) - first + 1, i => (first + i) * gap),
    is_logarithmic: false,
  }
}

// Once the prices span a factor of 100, each tick is ten times the one before.
pub fn fitting_axis(prices: [Price]) -> Axis {
  (least, most) = extent(prices)
  if most < least * 100 { return linear_axis(prices) }

  var tick = 1
  while tick * 10 <= least { tick *= 10 }
  var ticks: List<Int> = [tick]
  while tick < most {
    tick *= 10
    ticks.push(tick)
  }

  Axis { ticks, is_logarithmic: true }
}

// How far along the axis a price is. It's outside 0 to 1 if the price is off the chart.
pub fn Axis.fraction(self, kurus: Int) -> F64 {
  (low, high) = (F64(@ticks[0]), F64(@ticks[@ticks.size - 1]))
  if @is_logarithmic {
    (F64(kurus) / low).ln() / (high / low).ln()
  } else {
    (F64(kurus) - low) / (high - low)
  }
}

pub fn Axis.covers(self, kurus: Int) -> Bool { @ticks[0] <= kurus <= @ticks[@ticks.size - 1] }

pub fn tick_text(kurus: Int) -> Text {
  if kurus >= million_lira { return "₺{F64(kurus) / F64(million_lira)}M" }
  if kurus >= 10_000 * lira { return "₺{F64(kurus) / F64(1000 * lira)}k" }
  lira_text(kurus).replace(".00", "")
}

fn extent(prices: [Price]) -> (Int, Int) {
  (some(least), some(most)) =
    (prices.min(), prices.max()) else panic("a chart has at least one price")
  (least, most)
}

// The next number in 1, 2, 5, 10, 20, 50 and so on.
fn tidy_gap(at_least: Int) -> Int {
  var unit = 1
  loop {
    for factor in [1, 2, 5] {
      if factor * unit >= at_least { return factor * unit }
    }

    unit *= 10
  }
}
