// The frame that the charts share.
import ./axis { Axis, tick_text }

pub const width = 560.0
pub const height = 340.0
pub const left = 68.0
pub const right = 532.0
pub const top = 28.0
pub const bottom = 294.0

pub fn x_at(fraction: F64) -> F64 { to_tenth(left + (right - left) * fraction) }

pub fn y_at(fraction: F64) -> F64 { to_tenth(bottom - (bottom - top) * fraction) }

fn to_tenth(position: F64) -> F64 { (position * 10.0).round() / 10.0 }

pub view PriceGrid(axis: Axis, title: Str) {
  for tick in axis.ticks {
    y = y_at(axis.fraction(tick))
    <line class="grid-line" x1={left} x2={right} y1={y} y2={y}/>
    <text class="tick price-tick" x={left - 8.0} y={y + 4.0} text-anchor="end">
      {tick_text(tick)}
    </text>
  }
  <text class="axis-title" x="4" y="14">{title}</text>
}

pub view BottomTick(x: F64, label: Str) {
  <text class="tick bottom-tick" x={x} y={bottom + 20.0} text-anchor="middle">{label}</text>
}

pub view BottomTitle(title: Str) {
  <text class="axis-title" x={right} y={height - 5.0} text-anchor="end">{title}</text>
}
