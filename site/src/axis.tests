fn labels(axis: Axis) -> Text { axis.ticks.map(tick => tick_text(tick)).join(" ") }

expect labels(fitting_axis([98_00, 3611_83])) == "₺0 ₺1,000 ₺2,000 ₺3,000 ₺4,000"
expect labels(fitting_axis([25, 100_00])) == "₺0.10 ₺1 ₺10 ₺100"
expect labels(linear_axis([1, 1_600_000_00])) == "₺0 ₺500k ₺1M ₺1.5M ₺2M"

test "every price fits on its axis, and no two ticks read the same" (a: Price, b: Price) {
  axis = each(fitting_axis([a, b]), linear_axis([a, b]), linear_axis([a]))
  expect 0.0 <= axis.fraction(a) <= 1.0
  expect Set.of(axis.ticks.map(tick => tick_text(tick))).size == axis.ticks.size
}
