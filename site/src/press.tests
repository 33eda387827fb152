test "a press is taken back to what it first changed, and only once" {
  var press = Press<Int>()
  press.begin(PointerEvent {})
  for value in [5, 6, 7] { press.remember(value) }
  expect press.take_back() == 5
  expect not press.is_under_way() and press.take_back() is none
}

test "nothing is taken back from outside a press, or from an earlier one" {
  var press = Press<Int>()
  press.remember(4)
  expect press.take_back() is none

  press.begin(PointerEvent {})
  press.remember(5)
  if each(true, false) { press.end() } else { press.begin(PointerEvent {}) }
  expect press.take_back() is none
}
