import test_tabs { css, open_tab }
import ./reader { caption_in, open_touch_screen, set_number }

with test_tabs

const number = css("#stairs .shop-1 .scrubber")
const field = css("#stairs .entry")

test "dragging a percentage through zero turns the spiral into a race" {
  tab = open_tab("/")
  tab.point_at(number, 10, 10)
  tab.pointer_down()
  tab.point_at(number, -150, 10)
  expect tab.texts(number) == ["1.0% below"]
  expect caption_in(tab, "stairs")[0] == "A race downward"

  tab.pointer_up()
  tab.point_at(number, 30, 10)
  expect tab.texts(number) == ["1.0% below"]
}

test "Escape takes back a drag" {
  tab = open_tab("/")
  tab.point_at(number, 10, 10)
  tab.pointer_down()
  tab.point_at(number, 50, 10)
  expect tab.texts(number) == ["19.0% above"]
  tab.press("escape")
  tab.point_at(number, 70, 10)
  tab.pointer_up()
  expect tab.texts(number) == ["15.0% above"]
}

test "the arrow keys step by a tenth, or by one with Shift, and stop at the end" {
  tab = open_tab("/")
  tab.press_in(number, "left")
  tab.press_in(number, "shift+up")
  expect tab.texts(number) == ["15.9% above"]

  tab.press("enter")
  tab.type(field, "49,9")
  tab.press("enter")
  expect tab.is_focused(number)
  tab.press("shift+right")
  expect tab.texts(number) == ["50.0% above"]
}

test "a typed number is kept on leaving the field, and dropped by Escape" {
  tab = open_tab("/")
  tab.click(number)
  tab.type(field, "-7.5")
  tab.press("tab")
  expect tab.texts(number) == ["7.5% below"]

  tab.click(number)
  tab.type(field, "30")
  tab.press("escape")
  expect tab.texts(number) == ["7.5% below"]
}

test "a bare number keeps the side that was showing, and a sign or a word chooses one" {
  tab = open_tab("/")
  for (typed, shown) in [
    ("5", "5.0% below"),
    ("%2,5", "2.5% below"),
    ("+5", "5.0% above"),
    ("7", "7.0% above"),
    ("-3", "3.0% below"),
    ("4 above", "4.0% above"),
    ("2%5", "4.0% above"),
  ] {
    set_number(tab, "stairs", "Ayla’s percentage", typed)
    expect tab.texts(css("#stairs .shop-0 .scrubber")) == [shown]
  }

  expect tab.has_text(css(".toast"), "Ayla’s percentage wasn’t changed.")
}

test "only a sign or a word moves a percentage to the other side" {
  set_time_limit(120s)
  (showing, side) = each(("0.1% below", "below"), ("0.0% above", "above"), ("50.0% above", "above"))
  tab = open_tab("/")
  for (before, after, wanted) in [
    ("", "", side),
    ("%", "", side),
    (" ", " % ", side),
    ("-", "", "below"),
    ("−%", "", "below"),
    ("", "% Below", "below"),
    ("-", " above", "below"),
    ("+", " below", "below"),
    ("+", "%", "above"),
    ("%+", "", "above"),
    ("", " ABOVE", "above"),
  ] {
    for (digits, size) in [("0,3", "0.3%"), ("12", "12.0%")] {
      set_number(tab, "stairs", "Burak’s percentage", showing)
      set_number(tab, "stairs", "Burak’s percentage", "{before}{digits}{after}")
      expect tab.texts(number) == ["{size} {wanted}"]
    }
  }
}

test "a number that can't be used changes nothing, and the reader is told" {
  tab = open_tab("/")
  tab.click(number)
  tab.type(field, each("lots", "80"))
  tab.press("enter")
  expect tab.texts(number) == ["15.0% above"]
  expect tab.has_text(css(".toast"), "from 50.0% below to 50.0% above")
}

test "on a phone the chart rises during a drag, and a drag that's interrupted is taken back" {
  opening = css("#sandbox [aria-label='Ayla’s opening price']")
  chart = css("#sandbox .timeline")
  tab = open_touch_screen("/#sandbox", width: 390)
  expect tab.bounding_box(chart).y > 700.0

  tab.finger_down(opening, 10, 10)
  tab.finger_move(opening, 50, 10)
  expect tab.texts(opening) == ["₺200.00"]
  expect tab.bounding_box(chart).y + tab.bounding_box(chart).height <= 700.0

  tab.cancel_touch()
  expect tab.texts(opening) == ["₺100.00"] and tab.bounding_box(chart).y > 700.0
}

test "Escape doesn't put a floor back above a ceiling that has come down meanwhile" {
  floor = css("#limits [aria-label='Ayla’s floor']")
  ceiling = css("#limits [aria-label='Ayla’s ceiling']")
  tab = open_tab("/")
  tab.point_at(floor, 50, 10)
  tab.pointer_down()
  tab.point_at(floor, 10, 10)
  for _ in 0..7 { tab.press_in(ceiling, "shift+left") }
  expect tab.texts(floor) + tab.texts(ceiling) == ["₺30.00", "₺35.00"]

  tab.press_in(floor, "escape")
  expect tab.texts(floor) + tab.texts(ceiling) == ["₺35.00", "₺35.00"]
}

test "however a drag ends, it respects a limit that has moved since it began" {
  set_time_limit(120s)

  // Ayla's floor is ₺50, her opening price ₺100 and her ceiling ₺240. The limit is moved to between
  // where the drag began and where it has got to.
  (held, pixels, limit, typed) = each(
    ("floor", -40.0, "ceiling", "₺45.00"),
    ("ceiling", 40.0, "floor", "₺300.00"),
    ("opening price", -40.0, "ceiling", "₺95.00"),
    ("opening price", 40.0, "floor", "₺150.00"),
  )
  handle = css("#sandbox [aria-label='Ayla’s {held}']")
  tab = open_touch_screen("/#sandbox", width: 1280, height: 800)
  tab.finger_down(handle, 45, 10)
  tab.finger_move(handle, 45.0 + pixels, 10)
  tab.press_in(css("#sandbox [aria-label='Ayla’s {limit}']"), "enter")
  tab.type(css("#sandbox .entry"), typed)
  tab.press("enter")

  match each("escape", "interrupt", "drag back") {
    "escape" => tab.press_in(handle, "escape")
    "interrupt" => tab.cancel_touch()
    else => tab.finger_move(handle, 45.0 - pixels, 10)
  }

  expect tab.texts(handle) == [typed]
}
