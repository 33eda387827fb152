import test_tabs { css, open_tab }
import ../reader { caption_in, go_to_day, set_number, shelf_in, show_chart }

with test_tabs

test "a floor stops the race, and the change that hits it still names the rival" {
  tab = open_tab("/")
  expect caption_in(tab, "limits")
    == ["A race downward", "Nothing moves after day 7: Ayla is at a floor of ₺40.00."]
  go_to_day(tab, "limits", 7)
  expect shelf_in(tab, "limits") == [
    "Ayla ₺40.00 hit the floor chasing Burak’s ₺39.07",
    "Burak ₺38.00 went 5.0% below Ayla’s ₺40.00",
  ]
  go_to_day(tab, "limits", 8)
  expect shelf_in(tab, "limits") == [
    "Ayla ₺40.00 on day 7, hit the floor chasing Burak’s ₺39.07",
    "Burak ₺38.00 on day 7, went 5.0% below Ayla’s ₺40.00",
  ]
}

test "the lower ceiling stops the spiral" {
  tab = open_tab("/")
  tab.click("A spiral with a lid")
  expect caption_in(tab, "limits")
    == ["A spiral upward", "Nothing moves after day 5: Ayla is at a ceiling of ₺150.00."]
  set_number(tab, "limits", "Burak’s ceiling", "120,05")
  go_to_day(tab, "limits", 2)
  expect shelf_in(tab, "limits")[1] == "Burak ₺120.05 hit the ceiling chasing Ayla’s ₺110.45"
}

test "giving up makes a cycle, whose laps are marked on the chart" {
  tab = open_tab("/")
  tab.type(css("#limits select"), "jumps to the ceiling")
  expect caption_in(tab, "limits")[0] == "A cycle of 9 days"
  expect caption_in(tab, "limits")[1]
    .starts_with("Day 16 ends with the same prices and schedule as day 7,")
  go_to_day(tab, "limits", 25)
  expect shelf_in(tab, "limits")[0] == "Ayla ₺150.00 gave up chasing Burak’s ₺40.70"

  expect (tab.attribute(css("#limits .shop-0 .lead-in"), "d") else "").bytes.count(it => it == 'M')
    == 7

  // Days 0 to 34 run from 68 to 532, and the laps begin on days 7, 16 and 25.
  show_chart(tab, "limits", "Day by day")
  expect tab.count(css("#limits .lap")) == 3
  expect tab.attribute(css("#limits .lap:first-of-type"), "x") == "163.5"
  expect tab.texts(css("#limits .shop-0 .note")) == ["floor", "ceiling"]

  // ₺20 to ₺160 runs from 294 to 28.
  expect tab.attribute(css("#limits .shop-0 .level:first-of-type"), "y1") == "256"
  expect tab.attribute(css("#limits .shop-0 .level:last-of-type"), "y1") == "47"
}

test "a floor can meet the ceiling, but never pass it" {
  tab = open_tab("/")
  set_number(tab, "limits", "Ayla’s floor", "150.01")
  expect tab.has_text(css(".toast"), "from ₺0.01 to ₺150.00")

  set_number(tab, "limits", "Ayla’s floor", "145")
  tab.press("shift+up")
  tab.press_in(css("#limits [aria-label='Ayla’s ceiling']"), "down")
  expect tab.texts(css("#limits .shop-0 .scrubber")) == ["10.0% below", "₺150.00", "₺150.00"]
  go_to_day(tab, "limits", 0)
  expect shelf_in(tab, "limits")[0] == "Ayla ₺150.00 opening price"
}

test "a price can be typed with TL, but with one currency mark at most" {
  floor = css("#limits [aria-label='Ayla’s floor']")
  tab = open_tab("/")
  for (typed, shown) in [("50 TL", "₺50.00"), ("45,50tl", "₺45.50"), ("TL 60", "₺60.00")] {
    set_number(tab, "limits", "Ayla’s floor", typed)
    expect tab.texts(floor) == [shown]
  }

  set_number(tab, "limits", "Ayla’s floor", each("₺50 TL", "5TL0", "TL"))
  expect tab.texts(floor) == ["₺60.00"]
  expect tab.has_text(css(".toast"), "Ayla’s floor wasn’t changed.")
}

test "giving up breaks Ayla's line in two, and the slider follows the longer story" {
  tab = open_tab("/")
  expect tab.value(css("#limits .player input")) == "14"
  tab.type(css("#limits select"), "jumps to the ceiling")
  expect tab.value(css("#limits .player input")) == "30"
  expect (tab.attribute(css("#limits .shop-0 .rule"), "d") else "").bytes.count(it => it == 'M')
    == 2
}
