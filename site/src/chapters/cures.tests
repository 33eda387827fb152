import test_tabs { BrowserTab, css, open_tab, wait }
import ../reader { caption_in, go_to_day, open_touch_screen, set_number, shelf_in, show_map }

with test_tabs

const without = "Without rewrites: a spiral upward."

fn prices_in(tab: BrowserTab) -> List<Text> { tab.texts(css("#cures .asking")) }

test "it comes before the last chapter, and opens with Burak only 2% above" {
  tab = open_tab("/")
  expect tab.texts(css("main h2"))[5..7] == ["6 Second thoughts", "7 A market of your own"]
  expect tab.texts(css("#cures [aria-pressed=true]")) == ["Only 2% above"]
  expect caption_in(tab, "cures")
    == ["From day 60: a race downward", "After three years, nothing has repeated yet.", without]
  expect tab.texts(css("#cures .today")) == ["Day 1095, Wednesday"]
  expect prices_in(tab)[1] == "₺76,474.36"

  show_map(tab, "cures")
  go_to_day(tab, "cures", 59)
  expect shelf_in(tab, "cures")[1] == "Burak ₺115,750.38 went 15.0% above Ayla’s ₺100,652.50"
  expect tab.texts(css("#cures .product")).first() == "0.98 × 1.15 = 1.127"
  go_to_day(tab, "cures", 60)
  expect shelf_in(tab, "cures")[1] == "Burak ₺115,704.08 went 2.0% above Ayla’s ₺113,435.37"
  expect tab.texts(css("#cures .product")) == ["0.98 × 1.02 = 0.9996"]
}

test "switching the robot off freezes the mad price" {
  tab = open_tab("/")
  tab.click("Switch it off")
  expect caption_in(tab, "cures")
    == ["From day 60: a standstill", "Nothing moves after day 60: Burak never updates.", without]
  expect prices_in(tab) == ["₺113,435.37", "₺115,750.38"]
}

test "a ceiling brings both prices down" {
  tab = open_tab("/")
  tab.click("A ceiling of ₺150")
  expect caption_in(tab, "cures") == [
    "From day 60: a standstill",
    "Nothing moves after day 61: Burak is at a ceiling of ₺150.00.",
    without,
  ]
  go_to_day(tab, "cures", 60)
  expect prices_in(tab)[0] == "₺113,435.37"
  expect shelf_in(tab, "cures")[1] == "Burak ₺150.00 hit the ceiling chasing Ayla’s ₺113,435.37"
  go_to_day(tab, "cures", 61)
  expect prices_in(tab) == ["₺147.00", "₺150.00"]
}

test "a quiet month under a ceiling isn't called a stop" {
  tab = open_tab("/")
  tab.click("A ceiling for a month")
  expect caption_in(tab, "cures") == [
    "From day 90: a spiral upward",
    "It reaches a million lira on day 163. Nothing moves after day 183: the site won’t let Burak ask more than ₺9,999,999.99.",
    without,
  ]
  go_to_day(tab, "cures", 89)
  expect prices_in(tab) == ["₺147.00", "₺150.00"]
  go_to_day(tab, "cures", 90)
  expect prices_in(tab) == ["₺147.00", "₺169.05"]
}

test "the numbers can be changed in their sentences, and a button puts them back" {
  tab = open_tab("/")
  set_number(tab, "cures", "Burak’s percentage from day 60", "3")
  set_number(tab, "cures", "The day of Burak’s rewrite", "365")
  expect tab.texts(css("#cures .rules p")) == ["From day 365, Burak asks 3.0% above Ayla’s price."]
  expect caption_in(tab, "cures")[0] == "From day 365: a standstill"
  expect tab.count(css("#cures [aria-pressed=true]")) == 0

  tab.click("A ceiling of ₺150")
  set_number(tab, "cures", "Burak’s ceiling from day 60", "200")
  expect prices_in(tab) == ["₺196.00", "₺200.00"]

  tab.click("Only 2% above")
  expect caption_in(tab, "cures")[0] == "From day 60: a race downward"
}

test "the old rule always comes back after the ceiling, however the days are dragged" {
  (first, second) = (
    css("#cures .rules p:first-child .scrubber:first-of-type"),
    css("#cures .rules p:last-child .scrubber"),
  )
  tab = open_tab("/")
  tab.click("A ceiling for a month")
  tab.point_at(first, 10, 10)
  tab.pointer_down()
  tab.point_at(first, 30, 10)
  expect tab.texts(first) == ["day 70"]
  tab.point_at(first, 200, 10)
  tab.pointer_up()
  tab.press_in(second, "shift+left")
  expect tab.texts(first) + tab.texts(second) == ["day 89", "day 90"]

  tab.press_in(second, "shift+right")
  expect caption_in(tab, "cures")[0] == "From day 100: a spiral upward"
}

test "each cure fits a phone, and the whole chart shows while a day is dragged" {
  (day, chart) =
    (css("#cures .rules p:first-child .scrubber:first-of-type"), css("#cures .timeline"))
  tab = open_touch_screen("/", width: each(340, 390))
  for cure in Cure.all {
    tab.click(cure.label)
    expect not tab.overflows_horizontally(css("html"))

    wait(1s)
    tab.finger_down(day, 10, 10)
    tab.finger_move(day, 20, 10)
    expect tab.texts(day) == ["day 65"]
    (plate, drawn) = (tab.bounding_box(css("#cures .plate")), tab.bounding_box(chart))
    expect drawn.y + drawn.height <= min(plate.y + plate.height, 700.0)
    tab.finger_up()
  }
}

test "the label of a million lira keeps clear of the title, when its line tops the chart" {
  tab = open_tab("/")
  tab.resize(each(340, 1280), 700)
  tab.click("Switch it off")
  title = tab.bounding_box(
    css("#cures .axis-title", text: "Price (each line is ten times the one below)")
  )
  expect tab.bounding_box(css("#cures .note", text: "a million lira")).y >= title.y + title.height
}
