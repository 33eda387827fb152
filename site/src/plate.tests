import test_tabs { css, open_tab, wait }
import ./reader { open_touch_screen, scroll_from, show_chart, show_map }

with test_tabs

const slider = css("#stairs .player input")
const play = css("#stairs .player button")
const today = css("#stairs .today")

test "each price on the shelf names the rival that caused it" {
  tab = open_tab("/")
  tab.type(slider, "2")
  expect tab.texts(today) == ["Day 2, Tuesday"]
  expect tab.texts(css("#stairs .shelf li")) == [
    "Ayla ₺110.45 went 2.0% below Burak’s ₺112.70",
    "Burak ₺127.02 went 15.0% above Ayla’s ₺110.45",
  ]

  tab.type(slider, "0")
  expect tab.texts(css("#stairs .why")) == ["opening price", "opening price"]
}

test "Play can be paused, is stopped by the slider, and starts over from the end" {
  tab = open_tab("/")
  tab.type(slider, "0")
  tab.click(play)
  wait(800ms)
  tab.click(play)
  wait(5s)
  expect tab.texts(today) == ["Day 3, Wednesday"]

  tab.click(play)
  tab.type(slider, "50")
  wait(5s)
  expect tab.texts(today) == ["Day 50, Monday"]

  tab.click(play)
  wait(20s)
  expect tab.texts(css("#stairs .asking")) == ["₺9,799,999.99", "₺9,999,999.99"]
  tab.click(play)
  expect tab.texts(today) == ["Day 0, Sunday"]
}

test "a rule that's changed during play can cut the story short" {
  tab = open_tab("/")
  tab.type(slider, "50")
  tab.click(play)
  tab.click(css("#stairs .shop-1 .scrubber"))
  tab.type(css("#stairs .entry"), "-50")
  tab.press("enter")
  wait(1s)
  expect tab.texts(play) == ["Play"]
  expect tab.texts(css("#stairs .asking")) == ["₺0.01", "₺0.01"]
}

test "the chart stays put when the words above it gain a jump" {
  tab = open_tab("/")
  tab.resize(each(390, 1000, 1280), 800)
  height = tab.bounding_box(css("#limits .verdict")).height
  tab.type(css("#limits select"), "jumps to the ceiling")
  expect tab.has_text(css("#limits .verdict"), "Each lap, Ayla gives up")
  expect tab.bounding_box(css("#limits .verdict")).height == height
}

test "the slider under the map stays put as the days go by" {
  tab = open_tab("/")
  show_map(tab, "sandbox")
  height = tab.bounding_box(css("#sandbox .loops")).height
  tab.type(css("#sandbox .player input"), "0")
  expect tab.has_text(css("#sandbox .loops"), "The loop behind the result")
  expect tab.bounding_box(css("#sandbox .loops")).height == height
}

test "the day slider is at least half as wide as its figure" {
  set_time_limit(120s)
  tab = open_tab("/")
  for width in [320, 375, 520, 600, 1000, 1200, 1280] {
    tab.resize(width, 800)
    for chapter in ["stairs", "limits", "schedules", "sandbox"] {
      figure = tab.bounding_box(css("#{chapter} .plate"))
      expect 2.0 * tab.bounding_box(css("#{chapter} .player input")).width >= figure.width
      expect not tab.overflows_horizontally(css("#{chapter} .player"))
    }
  }
}

test "a drag along the timeline chooses the day, and the line steps through each price" {
  chart = css("#schedules .timeline")
  tab = open_tab("/")
  tab.hover(chart)
  scale = tab.bounding_box(chart).width / 560.0

  // Days 0 to 55 run from 68 to 532, and ₺40 to ₺180 from 294 to 28.
  tab.point_at(chart, 400.0 * scale, 100)
  tab.pointer_down()
  tab.point_at(chart, 186.0 * scale, 100)
  expect tab.texts(css("#schedules .today")) == ["Day 14, Sunday"]
  tab.pointer_up()
  tab.point_at(chart, 300.0 * scale, 100)
  expect tab.attribute(css("#schedules .shop-2 .so-far"), "d")
    == "M68 180 H118.6 V232.5 H177.7 V56.5 H186.1"
}

test "a swipe up from the chart leaves the day alone, and a tap or a sideways drag chooses one" {
  (chart, day) = (css("#sandbox .timeline"), css("#sandbox .today"))
  tab = open_touch_screen("/")
  tab.finger_down(chart, 300, 200)
  top = tab.bounding_box(chart).y
  tab.finger_move(chart, 306, 0)
  tab.finger_up()
  expect tab.bounding_box(chart).y < top
  expect tab.texts(day) == ["Day 96, Friday"] and tab.is_visible("Rewrite Ayla’s rule on day 96")

  // Days 0 to 96 run from 68 to 532.
  tab.tap(chart)
  expect tab.texts(day) == ["Day 44, Tuesday"]
  tab.finger_down(chart, 400, 200)
  tab.finger_move(chart, 184, 210)
  expect tab.texts(day) == ["Day 24, Wednesday"]
  tab.finger_up()
  expect tab.texts(day) == ["Day 24, Wednesday"]
}

test "a touch that scrolls the page changes nothing, wherever on a figure it starts" {
  set_time_limit(120s)
  chapter = each("stairs", "limits", "schedules", "culprit", "cures", "sandbox")
  (plate, days) = (css("#{chapter} .plate"), css("#{chapter} .player input"))
  tab = open_touch_screen("/")
  for label in tab.texts(css("#{chapter} [role=tab]")) {
    show_chart(tab, chapter, label)
    before = (tab.texts(plate), tab.value(days))
    for (wobble, distance) in [(0.0, -150.0), (9.0, -150.0), (-9.0, 150.0)] {
      scroll_from(tab, css("#{chapter} .chart"), 200, 150, wobble, distance)
      expect (tab.texts(plate), tab.value(days)) == before
      scroll_from(tab, days, 100, 10, wobble, distance)
      expect (tab.texts(plate), tab.value(days)) == before
    }
  }
}

test "a touch that scrolls the page doesn't stop Play, or keep the day from following the story" {
  (target, y) = each((css("#sandbox .timeline"), 150.0), (css("#sandbox .player input"), 10.0))
  tab = open_touch_screen("/")
  scroll_from(tab, target, 100, y, 9, -150)
  tab.click("Two quarrels")
  expect tab.value(css("#sandbox .player input"))
    == tab.attribute(css("#sandbox .player input"), "max")

  tab.click(css("#sandbox .player button"))
  scroll_from(tab, target, 100, y, 9, -150)
  expect tab.texts(css("#sandbox .player button")) == ["Pause"]
}

test "a drag that's interrupted goes back to the day that it left, and not to an earlier drag's" {
  (target, y) = each((css("#sandbox .timeline"), 150.0), (css("#sandbox .player input"), 10.0))
  day = css("#sandbox .today")
  tab = open_touch_screen("/")
  tab.finger_down(target, 200, y)
  tab.finger_move(target, 150, y)
  tab.finger_up()
  chosen = tab.texts(day)
  expect chosen != ["Day 96, Friday"]

  wait(1s)
  tab.finger_down(target, 150, y)
  tab.finger_move(target, 100, y)
  expect tab.texts(day) != chosen
  tab.cancel_touch()
  expect tab.texts(day) == chosen
}

test "Play isn't wound back by a touch that never chose a day" {
  (chart, day) = (css("#sandbox .timeline"), css("#sandbox .today"))
  tab = open_touch_screen("/")
  tab.click(css("#sandbox .player button"))
  tab.finger_down(chart, 100, 150)
  pressed_on = tab.texts(day)
  wait(300ms)
  tab.cancel_touch()
  expect tab.texts(day) != pressed_on
}

test "a tap or a sideways drag on the slider still chooses a day" {
  tab = open_touch_screen("/")
  tab.finger_down(slider, 100, 10)
  tab.finger_move(slider, -20, 12)
  tab.finger_up()
  expect tab.texts(today) == ["Day 0, Sunday"]
  tab.tap(slider)
  expect tab.texts(today) != ["Day 0, Sunday"]
}
