import random
import test_tabs { BrowserTab, css, open_tab, wait }
import ../link
import ../scenes
import ../reader {
  add_rewrite, caption_in, go_to_day, link_in, market_in, rewrite_days, set_number, shelf_in,
  show_chart, show_map,
}
import ../samples { two_percent_cure }

with test_tabs

test "a new shop joins in, and can be watched" {
  tab = open_tab("/")
  tab.click("Open another shop")
  set_number(tab, "sandbox", "Defne’s opening price", "200")
  tab.type("Whom Ayla watches", "Defne")
  go_to_day(tab, "sandbox", 1)
  expect shelf_in(tab, "sandbox") == [
    "Ayla ₺194.00 went 3.0% below Defne’s ₺200.00",
    "Burak ₺100.00 opening price",
    "Cem ₺184.30 went 5.0% below Ayla’s ₺194.00",
    "Defne ₺99.00 went 1.0% below Burak’s ₺100.00",
  ]
}

test "there's room for six shops" {
  tab = open_tab("/")
  for _ in 0..3 { tab.click("Open another shop") }
  expect shelf_in(tab, "sandbox").size == 6 and tab.is_disabled("Open another shop")
}

test "closing a watched shop turns its watcher to the cheapest, until it's undone" {
  tab = open_tab("/")
  show_chart(tab, "sandbox", each("Day by day", "The loop"))
  tab.type("Whom Burak watches", "Cem")
  tab.click("Close Cem’s shop")
  expect tab.value("Whom Burak watches") == "the cheapest rival"
  expect tab.is_disabled("Close Burak’s shop")

  tab.click("Undo")
  expect tab.value("Whom Burak watches") == "Cem"
}

test "the keyboard stays on the button that closes a shop" {
  tab = open_tab("/?market={link.encode(scenes.two_quarrels)}")
  tab.press_in("Close Defne’s shop", "enter")
  expect tab.is_focused("Close Cem’s shop")
  tab.press("enter")
  expect shelf_in(tab, "sandbox").size == 2
}

test "closing a shop drops its rewrites and turns their watchers away, until it's undone" {
  tab = open_tab("/")
  add_rewrite(tab, 2, 40)
  add_rewrite(tab, 1, 50)
  tab.type("Whom Burak watches from day 50", "Cem")
  before = link_in(tab)
  tab.click("Close Cem’s shop")
  expect rewrite_days(tab) == ["day 50"]
  expect tab.value("Whom Burak watches from day 50") == "the cheapest rival"

  tab.click("Undo")
  expect rewrite_days(tab) == ["day 50", "day 40"] and link_in(tab) == before
  expect tab.value("Whom Burak watches from day 50") == "Cem"
}

test "the examples show a cycle with no limits, and two loops at once" {
  tab = open_tab("/")
  tab.click("Copycats")
  expect caption_in(tab, "sandbox")[0] == "A cycle of 14 days"

  tab.click("Two quarrels")
  show_map(tab, "sandbox")
  expect tab.texts(css("#sandbox .loops p")) == [
    "The loop: Ayla → Burak → Ayla 0.98 × 1.15 = 1.127",
    "The loop: Cem → Defne → Cem 0.95 × 0.98 = 0.931",
  ]

  tab.click("Undo")
  expect caption_in(tab, "sandbox")[0] == "A cycle of 14 days"
}

// The markets that the buttons above the sellers lead to.
fn links_on_offer(tab: BrowserTab) -> List<Text> {
  var links = List<Text>()
  for label in tab.texts(css("#sandbox .row > [aria-pressed]")) {
    tab.click(label)
    links.push(link_in(tab))
  }

  links
}

test "the reader's market outlasts a look at the examples" {
  tab = open_tab("/")
  set_number(tab, "sandbox", "Ayla’s floor", "51")
  own = link_in(tab)
  tab.click("Copycats")
  if each(true, false) { tab.click("Two quarrels") } else { wait(1m) }
  expect links_on_offer(tab).has(own)
}

test "Undo doesn't throw away what was changed since" {
  tab = open_tab("/")
  tab.click("Close Cem’s shop")
  set_number(tab, "sandbox", "Ayla’s floor", "51")
  own = link_in(tab)
  tab.click("Undo")
  expect links_on_offer(tab).has(own)
}

test "Undo brings back only the latest rewrite that was removed, and a draft has both" {
  tab = open_tab("/")
  for day in [20, 30] {
    go_to_day(tab, "sandbox", day)
    tab.click("Rewrite Ayla’s rule on day {day}")
  }

  tab.click("Remove this rewrite, Ayla’s on day 20")
  wait(1s)
  tab.click("Remove this rewrite, Ayla’s on day 30")
  expect tab.count("Undo") == 1
  expect tab.has_text(css(".toast:has(button)"), "Ayla’s rewrite on day 30 was removed.")

  tab.click("Undo")
  expect rewrite_days(tab) == ["day 30"]
  tab.click("Draft 1")
  expect rewrite_days(tab) == ["day 20", "day 30"]
}

test "whatever replaces a market that the reader made, it can be brought back" {
  set_time_limit(120s)
  var rng = random.new(each(0..6))
  tab = open_tab("/")
  var replaced = List<Text>()
  var is_own = false
  for step in 0..14 {
    if rng.chance(0.4) {
      set_number(tab, "sandbox", "Ayla’s floor", "{step + 1}")
      is_own = true
    }

    if rng.chance(0.2) { wait(1m) }
    labels = tab.texts(css("#sandbox .row > button:enabled"))
    label = if tab.is_visible("Undo") and rng.chance(0.3) {
      "Undo"
    } else {
      labels[rng.below(labels.size)]
    }

    before = link_in(tab)
    tab.click(label)
    if label is "Open another shop" | "Copy a link" { continue }
    if is_own { replaced.push(before) }
    is_own = false
  }

  offered = links_on_offer(tab)
  expect not replaced.is_empty()
  for own in replaced { expect offered.has(own) }
}

// Scrolls the page until the target is at that height in the window.
fn scroll_until(tab: BrowserTab, target: Str, height: F64) {
  tab.hover(target)
  tab.scroll_by(target, 0, tab.bounding_box(target).y - height)
  wait(1s)
}

test "a double click removes one rewrite, which Undo brings back, and two presses remove two" {
  first = css("#sandbox [aria-label='Remove this rewrite, Ayla’s on day 20']")
  tab = open_tab("/")
  for day in [20, 30] {
    go_to_day(tab, "sandbox", day)
    tab.click("Rewrite Ayla’s rule on day {day}")
  }

  set_number(tab, "sandbox", "Ayla’s floor from day 20", "61")
  before = link_in(tab)
  scroll_until(tab, first, 400)
  tab.double_click(first)
  expect rewrite_days(tab) == ["day 30"]

  wait(1s)
  tab.click("Undo")
  expect rewrite_days(tab) == ["day 20", "day 30"] and link_in(tab) == before

  scroll_until(tab, first, 400)
  tab.hover(first)
  for _ in 0..2 {
    tab.pointer_down()
    tab.pointer_up()
    wait(1s)
  }

  expect rewrite_days(tab).is_empty()
}

test "whichever button takes something away, a double click takes one, and Undo brings it back" {
  set_time_limit(120s)

  // Four shops, and three rewrites of Ayla's with one of Burak's among them.
  var market = scenes.two_quarrels
  for (shop, day) in [(0, 30), (0, 10), (1, 10), (0, 20)] {
    market = with_rewrite(market, shop, day) else panic("there's room")
  }

  var removals: List<(Text, Market)> = [("Close Defne’s shop", without_last_shop(market))]
  for index, rewrite in market.rewrites {
    label = "Remove this rewrite, {name_of(rewrite.shop)}’s on day {rewrite.day}"
    removals.push((label, without_rewrite(market, index)))
  }

  // Where the button is in the window decides what the browser holds still as the page shrinks.
  (width, height) = each((1280, 400.0), (1280, 10.0), (375, 400.0), (375, 10.0))
  tab = open_tab("/?market={link.encode(market)}")
  tab.resize(width, 800)
  for (label, left) in removals {
    scroll_until(tab, label, height)
    tab.double_click(label)
    expect market_in(tab) == left
    wait(1s)
    tab.click("Undo")
    expect market_in(tab) == market
  }
}

test "a double tap removes one rewrite too" {
  tab = open_tab("/?market={two_percent_cure}~1.70.0.20.1.999999999.0.1111111")
  tab.resize(375, 700)
  scroll_until(tab, "Remove this rewrite, Burak’s on day 60", 350)
  for day in [60, 70] { tab.tap("Remove this rewrite, Burak’s on day {day}") }
  expect rewrite_days(tab) == ["day 70"]
}
