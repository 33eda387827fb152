import random
import test_tabs { BrowserTab, css, open_tab }
import ../money { Price }
import ../reader { caption_in, go_to_day, set_number, show_map }

with test_tabs

test "switching off a passenger leaves the spiral going" {
  name = each("Burak", "Emre")
  tab = open_tab("/")
  tab.click("Switch off Ayla’s robot")
  tab.click("Switch off {name}’s robot")
  expect tab.has_text(css(".remark"), "No use. {name} is only a passenger.")
  expect tab.has_text(css(".trail"), "Cem again. That’s the loop.")
  expect caption_in(tab, "culprit")[0] == "A spiral upward"
}

test "switching off any link of the loop stops it, until it's switched on again" {
  name = each("Ayla", "Cem", "Defne")
  tab = open_tab("/")
  tab.click("Switch off {name}’s robot")
  expect tab.has_text(css(".remark"), "Good call. {name} was one link")
  expect caption_in(tab, "culprit")[0] == "A standstill"
  expect caption_in(tab, "culprit")[1].ends_with("{name} never updates.")
  expect tab.texts(css(".trail p")) == ["That was {name}’s opening price, so the trail ends."]

  tab.click("Switch off {name}’s robot")
  expect caption_in(tab, "culprit")[0] == "A spiral upward"
}

// Switches off each robot in turn, and lists those that aren't called passengers.
fn links_in(tab: BrowserTab) -> List<Text> {
  var links = List<Text>()
  for shop in 0..5 {
    name = name_of(shop)
    tab.click("Switch off {name}’s robot")
    if tab.has_text(css(".remark"), "Good call. {name} was one link") {
      links.push(name)
    } else {
      expect tab.has_text(css(".remark"), "No use. {name} is only a passenger.")
    }
  }

  links
}

test "a loop whose percentages cancel exactly still has its links" {
  tab = open_tab("/")
  set_number(tab, "culprit", "Ayla’s percentage", "20% below")
  set_number(tab, "culprit", "Cem’s percentage", "25% above")
  set_number(tab, "culprit", "Defne’s percentage", "0%")
  expect links_in(tab) == ["Ayla", "Cem", "Defne"]
}

test "two shops that stand still watching each other are links too" {
  tab = open_tab("/")
  set_number(tab, "culprit", "Burak’s percentage", "20% below")
  expect tab.texts(css("#culprit .shop-1 .asking, #culprit .shop-4 .asking"))
    == ["₺80.00", "₺100.00"]
  expect links_in(tab) == ["Ayla", "Burak", "Cem", "Defne", "Emre"]
}

// Sends away whoever nobody is watching, until only the rings of watchers are left.
fn shops_in_rings(market: Market, prices: [Price]) -> List<Int> {
  var left = List.filled_by(prices.size, shop => Int(shop))
  for _ in prices {
    watched = left.map(shop => Int(market.rival_of(shop, 0, prices)))
    left.retain(shop => watched.has(shop))
  }

  left
}

test "a shop is a link just when the rules or the price changes put it on a loop" {
  set_time_limit(120s)
  var by_rules_alone = 0, by_changes_alone = 0
  for seed in 0..300 {
    var rng = random.new(seed)
    var market = scenes.mystery

    // These often cancel, or leave two shops level.
    for edit seller in market.sellers {
      seller.rule.markup = [-500, -200, 0, 100, 250][rng.below(5)]
    }

    history = History(market)
    rings = shops_in_rings(market, history.day(last_day_to_show(history)).prices)
    for shop in 0..5 {
      is_blamed = final_loops(history).any(it => it.shops.has(shop))
      remark = remark_on(with_robot_off(market, shop), shop)
      expect remark.starts_with("Good call.") == (rings.has(shop) or is_blamed)
      if rings.has(shop) and not is_blamed { by_rules_alone += 1 }
      if is_blamed and not rings.has(shop) { by_changes_alone += 1 }
    }
  }

  expect by_rules_alone > 0 and by_changes_alone > 0
}

test "the trail and the map lead to the same three shops" {
  tab = open_tab("/")
  tab.click("Switch off Cem’s robot")
  tab.click("Switch everyone on, and draw the loop")
  go_to_day(tab, "culprit", 3)
  expect tab.texts(css(".trail li, .trail p")) == [
    "On day 3, Burak went 40.0% above Emre’s ₺126.03.",
    "On day 2, Emre went 25.0% above Ayla’s ₺100.82.",
    "On day 2, Ayla went 5.0% below Defne’s ₺106.13.",
    "On day 1, Defne went 2.0% below Cem’s ₺108.30.",
    "On day 1, Cem went 14.0% above Ayla’s ₺95.00.",
    "Ayla again. That’s the loop.",
  ]
  expect tab.texts(css("#culprit .loops p"))
    == ["The loop: Ayla → Defne → Cem → Ayla 0.95 × 0.98 × 1.14 = 1.06134"]
  expect tab.texts(css("#culprit .node.driving .who")) == ["Ayla", "Cem", "Defne"]
  expect tab.texts(css("#culprit .node.driving .markup")) == ["−5.0%", "+14.0%", "−2.0%"]
  expect tab.count(css("#culprit .arrow")) == 5 and tab.count(css("#culprit .arrow.driving")) == 3

  go_to_day(tab, "culprit", 1)
  expect tab.texts(css(".trail li, .trail p")) == [
    "On day 1, Burak went 40.0% above Emre’s ₺100.00.",
    "That was Emre’s opening price, so the trail ends.",
  ]

  go_to_day(tab, "culprit", 0)
  expect tab.texts(css(".trail li, .trail p")) == ["Ayla hasn’t moved yet."]
  expect tab.count(css("#culprit .arrow")) == 0 and tab.has_text(css("#culprit .loops"), "No loop")
}

// The shop on the map that's nearest to where a path begins.
fn shop_at(tab: BrowserTab, path: Str) -> Int? {
  words = (try tab.attribute(css("#culprit {path}"), "d")).replace("M", "")
  [x, y, ..] = words.words().list().filter_map(word => word.to_float()) else return none
  for shop in 0..5 {
    circle = css("#culprit .node.shop-{shop} circle")
    dx = x - (try (try tab.attribute(circle, "cx")).to_float())
    dy = y - (try (try tab.attribute(circle, "cy")).to_float())
    if dx * dx + dy * dy < 40.0 * 40.0 { return shop }
  }

  none
}

test "each arrow runs from a shop to the rival it blames" {
  tab = open_tab("/")
  show_map(tab, "culprit")
  for shop, rival in [3, 4, 0, 2, 0] {
    expect shop_at(tab, ".shop-{shop} .shaft") == shop
    expect shop_at(tab, ".shop-{shop} .head") == rival
  }
}
