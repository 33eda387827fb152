import random
import test_tabs { BrowserTab, css, open_tab }
import ./caption { headline_of }
import ./days_shown { final_loops, last_day_to_show }
import ./history { Repeat }
import ./link
import ./market { Change }
import ./reader { caption_in, go_to_day, set_number, shelf_in, show_map, to_90_label }
import ./samples {
  broken_loop, keener_cem, linked, lively_market, loopless_cycle, rewritten_market,
  two_percent_cure,
}
import ./scenes { pair }
import ./verdict { verdict_on }

with test_tabs

// The changes that a loop's shops have made since their part in its lap, each beside that part.
fn changes_since(circle: Loop, history: History, day: Size) -> List<(Change, Change)> {
  var pairs = List<(Change, Change)>()
  for step in circle.lap {
    for later in step.day + 1..=day {
      if history.day(later).changes[step.shop] is some(change) { pairs.push((step.change, change)) }
    }
  }

  pairs
}

fn is_left(circle: Loop, history: History, day: Size) -> Bool {
  changes_since(circle, history, day).any(((then, since)) => since.rival != then.rival)
}

fn arrow_from(tab: BrowserTab, shop: Shop) -> Text {
  tab.name_of(css("#sandbox .arrow.shop-{shop}"))
}

test "each arrow names the rival in its shop's cause, and a loop drives until a shop leaves it" {
  set_time_limit(120s)

  // The page is opened once for each mix of what the listed loops' shops have done since.
  var met = Set<Text>()
  for seed in 0..3000 {
    history = History(rewritten_market(seed))
    day = min(history.market.last_rewrite_day() + seed % 8, last_day_to_show(history))
    found = loops(history, day)
    pairs = found.flat_map(it => changes_since(it, history, day))
    has_new_markup = pairs.any(((then, since)) => since.markup != then.markup)
    left = found.map(it => is_left(it, history, day))
    if not met.add("{left.map(it => "{it}").join(" ")}, {has_new_markup}") { continue }

    tab = open_tab("/?market={link.encode(history.market)}")
    show_map(tab, "sandbox")
    go_to_day(tab, "sandbox", day)
    for shop, cause in tab.texts(css("#sandbox .why")) {
      if cause == "opening price" {
        expect tab.count(css("#sandbox .arrow.shop-{shop}")) == 0
        continue
      }

      expect cause.contains(" {arrow_from(tab, shop).cut_last(' ').1 else "nobody"}’s ₺")
      latest = latest_move(history, shop, day) else panic("it has a cause")
      expect tab.texts(css("#sandbox .shop-{shop} .markup")) == [signed_text(latest.change.markup)]
      is_driving = found.any(it => it.shops.has(shop) and not is_left(it, history, day))
      expect tab.count(css("#sandbox .driving.shop-{shop}")) == if is_driving { 2 } else { 0 }
    }

    for place, has_left in left {
      expect tab.texts(css("#sandbox .loops p"))[place]
        .starts_with(if has_left { "An earlier loop: " } else { "The loop: " })
    }

    tab.close()
  }

  expect ["true, false", "true, true", "false, false", "false, true"].all(it => met.has(it))
  expect met.has("true false, false") or met.has("false true, false")
}

test "the map follows a shop to its new rival, and calls the loop that it left an earlier one" {
  tab = open_tab("/?market={broken_loop}")
  show_map(tab, "sandbox")
  go_to_day(tab, "sandbox", 29)
  expect [arrow_from(tab, 0), arrow_from(tab, 1)] == ["Ayla blames Burak", "Burak blames Ayla"]
  expect tab.texts(css("#sandbox .loops p"))
    == ["The loop: Ayla → Burak → Ayla 0.98 × 1.15 = 1.127"]
  expect tab.count(css("#sandbox .driving")) == 4

  go_to_day(tab, "sandbox", each(30, 40))
  expect shelf_in(tab, "sandbox")[0].ends_with("matched Cem’s ₺100.00")
  expect [arrow_from(tab, 0), arrow_from(tab, 1)] == ["Ayla blames Cem", "Burak blames Ayla"]
  expect tab.texts(css("#sandbox .markup"))[..2] == ["+0.0%", "+15.0%"]
  expect tab.texts(css("#sandbox .loops p"))
    == ["An earlier loop: Ayla → Burak → Ayla 0.98 × 1.15 = 1.127"]
  expect tab.count(css("#sandbox .driving")) == 0
}

test "the map names a loop that accounts for the headline" {
  set_time_limit(120s)

  // The page is opened once for each verdict and each mix of loops that are left on the last day.
  var met = Set<Text>()
  for seed in 0..3000 {
    history = History(lively_market(seed))
    outcome = verdict_on(history)
    if outcome is :standstill | :undecided { continue }

    left = final_loops(history).map(it => it.direction().name).sorted().join(" ")
    if not met.add("{if outcome is :cycle(_) { "cycle" } else { headline_of(outcome) }} {left}") {
      continue
    }

    tab = open_tab("/?market={link.encode(history.market)}")
    show_map(tab, "sandbox")
    products = tab.texts(css("#sandbox .product")).filter_map(it => it.cut_last(' ').1?.to_float())
    expect not products.is_empty()
    if outcome is :spiral(_) | :split(_, _) { expect products.any(it => it > 1.0) }
    if outcome is :race(_) | :split(_, _) { expect products.any(it => it < 1.0) }
    tab.close()
  }

  expect met.size > 20 and met.has("cycle ")
}

test "a spiral that ends at a bystander's price still has its loop named" {
  tab = open_tab("/")
  tab.click("Two quarrels")
  tab.click("Close Defne’s shop")
  set_number(tab, "sandbox", "Cem’s floor", "2,000,000")
  tab.type("Whom Ayla watches", "the cheapest rival")
  show_map(tab, "sandbox")
  expect caption_in(tab, "sandbox")[0] == "A spiral upward"
  expect tab.texts(css("#sandbox .loops p")) == [
    "No loop: every price on this day leads back to someone’s opening price.",
    "The loop behind the result: Ayla → Burak → Ayla 0.98 × 1.15 = 1.127",
  ]

  go_to_day(tab, "sandbox", 30)
  expect tab.texts(css("#sandbox .loops p"))
    == ["The loop: Ayla → Burak → Ayla 0.98 × 1.15 = 1.127"]
}

test "the map says on every day that no single loop explains a cycle" {
  tab = open_tab("/?market={loopless_cycle}")
  show_map(tab, "sandbox")
  for day in 0..=14 {
    go_to_day(tab, "sandbox", day)
    expect tab.texts(css("#sandbox .loops p")).last()
      == "No single loop of rules explains this cycle."
  }

  expect tab.count(css("#sandbox .loops p")) == 2
  expect tab.has_text(css("#sandbox .loops"), "The loop: Ayla → Cem → Ayla")
}

// The shops whose prices change in each lap.
fn movers_in(history: History, repeat: Repeat) -> List<Text> {
  var names = List<Text>()
  for day in history.days[repeat.first + 1..] {
    for shop, change in day.changes {
      if change is not none { names.push(name_of(shop)) }
    }
  }

  names
}

test "a cycle's map names a loop of shops that keep moving, or else says that it has none" {
  set_time_limit(480s)

  // Cycles without a loop are rare, so these markets are drawn from around one.
  var met = Map<Text, Int>()
  for seed in 0..400 {
    var rng = random.new(seed)
    var market = linked(loopless_cycle)
    for edit seller in market.sellers {
      if rng.chance(0.4) { seller.rule.markup = 50 * (rng.below(13) - 6) }
    }

    history = History(market)
    kind = "{history.cycle() is none} {loops_behind_verdict(history).is_empty()}"
    met.get_or_insert(kind, 0) += 1
    if (met.get(kind) else 0) > 6 { continue }

    tab = open_tab("/?market={link.encode(market)}")
    show_map(tab, "sandbox")
    go_to_day(tab, "sandbox", rng.below(15))
    says_none = tab.has_text(css("#sandbox .loops"), "No single loop of rules explains this cycle.")
    if history.cycle() is some(repeat) {
      go_to_day(tab, "sandbox", last_day_to_show(history))
      movers = movers_in(history, repeat)
      rounds = tab.texts(css("#sandbox .loops p:has(.product)"))
      idlers = List.filled_by(4, shop => name_of(shop)).filter(name => not movers.has(name))
      expect says_none == rounds.all(words => idlers.any(name => words.contains(name)))
    } else {
      expect not says_none
    }

    tab.close()
  }

  expect met.size == 4
}

test "the bazaar's loop has its product on the line below" {
  tab = open_tab("/")
  show_map(tab, "sandbox")
  go_to_day(tab, "sandbox", 96)
  expect tab.texts(css("#sandbox .loops p")) == ["The loop: Ayla → Cem → Ayla 0.97 × 0.95 = 0.9215"]

  names = tab.bounding_box(css("#sandbox .loops b:last-of-type"))
  expect tab.bounding_box(css("#sandbox .loops .product")).y >= names.y + names.height
}

test "every loop's product is on a line of its own, on any screen" {
  set_time_limit(120s)

  // On day 0 these are the loops behind the result, and on day 9 they're the day's own.
  tab = open_tab("/?market={link.encode(scenes.two_quarrels)}")
  show_map(tab, "sandbox")
  for width in [340, 700, 1400] {
    tab.resize(width, 800)
    for day in [0, 9] {
      go_to_day(tab, "sandbox", day)
      rounds = tab.texts(css("#sandbox .loops p:has(.product)"))
      expect rounds.size == 2 and not rounds.any(words => words.contains(". "))
      for place in 1..=2 {
        round = "#sandbox .loops p:nth-last-child({place})"
        names = tab.bounding_box(css("{round} b:last-of-type"))
        expect tab.bounding_box(css("{round} .product")).y >= names.y + names.height
      }
    }
  }
}

test "a loop's product has the percentages that its lap was made with" {
  tab = open_tab("/?market={two_percent_cure}")
  show_map(tab, "sandbox")
  go_to_day(tab, "sandbox", 59)
  expect tab.texts(css("#sandbox .markup")) == ["−2.0%", "+15.0%"]
  expect tab.texts(css("#sandbox .loops p")) == [
    "The loop: Ayla → Burak → Ayla 0.98 × 1.15 = 1.127",
    "The loop behind the result: Ayla → Burak → Ayla 0.98 × 1.02 = 0.9996",
  ]

  height = tab.bounding_box(css("#sandbox .loops")).height
  go_to_day(tab, "sandbox", 60)
  expect tab.texts(css("#sandbox .markup")) == ["−2.0%", "+2.0%"]
  expect tab.texts(css("#sandbox .loops p"))
    == ["The loop: Ayla → Burak → Ayla 0.98 × 1.02 = 0.9996"]
  expect tab.bounding_box(css("#sandbox .loops")).height == height
}

test "a rewrite in one of two quarrels changes only that loop's product" {
  tab = open_tab("/")
  tab.click("Two quarrels")
  go_to_day(tab, "sandbox", 10)
  tab.click("Rewrite Cem’s rule on day 10")
  set_number(tab, "sandbox", "Cem’s percentage from day 10", "10% below")
  expect caption_in(tab, "sandbox")[0] == "From day 10: a spiral and a race at once"
  expect caption_in(tab, "sandbox")[2] == "Without rewrites: a spiral and a race at once."

  show_map(tab, "sandbox")
  expect tab.texts(css("#sandbox .product")) == ["0.98 × 1.15 = 1.127", "0.9 × 0.98 = 0.882"]
  expect shelf_in(tab, "sandbox")[2].starts_with("Cem ₺47.30 ")
}

test "the map still multiplies the percentages when both shops round to 90" {
  tab = open_tab("/?market={link.encode(pair(-20, 150))}")
  for name in ["Ayla", "Burak"] { tab.type("How {name} rounds", to_90_label) }
  go_to_day(tab, "sandbox", 30)
  show_map(tab, "sandbox")
  expect caption_in(tab, "sandbox")[0] == "A spiral upward"
  expect caption_in(tab, "sandbox")[1].starts_with("It reaches a million lira on day 77.")
  expect tab.texts(css("#sandbox .asking")) == ["₺3,160.90", "₺3,634.90"]
  expect tab.texts(css("#sandbox .loops p"))
    == ["The loop: Ayla → Burak → Ayla 0.98 × 1.15 = 1.127"]
}

test "a shop keeps its old percentage on the shelf and the map until it moves" {
  tab = open_tab("/?market={keener_cem}")
  show_map(tab, "sandbox")
  go_to_day(tab, "sandbox", 63)
  expect shelf_in(tab, "sandbox")[2] == "Cem ₺66.89 on day 61, went 5.0% below Ayla’s ₺70.41"
  expect tab.texts(css("#sandbox .shop-2 .markup")) == ["−5.0%"]
  expect tab.texts(css("#sandbox .product")).first() == "0.97 × 0.95 = 0.9215"

  go_to_day(tab, "sandbox", 64)
  expect shelf_in(tab, "sandbox")[2] == "Cem ₺58.39 went 10.0% below Ayla’s ₺64.88"
  expect tab.texts(css("#sandbox .shop-2 .markup")) == ["−10.0%"]
  expect tab.texts(css("#sandbox .product")) == ["0.97 × 0.9 = 0.873"]
}

test "a shop that hasn't moved yet shows the percentage then in force" {
  tab = open_tab("/?market={link.encode(scenes.bazaar)}~1.1.high.70.8000.40000.0.0100010")
  show_map(tab, "sandbox")
  for day, markup in ["+15.0%", "+7.0%"] {
    go_to_day(tab, "sandbox", day)
    expect tab.texts(css("#sandbox .shop-1 .markup")) == [markup]
  }
}
