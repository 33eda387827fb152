import random
import test_tabs { BrowserTab, css, open_tab, wait }
import ../caption { caption_of }
import ../history { History }
import ../link
import ../scenes { pair }
import ../reader {
  caption_in, go_to_day, link_in, market_in, send_to_a_friend, set_number, shelf_in, show_chart,
  show_map,
}
import ../samples { loopless_cycle, rewritten_market, rounded_climb, two_percent_cure }

with test_tabs

test "a new shop joins in, and can be watched" {
  tab = open_tab("/")
  tab.click("Open another shop")
  set_number(tab, "sandbox", "Defne’s opening price", "200")
  tab.type("Whom Ayla watches", "Defne")
  go_to_day(tab, "sandbox", 1)
  expect shelf_in(tab, "sandbox") == [
    "Ayla ₺194.00 went 3.0% below Defne’s ₺200.00",
    "Burak ₺100.00 opening price",
    "Cem ₺184.30 went 5.0% below Ayla’s ₺194.00",
    "Defne ₺99.00 went 1.0% below Burak’s ₺100.00",
  ]
}

test "closing a watched shop turns its watcher to the cheapest, until it's undone" {
  tab = open_tab("/")
  show_chart(tab, "sandbox", each("Day by day", "The loop"))
  tab.type("Whom Burak watches", "Cem")
  tab.click("Close Cem’s shop")
  expect tab.value("Whom Burak watches") == "the cheapest rival"
  expect tab.is_disabled("Close Burak’s shop")

  tab.click("Undo")
  expect tab.value("Whom Burak watches") == "Cem"
}

test "there's room for six shops" {
  tab = open_tab("/")
  for _ in 0..3 { tab.click("Open another shop") }
  expect shelf_in(tab, "sandbox").size == 6 and tab.is_disabled("Open another shop")
}

test "the examples show a cycle with no limits, and two loops at once" {
  tab = open_tab("/")
  tab.click("Copycats")
  expect caption_in(tab, "sandbox")[0] == "A cycle of 14 days"

  tab.click("Two quarrels")
  show_map(tab, "sandbox")
  expect tab.texts(css("#sandbox .loops p")) == [
    "The loop: Ayla → Burak → Ayla 0.98 × 1.15 = 1.127",
    "The loop: Cem → Defne → Cem 0.95 × 0.98 = 0.931",
  ]

  tab.click("Undo")
  expect caption_in(tab, "sandbox")[0] == "A cycle of 14 days"
}

test "a spiral that ends at a bystander's price still has its loop named" {
  tab = open_tab("/")
  tab.click("Two quarrels")
  tab.click("Close Defne’s shop")
  set_number(tab, "sandbox", "Cem’s floor", "2,000,000")
  tab.type("Whom Ayla watches", "the cheapest rival")
  show_map(tab, "sandbox")
  expect caption_in(tab, "sandbox")[0] == "A spiral upward"
  expect tab.texts(css("#sandbox .loops p")) == [
    "No loop: every price on this day leads back to someone’s opening price.",
    "The loop behind the result: Ayla → Burak → Ayla 0.98 × 1.15 = 1.127",
  ]

  go_to_day(tab, "sandbox", 30)
  expect tab.texts(css("#sandbox .loops p"))
    == ["The loop: Ayla → Burak → Ayla 0.98 × 1.15 = 1.127"]
}

test "the verdict ends with the jump that explains it" {
  (address, headline, words) = each(
    (
      "/?market=1.-10.10000.8000.999999999.1.1111111_0.0.10000.1.999999999.0.1111111",
      "A race downward",
      "It reaches a million lira on day 23. After three years, nothing has repeated yet. On day 23, Ayla gives up and jumps to ₺9,999,999.99.",
    ),
    (
      "/?market=1.-1.10000.4000.15000.1.1111111_0.0.10000.3000.20000.0.1111111",
      "A race downward",
      "After three years, nothing has repeated yet. On day 921, Ayla gives up and jumps to ₺150.00.",
    ),
    (
      "/",
      "A cycle of 28 days",
      "Day 40 ends with the same prices and schedule as day 12, so it all happens again, forever. Each lap, Ayla gives up and jumps to ₺240.00.",
    ),
  )
  expect caption_in(open_tab(address), "sandbox") == [headline, words]
}

test "of two jumps on one day, the verdict names the earlier shop's" {
  tab = open_tab("/?market={loopless_cycle}")
  expect caption_in(tab, "sandbox") == [
    "A cycle of 2 days",
    "Day 4 ends with the same prices and schedule as day 2, so it all happens again, forever. Each lap, Cem gives up and jumps to ₺150.00.",
  ]
  go_to_day(tab, "sandbox", 3)
  expect shelf_in(tab, "sandbox")[2..] == [
    "Cem ₺150.00 gave up chasing Defne’s ₺67.20",
    "Defne ₺150.00 gave up chasing Burak’s ₺76.80",
  ]
}

test "the verdict names no jump where nobody gives up" {
  tab = open_tab("/")
  tab.click("Copycats")
  expect caption_in(tab, "sandbox") == [
    "A cycle of 14 days",
    "Day 14 ends with the same prices and schedule as day 0, so it all happens again, forever.",
  ]
}

test "the map says on every day that no single loop explains a cycle" {
  tab = open_tab("/?market={loopless_cycle}")
  show_map(tab, "sandbox")
  for day in 0..=14 {
    go_to_day(tab, "sandbox", day)
    expect tab.texts(css("#sandbox .loops p")).last()
      == "No single loop of rules explains this cycle."
  }

  expect tab.count(css("#sandbox .loops p")) == 2
  expect tab.has_text(css("#sandbox .loops"), "The loop: Ayla → Cem → Ayla")
}

test "the bazaar's loop has its product on the line below" {
  tab = open_tab("/")
  show_map(tab, "sandbox")
  go_to_day(tab, "sandbox", 96)
  expect tab.texts(css("#sandbox .loops p")) == ["The loop: Ayla → Cem → Ayla 0.97 × 0.95 = 0.9215"]

  names = tab.bounding_box(css("#sandbox .loops b:last-of-type"))
  expect tab.bounding_box(css("#sandbox .loops .product")).y >= names.y + names.height
}

// The markets that the buttons above the sellers lead to.
fn links_on_offer(tab: BrowserTab) -> List<Text> {
  var links = List<Text>()
  for label in tab.texts(css("#sandbox .row > [aria-pressed]")) {
    tab.click(label)
    links.push(link_in(tab))
  }

  links
}

test "the reader's market outlasts a look at the examples" {
  tab = open_tab("/")
  set_number(tab, "sandbox", "Ayla’s floor", "51")
  own = link_in(tab)
  tab.click("Copycats")
  if each(true, false) { tab.click("Two quarrels") } else { wait(1m) }
  expect links_on_offer(tab).has(own)
}

test "Undo doesn't throw away what was changed since" {
  tab = open_tab("/")
  tab.click("Close Cem’s shop")
  set_number(tab, "sandbox", "Ayla’s floor", "51")
  own = link_in(tab)
  tab.click("Undo")
  expect links_on_offer(tab).has(own)
}

test "whatever replaces a market that the reader made, it can be brought back" {
  set_time_limit(120s)
  var rng = random.new(each(0..6))
  tab = open_tab("/")
  var replaced = List<Text>()
  var is_own = false
  for step in 0..14 {
    if rng.chance(0.4) {
      set_number(tab, "sandbox", "Ayla’s floor", "{step + 1}")
      is_own = true
    }

    if rng.chance(0.2) { wait(1m) }
    labels = tab.texts(css("#sandbox .row > button:enabled"))
    label = if tab.is_visible("Undo") and rng.chance(0.3) {
      "Undo"
    } else {
      labels[rng.below(labels.size)]
    }

    before = link_in(tab)
    tab.click(label)
    if label is "Open another shop" | "Copy a link" { continue }
    if is_own { replaced.push(before) }
    is_own = false
  }

  offered = links_on_offer(tab)
  expect not replaced.is_empty()
  for own in replaced { expect offered.has(own) }
}

// Adds a shop's first rewrite, and moves it to that day.
fn add_rewrite(tab: BrowserTab, shop: Int, day: Int) {
  tab.click(css("#rewrite-shop-{shop}"))
  set_number(tab, "sandbox", "The day of {name_of(shop)}’s rewrite", "{day}")
}

fn rewrite_days(tab: BrowserTab) -> List<Text> {
  tab.texts(css("#sandbox .rewrite .nameplate .scrubber"))
}

test "a new floor moves Cem on a day when he isn't due" {
  tab = open_tab("/")
  go_to_day(tab, "sandbox", 63)
  tab.click("Rewrite Cem’s rule on day 63")
  set_number(tab, "sandbox", "Cem’s floor from day 63", "120")
  expect shelf_in(tab, "sandbox")[2] == "Cem ₺120.00 hit the floor chasing Ayla’s ₺64.88"
  expect caption_in(tab, "sandbox") == [
    "From day 63: a standstill",
    "Nothing moves after day 66: Cem is at a floor of ₺120.00.",
    "Without rewrites: a cycle of 28 days.",
  ]
  go_to_day(tab, "sandbox", 62)
  expect shelf_in(tab, "sandbox")[2].starts_with("Cem ₺66.89 ")
}

test "a new percentage waits for Cem's next update day" {
  tab = open_tab("/")
  go_to_day(tab, "sandbox", 63)
  tab.click("Rewrite Cem’s rule on day 63")
  set_number(tab, "sandbox", "Cem’s percentage from day 63", "10")
  expect shelf_in(tab, "sandbox")[2] == "Cem ₺66.89 on day 61, went 5.0% below Ayla’s ₺70.41"
  go_to_day(tab, "sandbox", 64)
  expect shelf_in(tab, "sandbox")[2].starts_with("Cem ₺58.39 ")
}

test "a rewrite that changes nothing only moves the two matching days" {
  tab = open_tab("/")
  add_rewrite(tab, 1, 100)
  expect caption_in(tab, "sandbox") == [
    "From day 100: a cycle of 28 days",
    "Day 128 ends with the same prices and schedule as day 100, so it all happens again, forever. Each lap, Ayla gives up and jumps to ₺240.00.",
    "Without rewrites: a cycle of 28 days.",
  ]
  expect tab.attribute(css("#sandbox .shop-1 .ahead"), "d")
    == tab.attribute(css("#sandbox .shop-1.unrewritten"), "d")
}

test "a shop has one rewrite on a day, and a market has four" {
  tab = open_tab("/")
  add_rewrite(tab, 1, 100)
  go_to_day(tab, "sandbox", 100)
  tab.click("Rewrite Burak’s rule on day 100")
  expect tab.has_text(css(".toast"), "Burak already has a rewrite on day 100.")
  tab.click("Rewrite Ayla’s rule on day 100")
  expect rewrite_days(tab) == ["day 100", "day 100"]

  go_to_day(tab, "sandbox", 99)
  tab.click("Rewrite Burak’s rule on day 99")
  wait(1m)
  tab.click(css("#sandbox [aria-valuetext='day 99']"))
  tab.type(css("#sandbox .entry"), "100")
  tab.press("enter")
  expect tab.has_text(css(".toast"), "Burak already has a rewrite on day 100.")
  expect rewrite_days(tab) == ["day 100", "day 100", "day 99"]

  // An arrow key steps over the day that's taken.
  tab.press("right")
  expect rewrite_days(tab) == ["day 100", "day 100", "day 101"]
  tab.press("left")
  expect rewrite_days(tab) == ["day 100", "day 100", "day 99"]

  tab.click("Rewrite Cem’s rule on day 99")
  for shop in 0..3 { expect tab.is_disabled(css("#rewrite-shop-{shop}")) }
}

test "a rewrite is added on the nearest day in range, and can't leave it" {
  tab = open_tab("/?market={two_percent_cure}")
  tab.click("Rewrite Burak’s rule on day 365")
  go_to_day(tab, "sandbox", 0)
  tab.click("Rewrite Ayla’s rule on day 1")
  set_number(tab, "sandbox", "The day of Ayla’s rewrite", each("0", "366", "2.5"))
  expect tab.has_text(css(".toast"), "It can be from day 1 to day 365")
  tab.press("left")
  tab.press_in(css("#sandbox [aria-valuetext='day 365']"), "shift+right")
  expect rewrite_days(tab) == ["day 1", "day 60", "day 365"]
}

test "a rewrite starts as the rule then in force, and each part can then change alone" {
  tab = open_tab("/?market={two_percent_cure}")
  go_to_day(tab, "sandbox", 70)
  tab.click("Rewrite Burak’s rule on day 70")
  set_number(tab, "sandbox", "Burak’s percentage from day 60", "3")
  set_number(tab, "sandbox", "Burak’s floor", "4")
  set_number(tab, "sandbox", "Burak’s floor from day 70", "5")
  set_number(tab, "sandbox", "Burak’s ceiling from day 70", "6")
  tab.type("Whom Burak watches from day 70", "the dearest rival")
  tab.type("What Burak does at the floor from day 70", "jumps to the ceiling")
  tab.click("Burak updates on Tuesday from day 70")
  shops = "1.-20.10000.1.999999999.0.1111111_0.150.10000.400.999999999.0.1111111"
  later = "1.70.high.20.500.600.1.1011111"
  expect link_in(tab) == "/?market={shops}~1.60.0.30.1.999999999.0.1111111~{later}#sandbox"

  tab.click("Remove this rewrite, Burak’s on day 60")
  expect link_in(tab) == "/?market={shops}~{later}#sandbox"
  expect tab.is_focused(css("#rewrite-shop-1"))
}

test "a rewrite survives a link, a reload and a draft, and removing it gives the bazaar again" {
  tab = open_tab("/")
  usual = caption_in(tab, "sandbox")
  add_rewrite(tab, 0, 100)
  tab.type("What Ayla does at the floor from day 100", "stays on the floor")
  words: List<Text> = [
    "From day 100: a race downward",
    "Nothing moves after day 124: Ayla is at a floor of ₺50.00.",
    "Without rewrites: a cycle of 28 days.",
  ]
  expect caption_in(tab, "sandbox") == words
  go_to_day(tab, "sandbox", 96)
  expect shelf_in(tab, "sandbox")[0].starts_with("Ayla ₺240.00 gave up chasing")

  friend = send_to_a_friend(tab)
  expect caption_in(friend, "sandbox") == words

  tab.reload()
  tab.click("The bazaar")
  expect caption_in(tab, "sandbox") == usual
  tab.click("Draft 1")
  expect caption_in(tab, "sandbox") == words

  tab.click("Remove this rewrite, Ayla’s on day 100")
  expect caption_in(tab, "sandbox") == usual
    and tab.attribute("The bazaar", "aria-pressed") == "true"
}

test "closing a shop drops its rewrites and turns their watchers away, until it's undone" {
  tab = open_tab("/")
  add_rewrite(tab, 2, 40)
  add_rewrite(tab, 1, 50)
  tab.type("Whom Burak watches from day 50", "Cem")
  before = link_in(tab)
  tab.click("Close Cem’s shop")
  expect rewrite_days(tab) == ["day 50"]
  expect tab.value("Whom Burak watches from day 50") == "the cheapest rival"

  tab.click("Undo")
  expect rewrite_days(tab) == ["day 50", "day 40"] and link_in(tab) == before
  expect tab.value("Whom Burak watches from day 50") == "Cem"
}

test "however rewrites and shops come and go, the page shows the market that its address holds" {
  set_time_limit(120s)
  seed = each(0..5)
  var rng = random.new(seed)
  tab = open_tab("/?market={link.encode(rewritten_market(seed))}")
  for _ in 0..12 {
    labels = tab.texts(css("#sandbox :is(.seller, .row) > button:enabled"))
    removal = css("#sandbox .rewrite > button")
    if tab.is_visible("Undo") and rng.chance(0.3) {
      tab.click("Undo")
    } else if tab.count(removal) > 0 and rng.chance(0.3) {
      rewrite = market_in(tab).rewrites[rng.below(tab.count(removal))]
      tab.click("Remove this rewrite, {name_of(rewrite.shop)}’s on day {rewrite.day}")
    } else {
      tab.click(labels[rng.below(labels.size)])
    }

    market = market_in(tab)
    expect rewrite_days(tab) == market.rewrites.sorted_by(it => it.shop).map(it => "day {it.day}")
    expect tab.count(css("#sandbox .flag")) == market.rewrites.size
    expect caption_in(tab, "sandbox")[0] == caption_of(History(market)).headline
  }
}

const to_kurus = "Rounds to the kuruş"
const to_90 = "Ends in 90 kuruş"

// What each rule's choice shows, from the top of the chapter down.
fn roundings(tab: BrowserTab) -> List<Text> {
  tab.texts(css("#sandbox select[aria-label*=' rounds'] option:checked"))
}

test "Ayla's ending leaves her opening price alone, and Cem sees what she really asks" {
  tab = open_tab("/")
  expect roundings(tab) == [to_kurus, to_kurus, to_kurus]
  tab.type("How Ayla rounds", to_90)
  go_to_day(tab, "sandbox", 0)
  expect shelf_in(tab, "sandbox")[0] == "Ayla ₺100.00 opening price"
  go_to_day(tab, "sandbox", 1)
  expect shelf_in(tab, "sandbox") == [
    "Ayla ₺96.90 went 3.0% below Burak’s ₺100.00, then rounded",
    "Burak ₺100.00 opening price",
    "Cem ₺92.06 went 5.0% below Ayla’s ₺96.90",
  ]
  go_to_day(tab, "sandbox", 2)
  expect shelf_in(tab, "sandbox")[0].starts_with("Ayla ₺88.90 ")

  tab.click(css("#sandbox button", text: "Ledger"))
  expect tab.texts(css("dialog tbody tr > :last-child"))[..2]
    == ["went 3.0% below Burak’s ₺100.00, then rounded", "went 5.0% below Ayla’s ₺96.90"]

  tab.click("Close")
  tab.type("How Ayla rounds", to_kurus)
  expect tab.attribute("The bazaar", "aria-pressed") == "true"
}

test "the map still multiplies the percentages with both endings on" {
  tab = open_tab("/?market={link.encode(pair(-20, 150))}")
  for name in ["Ayla", "Burak"] { tab.type("How {name} rounds", to_90) }
  go_to_day(tab, "sandbox", 30)
  show_map(tab, "sandbox")
  expect caption_in(tab, "sandbox")[0] == "A spiral upward"
  expect caption_in(tab, "sandbox")[1].starts_with("It reaches a million lira on day 77.")
  expect tab.texts(css("#sandbox .asking")) == ["₺3,160.90", "₺3,634.90"]
  expect tab.texts(css("#sandbox .loops p"))
    == ["The loop: Ayla → Burak → Ayla 0.98 × 1.15 = 1.127"]
}

test "a rewrite that only switches the ending on waits for Cem's next day, and goes in a link" {
  tab = open_tab("/")
  add_rewrite(tab, 2, 6)
  tab.type("How Cem rounds from day 6", to_90)
  for day in 6..=7 {
    go_to_day(tab, "sandbox", day)
    expect shelf_in(tab, "sandbox")[2] == "Cem ₺66.45 on day 5, went 5.0% below Ayla’s ₺69.95"
  }

  go_to_day(tab, "sandbox", 8)
  expect shelf_in(tab, "sandbox")[2] == "Cem ₺60.90 went 5.0% below Ayla’s ₺64.46, then rounded"

  friend = send_to_a_friend(tab)
  go_to_day(friend, "sandbox", 8)
  expect shelf_in(friend, "sandbox") == shelf_in(tab, "sandbox")
  expect roundings(friend) == [to_kurus, to_kurus, to_kurus, to_90]
}

test "a price that was rounded still says so once a rewrite has switched the ending off" {
  tab = open_tab("/")
  tab.type("How Cem rounds", to_90)
  add_rewrite(tab, 2, 6)
  tab.type("How Cem rounds from day 6", to_kurus)
  go_to_day(tab, "sandbox", 7)
  expect shelf_in(tab, "sandbox")[2].ends_with(", then rounded")
  go_to_day(tab, "sandbox", 8)
  expect not shelf_in(tab, "sandbox")[2].contains("rounded")
}

test "the ending survives Undo, a draft and a reload, and goes to a new rewrite but not a new shop" {
  tab = open_tab("/")
  tab.type("How Ayla rounds", to_90)
  tab.click("Copycats")
  expect roundings(tab) == [to_kurus, to_kurus, to_kurus]
  tab.click(each("Undo", "Draft 1"))
  expect roundings(tab) == [to_90, to_kurus, to_kurus]

  add_rewrite(tab, 0, 20)
  tab.click("Open another shop")
  expect roundings(tab) == [to_90, to_90, to_kurus, to_kurus, to_kurus]
  wait(1s)
  tab.reload()
  expect roundings(tab) == [to_90, to_90, to_kurus, to_kurus, to_kurus]
}

test "a drift is in the headline, and in the line without rewrites" {
  tab = open_tab("/?market={rounded_climb}")
  expect caption_in(tab, "sandbox") == [
    "A drift upward",
    "Rounding moved these prices, not the percentages. Nothing moves after day 42: what’s left of each step is lost in rounding.",
  ]

  add_rewrite(tab, 0, 50)
  expect caption_in(tab, "sandbox") == [
    "From day 50: a standstill",
    "Nothing moves after day 42: what’s left of each step is lost in rounding.",
    "Without rewrites: a drift upward.",
  ]
}

// Scrolls the page until the target is at that height in the window.
fn scroll_until(tab: BrowserTab, target: Str, height: F64) {
  tab.hover(target)
  tab.scroll_by(target, 0, tab.bounding_box(target).y - height)
  wait(1s)
}

test "a double click removes one rewrite, which Undo brings back, and two presses remove two" {
  first = css("#sandbox [aria-label='Remove this rewrite, Ayla’s on day 20']")
  tab = open_tab("/")
  for day in [20, 30] {
    go_to_day(tab, "sandbox", day)
    tab.click("Rewrite Ayla’s rule on day {day}")
  }

  set_number(tab, "sandbox", "Ayla’s floor from day 20", "61")
  before = link_in(tab)
  scroll_until(tab, first, 400)
  tab.double_click(first)
  expect rewrite_days(tab) == ["day 30"]

  wait(1s)
  tab.click("Undo")
  expect rewrite_days(tab) == ["day 20", "day 30"] and link_in(tab) == before

  scroll_until(tab, first, 400)
  tab.hover(first)
  for _ in 0..2 {
    tab.pointer_down()
    tab.pointer_up()
    wait(1s)
  }

  expect rewrite_days(tab).is_empty()
}

test "Undo brings back only the latest rewrite that was removed, and a draft has both" {
  tab = open_tab("/")
  for day in [20, 30] {
    go_to_day(tab, "sandbox", day)
    tab.click("Rewrite Ayla’s rule on day {day}")
  }

  tab.click("Remove this rewrite, Ayla’s on day 20")
  wait(1s)
  tab.click("Remove this rewrite, Ayla’s on day 30")
  expect tab.count("Undo") == 1
  expect tab.has_text(css(".toast:has(button)"), "Ayla’s rewrite on day 30 was removed.")

  tab.click("Undo")
  expect rewrite_days(tab) == ["day 30"]
  tab.click("Draft 1")
  expect rewrite_days(tab) == ["day 20", "day 30"]
}

test "whichever button takes something away, a double click takes one, and Undo brings it back" {
  set_time_limit(120s)

  // Four shops, and three rewrites of Ayla's with one of Burak's among them.
  var market = scenes.two_quarrels
  for (shop, day) in [(0, 30), (0, 10), (1, 10), (0, 20)] {
    market = with_rewrite(market, shop, day) else panic("there's room")
  }

  var removals: List<(Text, Market)> = [("Close Defne’s shop", without_last_shop(market))]
  for place, rewrite in market.rewrites {
    label = "Remove this rewrite, {name_of(rewrite.shop)}’s on day {rewrite.day}"
    removals.push((label, without_rewrite(market, place)))
  }

  // Where the button is in the window decides what the browser holds still as the page shrinks.
  (width, height) = each((1280, 400.0), (1280, 10.0), (375, 400.0), (375, 10.0))
  tab = open_tab("/?market={link.encode(market)}")
  tab.resize(width, 800)
  for (label, left) in removals {
    scroll_until(tab, label, height)
    tab.double_click(label)
    expect market_in(tab) == left
    wait(1s)
    tab.click("Undo")
    expect market_in(tab) == market
  }
}

test "a double tap removes one rewrite too" {
  tab = open_tab("/?market={two_percent_cure}~1.70.0.20.1.999999999.0.1111111")
  tab.resize(375, 700)
  scroll_until(tab, "Remove this rewrite, Burak’s on day 60", 350)
  for day in [60, 70] { tab.tap("Remove this rewrite, Burak’s on day {day}") }
  expect rewrite_days(tab) == ["day 70"]
}

test "the keyboard stays on the button that closes a shop" {
  tab = open_tab("/?market={link.encode(scenes.two_quarrels)}")
  tab.press_in("Close Defne’s shop", "enter")
  expect tab.is_focused("Close Cem’s shop")
  tab.press("enter")
  expect shelf_in(tab, "sandbox").size == 2
}
