import random
import test_tabs { css, open_tab, wait }
import ./caption { caption_of }
import ./history { History }
import ./reader {
  add_rewrite, caption_in, go_to_day, market_in, rewrite_days, roundings, send_to_a_friend,
  set_number, shelf_in, to_90_label, to_kurus_label,
}
import ./samples { rewritten_market }
import ./scenes
import ./wording { name_of }

with test_tabs

test "the example in README.md shows what it says" {
  tab = open_tab(
    "/?market=1.-20.10000.1.999999999.0.1111111_0.150.10000.1.999999999.0.1111111#sandbox"
  )
  expect caption_in(tab, "sandbox") == [
    "A spiral upward",
    "It reaches a million lira on day 78. Nothing moves after day 98: the site won’t let Burak ask more than ₺9,999,999.99.",
  ]
  expect tab.texts(css("#sandbox .asking")) == ["₺9,799,999.99", "₺9,999,999.99"]
  go_to_day(tab, "sandbox", 1)
  expect shelf_in(tab, "sandbox") == [
    "Ayla ₺98.00 went 2.0% below Burak’s ₺100.00",
    "Burak ₺112.70 went 15.0% above Ayla’s ₺98.00",
  ]
}

test "the address is left alone until the market changes, and then survives a reload" {
  tab = open_tab("/")
  wait(1s)
  expect tab.address() == "/"

  set_number(tab, "sandbox", "Cem’s floor", "77.77")
  wait(1s)
  tab.reload()
  expect tab.texts(css("#sandbox [aria-label='Cem’s floor']")) == ["₺77.77"]
}

test "a link that's copied straight after a change opens that market for a friend" {
  tab = open_tab("/")
  tab.click("Two quarrels")
  friend = send_to_a_friend(tab)
  copied = tab.copied() else ""
  expect copied.starts_with("http") and copied.ends_with("#sandbox")
  expect shelf_in(friend, "sandbox") == shelf_in(tab, "sandbox")
  expect caption_in(friend, "sandbox")[0] == "A spiral and a race at once"
}

test "a rewrite survives a link, a reload and a draft, and removing it gives the bazaar again" {
  tab = open_tab("/")
  usual = caption_in(tab, "sandbox")
  add_rewrite(tab, 0, 100)
  tab.type("What Ayla does at the floor from day 100", "stays on the floor")
  words: List<Text> = [
    "From day 100: a race downward",
    "Nothing moves after day 124: Ayla is at a floor of ₺50.00.",
    "Without rewrites: a cycle of 28 days.",
  ]
  expect caption_in(tab, "sandbox") == words
  go_to_day(tab, "sandbox", 96)
  expect shelf_in(tab, "sandbox")[0].starts_with("Ayla ₺240.00 gave up chasing")

  friend = send_to_a_friend(tab)
  expect caption_in(friend, "sandbox") == words

  tab.reload()
  tab.click("The bazaar")
  expect caption_in(tab, "sandbox") == usual
  tab.click("Draft 1")
  expect caption_in(tab, "sandbox") == words

  tab.click("Remove this rewrite, Ayla’s on day 100")
  expect caption_in(tab, "sandbox") == usual
    and tab.attribute("The bazaar", "aria-pressed") == "true"
}

test "rounding survives Undo, a draft and a reload, and goes to a new rewrite but not a new shop" {
  tab = open_tab("/")
  tab.type("How Ayla rounds", to_90_label)
  tab.click("Copycats")
  expect roundings(tab) == [to_kurus_label, to_kurus_label, to_kurus_label]
  tab.click(each("Undo", "Draft 1"))
  expect roundings(tab) == [to_90_label, to_kurus_label, to_kurus_label]

  add_rewrite(tab, 0, 20)
  tab.click("Open another shop")
  expect roundings(tab)
    == [to_90_label, to_90_label, to_kurus_label, to_kurus_label, to_kurus_label]
  wait(1s)
  tab.reload()
  expect roundings(tab)
    == [to_90_label, to_90_label, to_kurus_label, to_kurus_label, to_kurus_label]
}

test "a damaged link opens the usual market, and says so" {
  tab = open_tab(
    each("/?market=1.-20.100", "/?market={link.encode(scenes.spiral)}~1.366.0.20.1.200.0.1111111")
  )
  expect tab.has_text(css(".toast"), "damaged")
  expect tab.attribute("The bazaar", "aria-pressed") == "true"
}

test "saving the address doesn't move the page or the focus" {
  tab = open_tab("/")
  number = css("#sandbox [aria-label='Cem’s floor']")
  tab.press_in(number, "up")
  before = tab.bounding_box(number)
  wait(1s)
  expect tab.address() != "/" and tab.is_focused(number)
  expect tab.bounding_box(number) == before
}

test "a market survives Back and then a reload" {
  tab = open_tab("/")
  tab.click(css("header a"))
  set_number(tab, "sandbox", "Cem’s floor", "77.77")
  wait(1s)
  tab.back()
  wait(1s)
  tab.reload()
  expect tab.texts(css("#sandbox [aria-label='Cem’s floor']")) == ["₺77.77"]
}

test "however the reader moves about, the address comes to hold the market that's shown" {
  set_time_limit(120s)
  var rng = random.new(each(0..5))
  tab = open_tab("/")
  var floor = 30_00, behind = 0, ahead = 0
  for step in 1..=25 {
    match rng.below(4) {
      0 if not tab.address().ends_with("#guess") => {
        tab.click(css("header a"))
        (behind, ahead) = (behind + 1, 0)
      }
      1 if behind > 0 => {
        tab.back()
        (behind, ahead) = (behind - 1, ahead + 1)
      }
      2 if ahead > 0 => {
        tab.forward()
        (behind, ahead) = (behind + 1, ahead - 1)
      }
      else => {
        set_number(tab, "sandbox", "Cem’s floor", "{step}")
        floor = step * 100
      }
    }

    wait(1s)
    saved = link.decode(tab.address().cut('#').0.cut('=').1 else "") else scenes.bazaar
    expect saved.sellers[scenes.cem].rule.floor == floor
  }
}

test "however rewrites and shops come and go, the page shows the market that its address holds" {
  set_time_limit(120s)
  seed = each(0..5)
  var rng = random.new(seed)
  tab = open_tab("/?market={link.encode(rewritten_market(seed))}")
  for _ in 0..12 {
    labels = tab.texts(css("#sandbox :is(.seller, .row) > button:enabled"))
    removal = css("#sandbox .rewrite > button")
    if tab.is_visible("Undo") and rng.chance(0.3) {
      tab.click("Undo")
    } else if tab.count(removal) > 0 and rng.chance(0.3) {
      rewrite = market_in(tab).rewrites[rng.below(tab.count(removal))]
      tab.click("Remove this rewrite, {name_of(rewrite.shop)}’s on day {rewrite.day}")
    } else {
      tab.click(labels[rng.below(labels.size)])
    }

    market = market_in(tab)
    expect rewrite_days(tab) == market.rewrites.sorted_by(it => it.shop).map(it => "day {it.day}")
    expect tab.count(css("#sandbox .flag")) == market.rewrites.size
    expect caption_in(tab, "sandbox")[0] == caption_of(History(market)).headline
  }
}
