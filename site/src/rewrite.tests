import test_tabs { css, open_tab }
import ./link
import ./reader {
  add_rewrite, caption_in, go_to_day, roundings, send_to_a_friend, set_number, shelf_in,
  to_90_label, to_kurus_label,
}
import ./scenes

const matcher = Rule { watch: :cheapest, markup: 0 }

test "a market has up to four rewrites, and a shop has one on a day" {
  four = [
    Rewrite(0, 9, matcher),
    Rewrite(1, 9, matcher),
    Rewrite(0, 365, matcher),
    Rewrite(0, 1, matcher),
  ]
  expect are_possible(four, 2)
  expect not are_possible(four + [Rewrite(1, 10, matcher)], 2)
  expect not are_possible(four[..3] + [Rewrite(0, 9, Rule { ..matcher, markup: 5 })], 2)
}

test "a rewrite is of a shop that's there, and watches another that is" {
  expect are_possible([Rewrite(2, 9, Rule { ..matcher, watch: :shop(1) })], 3)
  expect not are_possible([Rewrite(2, 9, matcher)], 2)
  expect not are_possible([Rewrite(0, 9, Rule { ..matcher, watch: :shop(each(0, 2)) })], 2)
}

test "a new floor moves Cem on a day when he isn't due" with test_tabs {
  tab = open_tab("/")
  go_to_day(tab, "sandbox", 63)
  tab.click("Rewrite Cem’s rule on day 63")
  set_number(tab, "sandbox", "Cem’s floor from day 63", "120")
  expect shelf_in(tab, "sandbox")[2] == "Cem ₺120.00 hit the floor chasing Ayla’s ₺64.88"
  expect caption_in(tab, "sandbox") == [
    "From day 63: a standstill",
    "Nothing moves after day 66: Cem is at a floor of ₺120.00.",
    "Without rewrites: a cycle of 28 days.",
  ]
  go_to_day(tab, "sandbox", 62)
  expect shelf_in(tab, "sandbox")[2].starts_with("Cem ₺66.89 ")
}

test "a new percentage waits for Cem's next update day" with test_tabs {
  tab = open_tab("/")
  go_to_day(tab, "sandbox", 63)
  tab.click("Rewrite Cem’s rule on day 63")
  set_number(tab, "sandbox", "Cem’s percentage from day 63", "10")
  expect shelf_in(tab, "sandbox")[2] == "Cem ₺66.89 on day 61, went 5.0% below Ayla’s ₺70.41"
  go_to_day(tab, "sandbox", 64)
  expect shelf_in(tab, "sandbox")[2].starts_with("Cem ₺58.39 ")
}

test "a rewrite that changes nothing only moves the two matching days" with test_tabs {
  tab = open_tab("/")
  add_rewrite(tab, 1, 100)
  expect caption_in(tab, "sandbox") == [
    "From day 100: a cycle of 28 days",
    "Day 128 ends with the same prices and schedule as day 100, so it all happens again, forever. Each lap, Ayla gives up and jumps to ₺240.00.",
    "Without rewrites: a cycle of 28 days.",
  ]
  expect tab.attribute(css("#sandbox .shop-1 .ahead"), "d")
    == tab.attribute(css("#sandbox .shop-1.unrewritten"), "d")
}

test "a rewrite that only starts rounding to 90 waits for Cem's next day, and goes in a link"
    with test_tabs {
  tab = open_tab("/")
  add_rewrite(tab, 2, 6)
  tab.type("How Cem rounds from day 6", to_90_label)
  for day in 6..=7 {
    go_to_day(tab, "sandbox", day)
    expect shelf_in(tab, "sandbox")[2] == "Cem ₺66.45 on day 5, went 5.0% below Ayla’s ₺69.95"
  }

  go_to_day(tab, "sandbox", 8)
  expect shelf_in(tab, "sandbox")[2] == "Cem ₺60.90 went 5.0% below Ayla’s ₺64.46, then rounded"

  friend = send_to_a_friend(tab)
  go_to_day(friend, "sandbox", 8)
  expect shelf_in(friend, "sandbox") == shelf_in(tab, "sandbox")
  expect roundings(friend) == [to_kurus_label, to_kurus_label, to_kurus_label, to_90_label]
}

test "a price that was rounded still says so once a rewrite has gone back to the kuruş"
    with test_tabs {
  tab = open_tab("/")
  tab.type("How Cem rounds", to_90_label)
  add_rewrite(tab, 2, 6)
  tab.type("How Cem rounds from day 6", to_kurus_label)
  go_to_day(tab, "sandbox", 7)
  expect shelf_in(tab, "sandbox")[2].ends_with(", then rounded")
  go_to_day(tab, "sandbox", 8)
  expect not shelf_in(tab, "sandbox")[2].contains("rounded")
}

test "one rewrite can bring a floor, a jump and prices that end in 90 kuruş" with test_tabs {
  tab = open_tab("/?market={link.encode(scenes.bazaar)}~2.63.0.-50.7000.30000.1.1111100.90")
  expect caption_in(tab, "sandbox") == [
    "From day 63: a cycle of 49 days",
    "Day 119 ends with the same prices and schedule as day 70, so it all happens again, forever. Each lap, Cem gives up and jumps to ₺300.00.",
    "Without rewrites: a cycle of 28 days.",
  ]

  // Day 63 is a Sunday, so only the new floor wakes Cem's robot.
  go_to_day(tab, "sandbox", 63)
  expect shelf_in(tab, "sandbox")[2] == "Cem ₺300.00 gave up chasing Ayla’s ₺64.88"
  go_to_day(tab, "sandbox", 64)
  expect shelf_in(tab, "sandbox")[2] == "Cem ₺73.90 went 5.0% below Ayla’s ₺77.60, then rounded"
}
