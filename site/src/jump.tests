import test_tabs { open_tab }
import ./amounts { lira_text }
import ./caption { events_in, said_of }
import ./reader { caption_in, go_to_day, shelf_in }
import ./rule { Rule }
import ./samples { Kind, copycats, first_counted_day, loopless_cycle, rewritten }
import ./scenes { pair }
import ./wording { name_of }

test "a jump on the last rewrite's day is named, and one on the day before isn't" {
  // Ayla jumps on day 96, and Cem's rewrite then leaves her nothing to chase.
  idle = Rule { ..scenes.bazaar.sellers[2].rule, floor: 200_00, days: [] }
  expect said_of(rewritten(scenes.bazaar, 2, 96, idle))
    .ends_with("On day 96, Ayla gives up and jumps to ₺240.00.")
  expect not said_of(rewritten(scenes.bazaar, 2, 97, idle)).contains("gives up")
}

test "giving up isn't called a jump when it brings a price down to a new ceiling" {
  proud = Rule { watch: :shop(1), markup: -500, floor: 60_00, ceiling: 80_00, at_floor: :give_up }
  var market = rewritten(pair(0, 0), 0, 5, proud)
  expect History(market).day(5).changes[0]?.reason == :gave_up
  expect said_of(market)
    == "From day 5: a race downward. Nothing moves after day 5: Ayla is at a ceiling of ₺80.00."

  market.rewrites[0].rule.ceiling = 100_01
  expect said_of(market).ends_with("On day 5, Ayla gives up and jumps to ₺100.01.")
}

// Each jump on these days, in the order that they were made, as its day and its words.
fn jumps_between(history: History, first: Size, last: Size) -> List<(Int, Text)> {
  var jumps = List<(Int, Text)>()
  for day in first..=last {
    for shop, price in history.day(day).prices {
      if history.day(day).changes[shop]?.reason == :gave_up
          and price > history.day(day - 1).prices[shop] {
        jumps.push((day, "{name_of(shop)} gives up and jumps to {lira_text(price)}."))
      }
    }
  }

  jumps
}

test "the words end with the first jump of the market or of every lap, and name no other" {
  var met = Set<Text>()
  kind = each(Kind.all)
  markets = List.filled_by(2000, seed => kind.market(seed))
  for market in markets + [copycats([:friday])] {
    history = History(market)
    words = events_in(history)
    jumps = jumps_between(history, first_counted_day(history), history.days.size - 1)
    var named: Text? = jumps.first().map(((day, jump)) => "On day {day}, {jump}")
    if history.cycle() is some(repeat) {
      // This lap is long past those that were played.
      eve = repeat.again + 5 * repeat.length()
      lap = jumps_between(history, eve + 1, eve + repeat.length())
      named = lap.first().map(((_, jump)) => "Each lap, {jump}")
      if lap.first()?.1 != jumps.first()?.1 { _ = met.add("another jump before the cycle") }
    }

    expect words.split_text("gives up").list().size == (if named is none { 1 } else { 2 })
    if named is some(sentence) { expect words.ends_with(". {sentence}") }
    _ = met.add("{history.cycle() is none} {named is none}")
  }

  expect met.size == 5
}

test "the verdict ends with the jump that explains it" with test_tabs {
  (address, headline, words) = each(
    (
      "/?market=1.-10.10000.8000.999999999.1.1111111_0.0.10000.1.999999999.0.1111111",
      "A race downward",
      "It reaches a million lira on day 23. After three years, nothing has repeated yet. On day 23, Ayla gives up and jumps to ₺9,999,999.99.",
    ),
    (
      "/?market=1.-1.10000.4000.15000.1.1111111_0.0.10000.3000.20000.0.1111111",
      "A race downward",
      "After three years, nothing has repeated yet. On day 921, Ayla gives up and jumps to ₺150.00.",
    ),
    (
      "/",
      "A cycle of 28 days",
      "Day 40 ends with the same prices and schedule as day 12, so it all happens again, forever. Each lap, Ayla gives up and jumps to ₺240.00.",
    ),
  )
  expect caption_in(open_tab(address), "sandbox") == [headline, words]
}

test "of two jumps on one day, the verdict names the earlier shop's" with test_tabs {
  tab = open_tab("/?market={loopless_cycle}")
  expect caption_in(tab, "sandbox") == [
    "A cycle of 2 days",
    "Day 4 ends with the same prices and schedule as day 2, so it all happens again, forever. Each lap, Cem gives up and jumps to ₺150.00.",
  ]
  go_to_day(tab, "sandbox", 3)
  expect shelf_in(tab, "sandbox")[2..] == [
    "Cem ₺150.00 gave up chasing Defne’s ₺67.20",
    "Defne ₺150.00 gave up chasing Burak’s ₺76.80",
  ]
}

test "the verdict names no jump where nobody gives up" with test_tabs {
  tab = open_tab("/")
  tab.click("Copycats")
  expect caption_in(tab, "sandbox") == [
    "A cycle of 14 days",
    "Day 14 ends with the same prices and schedule as day 0, so it all happens again, forever.",
  ]
}
