import ./market { Market }
import ./samples { Sketch, copycats, market_from, pair }
import ./seller { Seller }

fn said_of(market: Market) -> Text {
  history = History(market)
  "{verdict_on(history).headline()}. {summary(history)}"
}

test "a spiral ends at the site's limit" {
  expect said_of(pair(-20, 150))
    == "A spiral upward. It reaches a million lira on day 78. Nothing moves after day 98: the site won’t let Burak ask more than ₺9,999,999.99."
}

test "a race ends at a floor, or else in the rounding" {
  // Burak reaches a kuruş in 14 halvings, and Ayla joins him the next day, since a half rounds up.
  expect said_of(pair(-500, -500))
    == "A race downward. Nothing moves after day 8: what’s left of each step is lost in rounding."

  var floored = pair(-500, -500)
  floored.sellers[1].floor = 20_00
  expect said_of(floored)
    == "A race downward. Nothing moves after day 3: Burak is at a floor of ₺20.00."
}

test "balanced rules are a standstill" {
  expect said_of(pair(-200, 250))
    == "A standstill. Nothing moves after day 1: the percentages cancel exactly."
  expect said_of(pair(0, 0)) == "A standstill. No price ever changes."
}

test "a cycle names its two days, and a slow climb names none" {
  expect said_of(copycats([:friday]))
    .starts_with("A cycle of 14 days. Day 14 ends with the same prices and schedule as day 0,")
  expect said_of(pair(0, 1)) == "A spiral upward. After three years, nothing has repeated yet."
}

test "two loops can pull opposite ways" {
  racers = [Seller { watch: :shop(3), markup: -100 }, Seller { watch: :shop(2), markup: 0 }]
  expect verdict_on(History(Market { sellers: pair(-20, 150).sellers + racers })) == :split
}

test "the days that are shown include every change, and none that's unknown" (
  a: Sketch,
  b: Sketch,
  more: List<Sketch>,
) {
  history = History(market_from(a, b, more))
  expect last_day_to_show(history) >= history.days.size - 1
  expect history.reaches(last_day_to_show(history))
  expect summary(history).ends_with(".")
}
