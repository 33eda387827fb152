import ./days_shown { last_day_to_show }
import ./market { Market }
import ./rule { Rule }
import ./samples { copycats, rewritten }
import ./scenes { pair }

// The headline and the words beneath it, as one text.
pub fn said_of(market: Market) -> Text {
  caption = caption_of(History(market))
  "{caption.headline}. {caption.words}"
}

test "exactly a million counts as a million" {
  var market = pair(-20, 150)
  market.sellers[1].rule.ceiling = million_lira
  expect first_million(History(market)) == 78
  market.sellers[1].rule.ceiling = million_lira - 1
  expect first_million(History(market)) is none
}

test "a cycle names its two days, and a slow climb names none" {
  expect said_of(copycats([:friday]))
    .starts_with("A cycle of 14 days. Day 14 ends with the same prices and schedule as day 0,")
  expect said_of(pair(0, 1)) == "A spiral upward. After three years, nothing has repeated yet."
}

test "the first million and the last move go by the whole story, and the reason by the last rules" {
  market = rewritten(pair(-20, 150), 1, 200, Rule { ..pair(-20, 150).sellers[1].rule, days: [] })
  expect said_of(market)
    == "From day 200: a standstill. It reaches a million lira on day 78. Nothing moves after day 98: Burak never updates."
  expect last_day_to_show(History(market)) == 207
}
