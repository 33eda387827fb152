import ./caption { events_in }
import ./samples { Sketch, market_from, rewritten_market }

test "the days that are shown include every change, and none that's unknown" (
  a: Sketch,
  b: Sketch,
  more: List<Sketch>,
  seed: u32,
) {
  history = History(each(market_from(a, b, more), rewritten_market(seed)))
  for rewrite in history.market.rewrites { expect last_day_to_show(history) >= rewrite.day + 7 }
  expect last_day_to_show(history) >= history.days.size - 1
  expect history.reaches(last_day_to_show(history))
  expect events_in(history).ends_with(".")
}
