// How many of a market's days a figure shows.
must only panic explicitly

import ./blame { Loop, loops }
import ./history { History, horizon }

// Far enough to see a cycle go round three times, or to see that a standstill lasts.
pub fn last_day_to_show(history: History) -> Size {
  claim history.reaches(result) and history.last_busy_day() <= result <= horizon
  claim if history.cycle() is some(repeat) { result >= repeat.again }
  claim every rewrite in history.market.rewrites { result >= rewrite.day + 7 }

  least = max(14, history.market.last_rewrite_day() + 7)
  if history.cycle() is some(repeat) {
    return (repeat.again + 2 * repeat.length()).clamp(least, horizon)
  }

  (history.last_busy_day() * 9 / 8 + 7).clamp(least, horizon)
}

// The loops that the map lists on that last day.
pub fn final_loops(history: History) -> List<Loop> { loops(history, last_day_to_show(history)) }
