// Decides what became of a market. Only the moves since its last rewrite count.
must only panic explicitly

import ./blame { Loop, latest_move, loops }
import ./days_shown { last_day_to_show }
import ./direction { Direction, goes }
import ./drift { first_drift }
import ./drivers {
  Drivers, driver_at_any_time, drivers_at_the_end, drives, ends_beyond, is_calm_after,
  was_ever_driven,
}
import ./history { History, Repeat, horizon }
import ./jump { first_jump }

// A spiral or a race holds the loop that drove it, and a split holds one of each.
pub type Verdict =
  | cycle(Repeat)
  | spiral(Loop)
  | race(Loop)
  | split(up: Loop, down: Loop)
  | drift_up
  | drift_down
  | standstill
  | undecided

// The headline has five rules, and the first that applies decides. The body has them in order.
pub fn verdict_on(history: History) -> Verdict {
  claim if result is :cycle(repeat) { history.cycle() == repeat } else { history.cycle() is none }

  // Where loops have driven prices both ways, the whole story outweighs the last lap.
  spec has_fallen = all_movers_end(history, :down)
  spec has_climbed = all_movers_end(history, :up) and first_jump(history) is none
  claim if history.cycle() is none
      and was_ever_driven(history, :up)
      and was_ever_driven(history, :down) {
    (if has_fallen { result is :race(_) }) and (if has_climbed { result is :spiral(_) })
  }

  // Otherwise it goes by the latest loops.
  spec is_up = drivers_at_the_end(history).up is not none
  spec is_down = drivers_at_the_end(history).down is not none
  spec went_both_ways =
    (is_up or was_ever_driven(history, :up)) and (is_down or was_ever_driven(history, :down))
  spec is_calm = not is_up and not is_down and is_calm_after(history, history.market.fresh_start())
  claim match result {
    :cycle(_) => true
    :spiral(_) => (is_up and not is_down) or (went_both_ways and has_climbed)
    :race(_) => (is_down and not is_up) or (went_both_ways and has_fallen)
    :split(_, _) => is_up and is_down
    :drift_up => is_calm and first_drift(history) == :up
    :drift_down => is_calm and first_drift(history) == :down
    :standstill => is_calm and first_drift(history) == :level and history.has_stopped()
    :undecided => is_calm and first_drift(history) == :level and history.repeat is none
  }

  // The loop that it holds really went round, and drove prices the headline's way.
  claim if result is :spiral(circle) | :split(circle, _) {
    circle.went_round(history, horizon) and drives(history, circle, :up)
  }

  claim if result is :race(circle) | :split(_, circle) {
    circle.went_round(history, horizon) and drives(history, circle, :down)
  }

  // Whatever the loops did, the chart bears the headline out: some price ends above or below where
  // it once was, since the fresh start.
  claim if result is :spiral(_) | :split(_, _) {
    any day: Size { ends_beyond(history, day, :up) }
  }

  claim if result is :race(_) | :split(_, _) {
    any day: Size { ends_beyond(history, day, :down) }
  }

  // 1. A cycle comes before anything else.
  if history.cycle() is some(repeat) { return :cycle(repeat) }

  // A loop that drove prices has a shop that moved, which can't end both lower and higher.
  proof if driver_at_any_time(history, :up) is some(circle) {
    step = circle.first_move()
    prove history.market.fresh_start() < step.day < history.days.size
    prove history.days[step.day].changes[step.shop] is not none
    prove not (all_movers_end(history, :down) and all_movers_end(history, :up))
  }

  // 2. The whole story outweighs the last lap.
  latest = drivers_at_the_end(history)
  if whole_story_verdict(history, latest) is some(verdict) { return verdict }

  // 3. Otherwise the latest loops decide.
  if (latest.up, latest.down) is (some(up), some(down)) { return :split(up, down) }
  if latest.up is some(circle) { return :spiral(circle) }
  if latest.down is some(circle) { return :race(circle) }

  // 4. No loop drove prices, but rounding may have made them drift.
  drift = first_drift(history)
  if drift == :up { return :drift_up }
  if drift == :down { return :drift_down }

  // 5. What's left has either stopped, or is still moving when the search ends.
  if history.repeat is none { :undecided } else { :standstill }
}

// One of the latest loops drives prices one way, but every shop that moved has gone the other, and
// some loop drove them there. A climb with a jump in it doesn't count, since the jump may explain
// it.
fn whole_story_verdict(history: History, latest: Drivers) -> Verdict? {
  spec is_race = latest.up is not none
    and all_movers_end(history, :down)
    and (latest.down is not none or was_ever_driven(history, :down))
  spec is_spiral = latest.down is not none
    and all_movers_end(history, :up)
    and first_jump(history) is none
    and (latest.up is not none or was_ever_driven(history, :up))
  claim match result {
    some(:race(circle)) =>
      is_race and circle == (latest.down else driver_at_any_time(history, :down))
    some(:spiral(circle)) =>
      is_spiral and circle == (latest.up else driver_at_any_time(history, :up))
    some(_) => false
    none => not is_race and not is_spiral
  }

  if latest.up is not none and have_all_movers_gone(history, :down) {
    if (latest.down else driver_at_any_time(history, :down)) is some(circle) {
      return :race(circle)
    }
  }

  if latest.down is not none
      and have_all_movers_gone(history, :up)
      and first_jump(history) is none {
    if (latest.up else driver_at_any_time(history, :up)) is some(circle) { return :spiral(circle) }
  }

  none
}

// Each shop that has moved since the fresh start ends further that way than it was then.
spec fn all_movers_end(history: History, way: Direction) -> Bool {
  start = history.market.fresh_start()
  every shop in 0..history.market.sellers.size {
    if (any day in start + 1..history.days.size { history.days[day].changes[shop] is not none }) {
      goes(way, history.days[start].prices[shop], history.days[history.days.size - 1].prices[shop])
    }
  }
}

fn have_all_movers_gone(history: History, way: Direction) -> Bool {
  require way != :level
  claim result == all_movers_end(history, way)

  start = history.market.fresh_start()
  for shop in 0..history.market.sellers.size {
    if history.direction_since(start, shop) == way { continue }
    if latest_move(history, shop, history.days.size - 1) is some(last) and last.day > start {
      return false
    }
  }

  true
}

// The loops that account for the verdict. The last day's prices may no longer lead back to them.
pub fn loops_behind_verdict(history: History) -> List<Loop> {
  claim every circle in result { circle.went_round(history, horizon) }
  claim if history.cycle() is some(repeat) {
    (every circle in result { circle.first_move().day > repeat.first })
      and (not result.is_empty() or lists_no_loop_within(history, repeat))
  }

  claim if history.cycle() is none {
    (verdict_on(history) is :spiral(_) | :split(_, _))
      == any circle in result { drives(history, circle, :up) }
  }

  claim if history.cycle() is none {
    (verdict_on(history) is :race(_) | :split(_, _))
      == any circle in result { drives(history, circle, :down) }
  }

  match verdict_on(history) {
    :cycle(repeat) => loops_within(history, repeat)
    :spiral(circle) | :race(circle) => [circle]
    :split(up, down) => [up, down]
    :drift_up | :drift_down | :standstill | :undecided => []
  }
}

// Whichever day of the cycle is shown, each loop that's listed has a move from before the cycle.
spec fn lists_no_loop_within(history: History, repeat: Repeat) -> Bool {
  every day in repeat.first..=last_day_to_show(history) {
    every circle in loops(history, day) { circle.first_move().day <= repeat.first }
  }
}

// The newest loops whose moves are all part of the cycle, and so come round with it.
fn loops_within(history: History, repeat: Repeat) -> List<Loop> {
  claim every circle in result {
    circle.went_round(history, horizon) and circle.first_move().day > repeat.first
  }

  claim result.is_empty() == lists_no_loop_within(history, repeat)

  for day in reverse repeat.first..=last_day_to_show(history) {
    found = loops(history, day).filter(circle => circle.first_move().day > repeat.first)
    if not found.is_empty() { return found }
  }

  []
}
