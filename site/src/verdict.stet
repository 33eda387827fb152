// Sums up what became of a market. The headline counts only the moves since its last rewrite.
must only panic explicitly

import ./blame { Loop, latest_move, loop_behind, loops }
import ./days_shown { last_day_to_show }
import ./direction { Direction, direction_of, goes }
import ./drift { first_drift }
import ./history { History, Repeat, horizon }
import ./jump { first_jump }

pub type Verdict =
  | cycle(Repeat)
  | spiral
  | race
  | split
  | drift_up
  | drift_down
  | standstill
  | undecided

// The loop's lap came after the fresh start and pushed that way, and some price ended up further
// that way than it was on the eve of that lap.
spec fn drives(history: History, circle: Loop, way: Direction) -> Bool {
  opaque
  eve = circle.first_move().day - 1
  circle.pushes(way) and eve >= 0 and ends_beyond(history, eve, way)
}

spec fn ends_beyond(history: History, day: Size, way: Direction) -> Bool {
  day >= history.market.fresh_start()
    and history.reaches(day)
    and any shop in 0..history.market.sellers.size {
      goes(way, history.day(day).prices[shop], history.days[history.days.size - 1].prices[shop])
    }
}

// The loops that would be listed if the market had opened at its fresh start.
fn fresh_loops(history: History, day: Size) -> List<Loop> {
  require history.reaches(day)

  loops(history, day, after: history.market.fresh_start())
}

spec fn is_driven(history: History, day: Size, way: Direction) -> Bool {
  history.reaches(day) and any circle in fresh_loops(history, day) { drives(history, circle, way) }
}

spec fn is_calm_after(history: History, day: Size) -> Bool {
  every later in day + 1..history.days.size {
    not is_driven(history, later, :up) and not is_driven(history, later, :down)
  }
}

spec fn was_ever_driven(history: History, way: Direction) -> Bool {
  any day in history.market.fresh_start() + 1..history.days.size { is_driven(history, day, way) }
}

// Each shop that has moved since the fresh start ends further that way than it was then.
spec fn all_movers_end(history: History, way: Direction) -> Bool {
  start = history.market.fresh_start()
  every shop in 0..history.market.sellers.size {
    if (any day in start + 1..history.days.size { history.days[day].changes[shop] is not none }) {
      goes(way, history.days[start].prices[shop], history.days[history.days.size - 1].prices[shop])
    }
  }
}

pub fn verdict_on(history: History) -> Verdict {
  claim if result is :cycle(repeat) { history.cycle() == repeat } else { history.cycle() is none }

  // Where loops have driven prices both ways, the whole story outweighs the last lap.
  spec has_fallen = all_movers_end(history, :down)
  spec has_climbed = all_movers_end(history, :up) and first_jump(history) is none
  claim if history.cycle() is none
      and was_ever_driven(history, :up)
      and was_ever_driven(history, :down) {
    (if has_fallen { result == :race }) and (if has_climbed { result == :spiral })
  }

  // Otherwise it goes by the latest loops.
  spec is_up = driver(history, :up) is not none
  spec is_down = driver(history, :down) is not none
  spec went_both_ways =
    (is_up or was_ever_driven(history, :up)) and (is_down or was_ever_driven(history, :down))
  spec is_calm = not is_up and not is_down and is_calm_after(history, history.market.fresh_start())
  claim match result {
    :cycle(_) => true
    :spiral => (is_up and not is_down) or (went_both_ways and has_climbed)
    :race => (is_down and not is_up) or (went_both_ways and has_fallen)
    :split => is_up and is_down
    :drift_up => is_calm and first_drift(history) == :up
    :drift_down => is_calm and first_drift(history) == :down
    :standstill => is_calm and first_drift(history) == :level and history.has_stopped()
    :undecided => is_calm and first_drift(history) == :level and history.repeat is none
  }

  // Whatever the loops did, the chart bears the headline out: some price ends above or below where
  // it once was, since the fresh start.
  claim if result is :spiral | :split {
    any day: Size { ends_beyond(history, day, :up) }
  }

  claim if result is :race | :split {
    any day: Size { ends_beyond(history, day, :down) }
  }

  if history.cycle() is some(repeat) { return :cycle(repeat) }

  // A loop that drove prices has a shop that moved, which can't end both lower and higher.
  proof if last_to_drive(history, :up) is some(circle) {
    step = circle.first_move()
    prove history.market.fresh_start() < step.day < history.days.size
    prove history.days[step.day].changes[step.shop] is not none
    prove not (all_movers_end(history, :down) and all_movers_end(history, :up))
  }

  match culprits(history) {
    (some(_), some(_)) => :split
    (some(_), none) => :spiral
    (none, some(_)) => :race
    (none, none) => match first_drift(history) {
      :up => :drift_up
      :down => :drift_down
      :level => if history.repeat is none { :undecided } else { :standstill }
    }
  }
}

// The loop that makes a market a spiral, and the one that makes it a race.
fn culprits(history: History) -> (Loop?, Loop?) {
  claim if result.0 is some(circle) {
    circle.went_round(history, horizon) and drives(history, circle, :up)
  }

  claim if result.1 is some(circle) {
    circle.went_round(history, horizon) and drives(history, circle, :down)
  }

  (up, down) = (driver(history, :up), driver(history, :down))
  if up is not none and has_gone(history, :down) {
    if (down else last_to_drive(history, :down)) is some(circle) { return (none, circle) }
  }

  if down is not none and has_gone(history, :up) and first_jump(history) is none {
    if (up else last_to_drive(history, :up)) is some(circle) { return (circle, none) }
  }

  (up, down)
}

fn has_gone(history: History, way: Direction) -> Bool {
  require way != :level
  claim result == all_movers_end(history, way)

  start = history.market.fresh_start()
  for shop in 0..history.market.sellers.size {
    if history.direction_since(start, shop) == way { continue }
    if latest_move(history, shop, history.days.size - 1) is some(last) and last.day > start {
      return false
    }
  }

  true
}

// The loop that drove prices that way most recently, whatever others have done since.
fn last_to_drive(history: History, way: Direction) -> Loop? {
  require way != :level
  claim (result is not none) == was_ever_driven(history, way)
  claim if result is some(circle) {
    circle.went_round(history, history.days.size - 1) and drives(history, circle, way)
  }

  for day in reverse history.market.fresh_start() + 1..history.days.size {
    for circle in fresh_loops(history, day) {
      if lasting_push(history, circle) == way { return circle }
    }
  }

  none
}

// A loop that drove prices that way on the last day that any loop did, or else one that ran its
// course earlier among other shops.
fn driver(history: History, way: Direction) -> Loop? {
  require way != :level

  spec last_day = last_driven_day(history)
  spec newest = fresh_loops(history, last_day)
  claim match result {
    some(circle) => circle.went_round(history, last_day)
      and drives(history, circle, way)
      and (newest.has(circle) or ran_apart(history, circle, way, newest))
    none => not is_driven(history, last_day, way)
      and every day in history.market.fresh_start()..last_day {
        driver_apart(history, day, way, newest) is none
      }
  }

  last = last_driven_day(history)
  latest = fresh_loops(history, last)
  for circle in latest {
    if lasting_push(history, circle) == way { return circle }
  }

  for day in reverse history.market.fresh_start()..last {
    if driver_apart(history, day, way, latest) is some(circle) { return circle }
  }

  none
}

// It drove prices that way. Each of its shops ends further that way than it was at the fresh start,
// and isn't in any of the others that drive prices.
spec fn ran_apart(history: History, circle: Loop, way: Direction, others: [Loop]) -> Bool {
  opaque
  (opening, closing) =
    (history.days[history.market.fresh_start()].prices, history.days[history.days.size - 1].prices)
  drives(history, circle, way)
    and (every shop in circle.shops {
      shop < opening.size and goes(way, opening[shop], closing[shop])
    })
    and every other in others {
      if other.overlaps(circle) {
        not drives(history, other, :up) and not drives(history, other, :down)
      }
    }
}

// Such a loop, if one of its shops moved on this day. Asking only those keeps a drag quick, since
// an idle shop's last move is slow to find.
fn driver_apart(history: History, day: Size, way: Direction, others: [Loop]) -> Loop? {
  require day < history.days.size and way != :level
  proved require every other in others { other.went_round(history, history.days.size - 1) }
  claim match result {
    some(circle) => circle.went_round(history, day) and ran_apart(history, circle, way, others)
    none => every shop, change in history.days[day].changes {
      if change is not none and loop_behind(history, shop, day) is some(circle) {
        not ran_apart(history, circle, way, others)
      }
    }
  }

  for shop, change in history.days[day].changes {
    if change is none { continue }
    circle = loop_behind(history, shop, day) else continue
    if has_run_apart(history, circle, way, others) { return circle }
  }

  none
}

fn has_run_apart(history: History, circle: Loop, way: Direction, others: [Loop]) -> Bool {
  proved require way != :level and circle.went_round(history, history.days.size - 1)
  proved require every other in others { other.went_round(history, history.days.size - 1) }
  claim result == ran_apart(history, circle, way, others)

  for shop in circle.shops {
    if history.direction_since(history.market.fresh_start(), shop) != way { return false }
  }

  for other in others {
    if other.overlaps(circle) and lasting_push(history, other) != :level { return false }
  }

  lasting_push(history, circle) == way
}

// A spiral often ends with a level lap, or by turning to a shop outside its loop. So the verdict
// goes by the last day on which a loop was still driving prices. That's the fresh start if none
// did.
fn last_driven_day(history: History) -> Size {
  claim history.market.fresh_start() <= result < history.days.size
    and is_calm_after(history, result)
  claim result == history.market.fresh_start()
    or is_driven(history, result, :up)
    or is_driven(history, result, :down)

  for day in reverse history.market.fresh_start() + 1..history.days.size {
    pushes = pushes_on(history, day)
    if pushes.has(:up) or pushes.has(:down) { return day }
  }

  history.market.fresh_start()
}

fn pushes_on(history: History, day: Size) -> List<Direction> {
  require day < history.days.size
  claim result.has(:up) == is_driven(history, day, :up)
  claim result.has(:down) == is_driven(history, day, :down)

  fresh_loops(history, day).map(circle => lasting_push(history, circle))
}

fn lasting_push(history: History, circle: Loop) -> Direction {
  proved require circle.went_round(history, history.days.size - 1)
  claim (result == :up) == drives(history, circle, :up)
  claim (result == :down) == drives(history, circle, :down)

  if circle.first_move().day <= history.market.fresh_start() { return :level }

  (way, eve) = (circle.direction(), circle.first_move().day - 1)
  for shop in 0..history.market.sellers.size {
    if history.direction_since(eve, shop) == way { return way }
  }

  :level
}

// The loops that account for the verdict. The last day's prices may no longer lead back to them.
pub fn loops_behind_verdict(history: History) -> List<Loop> {
  claim every circle in result { circle.went_round(history, horizon) }
  claim if history.cycle() is some(repeat) {
    (every circle in result { circle.first_move().day > repeat.first })
      and (not result.is_empty() or lists_no_loop_within(history, repeat))
  }

  claim if history.cycle() is none {
    (verdict_on(history) is :spiral | :split)
      == any circle in result { drives(history, circle, :up) }
  }

  claim if history.cycle() is none {
    (verdict_on(history) is :race | :split)
      == any circle in result { drives(history, circle, :down) }
  }

  if history.cycle() is some(repeat) { return loops_within(history, repeat) }

  (up, down) = culprits(history)
  var found = List<Loop>()
  if up is some(circle) { found.push(circle) }
  if down is some(circle) { found.push(circle) }
  found
}

// Whichever day of the cycle is shown, each loop that's listed has a move from before the cycle.
spec fn lists_no_loop_within(history: History, repeat: Repeat) -> Bool {
  every day in repeat.first..=last_day_to_show(history) {
    every circle in loops(history, day) { circle.first_move().day <= repeat.first }
  }
}

// The newest loops whose moves are all part of the cycle, and so come round with it.
fn loops_within(history: History, repeat: Repeat) -> List<Loop> {
  claim every circle in result {
    circle.went_round(history, horizon) and circle.first_move().day > repeat.first
  }

  claim result.is_empty() == lists_no_loop_within(history, repeat)

  for day in reverse repeat.first..=last_day_to_show(history) {
    found = loops(history, day).filter(circle => circle.first_move().day > repeat.first)
    if not found.is_empty() { return found }
  }

  []
}
