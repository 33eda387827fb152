// Finds the loops that drove prices up or down, since a market's fresh start.
must only panic explicitly

import ./blame { Loop, loop_behind, loops }
import ./direction { Direction, goes }
import ./history { History }

// The loop's lap came after the fresh start and pushed that way, and some price ended up further
// that way than it was on the eve of that lap.
pub spec fn drives(history: History, circle: Loop, way: Direction) -> Bool {
  opaque
  eve = circle.first_move().day - 1
  circle.pushes(way) and eve >= 0 and ends_beyond(history, eve, way)
}

pub spec fn ends_beyond(history: History, day: Size, way: Direction) -> Bool {
  day >= history.market.fresh_start()
    and history.reaches(day)
    and any shop in 0..history.market.sellers.size {
      goes(way, history.day(day).prices[shop], history.days[history.days.size - 1].prices[shop])
    }
}

spec fn is_driven(history: History, day: Size, way: Direction) -> Bool {
  history.reaches(day) and any circle in fresh_loops(history, day) { drives(history, circle, way) }
}

pub spec fn is_calm_after(history: History, day: Size) -> Bool {
  every later in day + 1..history.days.size {
    not is_driven(history, later, :up) and not is_driven(history, later, :down)
  }
}

pub spec fn was_ever_driven(history: History, way: Direction) -> Bool {
  any day in history.market.fresh_start() + 1..history.days.size { is_driven(history, day, way) }
}

// It drove prices that way. Each of its shops ends further that way than it was at the fresh start,
// and isn't in any of the others that drive prices.
spec fn ran_apart(history: History, circle: Loop, way: Direction, others: [Loop]) -> Bool {
  opaque
  (opening, closing) =
    (history.days[history.market.fresh_start()].prices, history.days[history.days.size - 1].prices)
  drives(history, circle, way)
    and (every shop in circle.shops {
      shop < opening.size and goes(way, opening[shop], closing[shop])
    })
    and every other in others {
      if other.overlaps(circle) {
        not drives(history, other, :up) and not drives(history, other, :down)
      }
    }
}

pub data Drivers { up: Loop?, down: Loop? }

// The loops that still count when the story ends, one for each way.
pub fn drivers_at_the_end(history: History) -> Drivers {
  claim result.up == driver_at_the_end(history, :up, last_driven_day(history))
  claim result.down == driver_at_the_end(history, :down, last_driven_day(history))

  last_day = last_driven_day(history)
  Drivers {
    up: driver_at_the_end(history, :up, last_day),
    down: driver_at_the_end(history, :down, last_day),
  }
}

// A loop that drove prices that way on the last day that any loop did, or else one that ran its
// course earlier among other shops.
fn driver_at_the_end(history: History, way: Direction, last_day: Size) -> Loop? {
  require way != :level
  proved require last_day == last_driven_day(history)

  spec newest = fresh_loops(history, last_day)
  claim match result {
    some(circle) => circle.went_round(history, last_day)
      and drives(history, circle, way)
      and (newest.has(circle) or ran_apart(history, circle, way, newest))
    none => not is_driven(history, last_day, way)
      and every day in history.market.fresh_start()..last_day {
        driver_apart(history, day, way, newest) is none
      }
  }

  latest = fresh_loops(history, last_day)
  for circle in latest {
    if lasting_push(history, circle) == way { return circle }
  }

  for day in reverse history.market.fresh_start()..last_day {
    if driver_apart(history, day, way, latest) is some(circle) { return circle }
  }

  none
}

// A loop that ever drove prices that way, whatever others have done since. Of several, it's the
// most recent.
pub fn driver_at_any_time(history: History, way: Direction) -> Loop? {
  require way != :level
  claim (result is not none) == was_ever_driven(history, way)
  claim if result is some(circle) {
    circle.went_round(history, history.days.size - 1) and drives(history, circle, way)
  }

  for day in reverse history.market.fresh_start() + 1..history.days.size {
    for circle in fresh_loops(history, day) {
      if lasting_push(history, circle) == way { return circle }
    }
  }

  none
}

// A spiral often ends with a level lap, or by turning to a shop outside its loop. So the verdict
// goes by the last day on which a loop was still driving prices. That's the fresh start if none
// did.
fn last_driven_day(history: History) -> Size {
  claim history.market.fresh_start() <= result < history.days.size
    and is_calm_after(history, result)
  claim result == history.market.fresh_start()
    or is_driven(history, result, :up)
    or is_driven(history, result, :down)

  for day in reverse history.market.fresh_start() + 1..history.days.size {
    pushes = pushes_on(history, day)
    if pushes.has(:up) or pushes.has(:down) { return day }
  }

  history.market.fresh_start()
}

fn pushes_on(history: History, day: Size) -> List<Direction> {
  require day < history.days.size
  claim result.has(:up) == is_driven(history, day, :up)
  claim result.has(:down) == is_driven(history, day, :down)

  fresh_loops(history, day).map(circle => lasting_push(history, circle))
}

// A loop that ran its course apart from the others, if one of its shops moved on this day. Asking
// only those keeps a drag quick, since an idle shop's last move is slow to find.
fn driver_apart(history: History, day: Size, way: Direction, others: [Loop]) -> Loop? {
  require day < history.days.size and way != :level
  proved require every other in others { other.went_round(history, history.days.size - 1) }
  claim match result {
    some(circle) => circle.went_round(history, day) and ran_apart(history, circle, way, others)
    none => every shop, change in history.days[day].changes {
      if change is not none and loop_behind(history, shop, day) is some(circle) {
        not ran_apart(history, circle, way, others)
      }
    }
  }

  for shop, change in history.days[day].changes {
    if change is none { continue }
    circle = loop_behind(history, shop, day) else continue
    if has_run_apart(history, circle, way, others) { return circle }
  }

  none
}

fn has_run_apart(history: History, circle: Loop, way: Direction, others: [Loop]) -> Bool {
  proved require way != :level and circle.went_round(history, history.days.size - 1)
  proved require every other in others { other.went_round(history, history.days.size - 1) }
  claim result == ran_apart(history, circle, way, others)

  start = history.market.fresh_start()
  for shop in circle.shops {
    if history.direction_since(start, shop) != way { return false }
  }

  for other in others {
    if other.overlaps(circle) and lasting_push(history, other) != :level { return false }
  }

  lasting_push(history, circle) == way
}

// The way that a loop drove prices. It's level if it didn't.
fn lasting_push(history: History, circle: Loop) -> Direction {
  proved require circle.went_round(history, history.days.size - 1)
  claim (result == :up) == drives(history, circle, :up)
  claim (result == :down) == drives(history, circle, :down)

  if circle.first_move().day <= history.market.fresh_start() { return :level }

  (way, eve) = (circle.direction(), circle.first_move().day - 1)
  for shop in 0..history.market.sellers.size {
    if history.direction_since(eve, shop) == way { return way }
  }

  :level
}

// The loops that would be listed if the market had opened at its fresh start.
fn fresh_loops(history: History, day: Size) -> List<Loop> {
  require history.reaches(day)

  loops(history, day, after: history.market.fresh_start())
}
