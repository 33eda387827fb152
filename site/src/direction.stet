// Which way a price went.
must only panic explicitly

pub type Direction = up | down | level

pub fn direction_of<T: Ordered>(from: T, to: T) -> Direction {
  if to > from { :up } else if to < from { :down } else { :level }
}

expect direction_of(100_00, 100_01) == :up
expect direction_of(100_00, 99_99) == :down
expect direction_of(100_00, 100_00) == :level

// Claims use this and never `direction_of`, so that one slip can't change both them and the code.
pub spec fn goes(way: Direction, from: Int, to: Int) -> Bool {
  (way == :up and to > from) or (way == :down and to < from)
}
