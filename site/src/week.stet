// The calendar. Day 0 is the Sunday on which the books are listed, and day 1 is a Monday.
must only panic explicitly

pub table Weekday | label: Str {
  monday          | "Monday"
  tuesday         | "Tuesday"
  wednesday       | "Wednesday"
  thursday        | "Thursday"
  friday          | "Friday"
  saturday        | "Saturday"
  sunday          | "Sunday"
}

pub fn weekday_of(day: Size) -> Weekday { Weekday.all[(day + 6) % 7] }

expect weekday_of(0) == :sunday
expect weekday_of(1) == :monday
expect weekday_of(30) == :tuesday
