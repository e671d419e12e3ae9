// Days are numbers, so that "a week earlier" is a subtraction.
import json { Json }
import time

// A count of days from January 1, 1970.
pub type Day = time.DayNumber

// December 31, 9999.
pub const last_day = 2_932_896

pub table Weekday | short: Str | long: Str {
  monday          | "Mon"      | "Monday"
  tuesday         | "Tue"      | "Tuesday"
  wednesday       | "Wed"      | "Wednesday"
  thursday        | "Thu"      | "Thursday"
  friday          | "Fri"      | "Friday"
  saturday        | "Sat"      | "Saturday"
  sunday          | "Sun"      | "Sunday"
}

pub Weekday is Json

// A day's place in its week, from 0 for Monday.
pub type WeekIndex = Int where 0 <= it < 7

// January 1, 1970 was a Thursday.
pub fn week_index(day: Day) -> WeekIndex { (day + 3).floor_mod(7) }

pub fn weekday_of(day: Day) -> Weekday { Weekday.all[week_index(day)] }

pub fn monday_of(day: Day) -> Day { day - week_index(day) }

// The first such weekday that isn't before `day`.
pub fn next_on(weekday: Weekday, day: Day) -> Day {
  day + (Int(weekday) - week_index(day)).floor_mod(7)
}

// It's empty if `last` is before `first`.
pub fn days_through(first: Day, last: Day) -> List<Day> {
  claim result.size == max(last - first + 1, 0) and every at, day in result { day == first + at }

  var days = List<Day>()
  for day in first..=last { days.push(day) }
  days
}

pub fn date_of(day: Day) -> time.Date { time.Date.from_day_number(day) }

test "weekdays agree with the calendar" (day: Day) {
  expect week_index(day) + 1 == date_of(day).weekday()
}

test "the next Friday is today if that's a Friday" {
  friday = 20_826
  expect "{date_of(friday)}" == "2027-01-08" and weekday_of(friday) == :friday
  expect next_on(:friday, friday) == friday and next_on(:thursday, friday) == friday + 6
  expect monday_of(friday) == friday - 4
}
