// Short ways to write dates, hours and changes in tests.
import time
import ./calendar { Day, Weekday }
import ./hours { Hours, hour }
import ./schedule { Change, Range, Schedule, Scope }

pub fn on(date: Str) -> Day {
  (time.Date.parse(date) else panic("not a date")).day_number()
}

// Whole hours, on a 24-hour clock.
pub fn open(opens: Int, closes: Int) -> Hours { Hours.between(opens * hour, closes * hour) }

pub fn daily(hours: Hours) -> Schedule { Schedule { week: [hours; 7] } }

pub fn range(first: Str, last: Str) -> Scope { :range(Range { first: on(first), last: on(last) }) }

pub fn change(scope: Scope, hours: Hours, weekdays: [Weekday] = Weekday.all) -> Change {
  var week: [Hours?; 7] = [none; 7]
  for weekday in weekdays { week[Int(weekday)] = hours }
  Change { scope, week }
}
