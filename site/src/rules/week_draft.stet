// A new place's usual week, while it's being typed in.
import ./draft { HoursDraft, Mistake }
import ./hours { ClockTime, Hours }

// A time that's left blank is the same as the one above it, so most weeks take only a few entries.
pub fn week_from(days: [HoursDraft; 7]) -> [Hours; 7] {
  var week = [Hours.closed; 7]
  var opens: ClockTime? = none, closes: ClockTime? = none
  for at, day in days {
    if day.is_closed { continue }
    if day.opens is not none { opens = day.opens }
    if day.closes is not none { closes = day.closes }
    week[at] = Hours.between(opens else fail Mistake.no_week, closes else fail Mistake.no_week)
  }

  week
}
