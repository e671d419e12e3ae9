// What's different about a day's hours, such as "closes at 7 pm", whatever time the day opens.
import json { Json }
import ./hours { ClockTime, End, Hours, clock_time, hour, latest_night, whole_day }

// A time that's none stays as it is.
pub data Times { opens: ClockTime? = none, closes: ClockTime? = none }
  where opens is not none or closes is not none

pub type Adjustment = closed | times(Times)
pub Adjustment is Json

// It names one time if that's enough. Returns none if there's nothing to change.
pub fn Adjustment.between(before: Hours, after: Hours) -> Adjustment? {
  claim (result is none) == (before == after)

  // It can be applied, and gives the times that were wanted.
  claim if result is some(adjustment) {
    adjustment.applied_to(before) is some(adjusted)
      and every end: End { adjusted.time_of(end) == after.time_of(end) }
  }

  if before == after { return none }
  :open(wanted) = after else return Adjustment.closed
  (opens, closes) = (clock_time(wanted.opens), clock_time(wanted.closes))
  for alone in [Adjustment.times(Times { closes }), :times(Times { opens })] {
    if alone.applied_to(before) == after { return alone }
  }

  Adjustment.times(Times { opens, closes })
}

pub fn Adjustment.time_of(self, end: End) -> ClockTime? {
  :times(times) = self else return none
  if end == :opening { times.opens } else { times.closes }
}

// Closing for the day sets both times.
pub fn Adjustment.names(self, end: End) -> Bool { self is :closed or @time_of(end) is not none }

// Returns none where it makes no sense, as a closing time by itself doesn't on a closed day.
pub fn Adjustment.applied_to(self, hours: Hours) -> Hours? {
  claim if result is some(adjusted) { @matches(adjusted) }

  // It sets the times that it names, and no other.
  claim if result is some(adjusted) {
    every end: End {
      adjusted.time_of(end) == if @names(end) { @time_of(end) } else { hours.time_of(end) }
    }
  }

  // Both times always make sense. One alone does if the day is open, and would still open before it
  // closes. A counter that opens after midnight takes either time as that night's.
  claim (result is not none) == match (@time_of(:opening), @time_of(:closing)) {
    (some(opens), none) => hours is :open(span)
      and 0 < span.closes - (span.opens / whole_day * whole_day + opens) <= whole_day
    (none, some(closes)) => hours is :open(span)
      and (closes > clock_time(span.opens) or (span.opens < whole_day and closes <= 8 * hour))
    else => true
  }

  :times(times) = self else return Hours.closed
  if times.opens is some(opens) and times.closes is some(closes) {
    return Hours.between(opens, closes)
  }

  :open(span) = hours else return none
  midnight = if span.opens >= whole_day { whole_day } else { 0 }
  if times.opens is some(opens) { return Hours.spanning(midnight + opens, span.closes) }
  closes = try times.closes
  if midnight + closes > span.opens { return Hours.spanning(span.opens, midnight + closes) }

  // "Closes at 2 am" means tomorrow, but "closes at 10 am" on a day that opens at 11 is a mistake.
  if closes <= latest_night { Hours.spanning(span.opens, whole_day + closes) } else { none }
}

// Whether the hours already say this.
pub fn Adjustment.matches(self, hours: Hours) -> Bool {
  claim result == every end: End { not @names(end) or hours.time_of(end) == @time_of(end) }

  :times(times) = self else return hours is :closed
  :open(span) = hours else return false
  (times.opens is none or times.opens == clock_time(span.opens))
    and (times.closes is none or times.closes == clock_time(span.closes))
}
