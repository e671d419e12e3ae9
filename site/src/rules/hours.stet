// One day's opening hours. Times are counted from the midnight that began the day, and go on past
// the next one, so 1 am on Friday night is minute 1,500 of Friday. That's how hours after midnight
// stay with the day on which the store opened.
import json { Json }

pub const hour = 60
pub const whole_day = 24 * hour

// The small hours end at 8 am.
pub const latest_night = 8 * hour

// What a clock shows, in minutes after midnight.
pub type ClockTime = Int where 0 <= it < whole_day

// A time in a trading day, which may run into the next morning.
pub type Minute = Int where 0 <= it <= 2 * whole_day

pub data Span { opens: Minute, closes: Minute } where opens < closes and closes - opens <= whole_day

pub type Hours = closed | open(Span)
pub Hours is Json

pub fn clock_time(minute: Minute) -> ClockTime { minute % whole_day }

// One of a day's two times.
pub type End = opening | closing

// A day that's closed has neither.
pub fn Hours.time_of(self, end: End) -> ClockTime? {
  :open(span) = self else return none
  clock_time(if end == :opening { span.opens } else { span.closes })
}

// The hours on a sign. A closing time that isn't after the opening time is on the next morning.
pub fn Hours.between(opens: ClockTime, closes: ClockTime) -> Hours {
  claim result is :open(span) and span.opens == opens and clock_time(span.closes) == closes

  :open(Span { opens, closes: if closes > opens { closes } else { closes + whole_day } })
}

// Returns none if no day can have these hours.
pub fn Hours.spanning(opens: Int, closes: Int) -> Hours? {
  if not (0 <= opens < closes <= min(opens + whole_day, 2 * whole_day)) { return none }
  Hours.open(Span { opens, closes })
}

// A store is open in the minute that it opens, and shut in the minute that it closes.
pub fn Hours.covers(self, minute: Int) -> Bool {
  self is :open(span) and span.opens <= minute < span.closes
}

// The part of these hours that's inside the other's.
pub fn Hours.within(self, outer: Hours) -> Hours {
  claim every minute: Int {
    result.covers(minute) == (@covers(minute) and outer.covers(minute))
  }

  claim if outer is :closed { result is :closed }

  (:open(own), :open(limit)) = (self, outer) else return :closed
  Hours.spanning(max(own.opens, limit.opens), min(own.closes, limit.closes)) else :closed
}

// Whether these hours have any time that the other's haven't.
pub fn Hours.go_outside(self, outer: Hours) -> Bool { @within(outer) != self }

// Puts a counter's hours at the start of its store's day or at the end, whichever meets the
// store's. In a store that's open until 3 am, a counter's "1 am to 2 am" is at the end of the day.
pub fn placed_in_day(hours: Hours, store_hours: Hours) -> Hours {
  claim every end: End { result.time_of(end) == hours.time_of(end) }

  // Hours that meet the store's stay where they are, and so do a store's own.
  claim if store_hours is :closed or hours.within(store_hours) is :open(_) { result == hours }

  // Otherwise they're that night's, if the store is open for any of them then.
  claim if hours.within(store_hours) is :closed
      and store_hours is :open(span)
      and span.opens < whole_day {
    every minute: Minute {
      result.within(store_hours).covers(minute)
        == (hours.covers(minute - whole_day) and store_hours.covers(minute))
    }
  }

  :open(span) = hours else return hours
  later = Hours.spanning(span.opens + whole_day, span.closes + whole_day) else return hours
  is_later = hours.within(store_hours) is :closed and later.within(store_hours) is :open(_)
  if is_later { later } else { hours }
}

// Whether they end by 8 am, as they do before they've been placed.
pub fn Hours.are_small_hours(self) -> Bool { self is :open(span) and span.closes <= latest_night }

// Whether they're small hours, even if they've been placed after midnight.
pub fn Hours.are_small_at_either_end(self) -> Bool {
  self is :open(span)
    and span.closes <= latest_night + if span.opens >= whole_day { whole_day } else { 0 }
}

// A counter's small hours follow its store's night, even if that was published after them. Its
// daytime hours don't move to the next day just because the store stays open until then.
pub fn placed_if_small(hours: Hours, store_hours: Hours) -> Hours {
  claim every end: End { result.time_of(end) == hours.time_of(end) }
  claim if store_hours is :closed or hours.within(store_hours) is :open(_) { result == hours }

  if hours.are_small_hours() { placed_in_day(hours, store_hours) } else { hours }
}

expect Hours.between(18 * hour, 2 * hour).covers(25 * hour)
expect not Hours.between(18 * hour, 2 * hour).covers(1 * hour)
expect Hours.between(0, 0) == :open(Span { opens: 0, closes: whole_day })

expect Hours.between(9 * hour, 21 * hour).within(Hours.between(10 * hour, 1 * hour))
  == Hours.between(10 * hour, 21 * hour)

expect Hours.between(6 * hour, 9 * hour).within(Hours.between(9 * hour, 17 * hour)) == :closed
