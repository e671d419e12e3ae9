// A report while it's being typed in.
import time
import unicode
import ./calendar { Day }
import ./draft { Dates, HoursDraft, Mistake, day_from }
import ./hours { hour, whole_day }
import ./report { Report, Source, Statement }
import ./schedule { Scope }
import ./store { Place, Store }

pub table Kind | label: Str {
  shut         | "They found it shut"
  open         | "They found it open"
  hours        | "They give its hours"
}

// A visit's date is `dates.day`, and is the one on the calendar.
pub data ReportDraft {
  place: Place,
  kind: Kind = :shut,
  visit_time: time.TimeOfDay? = none,
  hours: HoursDraft = HoursDraft {},
  dates: Dates,
  source: Source = :customer,
  from: Text = "",
  note: Text = "",
}

pub fn ReportDraft.report(self, store: Store, today: Day) -> Report {
  (says, scope) = if @kind == :hours {
    (Statement.hours(@hours.adjustment()), @dates.scope(today))
  } else {
    @visit(store, today)
  }

  Report {
    place: @place,
    scope,
    weekdays: if scope is :once(_) { [] } else { @dates.weekdays },
    says,
    source: @source,
    from: unicode.trim(@from),
    note: unicode.trim(@note),
    received: today,
  }
}

// A visit in the small hours is filed under the day before, on which the store opened.
fn ReportDraft.visit(self, store: Store, today: Day) -> (Statement, Scope) {
  // It's the moment that was given, and is the night before's if the store was still open for that.
  claim if succeeds and @dates.day is some(given) and @visit_time is some(shown) {
    (date, time) = (given.day_number(), shown.hour * hour + shown.minute)
    result is (:shut_at(minute) | :open_at(minute), :once(day))
      and (result.0 is :shut_at(_)) == (@kind == :shut)
      and day * whole_day + minute == date * whole_day + time
      and if store.schedule.hours_on(date - 1).covers(time + whole_day) {
        day == date - 1
      } else if store.schedule.hours_on(date).covers(time) {
        day == date
      }
  }

  date = day_from(@dates.day, today)
  if date > today { fail Mistake.future_visit }
  clock = @visit_time else fail Mistake.no_visit_time
  (day, minute) = store.trading_time(date, clock.hour * hour + clock.minute)
  (if @kind == :shut { :shut_at(minute) } else { :open_at(minute) }, :once(day))
}
