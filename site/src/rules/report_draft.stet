// A report while it's being typed in.
import time
import unicode
import ./calendar { Day }
import ./draft { Dates, HoursDraft, Mistake, day_from }
import ./hours { hour }
import ./report { Report, Source, Statement }
import ./schedule { Scope }
import ./store { Place, Store }

pub table Kind | label: Str {
  shut         | "They found it shut"
  open         | "They found it open"
  hours        | "They give its hours"
}

// A visit's date is `dates.day`, and is the one on the calendar.
pub data ReportDraft {
  place: Place,
  kind: Kind = :shut,
  visit_time: time.TimeOfDay? = none,
  hours: HoursDraft = HoursDraft {},
  dates: Dates,
  source: Source = :customer,
  from: Text = "",
  note: Text = "",
}

pub fn ReportDraft.report(self, store: Store, today: Day) -> Report {
  (says, scope) = if @kind == :hours {
    (Statement.hours(@hours.adjustment()), @dates.scope(today))
  } else {
    @visit(store, today)
  }

  Report {
    place: @place,
    scope,
    weekdays: if scope is :once(_) { [] } else { @dates.weekdays },
    says,
    source: @source,
    from: unicode.trim(@from),
    note: unicode.trim(@note),
    received: today,
  }
}

// A visit in the small hours is filed under the day before, on which the store opened.
fn ReportDraft.visit(self, store: Store, today: Day) -> (Statement, Scope) {
  date = day_from(@dates.day, today)
  if date > today { fail Mistake.future_visit }
  clock = @visit_time else fail Mistake.no_visit_time
  (day, minute) = store.trading_time(date, clock.hour * hour + clock.minute)
  (if @kind == :shut { :shut_at(minute) } else { :open_at(minute) }, :once(day))
}
