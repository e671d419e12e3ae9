// What a customer or a manager has told the chain about its hours.
import json { Json }
import ./adjustment { Adjustment }
import ./calendar { Day, Weekday }
import ./hours { Hours, Minute }
import ./plan { days_in }
import ./schedule { Scope }
import ./store { Place, Store }

pub table Source | label: Str {
  customer       | "Customer"
  manager        | "Manager"
}

// A customer often knows only that the door was locked, or wasn't, when they came.
pub type Statement = hours(Adjustment) | shut_at(Minute) | open_at(Minute)

pub fn Statement.fits(self, hours: Hours) -> Bool {
  match self {
    :hours(adjustment) => adjustment.matches(hours)
    :shut_at(minute) => not hours.covers(minute)
    :open_at(minute) => hours.covers(minute)
  }
}

// Most reports name one day and don't know how long it lasts. Their scope is `:once`.
pub data Report {
  place: Place,
  scope: Scope,
  weekdays: List<Weekday> = [],
  says: Statement,
  source: Source = :customer,
  from: Text = "",
  note: Text = "",
  received: Day,
}

pub Report is Json

pub fn Report.days(self) -> List<Day> { days_in(@scope, @weekdays) }

// The first day that it's about.
pub fn Report.day(self) -> Day { @days().first() else @scope.first() }

// Whether the published hours agree with all of the report. One about a season isn't met by a
// change to its first day, and nor is it let down by a holiday in the middle.
pub fn Report.is_met_by(self, store: Store) -> Bool {
  claim if @scope is :once(day) { result == @says.fits(store.shown(@place.counter, day)) }

  if @scope is :once(day) { return @says.fits(store.shown(@place.counter, day)) }
  shown = @days().map(day => store.shown(@place.counter, day, top: @scope.layer()))
  shown.any(hours => @says.fits(hours))
    and shown.all(hours => @says.fits(hours) or @passes_over(hours))
}

// "We close at 7 all month" says nothing about the days that the store doesn't open.
fn Report.passes_over(self, hours: Hours) -> Bool {
  @says is :hours(adjustment) and adjustment.applied_to(hours) is none
}

// Whether a change to the store is what makes the report true.
pub fn Report.is_explained(self, before: Store, after: Store) -> Bool {
  @is_met_by(after) and not @is_met_by(before)
}

// Whether a change does anything about the report, even if that isn't all that it asks.
pub fn Report.is_touched(self, before: Store, after: Store) -> Bool {
  @is_explained(before, after)
    or @days().any(day => before.shown(@place.counter, day) != after.shown(@place.counter, day))
}
