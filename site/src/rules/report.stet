// What a customer or a manager has told the chain about its hours.
import json { Json }
import ./adjustment { Adjustment }
import ./calendar { Day, Weekday }
import ./hours { End, Hours, Minute, whole_day }
import ./plan { days_in, is_listed }
import ./schedule { Layer, Scope, higher_layers_are_idle }
import ./store { Place, Store }

pub table Source | label: Str {
  customer       | "Customer"
  manager        | "Manager"
}

// A customer often knows only that the door was locked, or wasn't, when they came.
pub type Statement = hours(Adjustment) | shut_at(Minute) | open_at(Minute)

pub fn Statement.fits(self, hours: Hours) -> Bool {
  claim if self is :shut_at(minute) | :open_at(minute) {
    is_open = hours is :open(span) and span.opens <= minute < span.closes
    result == (is_open == (self is :open_at(_)))
  }

  claim if self is :hours(said) {
    result == every end: End {
      not said.names(end) or hours.time_of(end) == said.time_of(end)
    }
  }

  match self {
    :hours(adjustment) => adjustment.matches(hours)
    :shut_at(minute) => not hours.covers(minute)
    :open_at(minute) => hours.covers(minute)
  }
}

// Most reports name one day and don't know how long it lasts. Their scope is `:once`.
pub data Report {
  place: Place,
  scope: Scope,
  weekdays: List<Weekday> = [],
  says: Statement,
  source: Source = :customer,
  from: Text = "",
  note: Text = "",
  received: Day,
}

pub Report is Json

pub fn Report.days(self) -> List<Day> { days_in(@scope, @weekdays) }

// The first day that it's about.
pub fn Report.day(self) -> Day { @days().first() else @scope.first() }

// A visit was filed by the hours at the time. If the store is now shown open for it, as part of
// another day, then it's about that one.
pub fn Report.refiled(self, store: Store) -> Report {
  // It's still the same moment, so it's no truer and no less true.
  claim result.place == @place and result.is_true(store) == @is_true(store)

  (:once(filed), :shut_at(minute) | :open_at(minute)) = (@scope, @says) else return self
  day = store.open_at(none, filed, minute) else return self
  time: Minute = minute + (filed - day) * whole_day
  says: Statement = if @says is :shut_at(_) { :shut_at(time) } else { :open_at(time) }
  Report { ..self, scope: :once(day), says }
}

// Whether the published hours agree with all of the report. One about a season isn't met by a
// change to its first day, and nor is it let down by a holiday or a closure in the middle. It's met
// all the same if its days have been put right one at a time.
pub fn Report.is_met_by(self, store: Store) -> Bool {
  claim result == @is_true(store)

  match @scope {
    :once(day) => match @says {
      :hours(adjustment) => adjustment.matches(store.shown(@place.counter, day))
      :shut_at(minute) => store.open_at(@place.counter, day, minute) is none
      :open_at(minute) => store.open_at(@place.counter, day, minute) is not none
    }
    :range(_) => @holds(store, :season) or @holds(store, :day)
    :onward(_) => @holds(store, :weekly)
  }
}

spec fn Report.is_true(self, store: Store) -> Bool {
  opaque

  match @scope {
    :once(day) => match @says {
      :hours(_) => @says.fits(store.shown(@place.counter, day))
      :shut_at(minute) => not is_shown_open(store, @place.counter, day, minute)
      :open_at(minute) => is_shown_open(store, @place.counter, day, minute)
    }
    :range(_) => @is_true_of(store, :day) or @is_true_of(store, :season)
    :onward(_) => @is_true_of(store, :weekly)
  }
}

// Whether the hours of any day at all cover that moment.
spec fn is_shown_open(store: Store, counter: Text?, day: Day, minute: Minute) -> Bool {
  any other: Day {
    store.shown(counter, other).covers((day - other) * whole_day + minute)
  }
}

// It's true of one of its days at least, and of each other on which it makes sense and that isn't
// closed by a shorter range inside it.
spec fn Report.is_true_of(self, store: Store, top: Layer) -> Bool {
  opaque

  (any day: Day {
    is_listed(@scope, @weekdays, day) and @says.fits(store.shown(@place.counter, day, top: top))
  })
    and every day: Day {
      if is_listed(@scope, @weekdays, day) {
        hours = store.shown(@place.counter, day, top: top)
        @says.fits(hours)
          or (@says is :hours(adjustment) and adjustment.applied_to(hours) is none)
          or (hours is :closed and store.is_closed_inside(@place.counter, @scope, day))
      }
    }
}

fn Report.holds(self, store: Store, top: Layer) -> Bool {
  claim result == @is_true_of(store, top)

  days = @days()
  days.any(day => @says.fits(store.shown(@place.counter, day, top: top))) and days.all(day => {
    hours = store.shown(@place.counter, day, top: top)
    @says.fits(hours) or @passes_over(store, day, hours)
  })
}

// Nobody's report is taken as met while the store finder says otherwise on one of its days, unless
// that's because of an exception that outranks it, or a closure inside its dates.
pub proof fn a_contradicted_report_is_not_met(report: Report, store: Store, day: Day) {
  require store.has(report.place.counter) and is_listed(report.scope, report.weekdays, day)
  require Int(store.schedule.layer_on(day)) <= Int(report.scope.layer())
  require Int(store.schedule_of(report.place.counter).layer_on(day)) <= Int(report.scope.layer())

  spec shown = store.shown(report.place.counter, day)

  require not report.says.fits(shown)
  require not (shown is :closed and store.is_closed_inside(report.place.counter, report.scope, day))
  require if report.says is :hours(adjustment) { adjustment.applied_to(shown) is not none }
  require if report.says is :open_at(minute) {
    not is_shown_open(store, report.place.counter, day, minute)
  }

  claim if report.is_met_by(store) returns is_met { not is_met }

  (counter, layer) = (report.place.counter, report.scope.layer())

  // Nothing outranks the report on this day, so the hours that it's judged by are the ones shown.
  higher_layers_are_idle(store.schedule, day, layer)
  higher_layers_are_idle(store.schedule_of(counter), day, layer)
  prove store.shown(counter, day, top: layer) == shown
}

// A report that's met may still be overridden, by an exception or by a later permanent change. This
// is the first day on which the store finder then says otherwise.
pub fn Report.first_overridden(self, store: Store) -> Day? {
  if @scope is :once(_) { return none }
  counter = @place.counter
  days_in(store.until_repeating(counter, @scope, 1), @weekdays).first_where(day => {
    shown = store.shown(counter, day)
    is_hidden = @says.fits(store.shown(counter, day, top: @scope.layer()))
    not @says.fits(shown) and (is_hidden or not @passes_over(store, day, shown))
  })
}

// "We close at 7 all month" says nothing about the days that the store doesn't open. Nor do a
// season's hours say anything about a closure inside it.
fn Report.passes_over(self, store: Store, day: Day, hours: Hours) -> Bool {
  (@says is :hours(adjustment) and adjustment.applied_to(hours) is none)
    or (hours is :closed and store.is_closed_inside(@place.counter, @scope, day))
}

// Whether a change to the store is what makes the report true.
pub fn Report.is_explained(self, before: Store, after: Store) -> Bool {
  claim if result { @is_reached(before, after) }

  @is_met_by(after) and not @is_met_by(before)
}

// Whether a change does anything about the report, even if that isn't all that it asks.
pub fn Report.is_touched(self, before: Store, after: Store) -> Bool {
  claim if result { @is_reached(before, after) }

  @is_explained(before, after)
    or @refiled(before)
      .days()
      .any(day => before.shown(@place.counter, day) != after.shown(@place.counter, day))
}

// Whether the schedule of its place has changed, or that of the store that it's in.
pub spec fn Report.is_reached(self, before: Store, after: Store) -> Bool {
  not (identical(before.schedule_of(none), after.schedule_of(none))
    and identical(before.schedule_of(@place.counter), after.schedule_of(@place.counter)))
}
