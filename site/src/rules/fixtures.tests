// Short ways to write dates, hours and changes in tests.
import time
import ./adjustment { Adjustment, Times }
import ./calendar { Day, Weekday, date_of, days_through }
import ./desk { Desk }
import ./draft { Dates, Draft, HoursDraft, extent_of }
import ./hours { Hours, hour }
import ./loading { loaded }
import ./plan { Plan }
import ./report { Report, Statement }
import ./sales { Sales, Takings, Till }
import ./schedule { PermanentChange, Range, Schedule, Scope, Timetable }
import ./store { Place, Store }

pub fn on(date: Str) -> Day {
  (time.Date.parse(date) else panic("not a date")).day_number()
}

// It's a Monday, and the day on which a page test begins.
pub const today = on("2027-03-01")

// The day after the last that `till_of` has sales for.
pub const saturday = on("2027-01-09")

// Whole hours, on a 24-hour clock.
pub fn open(opens: Int, closes: Int) -> Hours { Hours.between(opens * hour, closes * hour) }

pub fn daily(hours: Hours) -> Schedule { Schedule([hours; 7]) }

pub fn range(first: Str, last: Str) -> Scope { :range(Range { first: on(first), last: on(last) }) }

pub fn timetable(scope: Scope, hours: Hours, weekdays: [Weekday] = Weekday.all) -> Timetable {
  var week: [Hours?; 7] = [none; 7]
  for weekday in weekdays { week[Int(weekday)] = hours }
  Timetable { scope, week }
}

// A permanent change that names both times.
pub fn for_good(first: Day, hours: Hours, weekdays: [Weekday] = Weekday.all) -> PermanentChange {
  PermanentChange { first, weekdays, adjustment: Adjustment.between(:closed, hours) else :closed }
}

// Gives a place just the hours that a timetable of any scope holds.
pub fn with_hours(store: Store, counter: Text?, made: Timetable) -> Store {
  :onward(first) = made.scope else return store.with_exception(counter, made)
  var changed = copy store
  for at, weekday in Weekday.all {
    hours = made.week[at] else continue
    changed = changed.with_permanent(counter, for_good(first, hours, weekdays: [weekday]))
  }

  changed
}

pub fn opens_at(time: Int) -> Adjustment { :times(Times { opens: time * hour }) }

pub fn closes_at(time: Int) -> Adjustment { :times(Times { closes: time * hour }) }

pub fn open_between(opens: Int, closes: Int) -> Adjustment {
  :times(Times { opens: opens * hour, closes: closes * hour })
}

pub const workdays: List<Weekday> = [:monday, :tuesday, :wednesday, :thursday, :friday]
pub const mill = Place { store: "Mill" }
pub const pharmacy = Place { store: "Mill", counter: "Pharmacy" }

// A store and its pharmacy, which each have the same hours on every day.
pub fn store_with(hours: Hours, counter: Hours = :closed) -> Store {
  var store = Store { schedule: daily(hours) }
  store.counters["Pharmacy"] = daily(counter)
  store
}

pub fn mill_store() -> Store { store_with(open(8, 21), counter: open(9, 20)) }

// A desk that has this store as Mill, and nothing else.
pub fn desk_of(store: Store) -> Desk { Desk(stores: Map.of([store], only => (Text("Mill"), only))) }

pub fn report(place: Place, date: Str, says: Statement) -> Report {
  Report { place, scope: :once(on(date)), says, received: on(date) }
}

// The sales of a place that kept these hours.
pub fn takings(kept: Hours) -> Takings {
  :open(span) = kept else return :nothing
  :sold(Sales { first: span.opens + 7, last: span.closes - 12 })
}

// A till for each day of 2026 and the first eight of 2027, at a store that really kept `truth`.
pub fn till_of(truth: Store, counter: Text? = none) -> Till {
  days = days_through(on("2026-01-01"), saturday - 1)
  Map.of(days, day => (day, takings(truth.shown(counter, day))))
}

// The plan as an editor would fill it in.
pub fn draft_of(plan: Plan) -> Draft {
  (first, wanted) = (date_of(plan.scope.first()), plan.adjustment)
  Draft {
    place: plan.place,
    dates: Dates {
      extent: extent_of(plan.scope),
      day: first,
      first,
      last: plan.scope.last().map(date_of),
      weekdays: plan.weekdays,
    },
    hours: HoursDraft {
      is_closed: wanted is :closed,
      opens: wanted.time_of(:opening),
      closes: wanted.time_of(:closing),
    },
  }
}

// A spreadsheet of hours, whose first row is line 2.
pub fn sheet_of(rows: [Text]) -> Text {
  "store,counter,kind,days,first,last,opens,closes\n{rows.join("\n")}\n"
}

pub fn with_rows(desk: Desk, rows: [Text]) -> Desk {
  loaded(desk, sheet_of(rows), "hours.csv", today)
}

// The usual rows of three stores and two counters.
pub const elm_oak_and_ash: List<Text> = [
  "Elm,Pharmacy,usual,Mon-Fri,,,8:00,18:00",
  "Elm,,usual,Mon-Sat,,,9:00,21:00",
  "Oak,,usual,,,,6 pm,2:00:00 AM",
  "Ash,,usual,,,,9 am,9 pm",
  "Ash,Pharmacy,usual,,,,10:00,18:00",
]
