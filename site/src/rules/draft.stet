// A plan while it's being edited, when parts of it may be missing or make no sense.
import time
import ./adjustment { Adjustment, Times }
import ./calendar { Day, Weekday, date_of, weekday_of }
import ./candidates { at_face_value }
import ./hours { ClockTime }
import ./plan { Plan, days_in }
import ./proposal { Proposal }
import ./report { Report }
import ./schedule { Range, Scope }
import ./store { Place, Store }

pub table Extent | label: Str         | hint: Str                   | verb: Str {
  once           | "Once"             | "One day, and no other"     | "Apply once"
  range          | "For a date range" | "A season, which then ends" | "Apply for these dates"
  onward         | "Permanently"      | "A new weekly schedule"     | "Apply permanently"
}

pub fn extent_of(scope: Scope) -> Extent {
  match scope {
    :once(_) => :once
    :range(_) => :range
    :onward(_) => :onward
  }
}

pub table Mistake | message: Str {
  no_times        | "Choose an opening time, a closing time or both."
  no_date         | "Fill in the date."
  far_date        | "Dates have to be within five years of today."
  backward        | "The last day comes before the first."
  no_weekdays     | "Choose a day of the week that falls within these dates."
  no_visit_time   | "Fill in the time of the visit."
  future_visit    | "The visit can't be after today."
  no_week         | "Give both times for the first day that it's open."
}

// A date that's further off than this is a slip in the year, and would take long to list.
pub const farthest = 5 * 366

pub fn day_from(date: time.Date?, today: Day) -> Day {
  day = (date else fail Mistake.no_date).day_number()
  if (day - today).abs() > farthest { fail Mistake.far_date }
  day
}

// Each extent keeps its own dates, so that trying another loses nothing.
pub data Dates {
  extent: Extent = :once,
  day: time.Date?,
  first: time.Date?,
  last: time.Date? = none,
  weekdays: List<Weekday> = Weekday.all,
}

pub fn Dates.starting(day: Day) -> Dates { Dates { day: date_of(day), first: date_of(day) } }

pub fn Dates.scope(self, today: Day) -> Scope {
  if @extent == :once { return :once(day_from(@day, today)) }
  first = day_from(@first, today)
  var scope = Scope.onward(first)
  if @extent == :range {
    last = day_from(@last, today)
    if last < first { fail Mistake.backward }
    scope = :range(Range { first, last })
  }

  if days_in(scope, @weekdays).is_empty() { fail Mistake.no_weekdays }
  scope
}

pub fn Dates.toggle(edit self, weekday: Weekday) {
  @weekdays = Weekday.all.filter(other => @weekdays.has(other) != (other == weekday))
}

pub data HoursDraft { is_closed: Bool = false, opens: ClockTime? = none, closes: ClockTime? = none }

fn HoursDraft.of(adjustment: Adjustment?) -> HoursDraft {
  match adjustment {
    none => HoursDraft {}
    some(:closed) => HoursDraft { is_closed: true }
    some(:times(times)) => HoursDraft { opens: times.opens, closes: times.closes }
  }
}

pub fn HoursDraft.adjustment(self) -> Adjustment {
  if @is_closed { return :closed }
  if @opens is none and @closes is none { fail Mistake.no_times }
  :times(Times { opens: @opens, closes: @closes })
}

pub data Draft { place: Place, dates: Dates, hours: HoursDraft = HoursDraft {} }

pub fn Draft.plan(self, today: Day) -> Plan {
  adjustment = @hours.adjustment()
  Plan { place: @place, scope: @dates.scope(today), weekdays: @dates.weekdays, adjustment }
}

// A range that has no end to go by is offered for four weeks.
const usual_length = 28

// Starts from the proposal, and from the report itself where there's none.
pub fn Draft.answering(report: Report, proposal: Proposal, store: Store) -> Draft {
  day = report.day()
  own_hours = store.own_hours(report.place.counter, day)
  said = if report.says is :hours(adjustment) {
    some(adjustment)
  } else {
    at_face_value(report, own_hours)
  }

  scope = proposal.plan?.scope else report.scope
  weekdays = proposal.plan?.weekdays else report.weekdays
  last = if scope is :range(range) {
    range.last
  } else {
    max(day, proposal.run?.last else day) + usual_length
  }

  Draft {
    place: proposal.plan?.place else report.place,
    dates: Dates {
      extent: extent_of(scope),
      day: date_of(day),
      first: date_of(scope.first()),
      last: date_of(last),
      weekdays: if scope is :once(_) { [weekday_of(day)] } else { weekdays },
    },
    hours: HoursDraft.of(if proposal.plan is some(plan) { some(plan.adjustment) } else { said }),
  }
}
