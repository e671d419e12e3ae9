// A change as an editor thinks of it, such as "weekdays close at 7 pm, until March 5".
import json { Json }
import ./adjustment { Adjustment }
import ./calendar { Day, Weekday, next_on, week_index, weekday_of }
import ./hours { End, Hours, placed_in_day }
import ./runs
import ./schedule { Layer, PermanentChange, Scope, Timetable, either_order, new_exceptions_decide }
import ./store { Place, Store }

// A one-day plan takes no notice of `weekdays`.
pub data Plan { place: Place, scope: Scope, weekdays: List<Weekday> = [], adjustment: Adjustment }
pub Plan is Json

// The plan with just the weekdays that matter, in order. Two plans are the same change if they're
// equal like this.
pub fn Plan.plain(self) -> Plan {
  claim result == Plan { ..self, weekdays: result.weekdays }
  claim every day: Day {
    is_about(@scope, result.weekdays, day) == is_about(@scope, @weekdays, day)
  }

  if @scope is :once(_) { return Plan { ..self, weekdays: [] } }
  weekdays = Weekday.all.filter(weekday => {
    @weekdays.has(weekday) and @scope.has(next_on(weekday, @scope.first()))
  })

  Plan { ..self, weekdays }
}

// Whether a change or a report with these dates and weekdays is about a day.
pub spec fn is_about(scope: Scope, weekdays: [Weekday], day: Day) -> Bool {
  match scope {
    :once(only) => day == only
    :range(range) => range.first <= day <= range.last and weekdays.has(weekday_of(day))
    :onward(first) => first <= day and weekdays.has(weekday_of(day))
  }
}

// The days that stand for all that it's about. If that goes on for good, they're its first week's.
pub spec fn is_listed(scope: Scope, weekdays: [Weekday], day: Day) -> Bool {
  is_about(scope, weekdays, day) and if scope is :onward(first) { day < first + 7 }
}

pub fn days_in(scope: Scope, weekdays: [Weekday]) -> List<Day> {
  claim every day: Day { result.has(day) == is_listed(scope, weekdays, day) }

  days = scope.days()
  prove every day: Day {
    if is_listed(scope, weekdays, day) { days[day - scope.first()] == day }
  }

  days.filter(day => scope is :once(_) or weekdays.has(weekday_of(day)))
}

// Those of a range's days on which a place is shown closed because of a shorter range inside it.
pub fn closed_days_in(
  store: Store,
  counter: Text?,
  scope: Scope,
  weekdays: [Weekday],
) -> List<Day> {
  days_in(scope, weekdays).filter(day => {
    store.is_closed_inside(counter, scope, day) and store.shown(counter, day) is :closed
  })
}

// A place's own hours on a day, once they've been adjusted.
pub fn adjusted(
  store: Store,
  counter: Text?,
  day: Day,
  adjustment: Adjustment,
  top: Layer,
) -> Hours? {
  hours = try adjustment.applied_to(store.own_hours(counter, day, top: top))
  if counter is none { hours } else { placed_in_day(hours, store.shown(none, day, top: top)) }
}

fn Plan.hours_on(self, store: Store, day: Day) -> Hours? {
  if not @scope.has(day) { return none }
  if @scope is not :once(_) and not @weekdays.has(weekday_of(day)) { return none }
  if @adjustment is :closed { return Hours.closed }
  if store.schedule_of(@place.counter).is_closed_inside(@scope, day) { return none }
  adjusted(store, @place.counter, day, @adjustment, @scope.layer())
}

// A range that closes its days is kept whole, since its dates say which ranges it stands inside.
// Returns none for any other plan.
pub fn Plan.closure(self) -> Timetable? {
  claim (result is not none) == (@scope is :range(_) and @adjustment is :closed)
  claim if result is some(closure) {
    closure.scope == @scope and every day: Day {
      closure.hours_on(day)
        == if is_about(@scope, @weekdays, day) { some(Hours.closed) } else { none }
    }
  }

  if @scope is not :range(_) or @adjustment is not :closed { return none }
  var week: [Hours?; 7] = [none; 7]
  for weekday in @weekdays { week[Int(weekday)] = Hours.closed }
  Timetable { scope: @scope, week }
}

// An exception holds whole hours, so a date range may take several, if the hours that it adjusts
// differ along the way.
fn Plan.exceptions(self, store: Store) -> List<Timetable> {
  proved require @scope is not :onward(_)
  claim every exception in result { exception.scope.layer() == @scope.layer() }
  claim every day: Day {
    wanted = @hours_on(store, day)
    (wanted is none or any exception in result { exception.hours_on(day) == wanted })
      and every exception in result {
        exception.hours_on(day) is none or exception.hours_on(day) == wanted
      }
  }

  if @closure() is some(closure) { return [closure] }
  if @scope is :range(range) {
    return runs.as_ranges(range.first, @scope.days().map(day => @hours_on(store, day)))
  }

  var week: [Hours?; 7] = [none; 7]
  for day in @scope.days() { week[week_index(day)] = @hours_on(store, day) }
  [Timetable { scope: @scope, week }]
}

// Returns none for a dated plan.
pub fn Plan.permanent(self) -> PermanentChange? {
  :onward(first) = @scope else return none
  PermanentChange { first, weekdays: @weekdays, adjustment: @adjustment }
}

// The store as it would be with this plan.
pub fn Plan.applied_to(self, store: Store) -> Store {
  require store.has(@place.counter)

  spec counter = @place.counter
  spec layer = @scope.layer()
  claim result.differs_only_at(store, counter)
  claim if @permanent() is some(change) { result.extends_by_permanent(store, counter, change) }
  claim if @closure() is some(closure) { result.extends(store, counter, [closure]) }
  claim if @scope is :once(_) { result.extends_by_one(store, counter) }

  claim every day: Day {
    (before, after) = (store.schedule_of(counter), result.schedule_of(counter))
    if not is_about(@scope, @weekdays, day) or before.is_closed_inside(@scope, day) {
      after.agrees_with(before, day)
    } else if layer != :weekly {
      after.takes(adjusted(store, counter, day, @adjustment, layer), before, layer, day)
    }
  }

  claim every day: Day {
    is_about(@scope, @weekdays, day)
      or result.schedule_of(counter).agrees_weekly_with(store.schedule_of(counter), day)
  }

  if @permanent() is some(change) { return store.with_permanent(@place.counter, change) }

  exceptions = @exceptions(store)
  var changed = copy store
  for at, exception in exceptions {
    invariant changed.extends(store, counter, exceptions[..at])

    changed.add(@place.counter, exception)
  }

  spec (was, own) = (store.schedule_of(counter), changed.schedule_of(counter))
  prove every day: Day { own.takes(@hours_on(store, day), was, layer, day) } by {
    new_exceptions_decide(was, own, exceptions, layer, day, @hours_on(store, day))
  }

  changed
}

// No plan alters a day outside its dates and weekdays, at the store or at any of its counters. So a
// one-day plan never alters another day.
pub proof fn other_days_stay(store: Store, plan: Plan, counter: Text?, day: Day) {
  require store.has(plan.place.counter) and store.has(counter)
  require not is_about(plan.scope, plan.weekdays, day)
  claim if plan.applied_to(store) returns changed {
    changed.shown(counter, day) == store.shown(counter, day)
  }
}

// On each of its days, a dated plan sets the times that it names and keeps the other. It leaves a
// day alone if it makes no sense there, or if it's a range and the day has hours of its own or is
// closed by a shorter range inside it.
pub proof fn a_dated_plan_sets_its_days(store: Store, plan: Plan, day: Day, end: End) {
  require store.has(plan.place.counter) and plan.scope is not :onward(_)
  require is_about(plan.scope, plan.weekdays, day)

  spec counter = plan.place.counter
  spec wanted = plan.adjustment
  spec own = store.schedule_of(counter)
  spec is_outranked =
    plan.scope is :range(_) and (own.layer_on(day) == :day or own.is_closed_inside(plan.scope, day))
  spec under = store.own_hours(counter, day, top: plan.scope.layer())
  claim if plan.applied_to(store) returns changed {
    if is_outranked or wanted.applied_to(under) is none {
      changed.own_hours(counter, day) == store.own_hours(counter, day)
    } else {
      changed.schedule_of(counter).layer_on(day) == plan.scope.layer()
        and changed.own_hours(counter, day).time_of(end)
          == if wanted.names(end) { wanted.time_of(end) } else { under.time_of(end) }
    }
  }
}

// A closure stands inside a longer range, whichever was applied first. Only a one-day change can
// open one of its days.
pub proof fn a_closure_stands(store: Store, closure: Plan, longer: Plan, day: Day) {
  require store.has(closure.place.counter) and longer.place == closure.place
  require closure.adjustment is :closed and is_about(closure.scope, closure.weekdays, day)
  require closure.scope is :range(inner)
    and longer.scope is :range(outer)
    and outer.first <= inner.first
    and inner.last <= outer.last
    and inner.last - inner.first < outer.last - outer.first

  spec counter = closure.place.counter

  require store.schedule_of(counter).layer_on(day) != :day

  claim if closure.applied_to(store) returns closed and longer.applied_to(closed) returns both {
    both.shown(counter, day) is :closed
  }

  claim if longer.applied_to(store) returns season and closure.applied_to(season) returns both {
    both.shown(counter, day) is :closed
  }

  if closure.applied_to(store) returns closed and closure.closure() is not none {
    prove closed.schedule_of(counter).is_closed_inside(longer.scope, day)
  }

  if longer.applied_to(store) returns season and closure.applied_to(season) returns both {
    prove season.schedule_of(counter).layer_on(day) != :day
    prove both.schedule_of(counter).layer_on(day) == :season
      and both.schedule_of(counter).gives(:closed, day)
  }
}

// Permanent changes with different first days give the same hours in either order, whether they're
// for the store or for its counters.
pub proof fn first_days_decide(store: Store, one: Plan, other: Plan, counter: Text?, day: Day) {
  require one.scope is :onward(first) and other.scope is :onward(later) and first < later
  require store.has(one.place.counter) and store.has(other.place.counter) and store.has(counter)
  require one.applied_to(store) returns _ and other.applied_to(one.applied_to(store)) returns _
  require other.applied_to(store) returns _ and one.applied_to(other.applied_to(store)) returns _
  claim other.applied_to(one.applied_to(store)).shown(counter, day)
    == one.applied_to(other.applied_to(store)).shown(counter, day)

  (with_one, with_other) = (one.applied_to(store), other.applied_to(store))
  (both, swapped) = (other.applied_to(with_one), one.applied_to(with_other))
  place = one.place.counter
  if place == other.place.counter and one.permanent() is some(a) and other.permanent() is some(b) {
    either_order(
      store.schedule_of(place),
      a,
      b,
      with_one.schedule_of(place),
      with_other.schedule_of(place),
      both.schedule_of(place),
      swapped.schedule_of(place),
    )
  }

  prove identical(both.schedule_of(none), swapped.schedule_of(none))
  prove identical(both.schedule_of(counter), swapped.schedule_of(counter))
}
