// A change as an editor thinks of it, such as "weekdays close at 7 pm, until March 5".
import json { Json }
import ./adjustment { Adjustment }
import ./calendar { Day, Weekday, week_index, weekday_of }
import ./hours { Hours, after_midnight }
import ./runs
import ./schedule { Change, Layer, Permanent, Scope, either_order }
import ./store { Place, Store }

// A one-day plan takes no notice of `weekdays`.
pub data Plan { place: Place, scope: Scope, weekdays: List<Weekday> = [], adjustment: Adjustment }
pub Plan is Json

pub fn days_in(scope: Scope, weekdays: [Weekday]) -> List<Day> {
  scope.days().filter(day => scope is :once(_) or weekdays.has(weekday_of(day)))
}

// A place's own hours on a day, once they've been adjusted.
pub fn adjusted(
  store: Store,
  counter: Text?,
  day: Day,
  adjustment: Adjustment,
  top: Layer,
) -> Hours? {
  hours = try adjustment.applied_to(store.own_hours(counter, day, top: top))
  if counter is none { hours } else { after_midnight(hours, store.shown(none, day, top: top)) }
}

fn Plan.hours_on(self, store: Store, day: Day) -> Hours? {
  if @scope is not :once(_) and not @weekdays.has(weekday_of(day)) { return none }
  adjusted(store, @place.counter, day, @adjustment, @scope.layer())
}

// An exception holds whole hours, so a date range may take several, if the hours that it adjusts
// differ along the way.
fn Plan.exceptions(self, store: Store) -> List<Change> {
  claim if @scope is :once(_) { result.size == 1 and result[0].scope == @scope }

  if @scope is :range(range) {
    return runs.as_ranges(range.first, @scope.days().map(day => @hours_on(store, day)))
  }

  var week: [Hours?; 7] = [none; 7]
  for day in @scope.days() { week[week_index(day)] = @hours_on(store, day) }
  [Change { scope: @scope, week }]
}

// Returns none for a dated plan.
pub fn Plan.permanent(self) -> Permanent? {
  :onward(first) = @scope else return none
  Permanent { first, weekdays: @weekdays, adjustment: @adjustment }
}

// The store as it would be with this plan.
pub fn Plan.applied_to(self, store: Store) -> Store {
  // A one-day plan never alters another day.
  claim if @scope is :once(only) {
    every day: Day {
      every counter: Text? {
        if day != only and store.has(counter) {
          result.shown(counter, day) == store.shown(counter, day)
        }
      }
    }
  }

  claim if @permanent() is some(change) { result.follows(store, @place.counter, change) }

  if @permanent() is some(change) { return store.with_permanent(@place.counter, change) }

  changes = @exceptions(store)
  if changes is [only] { return store.with_change(@place.counter, only) }

  var changed = copy store
  for change in changes { changed.add(@place.counter, change) }
  changed
}

// Permanent changes with different first days give the same hours in either order, whether they're
// for the store or for its counters.
pub proof fn first_days_decide(store: Store, one: Plan, other: Plan, counter: Text?, day: Day) {
  require one.scope is :onward(first) and other.scope is :onward(later) and first < later
  require store.has(one.place.counter) and store.has(other.place.counter) and store.has(counter)
  require one.applied_to(store) returns _ and other.applied_to(one.applied_to(store)) returns _
  require other.applied_to(store) returns _ and one.applied_to(other.applied_to(store)) returns _
  claim other.applied_to(one.applied_to(store)).shown(counter, day)
    == one.applied_to(other.applied_to(store)).shown(counter, day)

  (with_one, with_other) = (one.applied_to(store), other.applied_to(store))
  (both, swapped) = (other.applied_to(with_one), one.applied_to(with_other))
  place = one.place.counter
  if place == other.place.counter and one.permanent() is some(a) and other.permanent() is some(b) {
    either_order(
      store.schedule_of(place),
      a,
      b,
      with_one.schedule_of(place),
      with_other.schedule_of(place),
      both.schedule_of(place),
      swapped.schedule_of(place),
    )
  }

  prove identical(both.schedule_of(none), swapped.schedule_of(none))
  prove identical(both.schedule_of(counter), swapped.schedule_of(counter))
}
