// A change as an editor thinks of it, such as "weekdays close at 7 pm, until March 5".
import json { Json }
import ./adjustment { Adjustment }
import ./calendar { Day, Weekday, week_index, weekday_of }
import ./hours { Hours, whole_day }
import ./runs
import ./schedule { Change, Layer, Scope }
import ./store { Place, Store }

// A one-day plan takes no notice of `weekdays`.
pub data Plan { place: Place, scope: Scope, weekdays: List<Weekday> = [], adjustment: Adjustment }
pub Plan is Json

pub fn days_in(scope: Scope, weekdays: [Weekday]) -> List<Day> {
  scope.days().filter(day => scope is :once(_) or weekdays.has(weekday_of(day)))
}

// A place's own hours on a day, once they've been adjusted.
pub fn adjusted(
  store: Store,
  counter: Text?,
  day: Day,
  adjustment: Adjustment,
  top: Layer,
) -> Hours? {
  hours = try adjustment.applied_to(store.schedule_of(counter).hours_on(day, top: top))
  if counter is none { hours } else { after_midnight(hours, store.shown(none, day, top: top)) }
}

// In a store that's open until 3 am, a counter's "1 am to 2 am" is at the end of the day.
pub fn after_midnight(hours: Hours, store_hours: Hours) -> Hours {
  :open(span) = hours else return hours
  later = Hours.spanning(span.opens + whole_day, span.closes + whole_day) else return hours
  is_later = hours.within(store_hours) is :closed and later.within(store_hours) is :open(_)
  if is_later { later } else { hours }
}

fn Plan.hours_on(self, store: Store, day: Day) -> Hours? {
  if @scope is not :once(_) and not @weekdays.has(weekday_of(day)) { return none }
  adjusted(store, @place.counter, day, @adjustment, @scope.layer())
}

// Every change holds whole hours, so that a later weekly schedule can't show through an exception.
// A date range may therefore take several, if the hours that it adjusts differ along the way.
pub fn Plan.changes(self, store: Store) -> List<Change> {
  claim if @scope is :once(_) { result.size == 1 and result[0].scope == @scope }

  if @scope is :range(range) {
    return runs.as_ranges(range.first, @scope.days().map(day => @hours_on(store, day)))
  }

  var week: [Hours?; 7] = [none; 7]
  for day in @scope.days() { week[week_index(day)] = @hours_on(store, day) }
  [Change { scope: @scope, week }]
}

// The store as it would be with this plan.
pub fn Plan.applied_to(self, store: Store) -> Store {
  // A one-day plan never alters another day.
  claim if @scope is :once(only) {
    every day: Day {
      every counter: Text? {
        if day != only and store.has(counter) {
          result.shown(counter, day) == store.shown(counter, day)
        }
      }
    }
  }

  changes = @changes(store)
  if changes is [only] { return store.with_change(@place.counter, only) }

  var changed = copy store
  for change in changes { changed.add(@place.counter, change) }
  changed
}

// Permanent changes with different first days give the same hours in either order, whether they're
// for the store or for its counters.
pub proof fn first_days_decide(store: Store, one: Plan, other: Plan, counter: Text?, day: Day) {
  require one.scope is :onward(first) and other.scope is :onward(later) and first < later
  require store.has(one.place.counter) and store.has(other.place.counter) and store.has(counter)
  claim other.applied_to(one.applied_to(store)).shown(counter, day)
    == one.applied_to(other.applied_to(store)).shown(counter, day)
}
