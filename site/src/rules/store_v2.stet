// Version 2 of the desk saved a closure from its first closed day to its last, and not with the
// dates that it was given, which say which ranges it stands inside.
import ./calendar { Day }
import ./plan { Plan }
import ./schedule { Exception, Schedule, Timetable }
import ./store { Place, Store }

// The days that a range closes.
fn closed_days(exception: Timetable) -> List<Day> {
  if exception.scope is not :range(_) { return [] }
  exception.scope.days().filter(day => exception.hours_on(day) == :closed)
}

// The closures are in the order of the `plans` that made them. Each still closes the same days.
fn redated(saved: Schedule, place: Place, plans: [Plan]) -> Schedule {
  var closures =
    plans.filter(plan => plan.place == place).filter_map(plan => Exception.of(try plan.closure()))
  var schedule = Schedule(saved.week)
  for change in saved.permanent { schedule.add_permanent(change) }
  for exception in saved.exceptions {
    days = closed_days(exception)
    if not days.is_empty()
        and closures.find_where(closure => closed_days(closure) == days) is some(at) {
      schedule.add(closures.remove(at))
    } else {
      schedule.add(exception)
    }
  }

  schedule
}

pub fn with_closure_dates(saved: Store, name: Str, plans: [Plan]) -> Store {
  var store = Store { schedule: redated(saved.schedule, Place { store: name }, plans) }
  for counter, own in saved.counters {
    store.counters[counter] = redated(own, Place { store: name, counter }, plans)
  }

  store
}
