// Version 2 of the desk saved a closure from its first closed day to its last, and not with the
// dates that it was given, which say which ranges it stands inside.
import ./calendar { Day }
import ./plan { Plan }
import ./schedule { Change, Exception, Schedule }
import ./store { Place, Store }

// The days that a range closes.
fn closed_days(change: Change) -> List<Day> {
  if change.scope is not :range(_) { return [] }
  change.scope.days().filter(day => change.hours_on(day) == :closed)
}

// The closures are in the order of the `plans` that made them. Each still closes the same days.
fn redated(saved: Schedule, place: Place, plans: [Plan]) -> Schedule {
  var closures =
    plans.filter(plan => plan.place == place).filter_map(plan => Exception.of(try plan.closure()))
  var schedule = Schedule(saved.week)
  for change in saved.permanent { schedule.add_permanent(change) }
  for change in saved.exceptions {
    days = closed_days(change)
    if not days.is_empty()
        and closures.find_where(closure => closed_days(closure) == days) is some(at) {
      schedule.add(closures.remove(at))
    } else {
      schedule.add(change)
    }
  }

  schedule
}

pub fn with_closure_dates(saved: Store, name: Str, plans: [Plan]) -> Store {
  var store = Store { schedule: redated(saved.schedule, Place { store: name }, plans) }
  for counter, own in saved.counters {
    store.counters[counter] = redated(own, Place { store: name, counter }, plans)
  }

  store
}
