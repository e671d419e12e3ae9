import ./drawn { Wish, as_ranges }
import ./fixtures { mill_store }
import ./plan { days_in }
import ./runs

// Version 2 kept a closure from its first closed day to its last.
fn as_saved(plan: Plan, store: Store) -> Store {
  closure = plan.closure() else return plan.applied_to(store)
  wanted = closure.scope.days().map(day => closure.hours_on(day))
  store.with_exception(plan.place.counter, runs.as_ranges(closure.scope.first(), wanted)[0])
}

test "each closure gets its dates back, and nothing else changes" (wishes: [Wish; 8]) {
  plans = (wishes[..4] + as_ranges(wishes[4..]))
    .map(wish => wish.plan())
    .filter(plan => not days_in(plan.scope, plan.weekdays).is_empty())
    // Only the closures' dates differ between the versions if no range is laid over one.
    .sorted_by(plan => plan.closure() is not none)
  var saved = mill_store(), today = mill_store()
  for plan in plans {
    (saved, today) = (as_saved(plan, saved), plan.applied_to(today))
  }

  expect with_closure_dates(saved, "Mill", plans) == today
}
