// Why a press takes away the rest of one day, and adds nothing.
part of closing

// Whether the adjustment ends a place's `own` hours by `closes`, or closes it if none would be
// shown.
spec fn ends_at(closes: Int, adjustment: Adjustment, own: Hours, shown: Hours) -> Bool {
  (:open(span), :open(seen)) = (own, shown) else return adjustment is :closed
  if closes <= seen.opens { return adjustment is :closed }
  adjustment.applied_to(own) is some(:open(left))
    and left.opens == span.opens
    and left.closes == min(closes, span.closes)
}

spec fn gains(before: Store, after: Store, counter: Text?, day: Day) -> Bool {
  hours = after.shown(counter, day)
  hours.within(before.shown(counter, day)) != hours
}

// Whether `changed` is the store with a one-day plan that ends its place's hours at `closes`.
spec fn is_ending(store: Store, plan: Plan, changed: Store, day: Day, closes: Int) -> Bool {
  counter = plan.place.counter
  store.has(counter)
    and plan.scope == :once(day)
    and ends_at(closes, plan.adjustment, store.own_hours(counter, day), store.shown(counter, day))
    and plan.applied_to(store) returns _
    and identical(plan.applied_to(store), changed)
}

proof fn ending_cuts_the_day(store: Store, plan: Plan, changed: Store, day: Day, closes: Int) {
  require is_ending(store, plan, changed, day, closes)

  spec counter = plan.place.counter
  claim is_cut_at(closes, store.shown(counter, day), changed.shown(counter, day))

  if plan.adjustment.applied_to(store.own_hours(counter, day)) is some(left) {
    prove adjusted(store, counter, day, plan.adjustment, :day) == left
    prove changed.schedule_of(counter).gives(left, day)
      and changed.schedule_of(counter).layer_on(day) == :day
    prove changed.own_hours(counter, day) == left
  }
}

proof fn cutting_adds_nothing(store: Store, plan: Plan, changed: Store, day: Day, closes: Int) {
  require is_ending(store, plan, changed, day, closes)
  require is_cut_at(
    closes,
    store.shown(plan.place.counter, day),
    changed.shown(plan.place.counter, day),
  )
  require every name, _ in store.counters { not gains(store, changed, name, day) }
  claim adds_no_open_time(store, changed)

  prove every counter: Text? {
    every other: Day {
      if store.has(counter) and other != day {
        changed.shown(counter, other) == store.shown(counter, other)
      }
    }
  } by {
    if store.has(counter) and other != day { other_days_stay(store, plan, counter, other) }
  }
}

proof fn only_permanent_changes_open_counters(
  store: Store,
  plan: Plan,
  changed: Store,
  day: Day,
  closes: Int,
) {
  require is_ending(store, plan, changed, day, closes)
  require is_cut_at(
    closes,
    store.shown(plan.place.counter, day),
    changed.shown(plan.place.counter, day),
  )
  claim every name, own in store.counters {
    if gains(store, changed, name, day) {
      plan.place.counter is none and not own.permanent.is_empty()
    }
  } by {
    if plan.place.counter is none and own.permanent.is_empty() {
      (was, now) = (store.shown(none, day), changed.shown(none, day))
      prove changed.schedule.permanent == store.schedule.permanent
        and changed.schedule.week == store.schedule.week
      prove changed.schedule.agrees_weekly_with(store.schedule, day)
      prove identical(changed.schedule_of(name), own)
      prove every store_hours: Hours {
        own.hours_on(day, store_hours: store_hours)
          == placed_if_small(own.hours_on(day), store_hours)
      }

      prove now is :closed
        or (now is :open(left)
          and was is :open(span)
          and left.opens == span.opens
          and left.closes <= span.closes)
      prove placed_if_small(own.hours_on(day), now).within(now) is :closed
        or placed_if_small(own.hours_on(day), now) == placed_if_small(own.hours_on(day), was)
    }
  }
}

proof fn closing_all_day_adds_nothing(store: Store, plan: Plan, day: Day) {
  require plan.place.counter is none and plan.scope == :once(day) and plan.adjustment is :closed
  claim if plan.applied_to(store) returns changed {
    changed.shown(none, day) is :closed and adds_no_open_time(store, changed)
  }

  if plan.applied_to(store) returns changed { prove changed.shown(none, day) is :closed }
}
