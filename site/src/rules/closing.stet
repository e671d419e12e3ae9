// Closing a place for the rest of the day, at the press of a button.
import ./adjustment { Adjustment, Times }
import ./calendar { Day }
import ./finder { status_text }
import ./hours { ClockTime, Hours, Span, clock_time, placed_if_small, whole_day }
import ./plan { Plan, adjusted, other_days_stay }
import ./schedule { Scope }
import ./store { Place, Store }
import ./words { day_text, time_text }

part proofs/closing

const quarter_hour = 15

// The moment at which a closing ends a day, counted from the start of that day.
pub type Cutoff = Int where 0 <= it < 2 * whole_day

// For a press at this time on the calendar, in the hours of `day`.
pub fn cutoff_for(day: Day, date: Day, time: ClockTime) -> Cutoff {
  (date - day) * whole_day + time / quarter_hour * quarter_hour
}

// The one-day change for a press at this time on the calendar. Returns none if the place is shut.
pub fn closing_plan(store: Store, place: Place, date: Day, time: ClockTime) -> Plan? {
  claim result?.scope == store.open_day(place.counter, date, time).map(day => Scope.once(day))
  claim if result is some(plan) { plan.place == place }

  // The place keeps that day's hours up to the last quarter hour before the press, and no others.
  // Only a store can lose those too, and only if one of its counters has a permanent change.
  claim if result is some(plan) and plan.applied_to(store) returns changed {
    day = plan.scope.first()
    (before, after) = (store.shown(place.counter, day), changed.shown(place.counter, day))
    is_cut_at((date - day) * whole_day + time - time % 15, before, after)
      or (after is :closed and place.counter is none and has_permanent_counter_change(store))
  }

  // It never adds open time, on any day, at the store or at any of its counters.
  claim if result is some(plan) and plan.applied_to(store) returns changed {
    adds_no_open_time(store, changed)
  }

  day = try store.open_day(place.counter, date, time)
  cutting_plan(store, place, day, cutoff_for(day, date, time))
}

// The one-day change that takes away whatever hours a place has on `day` from `closes` on. If they
// end sooner it holds them as they are, so that no range or schedule can lengthen them.
pub fn cutting_plan(store: Store, place: Place, day: Day, closes: Cutoff) -> Plan {
  require store.has(place.counter)
  claim result.place == place and result.scope == :once(day)

  // Whatever the day's hours are, it keeps just those before that moment, and adds no open time.
  claim if result.applied_to(store) returns changed {
    (before, after) = (store.shown(place.counter, day), changed.shown(place.counter, day))
    is_cut_at(closes, before, after)
      or (after is :closed and place.counter is none and has_permanent_counter_change(store))
  }

  claim if result.applied_to(store) returns changed { adds_no_open_time(store, changed) }

  early = Plan {
    place,
    scope: :once(day),
    adjustment: ending_at(closes, store, place.counter, day),
  }

  cut = early.applied_to(store)
  proof ending_cuts_the_day(store, early, cut, day, closes)
  if not opens_a_counter(store, cut, day) {
    proof cutting_adds_nothing(store, early, cut, day, closes)
    return early
  }

  proof only_permanent_changes_open_counters(store, early, cut, day, closes)
  all_day = Plan { ..early, adjustment: :closed }
  proof closing_all_day_adds_nothing(store, all_day, day)
  all_day
}

spec fn is_cut_at(closes: Int, before: Hours, after: Hours) -> Bool {
  every minute: Int {
    after.covers(minute) == (before.covers(minute) and minute < closes)
  }
}

spec fn has_permanent_counter_change(store: Store) -> Bool {
  any _, own in store.counters { not own.permanent.is_empty() }
}

pub spec fn adds_no_open_time(before: Store, after: Store) -> Bool {
  every counter: Text? {
    every day: Day {
      every minute: Int {
        if before.has(counter) and after.shown(counter, day).covers(minute) {
          before.shown(counter, day).covers(minute)
        }
      }
    }
  }
}

// Whether any time is left goes by what's shown. But a counter keeps its own opening time, even if
// its store opens later.
fn ending_at(closes: Cutoff, store: Store, counter: Text?, day: Day) -> Adjustment {
  claim ends_at(closes, result, store.own_hours(counter, day), store.shown(counter, day))

  own = store.own_hours(counter, day)
  (:open(shown), :open(span)) = (store.shown(counter, day), own) else return :closed
  if closes <= shown.opens { return :closed }
  left = Span { ..span, closes: min(closes, span.closes) }
  alone = Times { closes: clock_time(left.closes) }
  if Adjustment.times(alone).applied_to(own) == :open(left) { return :times(alone) }
  :times(Times { ..alone, opens: clock_time(left.opens) })
}

// A counter's small hours follow its store's night. Without that night they're the morning's, where
// a permanent change that had been passed over may make sense, and stretch them across the day.
fn opens_a_counter(store: Store, changed: Store, day: Day) -> Bool {
  claim result == any name, _ in store.counters { gains(store, changed, name, day) }

  store.counters.any((name, _) => changed.shown(name, day).go_outside(store.shown(name, day)))
}

// Whether a place's hours for the trading day that's under way have still to begin.
pub fn is_yet_to_open(store: Store, counter: Text?, date: Day, time: ClockTime) -> Bool {
  (day, minute) = store.trading_time(date, time)
  store.shown(counter, day) is :open(span) and minute < span.opens
}

// What the editor is told before saying yes to a `closing_plan`.
pub fn closing_text(plan: Plan, store: Store, date: Day, time: ClockTime) -> Text {
  (counter, day, changed) = (plan.place.counter, plan.scope.first(), plan.applied_to(store))
  what = if plan.adjustment.time_of(:closing) is some(closes) {
    "It will close at {time_text(closes)}."
  } else {
    "It will be closed all day on {day_text(day, date)}."
  }

  if changed.open_day(counter, date, time) is some(next)
      and changed.shown(counter, next) is :open(span) {
    return "{what} But its hours for {day_text(next, date)} began at {time_text(span.opens)}, so it will still be shown open. Close it again to end those too."
  }

  "{what} {status_text(changed, counter, date, time)}."
}
