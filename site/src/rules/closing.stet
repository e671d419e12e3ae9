// Closing a place for the rest of the day, at the press of a button.
import ./adjustment { Adjustment }
import ./calendar { Day }
import ./finder { status_text }
import ./hours { ClockTime, Span, whole_day }
import ./plan { Plan }
import ./store { Place, Store }
import ./words { day_text, time_text }

const quarter_hour = 15

// The one-day change for a press at this time on the calendar. Returns none if the place is shut.
pub fn closing_plan(store: Store, place: Place, date: Day, time: ClockTime) -> Plan? {
  day = try store.open_for(place.counter, date, time)
  closes = (date - day) * whole_day + time / quarter_hour * quarter_hour
  all_day = Plan { place, scope: :once(day), adjustment: :closed }

  // A counter keeps its own opening time, even if its store opens later.
  own = store.own_hours(place.counter, day)
  (:open(shown), :open(span)) =
    (store.shown(place.counter, day), own) else panic("a place that's open has hours")
  if closes <= shown.opens { return all_day }

  adjustment = Adjustment.between(own, :open(Span { ..span, closes }))
    else panic("it closes sooner than it did")
  early = Plan { ..all_day, adjustment }
  if opens_a_counter(store, early.applied_to(store), day) { all_day } else { early }
}

// A counter's small hours follow its store's night. Without that night they're the morning's, where
// a permanent change that had been passed over may make sense, and stretch them across the day.
fn opens_a_counter(store: Store, changed: Store, day: Day) -> Bool {
  store.counters.keys().any(name => {
    hours = changed.shown(name, day)
    hours.within(store.shown(name, day)) != hours
  })
}

// Whether a place's hours for the trading day that's under way have still to begin.
pub fn is_yet_to_open(store: Store, counter: Text?, date: Day, time: ClockTime) -> Bool {
  (day, minute) = store.trading_time(date, time)
  store.shown(counter, day) is :open(span) and minute < span.opens
}

// What the editor is told before saying yes to a `closing_plan`.
pub fn closing_text(plan: Plan, store: Store, date: Day, time: ClockTime) -> Text {
  (counter, day, changed) = (plan.place.counter, plan.scope.first(), plan.applied_to(store))
  what = if plan.adjustment.time_of(:closing) is some(closes) {
    "It will close at {time_text(closes)}."
  } else {
    "It will be closed all day on {day_text(day, date)}."
  }

  if changed.open_for(counter, date, time) is some(next)
      and changed.shown(counter, next) is :open(span) {
    return "{what} But its hours for {day_text(next, date)} began at {time_text(span.opens)}, so it will still be shown open. Close it again to end those too."
  }

  "{what} {status_text(changed, counter, date, time)}."
}
