// Whatever might surprise an editor about a plan, in the form and in the preview of a load.
import ./calendar { Day }
import ./desk { alters }
import ./draft { farthest }
import ./evidence { tally }
import ./hours { End }
import ./plan { Plan, adjusted, closed_days_in, days_in }
import ./sales { Till }
import ./schedule { PermanentChange, Range, Scope }
import ./store { Place, Store }
import ./words { adjustment_text, date_text, dates_text, day_text, weekdays_text }

// The form lists the `notes`, and gives the two dates beside its button. `takeover` is the first
// day of the first permanent change that overrides the plan, and `replaces` the first on which the
// plan alters the hours of another range.
pub data Warnings { notes: List<Text>, takeover: Day?, replaces: Day? = none }

// `changed` is the store with the plan.
pub fn warnings_for(plan: Plan, store: Store, changed: Store, today: Day) -> Warnings {
  var found = limits(plan, store, today)
  found.notes.append(times_affected(plan, store, changed, today))
  if counters_affected(plan, store, changed) is some(note) { found.notes.push(note) }
  found.replaces = first_replaced(plan, store, changed)
  found
}

// Just the warnings of where a plan won't have its way, which may be why it's refused.
pub fn limits(plan: Plan, store: Store, today: Day) -> Warnings {
  later = takeovers(plan, store)
  days = days_in(plan.scope, plan.weekdays)
    .filter(day => not store.is_closed_inside(plan.place.counter, plan.scope, day))
  var notes = later.map(change => takeover_text(change, today))
  for note in [
    closures_standing(plan, store, today),
    exceptions_outranking(plan, store, today),
    days_skipped(plan, store, days, today),
    counter_cut_short(plan, store, days),
  ] {
    notes.push(note else continue)
  }

  Warnings { notes, takeover: later.first()?.first }
}

// A row of a load gets the form's warnings, and a note for each thing that the form would refuse or
// show in another way.
pub fn row_notes(
  plan: Plan,
  store: Store,
  changed: Store,
  tills: Map<Place, Till>,
  today: Day,
) -> List<Text> {
  by_hand = warnings_for(plan, store, changed, today)
  var notes = take by_hand.notes
  if not alters(plan, store, changed) {
    notes.insert(0, "This wouldn't change what the store finder shows yet, but it's kept.")
  }

  if by_hand.replaces is some(day) { notes.push(replacing_text(day, today)) }
  if tills.get(plan.place) is some(till) and tally(plan, store, till).worse > 0 {
    notes.push("This goes against the sales of some of its days.")
  }

  if plan.scope.first() < today - farthest { notes.push("This began over five years ago.") }
  notes
}

// The permanent changes that start later than this one, and replace a time that it sets.
fn takeovers(plan: Plan, store: Store) -> List<PermanentChange> {
  change = plan.permanent() else return []
  (counter, changed) = (plan.place.counter, plan.applied_to(store))
  store.schedule_of(counter).permanent.filter(later => {
    later.first > change.first and days_in(:onward(later.first), later.weekdays).any(day => {
      hours = changed.own_hours(counter, day, top: :weekly)
      change.covers(day) and End.all.any(end => {
        change.adjustment.names(end)
          and later.adjustment.names(end)
          and hours.time_of(end) == later.adjustment.time_of(end)
          and hours.time_of(end) != change.adjustment.time_of(end)
      })
    })
  })
}

fn takeover_text(later: PermanentChange, today: Day) -> Text {
  what = "{adjustment_text(later.adjustment)} · {weekdays_text(later.weekdays)}"
  "“{what}” overrides this from {date_text(later.first, today)}."
}

fn closures_standing(plan: Plan, store: Store, today: Day) -> Text? {
  closed = closed_days_in(store, plan.place.counter, plan.scope, plan.weekdays)
  if closed.is_empty() { return none }
  "{dates_text(closed, today)} {if closed.size == 1 { "stays" } else { "stay" }} closed."
}

fn exceptions_outranking(plan: Plan, store: Store, today: Day) -> Text? {
  own = store.schedule_of(plan.place.counter)
  outranked = days_in(reach_of(plan, store), plan.weekdays)
    .filter(day => Int(own.layer_on(day)) > Int(plan.scope.layer()))
  if outranked.is_empty() { return none }
  "A dated exception outranks this on {some_days(outranked, today)}."
}

// A weekly schedule goes on for good, so it may meet any exception that's been published.
fn reach_of(plan: Plan, store: Store) -> Scope {
  :onward(first) = plan.scope else return plan.scope
  last = store.schedule_of(plan.place.counter).exceptions
    .filter_map(exception => exception.scope.last())
    .max()
  :range(Range { first, last: max(first, last else first) })
}

// Here and below, `days` are those of the plan's that no closure keeps from it.
fn days_skipped(plan: Plan, store: Store, days: [Day], today: Day) -> Text? {
  (counter, layer) = (plan.place.counter, plan.scope.layer())
  skipped = days.filter(day => adjusted(store, counter, day, plan.adjustment, layer) is none)
  if skipped.is_empty() { return none }
  "It needs both times on {some_days(skipped, today)}, which would be left alone."
}

fn counter_cut_short(plan: Plan, store: Store, days: [Day]) -> Text? {
  (counter, layer) = (plan.place.counter, plan.scope.layer())
  is_cut = counter is not none and days.any(day => {
    adjusted(store, counter, day, plan.adjustment, layer) is some(hours)
      and hours.go_outside(store.shown(none, day, top: layer))
  })

  if is_cut { "The counter is shown open only while the store is." } else { none }
}

// Opening at 11 from today would leave no sense in closing at 10 am from next month. That change
// would then be passed over, and the editor would lose a time without having named it.
fn times_affected(plan: Plan, store: Store, changed: Store, today: Day) -> List<Text> {
  if plan.scope is not :onward(_) { return [] }
  counter = plan.place.counter
  days = store.schedule_of(counter).permanent
    .flat_map(other => days_in(:onward(other.first), other.weekdays))
  End.all.filter(end => not plan.adjustment.names(end)).filter_map(end => {
    first = try days
      .filter(day => {
        store.own_hours(counter, day, top: :weekly).time_of(end)
          != changed.own_hours(counter, day, top: :weekly).time_of(end)
      })
      .min()
    "The {end.name} time also changes from {day_text(first, today)}, since this affects whether a later change makes sense."
  })
}

fn counters_affected(plan: Plan, store: Store, changed: Store) -> Text? {
  if plan.place.counter is not none { return none }
  top = plan.scope.layer()
  names = store.counters.keys().filter(name => {
    plan.scope.days()
      .any(day => store.shown(name, day, top: top) != changed.shown(name, day, top: top))
  })

  if names.is_empty() { return none }
  "This also changes what's shown for {names.join(" and ")}."
}

// The first day on which a range alters the hours that another range gives its place.
fn first_replaced(plan: Plan, store: Store, changed: Store) -> Day? {
  if plan.scope is not :range(_) { return none }
  counter = plan.place.counter
  days_in(plan.scope, plan.weekdays).first_where(day => {
    store.schedule_of(counter).layer_on(day) == :season
      and store.own_hours(counter, day) != changed.own_hours(counter, day)
  })
}

pub fn replacing_text(day: Day, today: Day) -> Text {
  "This replaces another range from {date_text(day, today)}."
}

fn some_days(days: [Day], today: Day) -> Text {
  match days {
    [only] => day_text(only, today)
    [first, second] => "{day_text(first, today)} and {day_text(second, today)}"
    else => "{day_text(days[0], today)} and {days.size - 1} more days"
  }
}
