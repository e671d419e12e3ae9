// What publishing a draft would do, worked out before the editor commits to it.
import ./calendar { Day }
import ./desk { Desk, Refusal, is_closed_by }
import ./draft { Draft }
import ./evidence { Tally, tally }
import ./hours { End }
import ./plan { Plan, adjusted, closed_days_in, days_in }
import ./sales { Till }
import ./schedule { Permanent, Range, Scope }
import ./store { Place, Store }
import ./words { adjustment_text, date_text, dates_text, day_text, weekdays_text }

// `closes` has the other reports that it explains, and `notes` whatever might surprise the editor.
// `takeover` is the first day of the first permanent change that overrides it, and `replaces` the
// first on which it alters the hours of another range.
pub data Preview {
  plan: Plan,
  changed: Store,
  tally: Tally,
  closes: List<Int>,
  notes: List<Text>,
  takeover: Day?,
  replaces: Day?,
}

pub type Outlook = ready(Preview) | blocked(Text)

pub table refusal_text(refusal: Refusal) -> Str {
  :gone            => "That has been removed, perhaps in another tab."
  :already_decided => "This report has already been decided."
  :other_store     => "This change is for another store."
  :alters_nothing  => "That wouldn't change what the store finder shows."
  :misses_report   => "That wouldn't change the day that the report is about."
  :no_name         => "Give it a name."
  :name_taken      => "That name is already in use."
  :closed_already  => "It had closed already."
  :not_open_yet    => "It hadn't opened yet."
}

pub fn outlook(
  desk: Desk,
  tills: Map<Place, Till>,
  draft: Draft,
  answering: Int?,
  today: Day,
) -> Outlook {
  plan = draft.plan(today) catch mistake { return :blocked(mistake.message) }
  store = desk.store_at(plan.place) else return :blocked(refusal_text(:gone))
  if desk.objection(plan, answering) is some(refusal) {
    return :blocked(([Text(refusal_text(refusal))] + limits(plan, store, today)).join(" "))
  }

  changed = plan.applied_to(store)
  closes = desk.reports.keys().filter(id => {
    id != answering
      and desk.reports.get(id) is some(filed)
      and is_closed_by(filed, plan, store, changed)
  })

  var notes = notes_on(plan, store, changed, today)
  if answering is some(id)
      and desk.reports.get(id) is some(filed)
      and not filed.report.is_met_by(changed) {
    notes.push("The hours still won't agree with all that this report says.")
  }

  counts = if tills.get(plan.place) is some(till) { tally(plan, store, till) } else { Tally {} }
  takeover = takeovers(plan, store).first()?.first
  replaces = first_replaced(plan, store, changed)
  :ready(Preview { plan, changed, tally: counts, closes, notes, takeover, replaces })
}

pub fn notes_on(plan: Plan, store: Store, changed: Store, today: Day) -> List<Text> {
  limits(plan, store, today)
    + times_affected(plan, store, changed, today)
    + counters_affected(plan, store, changed)
}

pub fn replacing_text(day: Day, today: Day) -> Text {
  "This replaces another range from {date_text(day, today)}."
}

// The first day on which a range alters the hours that another range gives its place.
pub fn first_replaced(plan: Plan, store: Store, changed: Store) -> Day? {
  if plan.scope is not :range(_) { return none }
  counter = plan.place.counter
  days_in(plan.scope, plan.weekdays).first_where(day => {
    store.schedule_of(counter).layer_on(day) == :season
      and store.own_hours(counter, day) != changed.own_hours(counter, day)
  })
}

// Where the plan won't have its way.
fn limits(plan: Plan, store: Store, today: Day) -> List<Text> {
  (counter, layer) = (plan.place.counter, plan.scope.layer())
  own = store.schedule_of(counter)
  days = days_in(plan.scope, plan.weekdays)
    .filter(day => not store.is_closed_inside(counter, plan.scope, day))
  var notes = takeovers(plan, store).map(later => {
    what = "{adjustment_text(later.adjustment)} · {weekdays_text(later.weekdays)}"
    "“{what}” overrides this from {date_text(later.first, today)}."
  })

  closed = closed_days_in(store, counter, plan.scope, plan.weekdays)
  if not closed.is_empty() {
    notes.push(
      "{dates_text(closed, today)} {if closed.size == 1 { "stays" } else { "stay" }} closed."
    )
  }

  outranked =
    days_in(reach_of(plan, store), plan.weekdays).filter(day => Int(own.layer_on(day)) > Int(layer))
  if not outranked.is_empty() {
    notes.push("A dated exception outranks this on {some_days(outranked, today)}.")
  }

  skipped = days.filter(day => adjusted(store, counter, day, plan.adjustment, layer) is none)
  if not skipped.is_empty() {
    notes.push("It needs both times on {some_days(skipped, today)}, which would be left alone.")
  }

  is_cut = counter is not none and days.any(day => {
    adjusted(store, counter, day, plan.adjustment, layer) is some(hours)
      and hours.go_outside(store.shown(none, day, top: layer))
  })

  if is_cut {
    notes.push("The counter is shown open only while the store is.")
  }

  notes
}

// The permanent changes that start later than this one, and replace a time that it sets.
fn takeovers(plan: Plan, store: Store) -> List<Permanent> {
  change = plan.permanent() else return []
  (counter, changed) = (plan.place.counter, plan.applied_to(store))
  store.schedule_of(counter).permanent.filter(later => {
    later.first > change.first and days_in(:onward(later.first), later.weekdays).any(day => {
      hours = changed.own_hours(counter, day, top: :weekly)
      change.covers(day) and End.all.any(end => {
        change.adjustment.names(end)
          and later.adjustment.names(end)
          and hours.time_of(end) == later.adjustment.time_of(end)
          and hours.time_of(end) != change.adjustment.time_of(end)
      })
    })
  })
}

// A weekly schedule goes on for good, so it may meet any exception that's been published.
fn reach_of(plan: Plan, store: Store) -> Scope {
  :onward(first) = plan.scope else return plan.scope
  last =
    store.schedule_of(plan.place.counter).exceptions.filter_map(change => change.scope.last()).max()
  :range(Range { first, last: max(first, last else first) })
}

// Opening at 11 from today would leave no sense in closing at 10 am from next month. That change
// would then be passed over, and the editor would lose a time without having named it.
fn times_affected(plan: Plan, store: Store, changed: Store, today: Day) -> List<Text> {
  if plan.scope is not :onward(_) { return [] }
  counter = plan.place.counter
  days = store.schedule_of(counter).permanent
    .flat_map(other => days_in(:onward(other.first), other.weekdays))
  End.all.filter(end => not plan.adjustment.names(end)).filter_map(end => {
    first = try days
      .filter(day => {
        store.own_hours(counter, day, top: :weekly).time_of(end)
          != changed.own_hours(counter, day, top: :weekly).time_of(end)
      })
      .min()
    "The {end.name} time also changes from {day_text(first, today)}, since this affects whether a later change makes sense."
  })
}

fn counters_affected(plan: Plan, store: Store, changed: Store) -> List<Text> {
  if plan.place.counter is not none { return [] }
  top = plan.scope.layer()
  names = store.counters.keys().filter(name => {
    plan.scope.days()
      .any(day => store.shown(name, day, top: top) != changed.shown(name, day, top: top))
  })

  if names.is_empty() {
    []
  } else {
    ["This also changes what's shown for {names.join(" and ")}."]
  }
}

fn some_days(days: [Day], today: Day) -> Text {
  match days {
    [only] => day_text(only, today)
    [first, second] => "{day_text(first, today)} and {day_text(second, today)}"
    else => "{day_text(days[0], today)} and {days.size - 1} more days"
  }
}
