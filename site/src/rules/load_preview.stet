// What loading a spreadsheet would do, worked out before the editor commits to it.
import ./calendar { Day }
import ./desk { Desk }
import ./loading { Entry, batch_for }
import ./plan { Plan, days_in }
import ./report { Report }
import ./sales { Till }
import ./sheet { Problem }
import ./store { Place, Store }
import ./warnings { row_notes }
import ./words { day_text, plan_text }

pub data Count { added: Int = 0, skipped: Int = 0 }

// A row of changes. Each of its `notes` is given once, with the places that it's true of.
pub data Line {
  key number: Int,
  text: Text,
  changes: Count = Count {},
  notes: Map<Text, List<Place>> = Map(),
}

pub data LoadPreview { stores: Count, counters: Count, closes: List<Report>, lines: List<Line> }

pub fn LoadPreview.changes(self) -> Count {
  Count {
    added: @lines.sum(line => line.changes.added),
    skipped: @lines.sum(line => line.changes.skipped),
  }
}

pub fn LoadPreview.has_news(self) -> Bool { @stores.added + @counters.added + @changes().added > 0 }

pub type LoadOutlook = ready(LoadPreview) | refused(List<Problem>)

pub fn load_outlook(desk: Desk, tills: Map<Place, Till>, text: Str, today: Day) -> LoadOutlook {
  batch = batch_for(desk, text, today) catch refused { return :refused(refused.problems) }
  (known, after) = (desk.published(), batch.published("", today))
  had = batch.entries.flat_map(entry => entry.plans.filter_map(plan => known.get(plan.plain())))
  overrides = overrides_in(after, Set.of(had), today)

  var stores = copy batch.desk.stores, lines = List<Line>()
  for entry in batch.entries {
    var line = Line { number: entry.row.line, text: entry_text(entry, today) }
    for plan in entry.plans {
      if known.get(plan.plain()) is some(id) {
        line.changes.skipped += 1
        line.add_note(overrides.get(id) else continue, plan.place)
        continue
      }

      edit store = stores.get(plan.place.store) else panic("a batch has its plans' places")
      changed = plan.applied_to(store)
      for note in row_notes(plan, store, changed, tills, today) { line.add_note(note, plan.place) }
      line.changes.added += 1
      store = changed
    }

    lines.push(line)
  }

  closes = desk.waiting().filter_map(id => {
    filed = try after.reports.get(id)
    if filed.status is :waiting { none } else { some(filed.report) }
  })

  (added, skipped) = (batch.added.count(is_store), batch.skipped.count(is_store))
  :ready(LoadPreview {
    stores: Count { added, skipped },
    counters: Count { added: batch.added.size - added, skipped: batch.skipped.size - skipped },
    closes,
    lines,
  })
}

fn is_store(place: Place) -> Bool { place.counter is none }

fn Line.add_note(edit self, note: Str, place: Place) { @notes.get_or_insert(note, []).push(place) }

fn entry_text(entry: Entry, today: Day) -> Text {
  plan = entry.plans[0]
  places = if entry.row.store is none {
    "Every {plan.place.counter else "store"}"
  } else {
    plan.place.name()
  }

  "{places}: {plan_text(plan, today)}"
}

// A note for each of these amendments that a newer one overrides. The desk's changes are applied
// afresh, to see the hours that each one left.
fn overrides_in(desk: Desk, ids: Set<Int>, today: Day) -> Map<Int, Text> {
  var notes = Map<Int, Text>(), stores = Map<Text, Store>()
  if ids.is_empty() { return notes }
  for id, made in desk.amendments {
    now = desk.store_at(made.plan.place) else panic("no change outlives its place")
    edit then = stores.get_or_insert(made.plan.place.store, now.without_changes())
    then = made.plan.applied_to(then)
    if not ids.has(id) { continue }
    days = overridden_days(made.plan, then, now)
    first = days.first() else continue
    more = if days.size == 1 { "" } else { " and later" }
    notes[id] =
      "This is skipped, and something newer overrides it on {day_text(first, today)}{more}."
  }

  notes
}

// The days on which a plan had its way `then`, and hasn't `now`. A counter's may have lost it to
// another change of its own, or to its store's.
fn overridden_days(plan: Plan, then: Store, now: Store) -> List<Day> {
  (counter, wanted) = (plan.place.counter, plan.adjustment)

  // One repeating week would find an override, and the second shows whether it goes on.
  days_in(now.until_repeating(counter, plan.scope, 2), plan.weekdays).filter(day => {
    (not wanted.matches(now.own_hours(counter, day))
        and wanted.matches(then.own_hours(counter, day)))
      or (not wanted.matches(now.shown(counter, day)) and wanted.matches(then.shown(counter, day)))
  })
}
