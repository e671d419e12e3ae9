// The chain's hours, reports and sales, which are saved in the browser. Other files can read them,
// and can change them only by calling the functions here.
import json { Json }
import storage
import ./now
import ./rules/calendar { Day, monday_of }
import ./rules/desk { Desk, Load }
import ./rules/hours { ClockTime, Hours }
import ./rules/loading { loaded }
import ./rules/plan { Plan }
import ./rules/receipts { Receipts, known_sales }
import ./rules/report { Report }
import ./rules/sales { Takings, Till }
import ./rules/store { Place }
import ./sample

// The sample's sales aren't saved, since they follow from the Monday of `sample_week`. A place
// that's been `removed` has none of them, even if its name is used again.
data Saved { desk: Desk, sample_week: Day? = none, removed: List<Place> = [] }
Saved is Json { is_saved = true }

// The sales are kept apart, so that a decision doesn't have to write them all again.
data Imported { tills: Map<Place, Till> = Map() }
Imported is Json

live slot = storage.slot("chain", sample_for(now.today))
live imported = storage.slot("sales", Imported {})

pub live desk = @slot.value.desk
pub live waiting = @desk.waiting()
live sample_week = @slot.value.sample_week
live removed = @slot.value.removed
pub live is_sample = @sample_week is not none
pub live is_unreadable = @slot.is_unreadable or @imported.is_unreadable
pub live has_imports = not @imported.value.tills.is_empty()
pub live tills = all_tills(@sample_week, @removed, @imported.value, now.today)

fn all_tills(sample_monday: Day?, gone: [Place], files: Imported, today: Day) -> Map<Place, Till> {
  var all = sample_monday.map(monday => sample.tills(monday, today)) else Map<Place, Till>()
  all.retain((place, _) => not gone.any(other => other.contains(place)))
  known_sales(all, files.tills)
}

fn sample_for(today: Day) -> Saved {
  Saved { desk: sample.desk(monday_of(today)), sample_week: monday_of(today) }
}

pub fn takings(place: Place, day: Day) -> Takings? { (try @tills.get(place)).get(day) }

// Returns the report's id.
pub fn file(report: Report) -> Int { @slot.change(saved => saved.desk.file(report)) }

// Returns false if the browser had no room for it. The page then shows a notice by itself.
pub fn publish(plan: Plan, answering: Int?) -> Bool {
  today = now.today
  _ = @slot.change(saved => saved.desk.publish(plan, answering, today))
  not @slot.has_failed
}

// It goes by the newest saved hours, which another tab may have changed since the press at this
// date and time. Returns false if the browser had no room for it, as `publish` does.
pub fn close_now(place: Place, date: Day, time: ClockTime) -> Bool {
  today = now.today
  _ = @slot.change(saved => saved.desk.close_now(place, date, time, today))
  not @slot.has_failed
}

pub fn withdraw(amendment: Int) { @slot.change(saved => saved.desk.withdraw(amendment)) }

// Returns false if the browser had no room for it. A slot goes on showing what it couldn't save, so
// this one is then put back as it was.
pub fn load_hours(text: Str, name: Str) -> Bool {
  today = now.today
  before = @slot.change(saved => replace(edit saved.desk, loaded(saved.desk, text, name, today)))
  if not @slot.has_failed { return true }
  @slot.change(saved => saved.desk = before)
  false
}

pub fn withdraw_load(load: Load) { @slot.change(saved => saved.desk.withdraw_load(load)) }

pub fn reject(id: Int, reason: Str) { @slot.change(saved => saved.desk.reject(id, reason)) }

pub fn reopen(id: Int) { @slot.change(saved => saved.desk.reopen(id)) }

pub fn add_place(place: Place, week: [Hours; 7]) {
  @slot.change(saved => saved.desk.add_place(place, week))
}

pub fn remove_place(place: Place) {
  @slot.change(saved => {
    saved.desk.remove_place(place)
    if saved.sample_week is not none { saved.removed.push(place) }
  })

  @imported.change(files => files.tills.retain((other, _) => not place.contains(other)))
}

// Returns false if the browser had no room for them.
pub fn add_sales(receipts: Receipts) -> Bool {
  @imported.change(files => receipts.add_to(edit files.tills))
  not @imported.has_failed
}

pub fn forget_sales() { @imported.set(Imported {}) }

pub fn start_over(with_sample: Bool) {
  @slot.set(if with_sample { sample_for(now.today) } else { Saved { desk: Desk() } })
  forget_sales()
}
