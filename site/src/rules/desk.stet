// The editor's desk: every store's published hours, the reports, and what was decided about them.
// This file has its types, and each kind of edit has a part of its own.
import json { Json }
import unicode
import ./calendar { Day }
import ./closing {
  Cutoff, adds_no_open_time, closing_plan, cutoff_for, cutting_plan, is_yet_to_open,
}
import ./hours { ClockTime, Hours, hour, placed_in_day, whole_day }
import ./plan { Plan }
import ./report { Report }
import ./store_v1 { StoreV1 }
import ./store_v2 { with_closure_dates }
import ./schedule { Layer, Schedule, Scope }
import ./store { Place, Store }

part desk_closings
part desk_loads
part desk_places
part desk_publishing
part desk_queue
part desk_versions
part desk_withdrawals
part proofs/desk

// A report that was `applied` or `explained` has the id of the amendment that closed it.
pub type Status = waiting | applied(Int) | explained(Int) | rejected(Text)

pub data Filed { report: Report, status: Status = :waiting }

// One loading of a file of hours. It has the id of the first amendment that it made.
pub data Load { id: Int, file: Text }

// A plan that an editor has published: by hand, as part of a `load`, or with "Close now", which was
// `pressed` at that time. Such a closing's plan is worked out again from its `cutoff` when a
// withdrawal applies its store's changes afresh, and at no other time. One that an earlier release
// saved has no cutoff until then.
pub data Amendment {
  plan: Plan,
  made: Day,
  load: Load? = none,
  pressed: ClockTime? = none,
  cutoff: Cutoff? = none,
}

pub type Refusal =
  | gone
  | already_decided
  | other_store
  | alters_nothing
  | misses_report
  | no_name
  | name_taken
  | closed_already
  | not_open_yet

pub table refusal_text(refusal: Refusal) -> Str {
  :gone            => "That has been removed, perhaps in another tab."
  :already_decided => "This report has already been decided."
  :other_store     => "This change is for another store."
  :alters_nothing  => "That wouldn't change what the store finder shows."
  :misses_report   => "That wouldn't change the day that the report is about."
  :no_name         => "Give it a name."
  :name_taken      => "That name is already in use."
  :closed_already  => "It had closed already."
  :not_open_yet    => "It hadn't opened yet."
}

// Stores are known by their names, and reports and amendments by ids that are never used again.
pub type Desk {
  pub readonly stores: Map<Text, Store> = Map(),
  pub readonly reports: Map<Int, Filed> = Map(),
  pub readonly amendments: Map<Int, Amendment> = Map(),
  next_id: Int = 1,
}
  claim every id, _ in @reports { id < @next_id }

// Nothing refers to a place that has gone, and no report stays closed by a change that has. Each
// method that edits a desk claims to keep this. It isn't a claim on the type, since saved work that
// failed it would then be thrown out whole.
spec fn Desk.is_sound(self) -> Bool {
  opaque

  (every id, made in @amendments { id < @next_id and @has(made.plan.place) })
    and every _, filed in @reports { @has(filed.report.place) and @accounts_for(filed) }
}

spec fn Desk.accounts_for(self, filed: Filed) -> Bool {
  if filed.status is :applied(id) | :explained(id) {
    @amendments.get(id) is some(made) and made.plan.place.contains(filed.report.place)
  }
}

spec fn Desk.has(self, place: Place) -> Bool {
  @stores.get(place.store) is some(store) and store.has(place.counter)
}

spec fn Desk.has_change(self, plain: Plan) -> Bool {
  any _, made in @amendments { made.plan.plain() == plain }
}

// Whether a report's store is on the desk, with hours that agree with it.
spec fn Desk.meets(self, report: Report) -> Bool {
  @stores.get(report.place.store) is some(store) and report.is_met_by(store)
}

pub fn Desk.new(take stores: Map<Text, Store> = Map()) -> Desk {
  claim result.is_sound()

  Desk { stores }
}

pub fn Desk.store_at(self, place: Place) -> read Store? {
  store = try @stores.get(place.store)
  if store.has(place.counter) { store } else { none }
}

// The amendment that closed the report.
pub fn Filed.amendment(self) -> Int? {
  match @status {
    :applied(id) | :explained(id) => id
    :waiting | :rejected(_) => none
  }
}

// The newest comes first.
pub fn Desk.amendments_at(self, store: Str) -> List<Int> {
  @amendments.keys().filter(id => @amendments.get(id)?.plan.place.store == store).reversed()
}
