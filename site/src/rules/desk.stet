// The editor's desk: every store's published hours, the reports, and what was decided about them.
import json { Json }
import unicode
import ./calendar { Day }
import ./closing {
  Cutoff, adds_no_open_time, closing_plan, cutoff_for, cutting_plan, is_yet_to_open,
}
import ./hours { ClockTime, Hours, after_midnight, hour, whole_day }
import ./plan { Plan }
import ./report { Report }
import ./store_v1 { StoreV1 }
import ./store_v2 { with_closure_dates }
import ./schedule { Layer, Schedule, Scope }
import ./store { Place, Store }

part desk_closings
part desk_loads
part proofs/desk

// A report that was `applied` or `explained` has the id of the amendment that closed it.
pub type Status = waiting | applied(Int) | explained(Int) | rejected(Text)

pub data Filed { report: Report, status: Status = :waiting }

// One loading of a file of hours. It has the id of the first amendment that it made.
pub data Load { id: Int, file: Text }

// A plan that an editor has published: by hand, as part of a `load`, or with "Close now", which was
// `pressed` at that time. Such a closing's plan is worked out again from its `cutoff` whenever the
// hours beneath it change. One that an earlier release saved has no cutoff until then.
pub data Amendment {
  plan: Plan,
  made: Day,
  load: Load? = none,
  pressed: ClockTime? = none,
  cutoff: Cutoff? = none,
}

pub type Refusal =
  | gone
  | already_decided
  | other_store
  | alters_nothing
  | misses_report
  | no_name
  | name_taken
  | closed_already
  | not_open_yet

// Stores are known by their names, and reports and amendments by ids that are never used again.
pub type Desk {
  pub readonly stores: Map<Text, Store> = Map(),
  pub readonly reports: Map<Int, Filed> = Map(),
  pub readonly amendments: Map<Int, Amendment> = Map(),
  next_id: Int = 1,
}
  claim every id, _ in @reports { id < @next_id }

pub Desk is Json {
  version = 3
  fn upgrade(take old: DeskV2) -> Desk {
    var stores = Map<Text, Store>()
    for name, store in old.stores {
      stores[name] = with_closure_dates(store, name, old.amendments.values().map(made => made.plan))
    }

    Desk { stores, reports: old.reports, amendments: old.amendments, next_id: old.next_id }
  }
}

type DeskV2 {
  stores: Map<Text, Store> = Map(),
  reports: Map<Int, Filed> = Map(),
  amendments: Map<Int, Amendment> = Map(),
  next_id: Int = 1,
}
  claim every id, _ in @reports { id < @next_id }

pub DeskV2 is Json {
  version = 2
  fn upgrade(take old: DeskV1) -> DeskV2 {
    var stores = Map<Text, Store>()
    for name, store in old.stores {
      stores[name] = store.upgraded(name, old.amendments.values().map(made => made.plan))
    }

    DeskV2 { stores, reports: old.reports, amendments: old.amendments, next_id: old.next_id }
  }
}

type DeskV1 {
  stores: Map<Text, StoreV1> = Map(),
  reports: Map<Int, Filed> = Map(),
  amendments: Map<Int, Amendment> = Map(),
  next_id: Int = 1,
}
  claim every id, _ in @reports { id < @next_id }

pub DeskV1 is Json

// Nothing refers to a place that has gone, and no report stays closed by a change that has. Each
// method that edits a desk claims to keep this. It isn't a claim on the type, since saved work that
// failed it would then be thrown out whole.
spec fn Desk.is_sound(self) -> Bool {
  opaque

  (every id, made in @amendments { id < @next_id and @has(made.plan.place) })
    and every _, filed in @reports { @has(filed.report.place) and @accounts_for(filed) }
}

spec fn Desk.accounts_for(self, filed: Filed) -> Bool {
  if filed.status is :applied(id) | :explained(id) {
    @amendments.get(id) is some(made) and made.plan.place.contains(filed.report.place)
  }
}

spec fn Desk.has(self, place: Place) -> Bool {
  @stores.get(place.store) is some(store) and store.has(place.counter)
}

pub fn Desk.new(take stores: Map<Text, Store> = Map()) -> Desk {
  claim result.is_sound()

  Desk { stores }
}

pub fn Desk.store_at(self, place: Place) -> read Store? {
  store = try @stores.get(place.store)
  if store.has(place.counter) { store } else { none }
}

// A store's reports are kept together, since one change often answers several of them.
fn Desk.in_order(self) -> List<Int> {
  @stores.keys()
    .flat_map(name => @reports.keys().filter(id => @reports.get(id)?.report.place.store == name))
}

fn Desk.is_waiting(self, id: Int) -> Bool { @reports.get(id)?.status == :waiting }

pub fn Desk.waiting(self) -> List<Int> { @in_order().filter(id => @is_waiting(id)) }

// Those of a store and of its counters.
pub fn Desk.waiting_for(self, store: Str) -> List<Int> {
  @reports.keys().filter(id => @is_waiting(id) and @reports.get(id)?.report.place.store == store)
}

pub fn Desk.closed(self) -> List<Int> { @in_order().filter(id => not @is_waiting(id)) }

// The other reports that were closed by the same amendment as this one.
pub fn Desk.closed_with(self, id: Int) -> List<Int> {
  amendment = @reports.get(id)?.amendment() else return []
  @reports.keys().filter(other => other != id and @reports.get(other)?.amendment() == amendment)
}

// The newest comes first.
pub fn Desk.amendments_at(self, store: Str) -> List<Int> {
  @amendments.keys().filter(id => @amendments.get(id)?.plan.place.store == store).reversed()
}

// The next report that's waiting, going round at the end of the queue.
pub fn Desk.next_after(self, id: Int) -> Int? {
  ids = @in_order()
  at = try ids.find(id)
  (ids[at + 1..] + ids[..at]).first_where(other => @is_waiting(other))
}

pub fn Desk.waiting_at(self, place: Place) -> List<Report> {
  store = @store_at(place) else return []
  @reports.values()
    .filter(filed => filed.status is :waiting and filed.report.place == place)
    .map(filed => filed.report.refiled(store))
}

pub fn Desk.file(edit self, take report: Report) -> Int {
  claim if (old self).is_sound() { @is_sound() }
  claim succeeds == (old self).has(report.place)
  claim if succeeds { @reports.get(result) == Filed { report } }
  claim every id, filed in old @reports { @reports.get(id) == filed }

  if @store_at(report.place) is none { fail Refusal.gone }
  @reports[@next_id] = Filed { report }
  @next_id += 1
  @next_id - 1
}

// Whether `filed` is a waiting report that the plan would explain. `store` is the plan's.
pub fn is_closed_by(filed: Filed, plan: Plan, store: Store, changed: Store) -> Bool {
  filed.status is :waiting
    and filed.report.place.store == plan.place.store
    and filed.report.is_explained(store, changed)
}

// Says why a plan can't be published, either by itself or as the answer to a report.
pub fn Desk.objection(self, plan: Plan, answering: Int?) -> Refusal? {
  store = @store_at(plan.place) else return :gone
  changed = plan.applied_to(store)
  if answering is some(id) {
    filed = @reports.get(id) else return :gone
    if filed.status is not :waiting { return :already_decided }
    if filed.report.place.store != plan.place.store { return :other_store }
    if not alters(plan, store, changed) { return :alters_nothing }

    // An editor may know better than the report, but has to change a day that it's about.
    if not filed.report.is_touched(store, changed) { return :misses_report }
  }

  if alters(plan, store, changed) { none } else { :alters_nothing }
}

// It counts if it's seen at once, or only after the exceptions that hide it have passed.
pub fn alters(plan: Plan, store: Store, changed: Store) -> Bool {
  counter = plan.place.counter
  [Layer.day, plan.scope.layer()].any(top => {
    telling_scopes(plan, store).any(scope => {
      scope.days()
        .any(day => store.shown(counter, day, top: top) != changed.shown(counter, day, top: top))
    })
  })
}

// A counter's permanent change may not show until some other change makes room for it.
fn telling_scopes(plan: Plan, store: Store) -> List<Scope> {
  if plan.scope is not :onward(_) or plan.place.counter is none { return [plan.scope] }
  permanent = store.schedule.permanent + store.schedule_of(plan.place.counter).permanent
  [plan.scope]
    + permanent.map(change => Scope.onward(change.first))
    + store.schedule.exceptions.map(change => change.scope)
}

// Returns the amendment's id.
pub fn Desk.publish(edit self, plan: Plan, answering: Int?, today: Day) -> Int {
  claim if (old self).is_sound() { @is_sound() }
  claim succeeds == ((old self).objection(plan, answering) is none)
  claim if fails { identical(self, old self) }
  claim if succeeds { @amendments.get(result) == Amendment { plan, made: today } }
  claim if succeeds { result == @next_id - 1 }

  // The plan's store gets the plan, and no other is touched.
  claim if succeeds and (old @stores).get(plan.place.store) is some(store) {
    @stores.get(plan.place.store) == plan.applied_to(store)
  }

  claim if succeeds
      and plan.scope is :once(_)
      and (old @stores).get(plan.place.store) is some(store) {
    @stores.get(plan.place.store) is some(changed)
      and changed.extends_by_one(store, plan.place.counter)
  }

  claim every name, store in old @stores { name == plan.place.store or @stores.get(name) == store }

  // The other reports that it explains are closed, and the rest stay as they were.
  claim if succeeds and (old @stores).get(plan.place.store) is some(store) {
    every id, filed in old @reports {
      @reports.get(id)
        == if id == answering {
          Filed { ..filed, status: :applied(result) }
        } else if filed.status is :waiting
            and filed.report.place.store == plan.place.store
            and not filed.report.is_met_by(store)
            and filed.report.is_met_by(plan.applied_to(store)) {
              Filed { ..filed, status: :explained(result) }
            } else {
              filed
            }
    }
  }

  // Nobody's report is closed unread unless it's met, though an exception may still outrank it.
  claim every id, filed in old @reports {
    if id != answering and @reports.get(id) != filed {
      @stores.get(filed.report.place.store) is some(store) and filed.report.is_met_by(store)
    }
  }

  if @objection(plan, answering) is some(refusal) { fail refusal }
  store = copy @stores.get(plan.place.store) else panic("a missing store is an objection")
  amendment = @next_id
  changed = plan.applied_to(store)
  for id, edit filed in @reports {
    invariant @reports.keys() == (old @reports).keys()
    invariant every other, was in old @reports {
      @reports.get(other) is some(now)
        and now.report == was.report
        and now.status
          == if _rest.has(other) {
            was.status
          } else if other == answering {
            :applied(amendment)
          } else if is_closed_by(was, plan, store, changed) {
            :explained(amendment)
          } else {
            was.status
          }
    }

    if id == answering {
      filed.status = :applied(amendment)
    } else if is_closed_by(filed, plan, store, changed) {
      filed.status = :explained(amendment)
    }
  }

  @stores[plan.place.store] = changed
  @amendments[amendment] = Amendment { plan, made: today }
  @next_id += 1
  proof publishing_is_sound(old self, self, plan)
  amendment
}

// Says why a place can't be closed, or else gives the change for a press at this date and time.
pub fn Desk.closing_at(self, place: Place, date: Day, time: ClockTime) -> Plan {
  store = @store_at(place) else fail Refusal.gone
  if closing_plan(store, place, date, time) is some(plan) { return plan }
  if is_yet_to_open(store, place.counter, date, time) { fail Refusal.not_open_yet }
  fail Refusal.closed_already
}

// Returns the amendment's id.
pub fn Desk.close_now(edit self, place: Place, date: Day, time: ClockTime, today: Day) -> Int {
  claim if (old self).is_sound() { @is_sound() }
  claim if fails { identical(self, old self) }

  // It's published just if the place was open at the press, by the hours that it has now.
  claim succeeds
    == ((old self).store_at(place) is some(store)
      and store.open_for(place.counter, date, time) is not none)

  // The store gets that one change, and no other store is touched.
  claim if succeeds {
    (old @stores).get(place.store) is some(store)
      and closing_plan(store, place, date, time) is some(change)
      and @stores.get(place.store) == change.applied_to(store)
      and @amendments.get(result) == Amendment {
        plan: change,
        made: today,
        pressed: time,
        cutoff: cutoff_for(change.scope.first(), date, time),
      }
  }

  // So `withdraw` can take it back exactly.
  claim if succeeds and (old self).is_sound() and (old @stores).get(place.store) is some(store) {
    @has_just_closed(store, result)
  }

  claim every name, store in old @stores { name == place.store or @stores.get(name) == store }

  plan = @closing_at(place, date, time)
  proof a_closing_has_no_objection(self, place, date, time, plan)
  id = @publish(plan, none, today)
  cutoff = cutoff_for(plan.scope.first(), date, time)
  @amendments[id] = Amendment { plan, made: today, pressed: time, cutoff }
  id
}

pub fn Desk.reject(edit self, id: Int, reason: Str) {
  claim if (old self).is_sound() { @is_sound() }
  claim identical(@stores, old @stores)
  claim succeeds == ((old @reports).get(id)?.status == :waiting)
  claim every other, filed in old @reports {
    is_rejected = other == id and filed.status is :waiting
    @reports.get(other)
      == if is_rejected { Filed { ..filed, status: :rejected(reason) } } else { filed }
  }

  edit filed = @reports.get(id) else fail Refusal.gone
  if filed.status is not :waiting { fail Refusal.already_decided }
  filed.status = :rejected(reason)
}

// Puts a rejected report back in the queue.
pub fn Desk.reopen(edit self, id: Int) {
  claim if (old self).is_sound() { @is_sound() }
  claim identical(@stores, old @stores)
  claim every other, filed in old @reports {
    is_reopened = other == id and filed.status is :rejected(_)
    @reports.get(other) == if is_reopened { Filed { ..filed, status: :waiting } } else { filed }
  }

  edit filed = @reports.get(id) else return
  if filed.status is :rejected(_) { filed.status = :waiting }
}

// The store's other plans are applied afresh, since a later one may have taken a time from this
// one. The reports that it closed go back in the queue, with any others that are no longer met.
pub fn Desk.withdraw(edit self, amendment: Int) {
  claim if (old self).is_sound() { @is_sound() }
  claim if not (old @amendments).has(amendment) { identical(self, old self) }

  // That amendment goes, and no other store is touched.
  claim if (old self).store_of(amendment) is some(name) {
    not @amendments.has(amendment)
      and every other, store in old @stores { other == name or @stores.get(other) == store }
  }

  // The others stay, though a closing at that store may be cut afresh.
  claim every id: Int {
    id == amendment
      or @amendments.get(id) == (old @amendments).get(id)
      or ((old self).store_of(id) == (old self).store_of(amendment)
        and is_recut((old @amendments).get(id), @amendments.get(id)))
  }

  // Those reports are reopened, and the rest stay as they were.
  claim @reports.keys() == (old @reports).keys()
  claim if (old self).store_of(amendment) is some(name) {
    (old @stores).get(name) is some(before)
      and @stores.get(name) is some(after)
      and every id, filed in old @reports {
        is_reopened = filed.report.place.store == name and filed.is_undone(amendment, before, after)
        @reports.get(id) == if is_reopened { Filed { ..filed, status: :waiting } } else { filed }
      }
  }

  // Straight after "Close now", the store gets back just the schedules that it had.
  claim every earlier: Store {
    if (old self).has_just_closed(earlier, amendment) {
      (old self).store_of(amendment) is some(name)
        and @stores.get(name) is some(store)
        and store.has_schedules_of(earlier)
    }
  }

  if not @amendments.has(amendment) { return }
  gone = Set.of([amendment])
  undone = @stores_before_closing(amendment) else @apply_afresh(gone)
  @withdraw_all(gone, undone)
}

// The store as it was before "Close now", if that made this amendment and it's still the store's
// newest. Applying the others afresh could alter the hours that an earlier release gave them.
fn Desk.stores_before_closing(self, amendment: Int) -> Map<Text, Store>? {
  claim every earlier: Store {
    if @has_just_closed(earlier, amendment) {
      @store_of(amendment) is some(name)
        and result is some(stores)
        and stores.get(name) is some(store)
        and store.has_schedules_of(earlier)
    }
  }

  made = try @amendments.get(amendment)
  place = made.plan.place
  is_newest =
    @amendments.all((id, other) => id <= amendment or other.plan.place.store != place.store)
  if made.pressed is none or not is_newest { return none }
  var stores = Map<Text, Store>()
  stores[place.store] = (try @store_at(place)).without_last_exception(place.counter)
  stores
}

// They go at once, so a report is judged only by the hours before and after. `undone` has just
// the stores that lose any, as they're to be.
fn Desk.withdraw_all(edit self, gone: Set<Int>, undone: Map<Text, Store>) {
  proved require @has_places_of(undone)
  proved require every name: Text { undone.has(name) == @has_any_at(gone, name) }

  claim if (old self).is_sound() { @is_sound() }
  claim every place: Place { @has(place) == (old self).has(place) }
  claim every name, store in undone { identical(@stores.get(name), some(store)) }
  claim every id: Int {
    @amendments.get(id) == if gone.has(id) { none } else { (old @amendments).get(id) }
  }

  claim every name: Text {
    @stores.has(name) == (old @stores).has(name)
      and ((old self).has_any_at(gone, name)
        or identical(@stores.get(name), (old @stores).get(name)))
  }

  claim @reports.keys() == (old @reports).keys()
  claim every id, filed in old @reports {
    name = filed.report.place.store
    is_reopened = (old self).has_any_at(gone, name)
      and (old @stores).get(name) is some(before)
      and @stores.get(name) is some(after)
      and filed.amendment() is some(closer)
      and (gone.has(closer)
        or (filed.report.is_met_by(before) and not filed.report.is_met_by(after)))
    @reports.get(id) == if is_reopened { Filed { ..filed, status: :waiting } } else { filed }
  }

  @amendments.retain((id, _) => not gone.has(id))
  for _, edit filed in @reports {
    invariant @reports.keys() == (old @reports).keys()
    invariant every id, was in old @reports {
      is_reopened = not _rest.has(id)
        and @stores.get(was.report.place.store) is some(earlier)
        and undone.get(was.report.place.store) is some(later)
        and was.amendment() is some(by)
        and (gone.has(by) or (was.report.is_met_by(earlier) and not was.report.is_met_by(later)))
      @reports.get(id) is some(judged)
        and judged.report == was.report
        and judged.status == if is_reopened { :waiting } else { was.status }
    }

    closer = filed.amendment() else continue
    before = @stores.get(filed.report.place.store) else continue
    now = undone.get(filed.report.place.store) else continue
    is_lost = filed.report.is_met_by(before) and not filed.report.is_met_by(now)
    if gone.has(closer) or is_lost { filed.status = :waiting }
  }

  for name, store in undone {
    invariant every other: Text {
      is_done = undone.has(other) and not _rest.has(other)
      identical(
        @stores.get(other),
        if is_done { undone.get(other) } else { (old @stores).get(other) },
      )
    }

    @stores[name] = store
  }

  proof withdrawing_is_sound(old self, self, gone)
}

// Returns just the stores that have any of these amendments, with their others applied afresh. The
// closings among those get new plans, so that the amendments still say what the hours are.
fn Desk.apply_afresh(edit self, gone: Set<Int>) -> Map<Text, Store> {
  claim every name: Text { result.has(name) == @has_any_at(gone, name) }
  claim @has_places_of(result)
  claim identical(self, Desk { ..old self, amendments: @amendments })
  claim every id: Int {
    @amendments.get(id) == (old @amendments).get(id)
      or ((old self).store_of(id) is some(name)
        and result.has(name)
        and is_recut((old @amendments).get(id), @amendments.get(id)))
  }

  claim if (old self).is_sound() { @is_sound() }

  var stores = Map<Text, Store>()
  for id, made in @amendments {
    invariant @has_places_of(stores)
    invariant every name: Text {
      stores.has(name) == any done, _ in @amendments {
        not _rest.has(done) and gone.has(done) and @store_of(done) == name
      }
    }

    name = made.plan.place.store
    if gone.has(id) and not stores.has(name) and @stores.get(name) is some(store) {
      stores[name] = store.without_changes()
    }
  }

  for id in @amendments.keys() {
    if gone.has(id) { continue }
    made = @amendments.get(id) else panic("the id came from the desk")
    edit store = stores.get(made.plan.place.store) else continue
    kept = @cut_afresh(id, made, store, gone)
    store = kept.plan.applied_to(store)
    @amendments[id] = kept
  }

  stores
}

spec fn Desk.has_any_at(self, amendments: Set<Int>, store: Text) -> Bool {
  any id, _ in @amendments { amendments.has(id) and @store_of(id) == store }
}

// Whether each of these stores has just the counters that it has on the desk.
spec fn Desk.has_places_of(self, stores: Map<Text, Store>) -> Bool {
  every name, store in stores {
    @stores.get(name) is some(own)
      and every counter: Text? { store.has(counter) == own.has(counter) }
  }
}

// Whether this amendment closed it, or else another did, and the hours have stopped agreeing.
spec fn Filed.is_undone(self, amendment: Int, before: Store, after: Store) -> Bool {
  @status is :applied(closer) | :explained(closer)
    and (closer == amendment or (@report.is_met_by(before) and not @report.is_met_by(after)))
}

// The name of an amendment's store, if they're both on the desk.
spec fn Desk.store_of(self, amendment: Int) -> Text? {
  name = (try @amendments.get(amendment)).plan.place.store
  if @stores.has(name) { name } else { none }
}

// The amendment that closed the report.
pub fn Filed.amendment(self) -> Int? {
  match @status {
    :applied(id) | :explained(id) => id
    :waiting | :rejected(_) => none
  }
}

pub fn Desk.places(self) -> List<Place> {
  claim every name, _ in @stores { result.has(Place { store: name }) }

  var places = List<Place>()
  for name, store in @stores { places.append(store.places(name)) }
  places
}

// Names are compared as a person would, since that's how a file of sales is matched to them.
pub fn name_key(place: Place) -> (Text, Text) {
  (unicode.name_key(place.store), unicode.name_key(place.counter else ""))
}

pub fn Desk.add_place(edit self, place: Place, week: [Hours; 7]) {
  claim if (old self).is_sound() { @is_sound() }

  if (place.counter else place.store).is_blank() { fail Refusal.no_name }
  if @places().any(other => name_key(other) == name_key(place)) { fail Refusal.name_taken }
  name = place.counter else {
    @stores[place.store] = Store { schedule: Schedule(week) }
    return
  }

  edit store = @stores.get(place.store) else fail Refusal.gone
  var own = week
  for at in 0..7 {
    // Small hours are placed afresh for each day, so they're kept as they were given.
    if not week[at].are_small() { own[at] = after_midnight(week[at], store.schedule.week[at]) }
  }

  store.counters[name] = Schedule(own)
}

// Its reports and amendments go with it, and a store's counters do too.
pub fn Desk.remove_place(edit self, place: Place) {
  claim if (old self).is_sound() { @is_sound() }

  // Other places keep their reports.
  claim every id, filed in old @reports {
    @reports.get(id) == if place.contains(filed.report.place) { none } else { some(filed) }
  }

  claim every other: Place {
    @has(other) == ((old self).has(other) and not place.contains(other))
  }

  @reports.retain((_, filed) => not place.contains(filed.report.place))
  @amendments.retain((_, amendment) => not place.contains(amendment.plan.place))
  if place.counter is none {
    @stores.retain((name, _) => name != place.store)
  } else if edit @stores.get(place.store) is some(store) {
    store.counters.retain((name, _) => name != place.counter)
  }

  proof removing_is_sound(old self, self, place)
}
