// Works through generated queues, and checks every report against a plain model after each step.
import json
import ./calendar { Day, days_through }
import ./desk { Desk, Refusal, Status }
import ./drawn { Hour, Offset, Shop, Term, Wish, as_ranges }
import ./fixtures { draft_of, mill, open, sheet_of, today }
import ./hours { hour }
import ./loading { loaded }
import ./model { Model, Sign, expect_hours, makes_sense }
import ./preview { outlook }
import ./proposal { propose }
import ./report { Report }
import ./store { Place }

// A report gives the hours that a Wish would set, or else tells of a visit on the Wish's first day.
data Told { wish: Wish, visit: Visit? }
data Visit { at: Hour, was_open: Bool }

// A visit is from 4 am to 3 am the next night.
fn Visit.time(self) -> Int { @at + 4 }

fn Told.about(self) -> Wish {
  if @visit is none { @wish } else { Wish { ..@wish, term: :once } }
}

fn Told.report(self) -> Report {
  plan = @about().plan()
  Report {
    place: plan.place,
    scope: plan.scope,
    weekdays: plan.weekdays,
    says: match @visit {
      none => :hours(plan.adjustment)
      some(visit) if visit.was_open => :open_at(visit.time() * hour)
      some(visit) => :shut_at(visit.time() * hour)
    },
    received: today,
  }
}

// A new schedule is judged by its first week.
fn Told.days(self) -> List<Day> {
  first = today + @wish.start
  days_through(first, first + if @about().term == :onward { 6 } else { 30 })
    .filter(day => @about().covers(day))
}

// The first day whose hours cover the time of a visit.
fn Told.covering_day(self, visit: Visit, hours: Model, is_counter: Bool) -> Day? {
  filed = today + @wish.start
  [filed - 1, filed, filed + 1].first_where(day => {
    hours.shown(is_counter, day) is some(open)
      and open.opens <= visit.time() + 24 * (filed - day) < open.closes
  })
}

fn Told.fits(self, hours: Model, day: Day) -> Bool {
  if @visit is some(visit) {
    return visit.was_open == (@covering_day(visit, hours, @wish.is_counter) is not none)
  }

  Sign { opens, closes } = hours.shown(@wish.is_counter, day) else return @wish.sets == :closed
  @wish.sets == :opens(opens % 24)
    or @wish.sets == :closes(closes % 24)
    or @wish.sets == :both(opens % 24, closes % 24)
}

// A report says nothing of a day on which it makes no sense, or that's shut for a closure inside
// it.
fn Told.is_silent_on(self, hours: Model, day: Day) -> Bool {
  not makes_sense(@wish.sets, hours.shown(@wish.is_counter, day))
    or hours.is_shut_inside(@about(), day)
}

fn Told.is_true(self, hours: Model) -> Bool {
  term = @about().term
  views: List<Model> = if term == :onward {
    [hours.up_to(term)]
  } else {
    [hours, hours.up_to(term)]
  }

  views.any(view => {
    @days().any(day => @fits(view, day))
      and @days().all(day => @fits(view, day) or @is_silent_on(view, day))
  })
}

data Entry { id: Int, told: Told, status: Status = :waiting }

// `amendments` has the id of each change that `hours` has had applied, and `loads` has them by
// load.
data Queue {
  hours: Model,
  amendments: List<Int> = [],
  entries: List<Entry> = [],
  loads: List<List<Int>> = [],
}

fn Queue.objection(self, wish: Wish, answered: Entry?) -> Refusal? {
  if answered is some(entry) and entry.status != :waiting { return :already_decided }
  if not @hours.is_altered_by(wish) { return :alters_nothing }
  told = (try answered).told
  after = Model { ..@hours, applied: @hours.applied + [wish] }

  // A visit is about the day that the store is shown open for at that time, if there is one.
  open_day = if told.visit is some(visit) { told.covering_day(visit, @hours, false) } else { none }
  days: List<Day> = if open_day is some(day) { [day] } else { told.days() }
  is_touched = (told.is_true(after) and not told.is_true(@hours)) or days.any(day => {
    after.shown(told.wish.is_counter, day) != @hours.shown(told.wish.is_counter, day)
  })

  if is_touched { none } else { :misses_report }
}

fn Queue.publish(edit self, edit desk: Desk, wish: Wish, answered: Entry?) {
  (plan, answering) = (wish.plan(), answered?.id)
  expect desk.objection(plan, answering) == @objection(wish, answered)
  :ready(preview) = outlook(desk, Map(), draft_of(plan), answering, today) else {
    expect @objection(wish, answered) is not none
    return
  }

  id = desk.publish(plan, answering, today)
  before = copy @hours
  @hours.applied.push(wish)
  @amendments.push(id)
  for edit entry in @entries {
    if entry.id == answering {
      entry.status = :applied(id)
    } else if entry.status == :waiting and entry.told.is_true(@hours) {
      if not entry.told.is_true(before) { entry.status = :explained(id) }
    }
  }

  // The editor was told beforehand which ones it would close.
  expect preview.closes
    == @entries.filter(entry => entry.status == :explained(id)).map(entry => entry.id)
}

fn Queue.load(edit self, edit desk: Desk, wishes: [Wish]) {
  file = sheet_of(wishes.map(wish => wish.row()))
  desk = loaded(desk, file, "hours.csv", today)
  expect loaded(desk, file, "hours.csv", today) == desk

  fresh = wishes.filter(wish => not @hours.applied.any(had => had.is_same_as(wish)))
  ids: List<Int> = desk.amendments.keys()[@amendments.size..]
  expect ids.size == fresh.size
  stages = List.filled_by(fresh.size + 1, count => {
    Model { ..@hours, applied: @hours.applied + fresh[..count] }
  })

  for edit entry in @entries {
    truths = stages.map(stage => entry.told.is_true(stage))
    if entry.status != :waiting or truths[0] or not truths[fresh.size] { continue }
    entry.status =
      :explained(ids[truths.find_last_where(truth => not truth) else panic("the first is false")])
  }

  @hours.applied.extend(fresh)
  @amendments.extend(ids)
  if not ids.is_empty() { @loads.push(ids) }
}

fn Queue.withdraw(edit self, ids: [Int]) {
  before = copy @hours
  for id in ids {
    at = @amendments.find(id) else panic("it's published")
    _ = @amendments.remove(at)
    _ = @hours.applied.remove(at)
  }

  for edit load in @loads { load.retain(id => not ids.has(id)) }
  @loads.retain(load => not load.is_empty())
  for edit entry in @entries {
    :applied(closer) | :explained(closer) = entry.status else continue
    is_lost = entry.told.is_true(before) and not entry.told.is_true(@hours)
    if ids.has(closer) or is_lost { entry.status = :waiting }
  }
}

const queue_size = 6
type Pick = Int where 0 <= it < queue_size

// Changes that are made from a report's own words are likelier to explain it, and others like it.
type Step =
  | grant(Pick)
  | grant_as(Pick, Term<Offset>)
  | grant_at_store(Pick)
  | answer(Pick, Wish)
  | publish(Wish)
  | reject(Pick)
  | reopen(Pick)
  | withdraw(Pick)
  | load([Pick; 3], Wish)
  | withdraw_load(Pick)

fn Queue.take_step(edit self, edit desk: Desk, step: Step) {
  match step {
    :grant(at) => @publish(edit desk, copy @entries[at].told.wish, copy @entries[at])
    :grant_as(at, term) => @publish(edit desk, Wish { ..@entries[at].told.wish, term }, none)
    :grant_at_store(at) =>
      @publish(edit desk, Wish { ..@entries[at].told.wish, is_counter: false }, copy @entries[at])
    :answer(at, wish) => @publish(edit desk, wish, copy @entries[at])
    :publish(wish) => @publish(edit desk, wish, none)
    :reject(at) => if @entries[at].status == :waiting {
      desk.reject(@entries[at].id, "No")
      @entries[at].status = :rejected("No")
    } else {
      expect desk.reject(@entries[at].id, "No") fails Refusal.already_decided
    }
    :reopen(at) => {
      desk.reopen(@entries[at].id)
      if @entries[at].status is :rejected(_) { @entries[at].status = :waiting }
    }
    :withdraw(at) => if not @amendments.is_empty() {
      id = @amendments[at % @amendments.size]
      desk.withdraw(id)
      @withdraw([id])
    }
    :load(picks, other) => {
      var wishes: List<Wish> = picks[..].map(at => @entries[at].told.wish)
      wishes.insert(2, other)
      @load(edit desk, wishes.map(wish => wish.accepted()))
    }
    :withdraw_load(at) => if not @loads.is_empty() {
      desk.withdraw_load(copy desk.loads().reversed()[at % @loads.size].load)
      @withdraw(copy @loads[at % @loads.size])
    }
  }
}

// Each report has a twin at another store, which has to stay waiting.
fn expect_queue_as_modeled(shop: Shop, reports: [Told], steps: [Step]) {
  var desk = shop.desk(), queue = Queue { hours: Model { shop } }
  quay = Place { store: "Quay" }
  for place in [quay, Place { ..quay, counter: "Pharmacy" }] {
    desk.add_place(place, [open(8, 21); 7])
  }

  for told in reports {
    filed = told.report()
    queue.entries.push(Entry { id: desk.file(filed), told })
    _ = desk.file(Report { ..filed, place: Place { ..filed.place, store: quay.store } })
  }

  for step in steps {
    queue.take_step(edit desk, step)
    expect queue.entries.map(entry => desk.reports.get(entry.id)?.status)
      == queue.entries.map(entry => some(entry.status))
    expect desk.waiting_for(mill.store)
      == queue.entries.filter(entry => entry.status == :waiting).map(entry => entry.id)
    expect desk.waiting_for(quay.store).size == reports.size
    expect desk.amendments.keys() == queue.amendments
    expect desk.loads().reversed().map(load => load.changes)
      == queue.loads.map(ids => Int(ids.size))
  }

  expect_hours(desk, queue.hours)
  expect json.decode<Desk>(json.encode(desk)) == desk
}

test "reports are closed and reopened as the model says, whatever the editor does" (
  shop: Shop,
  reports: [Told; queue_size],
  steps: [Step; 10],
) {
  expect_queue_as_modeled(shop, reports, steps)
}

test "several reports of the same few days are closed and reopened as the model says" (
  shop: Shop,
  reports: [Told; queue_size],
  steps: [Step; 10],
) {
  crowded =
    reports.map(told => Told { ..told, wish: Wish { ..told.wish, start: told.wish.start % 2 } })
  expect_queue_as_modeled(shop, crowded, steps)
}

test "reports that a file's rows make true and false again are closed as the model says" (
  shop: Shop,
  reports: [Told; queue_size],
  files: [([Pick; 3], Wish); 3],
  steps: [Step; 3],
) {
  crowded = reports.map(told => Told { ..told, wish: Wish { ..told.wish, start: 0 } })
  loads = files[..].map(((picks, wish)) => Step.load(picks, Wish { ..wish, start: 0 }))
  expect_queue_as_modeled(shop, crowded, steps[..1] + loads + steps[1..] + [Step.withdraw_load(0)])
}

test "reports of ranges, with closures among them, are closed and reopened as the model says" (
  shop: Shop,
  wishes: [Wish; queue_size],
  picks: [Pick; 6],
  steps: [Step; 4],
) {
  reports = as_ranges(wishes).map(wish => Told { wish, visit: none })
  expect_queue_as_modeled(shop, reports, picks.map(at => Step.grant(at)) + steps[..])
}

test "a report is said to be right already just if it's met, and no day that's shown says otherwise" (
  shop: Shop,
  told: Told,
  wishes: [Wish; 3],
) {
  var desk = shop.desk(), queue = Queue { hours: Model { shop } }
  for wish in [told.about()] + wishes[..] { queue.publish(edit desk, wish, none) }
  (about, under) = (told.about(), queue.hours.up_to(told.about().term))
  is_denied = days_through(today, today + 48).any(day => {
    about.covers(day)
      and not told.fits(queue.hours, day)
      and (not told.is_silent_on(queue.hours, day) or told.fits(under, day))
  })

  expect (propose(desk, Map(), told.report()).finding == :already_right)
    == (told.is_true(queue.hours) and not is_denied)
}
