// Withdrawing changes, which reopens the reports that they closed.
part of desk

// What a withdrawal leaves. It has just the `stores` that lose a change, as they're to be, and
// those of their `closings` that have been cut afresh, by id.
data Remains { stores: Map<Text, Store> = Map(), closings: Map<Int, Amendment> = Map() }

// The store's other plans are applied afresh, since a later one may have taken a time from this
// one. The reports that it closed go back in the queue, with any others that are no longer met.
pub fn Desk.withdraw(edit self, amendment: Int) {
  claim if (old self).is_sound() { @is_sound() }
  claim if not (old @amendments).has(amendment) { identical(self, old self) }

  // That amendment goes, and no other store is touched.
  claim if (old self).store_of(amendment) is some(name) {
    not @amendments.has(amendment)
      and every other, store in old @stores { other == name or @stores.get(other) == store }
  }

  // The others stay, though a closing at that store may be cut afresh.
  claim every id: Int {
    id == amendment
      or @amendments.get(id) == (old @amendments).get(id)
      or ((old self).store_of(id) == (old self).store_of(amendment)
        and is_recut((old @amendments).get(id), @amendments.get(id)))
  }

  // Those reports are reopened, and the rest stay as they were.
  claim @reports.keys() == (old @reports).keys()
  claim if (old self).store_of(amendment) is some(name) {
    (old @stores).get(name) is some(before)
      and @stores.get(name) is some(after)
      and every id, filed in old @reports {
        is_reopened = filed.report.place.store == name and filed.is_undone(amendment, before, after)
        @reports.get(id) == if is_reopened { Filed { ..filed, status: :waiting } } else { filed }
      }
  }

  // Straight after "Close now", the store gets back just the schedules that it had.
  claim every earlier: Store {
    if (old self).has_just_closed(earlier, amendment) {
      (old self).store_of(amendment) is some(name)
        and @stores.get(name) is some(store)
        and store.has_schedules_of(earlier)
    }
  }

  if not @amendments.has(amendment) { return }
  gone = Set.of([amendment])
  remains = @before_closing(amendment) else @applied_afresh(gone)
  @withdraw_all(gone, remains)
}

// They go at once, so a report is judged only by the hours before and after.
fn Desk.withdraw_all(edit self, gone: Set<Int>, remains: Remains) {
  proved require @has_places_of(remains.stores)
  proved require every name: Text { remains.stores.has(name) == @has_any_at(gone, name) }
  proved require @is_recut_in(remains, gone)

  claim if (old self).is_sound() { @is_sound() }
  claim every place: Place { @has(place) == (old self).has(place) }
  claim every name, store in remains.stores { identical(@stores.get(name), some(store)) }
  claim every id: Int {
    @amendments.get(id)
      == if gone.has(id) {
        none
      } else if remains.closings.has(id) {
        remains.closings.get(id)
      } else {
        (old @amendments).get(id)
      }
  }

  claim every name: Text {
    @stores.has(name) == (old @stores).has(name)
      and ((old self).has_any_at(gone, name)
        or identical(@stores.get(name), (old @stores).get(name)))
  }

  claim @reports.keys() == (old @reports).keys()
  claim every id, filed in old @reports {
    name = filed.report.place.store
    is_reopened = (old self).has_any_at(gone, name)
      and (old @stores).get(name) is some(before)
      and @stores.get(name) is some(after)
      and filed.amendment() is some(closer)
      and (gone.has(closer)
        or (filed.report.is_met_by(before) and not filed.report.is_met_by(after)))
    @reports.get(id) == if is_reopened { Filed { ..filed, status: :waiting } } else { filed }
  }

  @amendments.retain((id, _) => not gone.has(id))
  for id, closing in remains.closings { @amendments[id] = closing }
  for _, edit filed in @reports {
    invariant @reports.keys() == (old @reports).keys()
    invariant every id, was in old @reports {
      is_reopened = not _rest.has(id)
        and @stores.get(was.report.place.store) is some(earlier)
        and remains.stores.get(was.report.place.store) is some(later)
        and was.amendment() is some(by)
        and (gone.has(by) or (was.report.is_met_by(earlier) and not was.report.is_met_by(later)))
      @reports.get(id) is some(judged)
        and judged.report == was.report
        and judged.status == if is_reopened { :waiting } else { was.status }
    }

    closer = filed.amendment() else continue
    before = @stores.get(filed.report.place.store) else continue
    now = remains.stores.get(filed.report.place.store) else continue
    is_lost = filed.report.is_met_by(before) and not filed.report.is_met_by(now)
    if gone.has(closer) or is_lost { filed.status = :waiting }
  }

  for name, store in remains.stores {
    invariant every other: Text {
      is_done = remains.stores.has(other) and not _rest.has(other)
      identical(
        @stores.get(other),
        if is_done { remains.stores.get(other) } else { (old @stores).get(other) },
      )
    }

    @stores[name] = store
  }

  proof withdrawing_is_sound(old self, self, gone)
}

// Works out what's left without these amendments, by applying the others at their stores afresh.
fn Desk.applied_afresh(self, gone: Set<Int>) -> Remains {
  claim every name: Text { result.stores.has(name) == @has_any_at(gone, name) }
  claim @has_places_of(result.stores)
  claim @is_recut_in(result, gone)

  var stores = Map<Text, Store>()
  for id, made in @amendments {
    invariant @has_places_of(stores)
    invariant every name: Text {
      stores.has(name) == any done, _ in @amendments {
        not _rest.has(done) and gone.has(done) and @store_of(done) == name
      }
    }

    name = made.plan.place.store
    if gone.has(id) and not stores.has(name) and @stores.get(name) is some(store) {
      stores[name] = store.without_changes()
    }
  }

  var closings = Map<Int, Amendment>()
  for id, made in @amendments {
    if gone.has(id) { continue }
    edit store = stores.get(made.plan.place.store) else continue
    kept = @cut_afresh(id, made, store, gone, closings)
    store = kept.plan.applied_to(store)
    if made.pressed is not none { closings[id] = kept }
  }

  Remains { stores, closings }
}

// Whether each of these closings stays, at a store that loses a change, and has only been recut.
spec fn Desk.is_recut_in(self, remains: Remains, gone: Set<Int>) -> Bool {
  every id, closing in remains.closings {
    not gone.has(id)
      and @store_of(id) is some(name)
      and remains.stores.has(name)
      and is_recut(@amendments.get(id), closing)
  }
}

spec fn Desk.has_any_at(self, amendments: Set<Int>, store: Text) -> Bool {
  any id, _ in @amendments { amendments.has(id) and @store_of(id) == store }
}

// Whether each of these stores has just the counters that it has on the desk.
spec fn Desk.has_places_of(self, stores: Map<Text, Store>) -> Bool {
  every name, store in stores {
    @stores.get(name) is some(own)
      and every counter: Text? { store.has(counter) == own.has(counter) }
  }
}

// Whether this amendment closed it, or else another did, and the hours have stopped agreeing.
spec fn Filed.is_undone(self, amendment: Int, before: Store, after: Store) -> Bool {
  @status is :applied(closer) | :explained(closer)
    and (closer == amendment or (@report.is_met_by(before) and not @report.is_met_by(after)))
}

// The name of an amendment's store, if they're both on the desk.
spec fn Desk.store_of(self, amendment: Int) -> Text? {
  name = (try @amendments.get(amendment)).plan.place.store
  if @stores.has(name) { name } else { none }
}
