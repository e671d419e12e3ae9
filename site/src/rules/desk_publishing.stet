// Publishing a change, which closes the reports that it explains.
part of desk

// Whether `filed` is a waiting report that the plan would explain. `store` is the plan's.
pub fn is_closed_by(filed: Filed, plan: Plan, store: Store, changed: Store) -> Bool {
  filed.status is :waiting
    and filed.report.place.store == plan.place.store
    and filed.report.is_explained(store, changed)
}

// Says why a plan can't be published, either by itself or as the answer to a report.
pub fn Desk.objection(self, plan: Plan, answering: Int?) -> Refusal? {
  store = @store_at(plan.place) else return :gone
  changed = plan.applied_to(store)
  if answering is some(id) {
    filed = @reports.get(id) else return :gone
    if filed.status is not :waiting { return :already_decided }
    if filed.report.place.store != plan.place.store { return :other_store }
    if not alters(plan, store, changed) { return :alters_nothing }

    // An editor may know better than the report, but has to change a day that it's about.
    if not filed.report.is_touched(store, changed) { return :misses_report }
  }

  if alters(plan, store, changed) { none } else { :alters_nothing }
}

// It counts if it's seen at once, or only after the exceptions that hide it have passed.
pub fn alters(plan: Plan, store: Store, changed: Store) -> Bool {
  counter = plan.place.counter
  [Layer.day, plan.scope.layer()].any(top => {
    telling_scopes(plan, store).any(scope => {
      scope.days()
        .any(day => store.shown(counter, day, top: top) != changed.shown(counter, day, top: top))
    })
  })
}

// A counter's permanent change may not show until some other change makes room for it.
fn telling_scopes(plan: Plan, store: Store) -> List<Scope> {
  if plan.scope is not :onward(_) or plan.place.counter is none { return [plan.scope] }
  permanent = store.schedule.permanent + store.schedule_of(plan.place.counter).permanent
  [plan.scope]
    + permanent.map(change => Scope.onward(change.first))
    + store.schedule.exceptions.map(exception => exception.scope)
}

// Returns the amendment's id.
pub fn Desk.publish(edit self, plan: Plan, answering: Int?, today: Day) -> Int {
  claim if (old self).is_sound() { @is_sound() }
  claim succeeds == ((old self).objection(plan, answering) is none)
  claim if fails { identical(self, old self) }
  claim if succeeds { @amendments.get(result) == Amendment { plan, made: today } }
  claim if succeeds { result == @next_id - 1 }

  // The plan's store gets the plan, and no other is touched.
  claim if succeeds and (old @stores).get(plan.place.store) is some(store) {
    @stores.get(plan.place.store) == plan.applied_to(store)
  }

  claim if succeeds
      and plan.scope is :once(_)
      and (old @stores).get(plan.place.store) is some(store) {
    @stores.get(plan.place.store) is some(changed)
      and changed.extends_by_one(store, plan.place.counter)
  }

  claim every name, store in old @stores { name == plan.place.store or @stores.get(name) == store }

  // The other reports that it explains are closed, and the rest stay as they were.
  claim if succeeds and (old @stores).get(plan.place.store) is some(store) {
    every id, filed in old @reports {
      @reports.get(id)
        == if id == answering {
          Filed { ..filed, status: :applied(result) }
        } else if filed.status is :waiting
            and filed.report.place.store == plan.place.store
            and not filed.report.is_met_by(store)
            and filed.report.is_met_by(plan.applied_to(store)) {
              Filed { ..filed, status: :explained(result) }
            } else {
              filed
            }
    }
  }

  // Nobody's report is closed unread unless it's met, though an exception may still outrank it.
  claim every id, filed in old @reports {
    if id != answering and @reports.get(id) != filed {
      @stores.get(filed.report.place.store) is some(store) and filed.report.is_met_by(store)
    }
  }

  if @objection(plan, answering) is some(refusal) { fail refusal }
  waiting = Set.of(@waiting_for(plan.place.store))
  @add(Amendment { plan, made: today }, waiting, answering: answering)
}

// Every change comes onto the desk here, whether it's made by hand, by "Close now" or in a load. It
// closes the report that it's `answering`. Of its store's other reports it looks only at those to
// be `judged`, closing any that it makes true, and reopening any that it leaves false. Returns its
// id.
fn Desk.add(edit self, made: Amendment, judged: Set<Int>, answering: Int? = none) -> Int {
  proved require if answering is some(id)
      and @reports.get(id) is some(filed)
      and @has(filed.report.place) {
    made.plan.place.contains(filed.report.place)
  }

  spec at = made.plan.place
  claim if (old self).is_sound() { @is_sound() }
  claim @has_change(made.plan.plain())
  claim if (old self).is_sound() {
    every plain: Plan {
      if (old self).has_change(plain) { @has_change(plain) }
    }
  }

  claim every place: Place { @has(place) == (old self).has(place) }
  claim result == old @next_id and @next_id == result + 1 and every id: Int {
    @amendments.get(id) == if id == result { some(made) } else { (old @amendments).get(id) }
  }

  claim (old @stores).get(at.store) is some(before)
    and identical(@stores.get(at.store), some(made.plan.applied_to(before)))
  claim if made.plan.scope is :once(_) and (old @stores).get(at.store) is some(before) {
    @stores.get(at.store) is some(after) and after.extends_by_one(before, at.counter)
  }

  claim every name: Text {
    name == at.store or identical(@stores.get(name), (old @stores).get(name))
  }

  claim every id, was in old @reports {
    @reports.get(id) is some(now)
      and now.report == was.report
      and now.status
        == if id == answering {
          :applied(result)
        } else if was.report.place.store != at.store or not judged.has(id) {
          was.status
        } else if was.status is :waiting
            and not (old self).meets(was.report)
            and @meets(was.report) {
              :explained(result)
            } else if not @meets(was.report) {
              :waiting
            } else {
              was.status
            }
  }

  (plan, amendment) = (made.plan, @next_id)
  store = copy @store_at(plan.place) else panic("a change is only made to one of the desk's places")
  changed = plan.applied_to(store)
  for id, edit filed in @reports {
    invariant @reports.keys() == (old @reports).keys()
    invariant every other, was in old @reports {
      @reports.get(other) is some(now)
        and now.report == was.report
        and now.status
          == if _rest.has(other) {
            was.status
          } else if other == answering {
            :applied(amendment)
          } else if was.report.place.store != plan.place.store or not judged.has(other) {
            was.status
          } else if is_closed_by(was, plan, store, changed) {
            :explained(amendment)
          } else if not was.report.is_met_by(changed) {
            :waiting
          } else {
            was.status
          }
    }

    if id == answering {
      filed.status = :applied(amendment)
      continue
    }

    if filed.report.place.store != plan.place.store or not judged.has(id) { continue }
    if is_closed_by(filed, plan, store, changed) {
      filed.status = :explained(amendment)
    } else if filed.status is not :waiting and not filed.report.is_met_by(changed) {
      filed.status = :waiting
    }
  }

  @stores[plan.place.store] = changed
  @amendments[amendment] = made
  @next_id += 1
  proof publishing_is_sound(old self, self, plan)
  amendment
}
