// Publishing a change, which closes the reports that it explains.
part of desk

// Whether `filed` is a waiting report that the plan would explain. `store` is the plan's.
pub fn is_closed_by(filed: Filed, plan: Plan, store: Store, changed: Store) -> Bool {
  filed.status is :waiting
    and filed.report.place.store == plan.place.store
    and filed.report.is_explained(store, changed)
}

// Says why a plan can't be published, either by itself or as the answer to a report.
pub fn Desk.objection(self, plan: Plan, answering: Int?) -> Refusal? {
  store = @store_at(plan.place) else return :gone
  changed = plan.applied_to(store)
  if answering is some(id) {
    filed = @reports.get(id) else return :gone
    if filed.status is not :waiting { return :already_decided }
    if filed.report.place.store != plan.place.store { return :other_store }
    if not alters(plan, store, changed) { return :alters_nothing }

    // An editor may know better than the report, but has to change a day that it's about.
    if not filed.report.is_touched(store, changed) { return :misses_report }
  }

  if alters(plan, store, changed) { none } else { :alters_nothing }
}

// It counts if it's seen at once, or only after the exceptions that hide it have passed.
pub fn alters(plan: Plan, store: Store, changed: Store) -> Bool {
  counter = plan.place.counter
  [Layer.day, plan.scope.layer()].any(top => {
    telling_scopes(plan, store).any(scope => {
      scope.days()
        .any(day => store.shown(counter, day, top: top) != changed.shown(counter, day, top: top))
    })
  })
}

// A counter's permanent change may not show until some other change makes room for it.
fn telling_scopes(plan: Plan, store: Store) -> List<Scope> {
  if plan.scope is not :onward(_) or plan.place.counter is none { return [plan.scope] }
  permanent = store.schedule.permanent + store.schedule_of(plan.place.counter).permanent
  [plan.scope]
    + permanent.map(change => Scope.onward(change.first))
    + store.schedule.exceptions.map(change => change.scope)
}

// Returns the amendment's id.
pub fn Desk.publish(edit self, plan: Plan, answering: Int?, today: Day) -> Int {
  claim if (old self).is_sound() { @is_sound() }
  claim succeeds == ((old self).objection(plan, answering) is none)
  claim if fails { identical(self, old self) }
  claim if succeeds { @amendments.get(result) == Amendment { plan, made: today } }
  claim if succeeds { result == @next_id - 1 }

  // The plan's store gets the plan, and no other is touched.
  claim if succeeds and (old @stores).get(plan.place.store) is some(store) {
    @stores.get(plan.place.store) == plan.applied_to(store)
  }

  claim if succeeds
      and plan.scope is :once(_)
      and (old @stores).get(plan.place.store) is some(store) {
    @stores.get(plan.place.store) is some(changed)
      and changed.extends_by_one(store, plan.place.counter)
  }

  claim every name, store in old @stores { name == plan.place.store or @stores.get(name) == store }

  // The other reports that it explains are closed, and the rest stay as they were.
  claim if succeeds and (old @stores).get(plan.place.store) is some(store) {
    every id, filed in old @reports {
      @reports.get(id)
        == if id == answering {
          Filed { ..filed, status: :applied(result) }
        } else if filed.status is :waiting
            and filed.report.place.store == plan.place.store
            and not filed.report.is_met_by(store)
            and filed.report.is_met_by(plan.applied_to(store)) {
              Filed { ..filed, status: :explained(result) }
            } else {
              filed
            }
    }
  }

  // Nobody's report is closed unread unless it's met, though an exception may still outrank it.
  claim every id, filed in old @reports {
    if id != answering and @reports.get(id) != filed {
      @stores.get(filed.report.place.store) is some(store) and filed.report.is_met_by(store)
    }
  }

  if @objection(plan, answering) is some(refusal) { fail refusal }
  store = copy @stores.get(plan.place.store) else panic("a missing store is an objection")
  amendment = @next_id
  changed = plan.applied_to(store)
  for id, edit filed in @reports {
    invariant @reports.keys() == (old @reports).keys()
    invariant every other, was in old @reports {
      @reports.get(other) is some(now)
        and now.report == was.report
        and now.status
          == if _rest.has(other) {
            was.status
          } else if other == answering {
            :applied(amendment)
          } else if is_closed_by(was, plan, store, changed) {
            :explained(amendment)
          } else {
            was.status
          }
    }

    if id == answering {
      filed.status = :applied(amendment)
    } else if is_closed_by(filed, plan, store, changed) {
      filed.status = :explained(amendment)
    }
  }

  @stores[plan.place.store] = changed
  @amendments[amendment] = Amendment { plan, made: today }
  @next_id += 1
  proof publishing_is_sound(old self, self, plan)
  amendment
}
