// Changes that are published together, from a file.
part of desk

// Each change that's published, in its plain form, with the id of its newest amendment.
pub fn Desk.published(self) -> Map<Plan, Int> {
  claim every plan: Plan {
    result.has(plan) == any _, made in @amendments { made.plan.plain() == plan }
  }

  var found = Map<Plan, Int>()
  for id, made in @amendments { found[made.plan.plain()] = id }
  found
}

// Publishes the plans in order, even those that alter nothing yet. It skips those that the desk had
// before it began.
pub fn Desk.publish_all(edit self, plans: [Plan], file: Str, today: Day) {
  require every plan in plans { @store_at(plan.place) is not none }

  (known, unmet) = (@published(), @unmet())
  load = Load { id: @next_id, file }
  for plan in plans {
    if not known.has(plan.plain()) { @add_loaded(Amendment { plan, made: today, load }, unmet) }
  }
}

// The waiting reports that the hours don't yet agree with.
fn Desk.unmet(self) -> Set<Int> {
  var ids = Set<Int>()
  for id, filed in @reports {
    store = @stores.get(filed.report.place.store) else continue
    if filed.status is :waiting and not filed.report.is_met_by(store) { ids.add(id) }
  }

  ids
}

// The reports that were `unmet` when the load began are judged again after each of its changes. So
// one ends up closed only if it's true at the end, and by the last change that made it so.
fn Desk.add_loaded(edit self, made: Amendment, unmet: Set<Int>) {
  plan = made.plan
  store = copy @store_at(plan.place) else panic("a load has only the desk's places")
  changed = plan.applied_to(store)
  for id, edit filed in @reports {
    if filed.report.place.store != plan.place.store or not unmet.has(id) { continue }
    if is_closed_by(filed, plan, store, changed) {
      filed.status = :explained(@next_id)
    } else if not filed.report.is_met_by(changed) {
      filed.status = :waiting
    }
  }

  @stores[plan.place.store] = changed
  @amendments[@next_id] = made
  @next_id += 1
}

// A load, and how many of its changes are still published.
pub data Standing { load: Load, made: Day, changes: Int = 0 }

// The newest comes first.
pub fn Desk.loads(self) -> List<Standing> {
  var found = Map<Int, Standing>()
  for _, amendment in @amendments {
    load = amendment.load else continue
    found.get_or_insert(load.id, Standing { load, made: amendment.made }).changes += 1
  }

  found.values().reversed()
}

// Its places stay.
pub fn Desk.withdraw_load(edit self, load: Load) {
  @withdraw_all(Set.of(@amendments.keys().filter(id => @amendments.get(id)?.load == load)))
}
