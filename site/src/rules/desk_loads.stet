// Changes that are published together, from a file.
part of desk

// Each change that's published, in its plain form, with the id of its newest amendment.
pub fn Desk.published(self) -> Map<Plan, Int> {
  claim every plain: Plan { result.has(plain) == @has_change(plain) }

  var found = Map<Plan, Int>()
  for id, made in @amendments { found[made.plan.plain()] = id }
  found
}

// Publishes the plans in order, even those that alter nothing yet. It skips those that the desk had
// before it began.
pub fn Desk.publish_all(edit self, plans: [Plan], file: Str, today: Day) {
  require every plan in plans { @store_at(plan.place) is not none }

  claim if (old self).is_sound() { @is_sound() }

  // Every plan ends up published, and doing it again changes nothing.
  claim if (old self).is_sound() {
    every plan in plans { @has_change(plan.plain()) }
  }

  claim if every plan in plans { (old self).has_change(plan.plain()) } { identical(self, old self) }

  // No earlier change is lost, and a store that had all of its plans is left as it was.
  claim if (old self).is_sound() {
    every id, made in old @amendments { @amendments.get(id) == made }
  }

  claim every name, store in old @stores {
    identical(@stores.get(name), some(store)) or any plan in plans {
      plan.place.store == name and not (old self).has_change(plan.plain())
    }
  }

  // The waiting reports that have become true are closed, and the rest stay as they were.
  claim every id, filed in old @reports {
    @reports.get(id) is some(now)
      and now.report == filed.report
      and if filed.status is :waiting
          and not (old self).meets(filed.report)
          and @meets(filed.report) {
            now.status is :explained(closer) and closer >= old @next_id
          } else {
            now.status == filed.status
          }
  }

  // The reports that are `unmet` now are judged again after each change. So one ends up closed only
  // if it's true at the end, and by the last change that made it so.
  (known, unmet) = (@published(), @unmet())
  load = Load { id: @next_id, file }
  for at, plan in plans {
    invariant every place: Place { @has(place) == (old self).has(place) }
    invariant @next_id >= old @next_id
    invariant if (old self).is_sound() {
      every plain: Plan {
        if known.has(plain) { @has_change(plain) }
      }
    }

    invariant if (old self).is_sound() { @is_sound() }
    invariant if (old self).is_sound() {
      every id, made in old @amendments { @amendments.get(id) == made }
    }

    invariant if (old self).is_sound() {
      every done in plans[..at] { @has_change(done.plain()) }
    }

    invariant if every done in plans[..at] { known.has(done.plain()) } { identical(self, old self) }
    invariant every name, store in old @stores {
      identical(@stores.get(name), some(store))
        or any done in plans { done.place.store == name and not known.has(done.plain()) }
    }

    invariant every id, filed in old @reports {
      @reports.get(id) is some(now)
        and now.report == filed.report
        and if unmet.has(id) and @meets(filed.report) {
          now.status is :explained(closer) and closer >= old @next_id
        } else {
          now.status == filed.status
        }
    }

    if not known.has(plan.plain()) { _ = @add(Amendment { plan, made: today, load }, unmet) }
  }
}

// The waiting reports that the hours don't yet agree with.
fn Desk.unmet(self) -> Set<Int> {
  claim every id, filed in @reports {
    result.has(id) == (filed.status is :waiting and not @meets(filed.report))
  }

  var ids = Set<Int>()
  for id, filed in @reports {
    is_met = @stores.get(filed.report.place.store) is some(store) and filed.report.is_met_by(store)
    if filed.status is :waiting and not is_met { ids.add(id) }
  }

  ids
}

// A load, and how many of its changes are still published.
pub data Standing { load: Load, made: Day, changes: Int = 0 }

// The newest comes first.
pub fn Desk.loads(self) -> List<Standing> {
  var found = Map<Int, Standing>()
  for _, amendment in @amendments {
    load = amendment.load else continue
    found.get_or_insert(load.id, Standing { load, made: amendment.made }).changes += 1
  }

  found.values().reversed()
}

// Its places stay.
pub fn Desk.withdraw_load(edit self, load: Load) {
  claim if (old self).is_sound() { @is_sound() }
  claim every place: Place { @has(place) == (old self).has(place) }

  // Its changes go. The others stay, though a closing may be cut afresh.
  claim every id: Int {
    made = (old @amendments).get(id)
    now = @amendments.get(id)
    if made?.load == load { now is none } else { now == made or is_recut(made, now) }
  }

  // Reports reopen as they do when one change is withdrawn.
  claim if (old self).is_sound() {
    every id, filed in old @reports {
      is_reopened = filed.amendment() is some(closer)
        and (not @amendments.has(closer)
          or ((old self).meets(filed.report) and not @meets(filed.report)))
      @reports.get(id) == if is_reopened { Filed { ..filed, status: :waiting } } else { filed }
    }
  }

  gone = Set.of(@amendments.keys().filter(id => @amendments.get(id)?.load == load))
  remains = @applied_afresh(gone)
  @withdraw_all(gone, remains)
}
