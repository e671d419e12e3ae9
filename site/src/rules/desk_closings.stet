// "Close now": publishing a closing, taking it back, and cutting it afresh when another change is
// withdrawn. Which hours it takes away is in closing.stet.
part of desk

// Says why a place can't be closed, or else gives the change for a press at this date and time.
pub fn Desk.closing_at(self, place: Place, date: Day, time: ClockTime) -> Plan {
  // It could be published by hand, so "Close now" needn't ask for objections.
  claim if succeeds and @objection(result, none) returns refusal { refusal is none }

  store = @store_at(place) else fail Refusal.gone
  if closing_plan(store, place, date, time) is some(plan) {
    proof a_closing_has_no_objection(self, place, date, time, plan)
    return plan
  }

  if is_yet_to_open(store, place.counter, date, time) { fail Refusal.not_open_yet }
  fail Refusal.closed_already
}

// Returns the amendment's id.
pub fn Desk.close_now(edit self, place: Place, date: Day, time: ClockTime, today: Day) -> Int {
  claim if (old self).is_sound() { @is_sound() }
  claim if fails { identical(self, old self) }

  // It's published just if the place was open at the press, by the hours that it has now.
  claim succeeds
    == ((old self).store_at(place) is some(store)
      and store.open_day(place.counter, date, time) is not none)

  // The store gets that one change, and no other store is touched.
  claim if succeeds {
    (old @stores).get(place.store) is some(store)
      and closing_plan(store, place, date, time) is some(change)
      and @stores.get(place.store) == change.applied_to(store)
      and @amendments.get(result) == Amendment {
        plan: change,
        made: today,
        pressed: time,
        cutoff: cutoff_for(change.scope.first(), date, time),
      }
  }

  // So `withdraw` can take it back exactly.
  claim if succeeds and (old self).is_sound() and (old @stores).get(place.store) is some(store) {
    @has_just_closed(store, result)
  }

  claim every name, store in old @stores { name == place.store or @stores.get(name) == store }

  // It closes the store's waiting reports that it makes true, as any other change does.
  claim every id, filed in old @reports {
    is_explained = succeeds
      and filed.status is :waiting
      and filed.report.place.store == place.store
      and not (old self).meets(filed.report)
      and @meets(filed.report)
    @reports.get(id)
      == if is_explained { Filed { ..filed, status: :explained(old @next_id) } } else { filed }
  }

  plan = @closing_at(place, date, time)
  cutoff = cutoff_for(plan.scope.first(), date, time)
  @add(Amendment { plan, made: today, pressed: time, cutoff }, Set.of(@waiting_for(place.store)))
}

// The store as it was before "Close now", if that made this amendment and it's still the store's
// newest. Applying the others afresh could alter the hours that an earlier release gave them.
fn Desk.before_closing(self, amendment: Int) -> Remains? {
  claim every earlier: Store {
    if @has_just_closed(earlier, amendment) {
      @store_of(amendment) is some(name)
        and result is some(remains)
        and remains.stores.get(name) is some(store)
        and store.has_schedules_of(earlier)
    }
  }

  made = try @amendments.get(amendment)
  place = made.plan.place
  is_newest =
    @amendments.all((id, other) => id <= amendment or other.plan.place.store != place.store)
  if made.pressed is none or not is_newest { return none }
  var stores = Map<Text, Store>()
  stores[place.store] = (try @store_at(place)).without_last_exception(place.counter)
  Remains { stores }
}

// The amendment as it's to be applied to `store`, which has the changes before it that remain. Only
// a closing is altered. The desk still has the hours from before the withdrawal, and `recut` has
// the closings before this one.
fn Desk.cut_afresh(
  self,
  id: Int,
  made: Amendment,
  store: Store,
  gone: Set<Int>,
  recut: Map<Int, Amendment>,
) -> Amendment {
  claim if made.pressed is none { result == made } else { is_recut(made, result) }

  // Whatever remains, a closing adds no open time to it.
  claim if made.pressed is not none and result.plan.applied_to(store) returns changed {
    adds_no_open_time(store, changed)
  }

  time = made.pressed else return made
  (place, day) = (made.plan.place, made.plan.scope.first())
  cutoff = made.cutoff else @saved_cutoff(id, made, time, store, recut)
  was = (@store_at(place) else panic("no change outlives its place")).own_hours(place.counter, day)

  // A newer closing time makes no sense on a day that's closed. So if one has reopened the day,
  // this leaves the hours that remain for it.
  closes: Cutoff = if (store.shown(place.counter, day), was) is (:open(left), :open(reopened))
      and cutoff <= left.opens < reopened.closes
      and @is_retimed(id, made.plan, gone) {
    left.closes
  } else {
    cutoff
  }

  Amendment { ..made, plan: cutting_plan(store, place, day, closes), cutoff }
}

// Whether a closing's time is next replaced by a change that stays, and that names no opening time.
fn Desk.is_retimed(self, id: Int, closing: Plan, gone: Set<Int>) -> Bool {
  if closing.adjustment is :closed { return false }
  for other, newer in @amendments {
    plan = newer.plan
    if other <= id or gone.has(other) or plan.place != closing.place { continue }
    if plan.scope == closing.scope and plan.adjustment.names(:closing) {
      return newer.pressed is none and not plan.adjustment.names(:opening)
    }
  }

  false
}

// An earlier release saved the `time` of a press without its date, and the yes may have come on the
// day after. So this looks for when the place was open, by the changes that came before. If those
// have been withdrawn since, a press in the morning is taken to be the next day's.
fn Desk.saved_cutoff(
  self,
  id: Int,
  made: Amendment,
  time: ClockTime,
  store: Store,
  recut: Map<Int, Amendment>,
) -> Cutoff {
  (place, day) = (made.plan.place, made.plan.scope.first())
  if made.made <= day { return cutoff_for(day, day, time) }
  var then = store.without_changes()
  for other, earlier in @amendments {
    if other < id and earlier.plan.place.store == place.store {
      then = (recut.get(other) else earlier).plan.applied_to(then)
    }
  }

  hours = then.shown(place.counter, day)
  is_next_day = hours.covers(time + whole_day) or (not hours.covers(time) and time < 12 * hour)
  cutoff_for(day, if is_next_day { day + 1 } else { day }, time)
}

// Whether both are the same closing, of the same place and day at the same moment.
spec fn is_recut(before: Amendment?, after: Amendment?) -> Bool {
  (some(was), some(now)) = (before, after) else return false
  was.pressed is not none
    and (now.made, now.load, now.pressed) == (was.made, was.load, was.pressed)
    and now.plan.place == was.plan.place
    and now.plan.scope == :once(was.plan.scope.first())
    and (was.cutoff is none or now.cutoff == was.cutoff)
}
