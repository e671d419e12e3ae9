// Why the desk stays sound, from what each of its larger edits does.
part of desk

proof fn publishing_is_sound(before: Desk, after: Desk, plan: Plan) {
  require before.has(plan.place) and every place: Place { after.has(place) == before.has(place) }
  require after.next_id > before.next_id
    and after.amendments.get(before.next_id)?.plan.place == plan.place
  require every id: Int {
    id == before.next_id or after.amendments.get(id) == before.amendments.get(id)
  }

  require every id, filed in after.reports {
    before.reports.get(id) is some(was)
      and filed.report.place == was.report.place
      and (filed.status == was.status
        or filed.status is :waiting
        or (filed.amendment() == before.next_id
          and if before.has(was.report.place) { plan.place.contains(was.report.place) }))
  }

  claim if before.is_sound() { after.is_sound() }
}

proof fn withdrawing_is_sound(before: Desk, after: Desk, gone: Set<Int>) {
  require after.next_id == before.next_id
    and every place: Place { after.has(place) == before.has(place) }
  require every id: Int {
    after.amendments.get(id)?.plan.place
      == if gone.has(id) { none } else { before.amendments.get(id)?.plan.place }
  }

  require every id, filed in after.reports {
    before.reports.get(id) is some(was)
      and filed.report.place == was.report.place
      and (filed.status is :waiting
        or (filed.status == was.status
          and if was.amendment() is some(closer) and gone.has(closer) {
            was.report.place.store != before.store_of(closer)
          }))
  }

  claim if before.is_sound() { after.is_sound() }
}

proof fn removing_is_sound(before: Desk, after: Desk, place: Place) {
  require after.next_id == before.next_id
  require every other: Place {
    after.has(other) == (before.has(other) and not place.contains(other))
  }

  require every id, made in after.amendments {
    before.amendments.get(id) == made and not place.contains(made.plan.place)
  }

  require every id, made in before.amendments {
    place.contains(made.plan.place) or after.amendments.get(id) == made
  }

  require every id, filed in after.reports {
    before.reports.get(id) == filed and not place.contains(filed.report.place)
  }

  claim if before.is_sound() { after.is_sound() }
}

// The place was open at the press, and that day's hours no longer cover it, so they've been
// altered.
proof fn a_closing_has_no_objection(
  desk: Desk,
  place: Place,
  date: Day,
  time: ClockTime,
  plan: Plan,
) {
  require desk.store_at(place) is some(store) and closing_plan(store, place, date, time) == plan
  claim if desk.objection(plan, none) returns refusal { refusal is none }

  if desk.store_at(place) is some(store) and plan.applied_to(store) returns changed {
    day = plan.scope.first()
    prove store.shown(place.counter, day).covers((date - day) * 1440 + time)
    prove not changed.shown(place.counter, day).covers((date - day) * 1440 + time)
    prove plan.scope.days()[0] == day
  }
}

// Whether this is the newest amendment, and "Close now" made it by giving the `earlier` store one
// more exception.
spec fn Desk.has_just_closed(self, earlier: Store, amendment: Int) -> Bool {
  @amendments.get(amendment) is some(made)
    and made.pressed is not none
    and (every id, _ in @amendments { id <= amendment })
    and @stores.get(made.plan.place.store) is some(store)
    and store.extends_by_one(earlier, made.plan.place.counter)
}
