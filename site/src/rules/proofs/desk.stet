// Why the desk stays sound, from what each of its larger edits does.
part of desk

proof fn publishing_is_sound(before: Desk, after: Desk, plan: Plan) {
  require before.has(plan.place) and every place: Place { after.has(place) == before.has(place) }
  require after.next_id > before.next_id
    and after.amendments.get(before.next_id)?.plan.place == plan.place
  require every id: Int {
    id == before.next_id or after.amendments.get(id) == before.amendments.get(id)
  }

  require every id, filed in after.reports {
    before.reports.get(id) is some(was)
      and filed.report.place == was.report.place
      and (filed.status == was.status
        or filed.status is :waiting
        or (filed.amendment() == before.next_id
          and if before.has(was.report.place) { plan.place.contains(was.report.place) }))
  }

  claim if before.is_sound() { after.is_sound() }
}

proof fn withdrawing_is_sound(before: Desk, after: Desk, gone: Set<Int>) {
  require after.next_id == before.next_id
    and every place: Place { after.has(place) == before.has(place) }
  require every id: Int {
    after.amendments.get(id) == if gone.has(id) { none } else { before.amendments.get(id) }
  }

  require every id, filed in after.reports {
    before.reports.get(id) is some(was)
      and filed.report.place == was.report.place
      and (filed.status is :waiting
        or (filed.status == was.status
          and if was.amendment() is some(closer) and gone.has(closer) {
            was.report.place.store != before.store_of(closer)
          }))
  }

  claim if before.is_sound() { after.is_sound() }
}

proof fn removing_is_sound(before: Desk, after: Desk, place: Place) {
  require after.next_id == before.next_id
  require every other: Place {
    after.has(other) == (before.has(other) and not place.contains(other))
  }

  require every id, made in after.amendments {
    before.amendments.get(id) == made and not place.contains(made.plan.place)
  }

  require every id, made in before.amendments {
    place.contains(made.plan.place) or after.amendments.get(id) == made
  }

  require every id, filed in after.reports {
    before.reports.get(id) == filed and not place.contains(filed.report.place)
  }

  claim if before.is_sound() { after.is_sound() }
}
