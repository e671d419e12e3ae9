import ./calendar { Weekday }
import ./fixtures {
  closes_at, mill, mill_store, on, open, open_between, opens_at, pharmacy, range, report, saturday,
  workdays,
}
import ./hours { hour }

const early_tuesday = Plan {
  place: mill,
  scope: :once(on("2027-01-05")),
  adjustment: closes_at(19),
}

fn desk_with(reports: [Report]) -> Desk {
  var desk = Desk(stores: Map.of(["Mill", "Quay"], name => (Text(name), mill_store())))
  for each_report in reports { _ = desk.file(each_report) }
  desk
}

fn statuses(desk: Desk) -> List<Status> { desk.reports.values().map(filed => filed.status) }

test "a change closes the reports that it explains, at the store and its counter, and no others" {
  var desk = desk_with([
    report(mill, "2027-01-05", :hours(closes_at(19))),
    report(mill, "2027-01-05", :shut_at(20 * hour)),
    report(pharmacy, "2027-01-05", :shut_at(19 * hour)),
    report(mill, "2027-01-05", :shut_at(18 * hour)),
    report(mill, "2027-01-06", :shut_at(20 * hour)),
    report(Place { store: "Quay" }, "2027-01-05", :shut_at(20 * hour)),
    // The hours agreed with this one all along, so the change has explained nothing.
    report(mill, "2027-01-05", :open_at(12 * hour)),
  ])
  id = desk.publish(early_tuesday, 1, saturday)
  expect statuses(desk)
    == [:applied(id), :explained(id), :explained(id), :waiting, :waiting, :waiting, :waiting]
}

test "a visit in the small hours goes by whether the store is shown open then, for either day" {
  var desk = Desk()
  desk.add_place(mill, [open(0, 0); 7])
  _ = desk.file(report(mill, "2027-01-05", :shut_at(2 * hour)))
  nights = Plan {
    place: mill,
    scope: :onward(saturday - 30),
    weekdays: Weekday.all,
    adjustment: open_between(6, 3),
  }

  _ = desk.publish(nights, none, saturday)
  expect statuses(desk) == [:waiting]

  var other = desk_with([report(mill, "2027-01-04", :open_at(26 * hour))])
  id = other.publish(Plan { ..nights, adjustment: open_between(0, 0) }, none, saturday)
  expect statuses(other) == [:explained(id)]
}

test "a report of a season isn't closed by a change to its first day" {
  scope = range("2027-01-05", "2027-01-29")
  season = Report { ..report(mill, "2027-01-05", :hours(closes_at(19))), scope, weekdays: workdays }
  var desk = desk_with([season])
  _ = desk.publish(early_tuesday, none, saturday)
  expect statuses(desk) == [:waiting]

  // A holiday in the middle keeps its own hours, and doesn't hold the report open.
  _ = desk.publish(
    Plan { place: mill, scope: :once(on("2027-01-18")), adjustment: :closed },
    none,
    saturday,
  )
  id = desk.publish(Plan { ..early_tuesday, scope, weekdays: workdays }, none, saturday)
  expect statuses(desk) == [:explained(id)]
}

test "a report of a month's early closing isn't held open by the days that the store is shut" {
  early = Plan { ..early_tuesday, scope: range("2027-01-05", "2027-01-29"), weekdays: workdays }
  var desk = desk_with([
    Report {
      ..report(mill, "2027-01-05", :hours(closes_at(19))),
      scope: early.scope,
      weekdays: workdays,
    },
  ])
  _ = desk.publish(Plan { ..early, weekdays: [:wednesday], adjustment: :closed }, none, saturday)
  id = desk.publish(early, none, saturday)
  expect statuses(desk) == [:explained(id)]
}

test "a closure doesn't hold open a report of a longer range, at the store or its counter" {
  (place, scope) = (each(mill, pharmacy), range("2027-03-01", "2027-03-31"))
  march = Plan { place, scope, weekdays: Weekday.all, adjustment: open_between(10, 16) }
  told = Report {
    ..report(place, "2027-01-05", :hours(march.adjustment)),
    scope,
    weekdays: Weekday.all,
  }

  var desk = desk_with([told])
  closure = Plan {
    ..march,
    place: mill,
    scope: range("2027-03-10", "2027-03-12"),
    adjustment: :closed,
  }

  _ = desk.publish(closure, none, saturday)
  id = desk.publish(march, none, saturday)
  expect statuses(desk) == [:explained(id)]

  // One that runs past the report's dates isn't inside them.
  overrun = Plan { ..closure, scope: range("2027-03-31", "2027-04-01") }
  expect desk.store_at(mill) is some(store) and not told.is_met_by(overrun.applied_to(store))
}

test "a report of several days is closed once each of them has been put right by itself" {
  scope = range("2027-01-05", "2027-01-06")
  var desk = desk_with([
    Report { ..report(mill, "2027-01-05", :hours(closes_at(19))), scope, weekdays: workdays },
  ])
  _ = desk.publish(early_tuesday, none, saturday)
  expect statuses(desk) == [:waiting]
  id = desk.publish(Plan { ..early_tuesday, scope: :once(on("2027-01-06")) }, none, saturday)
  expect statuses(desk) == [:explained(id)]
}

test "a plan that changes nothing, misses the report's day or comes twice is refused" {
  var desk = desk_with([report(mill, "2027-01-06", :hours(closes_at(19)))])
  wednesday = Plan { ..early_tuesday, scope: :once(on("2027-01-06")) }
  expect desk.publish(
    Plan { ..wednesday, adjustment: closes_at(21) },
    1,
    saturday,
  ) fails Refusal.alters_nothing
  expect desk.publish(early_tuesday, 1, saturday) fails Refusal.misses_report
  expect desk.publish(
    Plan { ..wednesday, place: Place { store: "Quay" } },
    1,
    saturday,
  ) fails Refusal.other_store
  _ = desk.publish(wednesday, 1, saturday)
  expect desk.publish(wednesday, 1, saturday) fails Refusal.already_decided
  expect desk.reject(1, "Too late") fails Refusal.already_decided
}

test "withdrawing a change restores the hours and the reports, and keeps a later change" {
  var desk = desk_with([
    report(mill, "2027-01-05", :shut_at(20 * hour)),
    report(pharmacy, "2027-01-05", :shut_at(19 * hour)),
    report(mill, "2027-01-06", :hours(:closed)),
  ])
  first = desk.publish(early_tuesday, 1, saturday)
  second = desk.publish(
    Plan { place: mill, scope: :once(on("2027-01-06")), adjustment: :closed },
    3,
    saturday,
  )
  desk.withdraw(first)
  desk.withdraw(first)
  expect statuses(desk) == [:waiting, :waiting, :applied(second)]
  expect desk.store_at(mill)?.shown(none, on("2027-01-05")) == open(8, 21)
  expect desk.store_at(mill)?.shown(none, on("2027-01-06")) == :closed
}

test "withdrawing a change doesn't bring in another store's, or a removed counter's" {
  var desk = desk_with([report(pharmacy, "2027-01-05", :hours(:closed))])
  closed = Plan { ..early_tuesday, adjustment: :closed }
  _ = desk.publish(Plan { ..closed, place: Place { store: "Quay" } }, none, saturday)
  _ = desk.publish(Plan { ..closed, place: pharmacy }, 1, saturday)
  desk.remove_place(pharmacy)
  desk.add_place(pharmacy, [open(9, 20); 7])
  desk.withdraw(desk.publish(early_tuesday, none, saturday))
  expect desk.store_at(mill) == mill_store() and desk.reports.is_empty()
}

test "a withdrawn time doesn't live on in a later change that was made on top of it" {
  var desk = desk_with([report(mill, "2027-01-05", :open_at(7 * hour))])
  earlier = desk.publish(Plan { ..early_tuesday, adjustment: opens_at(7) }, 1, saturday)
  _ = desk.publish(early_tuesday, none, saturday)
  expect desk.store_at(mill)?.shown(none, on("2027-01-05")) == open(7, 19)
  desk.withdraw(earlier)
  expect desk.store_at(mill)?.shown(none, on("2027-01-05")) == open(8, 19)
}

test "a counter's report comes back when the store's change that made room for it is withdrawn" {
  var desk = desk_with([report(pharmacy, "2027-01-05", :open_at(22 * hour))])
  late = Plan { ..early_tuesday, adjustment: closes_at(23) }
  room = desk.publish(late, none, saturday)
  _ = desk.publish(Plan { ..late, place: pharmacy }, 1, saturday)
  desk.withdraw(room)
  expect statuses(desk) == [:waiting]
}

test "a counter's range counts if it shows only on a day that the store has opened specially" {
  var desk = desk_with([])
  _ = desk.publish(
    Plan {
      place: mill,
      scope: :onward(on("2027-01-01")),
      weekdays: [:tuesday],
      adjustment: :closed,
    },
    none,
    saturday,
  )
  _ = desk.publish(Plan { ..early_tuesday, adjustment: open_between(8, 21) }, none, saturday)
  scope = range("2027-01-05", "2027-01-12")
  expect desk.objection(
    Plan { ..early_tuesday, place: pharmacy, scope, weekdays: [:tuesday] },
    none,
  ) is none
}

test "a counter's permanent change counts if its store makes room for it only weeks later" {
  var desk = desk_with([])
  late = Plan {
    place: pharmacy,
    scope: :onward(saturday),
    weekdays: workdays,
    adjustment: closes_at(21),
  }

  _ = desk.publish(late, none, saturday)
  later = Plan { ..late, adjustment: closes_at(22) }
  expect desk.objection(later, none) == :alters_nothing

  scope = each(Scope.onward(on("2027-03-01")), :once(on("2027-03-01")))
  _ = desk.publish(Plan { ..later, place: mill, scope }, none, saturday)
  _ = desk.publish(later, none, saturday)
  expect desk.store_at(mill)?.shown("Pharmacy", on("2027-03-01")) == open(9, 22)
}

test "a rejected report stays rejected until it's reopened" {
  var desk = desk_with([report(mill, "2027-01-05", :shut_at(20 * hour))])
  desk.reject(1, "Wrong store")
  _ = desk.publish(early_tuesday, none, saturday)
  expect statuses(desk) == [:rejected("Wrong store")]
  desk.reopen(1)
  expect statuses(desk) == [:waiting]
}

test "a new counter's small hours go by its store's hours now, and not by those it was added with" {
  (added_with, now, trading_day) = each(
    (open(8, 21), open_between(8, 3), saturday - 1),
    (open(8, 3), open_between(0, 0), saturday),
  )
  var desk = Desk()
  desk.add_place(mill, [added_with; 7])
  scope = Scope.onward(saturday - 30)
  _ = desk.publish(
    Plan { place: mill, scope, weekdays: Weekday.all, adjustment: now },
    none,
    saturday,
  )
  desk.add_place(pharmacy, [open(1, 2); 7])
  expect desk.store_at(mill)?.open_day("Pharmacy", saturday, 90) == trading_day
}

fn tuesday_until(closes: Int) -> Plan { Plan { ..early_tuesday, adjustment: closes_at(closes) } }

test "a load keeps a change that alters nothing, and one that it has twice" {
  var desk = desk_with([])
  plans = [tuesday_until(21), tuesday_until(19), tuesday_until(20), tuesday_until(19)]
  desk.publish_all(plans, "hours.csv", saturday)
  expect desk.amendments.values().map(made => made.plan) == plans
  expect desk.store_at(mill)?.shown(none, on("2027-01-05")) == open(8, 19)
}

test "a load skips a change that its place had, however its weekdays were given" {
  var desk = desk_with([])
  midweek = Plan {
    place: mill,
    scope: range("2027-01-12", "2027-01-14"),
    weekdays: Weekday.all,
    adjustment: :closed,
  }

  _ = desk.publish(Plan { ..early_tuesday, weekdays: [:tuesday] }, none, saturday)
  _ = desk.publish(midweek, none, saturday)
  fresh = [Plan { ..midweek, weekdays: [:tuesday] }, Plan { ..midweek, place: pharmacy }]
  known = [early_tuesday, Plan { ..midweek, weekdays: workdays.reversed() }]
  desk.publish_all(known[..] + fresh[..], "hours.csv", saturday)
  expect desk.amendments.values()[2..].map(made => made.plan) == fresh
}

test "a load closes what's true at its end, by the last change that made it true" {
  var desk = desk_with([
    report(mill, "2027-01-05", :shut_at(20 * hour)),
    report(mill, "2027-01-05", :shut_at(18 * hour)),
    // This one is true before and after, though not all the way through.
    report(mill, "2027-01-05", :open_at(17 * hour)),
    report(mill, "2027-01-05", :shut_at(20 * hour)),
  ])
  desk.reject(4, "No")
  desk.publish_all([17, 22, 20, 19].map(tuesday_until), "hours.csv", saturday)
  expect statuses(desk)
    == [:explained(desk.amendments.keys()[2]), :waiting, :waiting, :rejected("No")]
}

test "a load is withdrawn at once, and leaves other changes and the reports that stay true" {
  var desk = desk_with([
    report(mill, "2027-01-05", :shut_at(20 * hour)),
    report(mill, "2027-01-05", :shut_at(18 * hour)),
  ])
  by_hand = desk.publish(early_tuesday, 1, saturday)
  before = copy desk

  // Without just the last of these, the first report would be false.
  quay = Plan { ..tuesday_until(18), place: Place { store: "Quay" } }
  desk.publish_all([quay, tuesday_until(22), tuesday_until(17)], "hours.csv", saturday)
  expect statuses(desk) == [:applied(by_hand), :explained(by_hand + 3)]
  desk.withdraw_load(desk.loads()[0].load)
  expect desk == Desk { ..before, next_id: desk.next_id }
}

test "a load is listed, newest first, for as long as any of its changes is published" {
  var desk = desk_with([])
  desk.publish_all([tuesday_until(17), tuesday_until(18)], "hours.csv", saturday)
  desk.publish_all([Plan { ..early_tuesday, place: pharmacy }], "hours.csv", saturday + 1)
  desk.publish_all([tuesday_until(17)], "again.csv", saturday + 2)
  expect desk.loads().map(it => (it.made, it.changes)) == [(saturday + 1, 1), (saturday, 2)]
  desk.withdraw(desk.amendments.keys()[0])
  desk.remove_place(pharmacy)
  expect desk.loads().map(it => (it.load.file, it.made, it.changes)) == [("hours.csv", saturday, 1)]
  desk.withdraw_load(desk.loads()[0].load)
  expect desk.loads().is_empty() and desk.amendments.is_empty()
}

test "closings are withdrawn in any order, and each leaves the others standing" {
  var desk = desk_with([])
  counter = desk.close_now(pharmacy, saturday, 12 * hour, saturday)
  whole = desk.close_now(mill, saturday, 14 * hour, saturday)
  later = desk.publish(Plan { ..early_tuesday, scope: :once(saturday + 3) }, none, saturday)
  _ = desk.close_now(Place { store: "Quay" }, saturday, 10 * hour, saturday)
  for id in each([later, whole, counter], [counter, later, whole], [whole, counter, later]) {
    desk.withdraw(id)
    store = desk.store_at(mill) else panic("the store is there")
    closes = if desk.amendments.has(whole) { 14 } else { 21 }
    expect store.shown(none, saturday) == open(8, closes)
    expect store.shown("Pharmacy", saturday)
      == open(9, if desk.amendments.has(counter) { 12 } else { min(closes, 20) })
    expect store.shown(none, saturday + 3)
      == open(8, if desk.amendments.has(later) { 19 } else { 21 })
  }

  expect desk.stores.get("Mill") == mill_store()
  expect desk.stores.get("Quay")?.shown(none, saturday) == open(8, 10)
}
