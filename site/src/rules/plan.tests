import ./fixtures {
  closes_at, mill, mill_store, on, open, open_between, pharmacy, range, store_with, timetable,
  workdays,
}
import ./words { hours_text }

test "a range changes only its weekdays, and only the time that it names" {
  var store = mill_store()
  store.add(none, timetable(range("2027-01-18", "2027-01-24"), open(6, 23)))
  scope = range("2027-01-05", "2027-01-28")
  changed =
    Plan { place: mill, scope, weekdays: workdays, adjustment: closes_at(19) }.applied_to(store)

  expect changed.shown(none, on("2027-01-04")) == open(8, 21)
  expect changed.shown(none, on("2027-01-05")) == open(8, 19)
  expect changed.shown(none, on("2027-01-09")) == open(8, 21)
  expect changed.shown(none, on("2027-01-19")) == open(6, 19)
  expect changed.shown(none, on("2027-01-23")) == open(6, 23)
  expect changed.shown(none, on("2027-01-28")) == open(8, 19)
  expect changed.shown(none, on("2027-01-29")) == open(8, 21)
}

fn for_march(
  first: Int,
  last: Int,
  adjustment: Adjustment,
  weekdays: [Weekday] = Weekday.all,
) -> Plan {
  scope = range("2027-03-{first.zero_pad(2)}", "2027-03-{last.zero_pad(2)}")
  Plan { place: mill, scope, weekdays, adjustment }
}

// The dates in March that are closed once these have been applied.
fn closed_after(plans: [Plan]) -> List<Int> {
  var store = mill_store()
  for plan in plans { store = plan.applied_to(store) }
  List
    .filled_by(31, at => at + 1)
    .filter(date => store.shown(none, on("2027-02-28") + date) == :closed)
}

test "a closure is judged by the dates that it was given, and not by its first and last closed days" {
  sundays = for_march(1, 30, :closed, weekdays: [:sunday])
  expect closed_after([sundays, for_march(1, 30, open_between(8, 20))]) == []
  expect closed_after([sundays, for_march(2, 31, open_between(8, 20))]) == []
  expect closed_after([sundays, for_march(1, 31, open_between(8, 20))]) == [7, 14, 21, 28]
}

test "a closure still stands once a longer one has been laid over it, and the longer one doesn't" {
  (short, long) = (for_march(10, 12, :closed), for_march(8, 17, :closed))
  expect closed_after([short, long, for_march(1, 14, open_between(8, 20))])
    == [10, 11, 12, 15, 16, 17]
}

test "a closure doesn't come back on the days that another range has reopened" {
  (closure, reopening) = (for_march(10, 12, :closed), for_march(12, 14, open_between(10, 16)))
  expect closed_after([closure, reopening, for_march(1, 31, open_between(8, 20))]) == [10, 11]
}

test "a new weekly schedule doesn't take its opening time from a holiday in its first week" {
  var store = mill_store()
  store.add(none, timetable(:once(on("2027-01-04")), open(12, 16)))
  plan = Plan {
    place: mill,
    scope: :onward(on("2027-01-04")),
    weekdays: workdays,
    adjustment: closes_at(19),
  }

  expect plan.applied_to(store).shown(none, on("2027-01-04")) == open(12, 16)
  expect plan.applied_to(store).shown(none, on("2027-01-11")) == open(8, 19)
}

test "a counter that opens after midnight does so on the night that its store opened" {
  friday = on("2027-01-08")
  store = mill_store().with_exception(none, timetable(:once(friday), open(18, 3)))
  changed =
    Plan { place: pharmacy, scope: :once(friday), adjustment: open_between(1, 2) }.applied_to(store)
  expect changed.open_day("Pharmacy", friday + 1, 90) == friday
  expect changed.open_day("Pharmacy", friday, 90) is none
}

test "a counter's small hours follow its store's night, whichever change was made first" {
  (friday, scope) = (on("2027-01-08"), Scope.onward(on("2027-01-01")))
  hatch = Plan { place: pharmacy, scope, weekdays: [:friday], adjustment: open_between(1, 2) }
  late = Plan { ..hatch, place: mill, scope: :onward(friday), adjustment: closes_at(3) }
  (one, other) = each((hatch, late), (late, hatch))
  var store = other.applied_to(one.applied_to(mill_store()))
  expect store.shown("Pharmacy", friday - 7) == :closed
  expect store.open_day("Pharmacy", friday + 1, 90) == friday

  // A late night that's published by its date keeps the counter when the week goes back.
  store.add(none, timetable(:once(friday + 14), open(8, 4)))
  store = Plan { ..late, scope: :onward(friday + 7), adjustment: closes_at(21) }.applied_to(store)
  expect store.shown("Pharmacy", friday + 7) == :closed
  expect store.open_day("Pharmacy", friday + 15, 90) == friday + 14
}

test "a counter's dated small hours show once its store has a late night, even if that came second" {
  friday = on("2027-01-08")
  scope = each(Scope.once(friday), range("2027-01-04", "2027-01-10"))
  hatch = Plan { place: pharmacy, scope, weekdays: [:friday], adjustment: open_between(1, 2) }
  late = Plan { place: mill, scope: :once(friday), adjustment: closes_at(3) }
  (one, other) = each((hatch, late), (late, hatch))
  store = other.applied_to(one.applied_to(mill_store()))
  expect store.open_day("Pharmacy", friday + 1, 90) == friday
  expect store.open_day("Pharmacy", friday, 90) is none
}

fn for_pharmacy(adjustment: Adjustment) -> Plan {
  Plan { place: pharmacy, scope: :onward(on("2027-03-01")), weekdays: Weekday.all, adjustment }
}

test "a counter's permanent morning stays at the end of its store's night, and is cut to fit a day" {
  thursday = on("2027-03-11")
  var store =
    for_pharmacy(open_between(7, 9)).applied_to(store_with(open(22, 10), counter: open(22, 0)))
  store.add(none, timetable(:once(thursday + 1), open(6, 22)))
  store.add(none, timetable(:once(thursday + 2), open(22, 8)))
  expect [0, 1, 2].map(later => hours_text(store.shown("Pharmacy", thursday + later)))
    == ["7 am–9 am on the next day", "Closed", "7 am–8 am that night"]
}

test "small hours that a permanent change has lengthened into the day no longer follow the night" {
  thursday = on("2027-03-11")
  store = store_with(open(5, 21), counter: open(5, 7))
    .with_exception(none, timetable(:once(thursday), open(18, 18)))
  expect hours_text(store.shown("Pharmacy", thursday)) == "5 am–7 am that night"
  expect for_pharmacy(closes_at(17)).applied_to(store).shown("Pharmacy", thursday) == :closed
}
