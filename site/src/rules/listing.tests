import ./drawn { Kept }
import ./fixtures {
  for_good, mill_store, on, open, range, saturday, timetable, with_hours, workdays,
}
import ./schedule { Timetable }

fn written(store: Store, counter: Text? = none) -> List<Text> {
  found = listing(store, counter, saturday)
  found.week.map(line => line.text())
    + found.notices.map(notice => "{notice.dates}: {notice.hours}")
}

test "changes that are over, or that change nothing, are left out" {
  var store = mill_store()
  store = store.with_permanent(none, for_good(on("2026-10-01"), open(8, 1), weekdays: [
    :friday, :saturday,
  ]))
  store.add(none, timetable(:once(on("2026-12-25")), :closed))
  store.add(none, timetable(:once(on("2027-01-12")), open(8, 21)))
  expect written(store) == ["Mon–Thu 8 am–9 pm", "Fri–Sat 8 am–1 am", "Sun 8 am–9 pm"]
}

test "a season, a day inside it and a later schedule are listed in order" {
  var store = mill_store()
  store = store.with_permanent(none, for_good(on("2027-04-01"), :closed, weekdays: [:sunday]))
  store.add(none, timetable(:once(on("2027-01-18")), :closed))
  store.add(none, timetable(range("2026-11-02", "2027-03-05"), open(8, 19), weekdays: workdays))
  store.add(none, timetable(range("2027-03-22", "2027-03-24"), open(6, 23)))
  expect written(store) == [
    "Every day 8 am–9 pm",
    "Jan 11 – Mar 5: Mon–Fri 8 am–7 pm",
    "Mon, Jan 18: Closed",
    "Mar 22 – Mar 24: 6 am–11 pm",
    "From Apr 1: Sun Closed",
  ]

  // The pharmacy is cut short with its store, and isn't lengthened with it.
  expect written(store, counter: "Pharmacy") == [
    "Every day 9 am–8 pm",
    "Jan 11 – Mar 5: Mon–Fri 9 am–7 pm",
    "Mon, Jan 18: Closed",
    "From Apr 1: Sun Closed",
  ]
}

const march = timetable(range("2027-03-01", "2027-03-31"), open(8, 20))

fn notices_with(changes: [Timetable], counter: Text? = none) -> List<Text> {
  var store = mill_store()
  for made in changes { store = with_hours(store, none, made) }
  listing(store, counter, saturday).notices.map(notice => "{notice.dates}: {notice.hours}")
}

test "a closure inside a season has its own line, with its own dates" {
  expect notices_with([march, timetable(range("2027-03-10", "2027-03-12"), :closed)])
    == ["Mar 1 – Mar 9: 8 am–8 pm", "Mar 10 – Mar 12: Closed", "Mar 13 – Mar 31: 8 am–8 pm"]
}

test "two closures that are a week apart have a line each, at a counter too" {
  closures = [range("2027-03-04", "2027-03-05"), range("2027-03-11", "2027-03-12")]
  expect notices_with(
    closures.map(dates => timetable(dates, :closed)),
    counter: each(none, some(Text("Pharmacy"))),
  ) == ["Mar 4 – Mar 5: Closed", "Mar 11 – Mar 12: Closed"]
}

test "a closure runs on through a day that's closed every week, whether or not it names that day" {
  sundays = timetable(:onward(saturday), :closed, weekdays: [:sunday])
  weekdays = each(workdays + [:saturday], workdays + [:saturday, :sunday])
  expect notices_with([
    sundays,
    timetable(range("2027-03-05", "2027-03-16"), :closed, weekdays: weekdays),
  ]) == ["Mar 5 – Mar 16: Closed"]
}

test "a closure of days that are usually closed is listed only if a season would have opened them" {
  weekends = timetable(:onward(saturday), :closed, weekdays: [:saturday, :sunday])
  closure = timetable(range("2027-03-13", "2027-03-14"), :closed)
  expect notices_with([weekends, closure]) == []
  expect notices_with([weekends, march, closure])
    == ["Mar 1 – Mar 12: 8 am–8 pm", "Mar 13 – Mar 14: Closed", "Mar 15 – Mar 31: 8 am–8 pm"]
}

test "a season of closed weekends is one line" {
  weekends = timetable(range("2027-03-01", "2027-06-30"), :closed, weekdays: [:saturday, :sunday])
  expect notices_with([weekends]) == ["Mar 6 – Jun 27: Sat–Sun Closed"]
}

test "the tidy hours are the store finder's on every day, whatever has been changed" (
  changes: List<Kept>,
) {
  var store = mill_store()
  for kept in changes { store = kept.applied_to(store, saturday) }

  // This goes on for over two weeks after the last day that can be drawn.
  (whole, counter) = (tidy(store, none, saturday), tidy(store, "Pharmacy", saturday))
  for day in saturday..saturday + 140 {
    expect whole.hours_on(day) == store.shown(none, day)
    expect counter.hours_on(day) == store.shown("Pharmacy", day)
  }
}
