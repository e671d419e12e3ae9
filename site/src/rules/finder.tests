import ./fixtures { daily, for_good, mill_store, open, range, saturday, timetable }
import ./hours { placed_in_day }

fn status(store: Store, time: Int) -> Text { status_text(store, none, saturday, time * hour) }

expect status(mill_store(), 7) == "Opens at 8 am"
expect status(mill_store(), 8) == "Open until 9 pm"
expect status(mill_store(), 21) == "Opens tomorrow at 8 am"
expect status(Store { schedule: daily(open(0, 0)) }, 23) == "Open now"
expect status(Store { schedule: daily(:closed) }, 12) == "Closed until further notice"

test "a store that's closed on Saturday is still open for the end of Friday night" {
  store = Store { schedule: daily(open(18, 2)) }.with_exception(
    none,
    timetable(range("2027-01-09", "2027-01-10"), :closed),
  )
  expect status(store, 1) == "Open until 2 am"
  expect status(store, 2) == "Opens Mon, Jan 11 at 6 pm"
}

test "a counter opens next for today, if that comes before it opens for the end of last night" {
  store = mill_store()
    .with_exception(none, timetable(:once(saturday - 1), open(20, 10)))
    .with_exception("Pharmacy", timetable(:once(saturday - 1), open(7, 8)))
    .with_exception(none, timetable(:once(saturday), open(6, 20)))
    .with_exception("Pharmacy", timetable(:once(saturday), open(6, 20)))
  expect store.open_day("Pharmacy", saturday, 7 * hour) == saturday - 1
  expect status_text(store, "Pharmacy", saturday, 0) == "Opens at 6 am"
}

test "a counter's hours that fall on the next day aren't written as if the store were open sooner" {
  store = mill_store()
    .with_permanent("Pharmacy", for_good(saturday, open(9, 17)))
    .with_exception(none, timetable(:once(saturday + 5), open(18, 18)))
    .with_exception(
      "Pharmacy",
      timetable(:once(saturday + 5), placed_in_day(open(9, 17), open(18, 18))),
    )
  expect as_text(Map.of([store], only => (Text("Mill"), only)), saturday).lines() == [
    "Mill",
    "Every day 8 am–9 pm",
    "Thu, Jan 14: 6 pm–6 pm",
    "",
    "Mill · Pharmacy",
    "Every day 9 am–5 pm",
    "Thu, Jan 14: 9 am–5 pm on the next day",
  ]
}

test "the feed dates a late closing on the next morning, and leaves a closed day blank" {
  var store = mill_store()
  store.add(none, timetable(:once(saturday), open(8, 1)))
  store.add(none, timetable(:once(saturday + 1), :closed))
  rows = csv.rows(as_csv(Map.of([store], only => (Text("Mill"), only)), saturday), ',')
  expect rows.size == 1 + 2 * 92
  expect rows[1] == ["Mill", "", "2027-01-08", "2027-01-08 08:00", "2027-01-08 21:00"]
  expect rows[2] == ["Mill", "", "2027-01-09", "2027-01-09 08:00", "2027-01-10 01:00"]
  expect rows[94] == ["Mill", "Pharmacy", "2027-01-09", "2027-01-09 09:00", "2027-01-09 20:00"]
  expect rows[95] == ["Mill", "Pharmacy", "2027-01-10", "", ""]
}
