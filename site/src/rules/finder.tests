import ./fixtures { change, daily, mill_store, on, open, range }

const saturday = on("2027-01-09")

fn status(store: Store, time: Int) -> Text { status_text(store, none, saturday, time * hour) }

expect status(mill_store(), 7) == "Opens at 8 am"
expect status(mill_store(), 8) == "Open until 9 pm"
expect status(mill_store(), 21) == "Opens tomorrow at 8 am"
expect status(Store { schedule: daily(open(0, 0)) }, 23) == "Open now"
expect status(Store { schedule: daily(:closed) }, 12) == "Closed until further notice"

test "a store that's closed on Saturday is still open for the end of Friday night" {
  store = Store { schedule: daily(open(18, 2)) }.with_change(
    none,
    change(range("2027-01-09", "2027-01-10"), :closed),
  )
  expect status(store, 1) == "Open until 2 am"
  expect status(store, 2) == "Opens Mon, Jan 11 at 6 pm"
}

test "a counter opens next for today, if that comes before it opens for the end of last night" {
  store = mill_store()
    .with_change(none, change(:once(saturday - 1), open(20, 10)))
    .with_change("Pharmacy", change(:once(saturday - 1), open(7, 8)))
    .with_change(none, change(:once(saturday), open(6, 20)))
    .with_change("Pharmacy", change(:once(saturday), open(6, 20)))
  expect store.open_for("Pharmacy", saturday, 7 * hour) == saturday - 1
  expect status_text(store, "Pharmacy", saturday, 0) == "Opens at 6 am"
}

test "the feed dates a late closing on the next morning, and leaves a closed day blank" {
  var store = mill_store()
  store.add(none, change(:once(saturday), open(8, 1)))
  store.add(none, change(:once(saturday + 1), :closed))
  rows = csv.rows(as_csv(Map.of([store], only => (Text("Mill"), only)), saturday), ',')
  expect rows.size == 1 + 2 * 91
  expect rows[1] == ["Mill", "", "2027-01-09", "2027-01-09 08:00", "2027-01-10 01:00"]
  expect rows[92] == ["Mill", "Pharmacy", "2027-01-09", "2027-01-09 09:00", "2027-01-09 20:00"]
  expect rows[93] == ["Mill", "Pharmacy", "2027-01-10", "", ""]
}
