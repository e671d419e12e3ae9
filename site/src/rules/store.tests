import ./fixtures { daily, on, open, saturday, store_with, timetable }

test "a counter closes with its store, and gets its own hours back afterward" {
  var store = store_with(open(8, 22), counter: open(9, 21))
  store.add(none, timetable(:once(on("2026-12-24")), open(8, 16)))
  store.add(none, timetable(:once(on("2026-12-25")), :closed))
  store.add("Pharmacy", timetable(:once(on("2026-12-25")), open(10, 14)))
  expect store.shown("Pharmacy", on("2026-12-24")) == open(9, 16)
  expect store.shown("Pharmacy", on("2026-12-25")) == :closed
  expect store.shown("Pharmacy", on("2026-12-26")) == open(9, 21)
}

test "closing on Saturday doesn't cut Friday night short" {
  friday = saturday - 1
  var store = store_with(open(18, 2), counter: open(18, 1))
  store.add(none, timetable(:once(saturday), :closed))
  expect store.open_day(none, saturday, 90) == friday
  expect store.open_day("Pharmacy", saturday, 90) is none
  expect store.open_day(none, saturday, 120) is none
  expect store.open_day(none, saturday + 1, 90) is none
}

test "a store that stays open into the next day doesn't take a counter's daytime hours with it" {
  thursday = on("2026-11-26")
  var store = store_with(open(8, 21), counter: open(9, 17))
  store.add(none, timetable(:once(thursday), open(18, 18)))
  expect store.shown("Pharmacy", thursday) == :closed
}

test "a sale in the small hours belongs to the night before, even after closing time" {
  store = Store { schedule: daily(open(8, 22)) }
  expect store.trading_time(saturday, 3 * hour + 59) == (saturday - 1, 27 * hour + 59)
  expect store.trading_time(saturday, 4 * hour) == (saturday, 4 * hour)
}

test "the day turns over later for a store that's open all night, and earlier for a bakery" {
  expect Store { schedule: daily(open(20, 6)) }.trading_time(saturday, 7 * hour).0 == saturday - 1
  expect Store { schedule: daily(open(20, 6)) }.trading_time(saturday, 19 * hour).0 == saturday
  expect Store { schedule: daily(open(4, 14)) }.trading_time(saturday, 3 * hour).0 == saturday
  expect Store { schedule: daily(open(0, 0)) }.trading_time(saturday, 1).0 == saturday
}

test "next to a closed day, the turnover is halfway through the time that the store is shut" {
  bakery = Store { schedule: daily(open(4, 14)) }.with_exception(
    none,
    timetable(:once(saturday - 1), :closed),
  )
  expect [2 * hour - 1, 2 * hour].map(time => bakery.trading_time(saturday, time).0)
    == [saturday - 1, saturday]
  club =
    Store { schedule: daily(open(20, 6)) }.with_exception(none, timetable(:once(saturday), :closed))
  expect [15 * hour - 1, 15 * hour].map(time => club.trading_time(saturday, time).0)
    == [saturday - 1, saturday]
}
