import ./fixtures { daily, for_good, on, open, range, timetable }

test "a day outranks a season, which outranks the week, in whatever order they're made" {
  order = each([0, 1, 2], [0, 2, 1], [1, 0, 2], [1, 2, 0], [2, 0, 1], [2, 1, 0])
  var schedule = daily(open(8, 21))
  for step in order {
    match step {
      0 => schedule.add(timetable(:once(on("2026-12-25")), :closed))
      1 => schedule.add(timetable(range("2026-12-01", "2026-12-31"), open(7, 23)))
      else => schedule.add_permanent(for_good(on("2026-11-02"), open(9, 20)))
    }
  }

  expect schedule.hours_on(on("2026-11-01")) == open(8, 21)
  expect schedule.hours_on(on("2026-11-30")) == open(9, 20)
  expect schedule.hours_on(on("2026-12-01")) == open(7, 23)
  expect schedule.hours_on(on("2026-12-25")) == :closed
  expect schedule.hours_on(on("2026-12-25"), top: :season) == open(7, 23)
  expect schedule.hours_on(on("2026-12-25"), top: :weekly) == open(9, 20)
  expect schedule.hours_on(on("2026-12-31")) == open(7, 23)
  expect schedule.hours_on(on("2027-01-01")) == open(9, 20)
}

test "correcting the past keeps a weekly schedule that starts later" {
  var schedule = daily(open(8, 21))
  schedule.add_permanent(for_good(on("2027-03-01"), open(7, 22)))
  schedule.add_permanent(for_good(on("2027-01-01"), open(9, 20)))
  expect schedule.hours_on(on("2027-02-28")) == open(9, 20)
  expect schedule.hours_on(on("2027-03-01")) == open(7, 22)
}

test "where seasons overlap, the newer one wins, but only on its own weekdays" {
  var schedule = daily(open(8, 21))
  schedule.add(timetable(range("2027-01-01", "2027-01-31"), open(9, 20)))
  schedule.add(timetable(range("2026-12-01", "2027-01-15"), :closed, weekdays: [:sunday]))
  expect schedule.hours_on(on("2027-01-09")) == open(9, 20)
  expect schedule.hours_on(on("2027-01-10")) == :closed
  expect schedule.hours_on(on("2027-01-17")) == open(9, 20)
}
