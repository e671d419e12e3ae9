import ./fixtures {
  closes_at, mill, mill_store, on, open, range, takings, till_of, timetable, workdays,
}
import ./hours { hour }

fn early_weekdays() -> Till {
  till_of(
    mill_store().with_exception(
      none,
      timetable(range("2026-11-04", "2026-12-01"), open(8, 19), weekdays: workdays),
    )
  )
}

fn run_in(till: Till, store: Store = mill_store(), date: Str = "2026-11-17") -> Run {
  Evidence { place: mill, store, till, reports: [] }.best_run(closes_at(19), on(date))
}

test "a run has the dates and the weekdays that the sales show" {
  run = run_in(early_weekdays())
  expect (run.first, run.last, run.weekdays) == (on("2026-11-04"), on("2026-12-01"), workdays)
  expect run.agreeing.size == 20 and run.has_ended
}

test "a run goes on past one late night, a missing day and a published holiday" {
  var till = early_weekdays()
  till[on("2026-11-10")] = takings(open(8, 21))
  _ = till.swap_remove(on("2026-11-19"))
  till[on("2026-11-26")] = :nothing
  run = run_in(
    till,
    store: mill_store().with_exception(none, timetable(:once(on("2026-11-26")), :closed)),
  )
  expect (run.first, run.last, run.weekdays) == (on("2026-11-04"), on("2026-12-01"), workdays)
  expect run.agreeing.size == 17
}

test "two early nights with a usual one between aren't a run" {
  var till = till_of(mill_store())
  for date in ["2026-11-03", "2026-11-17"] { till[on(date)] = takings(open(8, 19)) }
  expect run_in(till).agreeing == [on("2026-11-17")]
}

test "a run doesn't reach across weeks that have no data" {
  var till = till_of(mill_store())
  till[on("2027-01-05")] = takings(open(8, 19))
  expect run_in(till, date: "2027-01-26").first == on("2027-01-26")
}

test "a report stands in for sales that are missing, and never outweighs those that aren't" {
  (store, till) = (mill_store(), early_weekdays())
  reports =
    ["2027-01-08", "2027-01-09"].map(date => fixtures.report(mill, date, :shut_at(20 * hour)))
  evidence = Evidence { place: mill, store, till, reports }
  expect evidence.lean(closes_at(19), on("2027-01-08")) == :disagrees
  expect evidence.lean(closes_at(19), on("2027-01-09")) == :reported
  expect evidence.lean(closes_at(19), on("2027-01-10")) == :unknown
}

test "a plan that goes on too long fits some days better and the rest worse" {
  plan = Plan {
    place: mill,
    scope: range("2026-11-23", "2026-12-04"),
    weekdays: workdays,
    adjustment: closes_at(19),
  }

  expect tally(plan, mill_store(), early_weekdays()) == Tally { better: 7, worse: 3 }
}
