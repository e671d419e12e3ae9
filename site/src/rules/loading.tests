import ./fixtures { elm_oak_and_ash, open, sheet_of, today, with_rows }

fn chain() -> Desk { with_rows(Desk(), elm_oak_and_ash) }

fn problems_in(desk: Desk, rows: [Text]) -> List<Text> {
  _ = with_rows(desk, rows) catch refused {
    return refused.problems.map(problem => "{problem.line}: {problem.why}")
  }

  []
}

fn changed_places(desk: Desk) -> List<Text> {
  desk.amendments.values().map(made => made.plan.place.name())
}

test "usual rows are taken first, and a star takes in the places that they add" {
  desk = with_rows(chain(), [
    "*,,once,,2027-03-28,,closed,",
    "*,PHARMACY,once,,2027-03-29,,closed,",
    "yew,pharmacy,usual,Sat,,,10:00,14:00",
    "Yew,,usual,Mon-Fri,,,9:00,17:00",
    "YEW,,usual,Sat,,,10:00,16:00",
    "oak,Deli,usual,,,,19:00,21:00",
  ])
  expect desk.places().map(place => place.name())[2..]
    == ["Oak", "Oak · Deli", "Ash", "Ash · Pharmacy", "Yew", "Yew · pharmacy"]
  expect desk.stores.get("Yew")?.schedule.week[4..] == [open(9, 17), open(10, 16), :closed]
  expect changed_places(desk)
    == ["Elm", "Oak", "Ash", "Yew", "Elm · Pharmacy", "Ash · Pharmacy", "Yew · pharmacy"]
}

test "a place with the same usual week is skipped, even a counter that opens after midnight" {
  rows: List<Text> = ["Inn,,usual,,,,12:00,10:00", "Inn,Bar,usual,,,,1:00,9:00"]
  desk = with_rows(Desk(), rows + ["Inn,,permanent,,2027-01-01,,13:00,"])
  batch = batch_for(desk, sheet_of(rows), today)
  expect batch.desk == desk and batch.added.is_empty() and batch.skipped.size == 2
}

test "each mistake about a place is given its line" {
  expect problems_in(chain(), [
    "Pine,,once,,2027-03-05,,closed,",
    "Oak,Pharmacy,once,,2027-03-05,,closed,",
    "*,Deli,once,,2027-03-05,,closed,",
    "Pine,Deli,usual,,,,9:00,17:00",
    "Yew,,usual,Mon-Fri,,,9:00,17:00",
    "Yew,,usual,Fri-Sat,,,9:00,17:00",
    "Fir,,usual,Mon Mon,,,closed,",
    "Elm,,usual,Mon-Fri,,,9:00,21:00",
    "Elm,,usual,Sat,,,9:00,20:00",
    "Ash,,usual,Mon-Sat,,,9:00,21:00",
  ])
    == [
      "2: Pine isn't under Stores, and no usual row adds it.",
      "3: Oak · Pharmacy isn't under Stores, and no usual row adds it.",
      "4: No store has a counter called Deli.",
      "5: Pine isn't under Stores, and no usual row adds it.",
      "7: Friday is given twice in the usual week of Yew.",
      "8: Monday is given twice in the usual week of Fir.",
      "10: Elm already has a different usual week. To change its hours, use a permanent row.",
      "11: Ash already has a different usual week. To change its hours, use a permanent row.",
    ]
  expect problems_in(Desk(), ["*,,once,,2027-03-05,,closed,"])
    == ["2: There are no stores, and no usual row adds one."]
}

test "a mistake in a usual row doesn't put its place's other rows in the wrong" {
  expect problems_in(chain(), [
    "Yew,,usual,,,,9,21:00",
    "Yew,Deli,usual,,,,9:00,17:00",
    "Yew,,once,,2027-03-05,,closed,",
    "Ash,,usual,Mon-Fri,,,9:00,21:00",
    "Ash,,usual,Sat-Sun,,,9:00,",
  ]).map(problem => Text(problem.cut(':').0)) == ["2", "6"]
}

test "a date over five years ago is taken only by a page with no stores, or if it's skipped" {
  rows = elm_oak_and_ash + ["Ash,,permanent,,2022-02-24,,10:00,"]
  expect problems_in(chain(), rows) == ["7: Dates have to be within five years of today."]
  expect problems_in(chain(), ["Ash,,permanent,,2022-02-25,,10:00,"]).is_empty()
  restored = with_rows(Desk(), rows)
  expect changed_places(restored) == ["Ash"] and with_rows(restored, rows) == restored
}
