import ./fixtures { closes_at, on, open, pharmacy, range, sheet_of, today, workdays }

fn problems_in(text: Str) -> List<Text> {
  read_sheet(text, today).problems.map(problem => "{problem.line}: {problem.why}")
}

test "columns come in any order, among others, however a spreadsheet saves them" {
  text = [
    "\u{feff}Closes,Opens,note,Last,First, Days ,Kind,Counter,Store",
    "2:00:00 AM,6 pm,late,,,Fri,Usual, Pharmacy ,Mill",
    ",,,,,,,,",
    "20:00,,,3/31/2027,2027-03-01,Mon-Fri,range,,*",
  ].join(each("\n", "\r\n", "\r")).replace(",", each(",", ";", "\t"))
  march = range("2027-03-01", "2027-03-31")
  expect read_sheet(text, today) == Sheet {
    usual: [UsualRow { line: 2, place: pharmacy, days: [(:friday, open(18, 2))] }],
    changes: [
      ChangeRow {
        line: 4,
        store: none,
        counter: none,
        scope: march,
        weekdays: workdays,
        adjustment: closes_at(20),
      },
    ],
  }
}

test "a row that can't be taken is given its reason" {
  (row, why) = each(
    (",,once,,2027-03-05,,closed,", "Give the store's name."),
    ("Ash,,twice,,,,closed,", "“twice” under kind isn't usual, once, range or permanent."),
    ("*,,usual,,,,9:00,21:00", "A usual row is for one store, so it can't have “*”."),
    ("Ash,,usual,,2027-03-05,,9:00,21:00", "A usual row leaves first blank."),
    ("Ash,,usual,,,2027-03-05,9:00,21:00", "A usual row leaves last blank."),
    ("Ash,,usual,,,,9:00,", "A usual row needs both times, or “closed” under opens."),
    ("Ash,,usual,Mo,,,9:00,21:00", "“Mo” under days isn't like Mon-Fri or Mon Wed Sat."),
    ("Ash,,once,Fri,2027-03-05,,closed,", "A once row leaves days blank."),
    ("Ash,,once,,2027-03-05,2027-03-05,closed,", "A once row leaves last blank."),
    ("Ash,,permanent,,2027-03-05,2027-03-09,closed,", "A permanent row leaves last blank."),
    (
      "Ash,,once,,3/5/27,,closed,",
      "“3/5/27” under first isn't a date like 2027-03-28 or 3/28/2027.",
    ),
    ("Ash,,range,,2027-03-05,,closed,", "Fill in the date."),
    ("Ash,,once,,2037-03-05,,closed,", "Dates have to be within five years of today."),
    ("Ash,,once,,2021-12-31,,closed,", "Dates have to be within five years of today."),
    ("Ash,,range,,2027-03-12,2027-03-10,closed,", "The last day comes before the first."),
    (
      "Ash,,range,Sun,2027-03-10,2027-03-12,closed,",
      "Choose a day of the week that falls within these dates.",
    ),
    ("Ash,,once,,2027-03-05,,,", "Choose an opening time, a closing time or both."),
    ("Ash,,once,,2027-03-05,,9:10,", "“9:10” under opens isn't on the quarter hour."),
    ("Ash,,once,,2027-03-05,,,9:00:30", "“9:00:30” under closes isn't on the quarter hour."),
    ("Ash,,once,,2027-03-05,,,closed", "“closed” under closes isn't a time like 21:00 or 9 pm."),
    ("Ash,,once,,2027-03-05,,closed,21:00", "A row that's closed leaves closes blank."),
    ("Ash,,once,,2027-03-05,,19:00", "It has 7 cells, and the first row has 8."),
  )
  expect problems_in(sheet_of([row, "", row])) == ["2: {why}", "4: {why}"]
}

test "a file without its columns, or that isn't CSV, is refused at that line" {
  expect problems_in("") == ["1: The first row has to name the column “store”, once."]
  expect problems_in(sheet_of([]).replace("closes", each("close", "closes,Closes")))
    == ["1: The first row has to name the column “closes”, once."]
  expect problems_in(sheet_of(["Ash", "\"Ash,,usual,,,,closed,"])) == [
    "2: It has 1 cell, and the first row has 8.",
    "3: It isn't valid CSV, since a quote isn't closed.",
  ]
}

test "no cells cause a panic" (cells: [Text; 8], kind: Kind) {
  var row = cells
  row[2] = kind.name
  _ = read_sheet(sheet_of([row.join(",")]), today)
}

expect earliest == on("2022-01-01")
