import ./fixtures { workdays }

test "times are read on either clock" {
  (cell, wanted) = each(
    ("21:00", "21:00:00"),
    ("09:15", "09:15:00"),
    ("0:00", "00:00:00"),
    ("9 pm", "21:00:00"),
    ("9:45am", "09:45:00"),
    ("9:00:00 PM", "21:00:00"),
    ("9:00\u{202f}PM", "21:00:00"),
    ("12 am", "00:00:00"),
    ("12:30 PM", "12:30:00"),
  )
  expect parse_time(cell) == (time.TimeOfDay.parse(wanted.bytes) else panic("that's a time"))
}

test "what isn't clearly a time isn't read as one" {
  expect parse_time(
    each(
      "",
      "9",
      "pm",
      "9:5",
      "9:60",
      "24:00",
      "13 pm",
      "0 am",
      "-9:00",
      "9.30",
      "9:00:00:00",
      "9:",
    )
  ) is none
}

test "a date with slashes has its month first, and its whole year" {
  expect parse_date(each("2027-03-04", "3/4/2027", "03/04/2027")) == time.Date.of(2027, 3, 4)
  expect parse_date(each("28/3/2027", "3/4/27", "2/29/2027", "2027/3/4", "3/4", "Mar 4")) is none
}

test "weekdays are read as stretches and lists" {
  expect parse_days(each("Mon-Fri", "mon – FRIDAY", "Mon Tue, Wed-Fri")) == workdays
  expect parse_days("") == Weekday.all
  expect parse_days("Sat-Mon Sun") == [:saturday, :sunday, :monday, :sunday]
  expect parse_days(each("Mon-", "-Fri", "Mon-Wed-Fri", "Mo", "Mon Funday", ",")) is none
}

test "what's written is read back" (minute: ClockTime, first: Weekday, others: List<Weekday>) {
  expect parse_time(time_cell(minute))?.ms_since_midnight() == minute * 60_000
  weekdays = Weekday.all.filter(weekday => weekday == first or others.has(weekday))
  expect parse_days(days_cell(weekdays)) == weekdays
}

test "a store that's named like every store keeps its name" {
  name = each("*", "'*", "''*", "5*", "'t Hoekje")
  expect store_cell(name) != every_store and parse_store(store_cell(name)) == name
}
