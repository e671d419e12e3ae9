// In a test, today is Monday, March 1, 2027.
import test_tabs { css, open_tab }

with test_tabs

test "the queue says what each report describes" {
  tab = open_tab("/")
  expect tab.texts(css(".reports li")) == [
    "Harbor Street Found shut at 7:40 pm Tue, Feb 23 A season",
    "Harbor Street Closes at 7 pm Thu, Feb 11 A season",
    "Harbor Street · Pharmacy Found shut at 7:15 pm Wed, Feb 17 A season",
    "Maple Crossing Found open at 9:30 am Sun, Feb 21 New weekly hours",
    "Maple Crossing Opens at 9 am Sun, Feb 7 New weekly hours",
    "Maple Crossing · Pharmacy Found shut at 10 am Tue, Feb 9 A season",
    "Northgate Closed all day Wed, Feb 24 One day",
    "Northgate · Pharmacy Found shut at 2 pm Wed, Feb 24 One day",
    "Riverside Opens at 7 am Mon–Fri · From Mar 22 New weekly hours",
    "Riverside Closed all day Thu, Feb 25 No change",
    "Station Square Found open at 6:20 am Thu, Feb 25 Too soon to say",
    "Station Square · Café Closes at 10 pm Fri, Feb 19 Needs a look",
    "Station Square Found shut at 11 am Sun, Feb 21 No change",
    "University Row Found open at 12:30 am that night Sat, Feb 27 New weekly hours",
    "University Row Closes at 1 am Fri, Feb 12 New weekly hours",
  ]
}

test "the first report is open, with its proposal and the reason for it" {
  tab = open_tab("/")
  expect tab.texts(css(".finding h2")) == ["Closes at 7 pm · Mon–Fri · Jan 25 – Apr 9"]

  // That's five weeks of weekdays, less the one on which the store was closed.
  expect tab.texts(css(".reason")) == [
    "The sales of 24 days from Jan 25 to Feb 26 fit these hours. The same happened from Jan 26, 2026 to Apr 10, 2026, so it should end in the same week this time.",
  ]
}

test "a report from a counter is put down to the store, if that's what was shut" {
  tab = open_tab("/")
  tab.click(css(".reports a", showing: "Found shut at 2 pm"))
  expect tab.texts(css(".finding h2")) == ["Closed all day · Wed, Feb 24"]
  expect tab.has_text(css(".reason"), "It wasn't just the counter, but the whole store.")
}
