import test_tabs { css, open_tab }
import ./steps { open_report }

with test_tabs

test "the nearest nine Wednesdays are set against the one that was reported" {
  tab = open_tab("/")
  open_report(tab, "Northgate Closed all day")
  expect tab.texts(css(".comparable td:first-child")).map(date => Text(date[5..]))
    == ["Dec 30", "Jan 6", "Jan 13", "Jan 20", "Jan 27", "Feb 3", "Feb 10", "Feb 17", "Feb 24"]
  expect tab.texts(css(".comparable tr:has(.reported) td"))
    == ["Wed, Feb 24", "7 am–10 pm", "None", "None", "The change"]
}

test "a sale after midnight is the last of the day before" {
  tab = open_tab("/")
  open_report(tab, "Found open at 12:30 am")
  [date, published, first, last, fits] =
    tab.texts(css(".comparable tr:has(.reported) td")) else panic("five cells")
  expect (date, published, fits) == ("Sat, Feb 27", "9 am–11 pm", "The change")
  expect first.starts_with("9")
    and first.ends_with("am")
    and last.starts_with("1")
    and last.ends_with("am")
}
