import test_tabs { BrowserTab, css, open_tab }

with test_tabs

fn tip(tab: BrowserTab, selector: Str) -> Text { tab.attribute(css(selector), "data-tip") else "" }

test "the chart cuts two hours from each weekday of the season, and marks both reports" {
  tab = open_tab("/")

  // It has fourteen weeks, from January 11 to April 18.
  expect tab.count(css(".day")) == 98
  expect tab.texts(css(".date"))
    == ["Jan 11", "Jan 25", "Feb 8", "Feb 22", "Mar 8", "Mar 22", "Apr 5"]

  // Eleven weeks of weekdays, less the two that have their own hours.
  expect tab.count(css(".day .removed")) == 53
  expect tab.count(css(".day .pin")) == 2

  // There are seven weeks of sales, with one day closed.
  expect tab.count(css(".day .sales")) == 48
  expect tip(tab, ".subject").starts_with("Tue, Feb 23: 8 am–9 pm → 8 am–7 pm. Sales 8:")
  expect tip(tab, ".today") == "Mon, Mar 1: 8 am–9 pm → 8 am–7 pm. No sales data."
}

test "a band and a pin are drawn at their times" {
  tab = open_tab("/")

  // The chart runs for 15 hours, from 7 am to 10 pm.
  expect tab.texts(css(".tick")) == ["9 am", "noon", "3 pm", "6 pm", "9 pm"]
  expect tab.attribute(css(".subject .removed"), "style") == "top: 6.7%; bottom: 6.7%;"
  expect tab.attribute(css(".subject .kept"), "style") == "top: 6.7%; bottom: 20%;"
  expect tab.attribute(css(".subject .pin"), "style") == "top: 84.4%;"

  // The other report gives a closing time of 7 pm.
  expect tab.attribute(css(".day:not(.subject) .pin"), "style") == "top: 80%;"
}

test "the other tabs show the same weekday, and the same weeks a year ago" {
  tab = open_tab("/")
  tab.click("Tuesdays")
  expect tab.count(css(".day")) == tab.count(css(`.day[data-tip^="Tue"]`)) == 20
  tab.click("A year ago")
  expect tab.count(css(".day .sales")) == 98 and tab.count(css(".day .removed")) == 0
  expect tab.count(css(`.day[data-tip^="Mon, Jan 12, 2026: 8 am–9 pm."]`)) == 1
}

fn list_the_days(tab: BrowserTab) {
  tab.focus("List these days")
  tab.press("enter")
}

test "another weekday's sales can be read with the keyboard alone" {
  tab = open_tab("/")
  list_the_days(tab)
  expect tab.screen().contains("Wed, Feb 24: 8 am–9 pm → 8 am–7 pm. Sales 8 am–6:54 pm.")
}

test "whatever a tooltip on the chart says can be read with the keyboard, on every tab" {
  tab = open_tab("/")
  list_the_days(tab)
  tab.click(each("Every day", "Tuesdays", "A year ago"))
  (screen, days) = (tab.screen(), tab.count(css(".evidence [data-tip]")))
  expect days >= 20
  for nth in 1..=days { expect screen.contains(tip(tab, ".day:nth-of-type({nth})")) }
}
