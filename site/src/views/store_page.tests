import test_tabs { css, open_tab }
import ./steps { door, trays, with_plain_pharmacy, with_plain_store }

with test_tabs

test "a new weekly schedule leaves a published season standing" {
  tab = open_tab("/?screen=stores")
  tab.click("Edit Northgate")
  tab.click("Permanently")
  tab.type("Opens", "6 am")
  expect tab.texts(css(".consequences li"))
    == ["A dated exception outranks this on Tue, Mar 9 and 2 more days."]
  tab.click("Apply permanently")
  expect door(tab, "Northgate")[..3]
    == ["Mon–Sat 6 am–10 pm", "Sun 6 am–7 pm", "Mar 9 – Mar 11 7 am–6 pm"]
  expect tab.is_disabled("Apply permanently")
}

test "a counter that's given longer hours than its store is shown with the store's" {
  tab = open_tab("/?screen=stores&store=Station Square")
  tab.type("Counter", "Café")
  tab.type("Day", "2027-03-06")
  tab.type("Closes", "11 pm")
  tab.click("Apply once")
  expect door(tab, "Station Square").last() == "Sat, Mar 6 9 am–6 pm"
}

test "a change that's made here closes reports too, and withdrawing it brings them back" {
  tab = open_tab("/?screen=stores&store=Northgate")
  tab.type("Day", "2027-02-24")
  tab.click("Closed all day")
  tab.click("Apply once")
  expect tab.texts(css(".history li > div")) == [
    "Closed all day · Wed, Feb 24 Northgate, published Mar 1",
    "Closes at 6 pm · Mon–Fri · Mar 9 – Mar 11 Northgate, published Jan 30",
  ]
  tab.click("Reports")
  expect trays(tab) == ["Waiting (13)", "Closed (2)"]
  tab.back()
  tab.click("Withdraw Closed all day · Wed, Feb 24")
  tab.click("Cancel")
  expect tab.count(css(".history li")) == 2
  tab.click("Withdraw Closed all day · Wed, Feb 24")
  tab.click("Withdraw it")
  expect tab.count(css(".history li")) == 1 and tab.is_visible("2 reports waiting")
}

test "a store's one long night doesn't open its pharmacy on the next day, when that's closed" {
  tab = with_plain_pharmacy()
  tab.type("Counter", "Pharmacy")
  tab.click("Permanently")
  tab.type("Opens", "9 am")
  tab.type("Closes", "5 pm")
  tab.click("Apply permanently")
  tab.click("Once")
  tab.type("Day", "2027-03-12")
  tab.click("Closed all day")
  tab.click("Apply once")

  tab.type("Counter", "The whole store")
  tab.type("Day", "2027-03-11")
  tab.type("Opens", "6 pm")
  tab.type("Closes", "6 pm")
  tab.click("Apply once")
  expect door(tab, "Corner Shop") == [
    "Every day 9 am–9 pm", "Thu, Mar 11 6 pm–6 pm",
    "Every day 9 am–5 pm", "Thu, Mar 11 Closed", "Fri, Mar 12 Closed",
  ]
}

const unsaved = "Your changes couldn't be saved on this device."

test "a change isn't said to be published until the browser has kept it" {
  tab = with_plain_store()
  tab.set_storage_full(true)
  tab.type("Closes", "7 pm")
  tab.type("Day", "2027-03-10")
  tab.click("Apply once")
  expect tab.screen().contains(unsaved) and not tab.screen().contains("The change was published")

  tab.set_storage_full(false)
  tab.type("Closes", "6 pm")
  tab.click("Apply once")
  expect tab.screen().contains("The change was published") and not tab.screen().contains(unsaved)
}
