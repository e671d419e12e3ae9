import test_tabs { css, open_tab }
import ./steps { door, only_text, open_report, trays }

with test_tabs

test "applying a season closes the other reports that it said it would" {
  tab = open_tab("/")
  expect only_text(tab, ".summary")
    == "Harbor Street: Closes at 7 pm · Mon–Fri · Jan 25 – Apr 9 Also closes 2 reports."
  expect tab.texts(css(".consequences li")) == [
    "Closes the report “Closes at 7 pm · Thu, Feb 11” at Harbor Street.",
    "Closes the report “Found shut at 7:15 pm · Wed, Feb 17” at Harbor Street · Pharmacy.",
    "A dated exception outranks this on Thu, Feb 4 and Mon, Mar 15.",
    "This also changes what's shown for Pharmacy.",
  ]
  tab.click("Apply for these dates")
  expect only_text(tab, ".finding .sign") == "Applied"
    and trays(tab) == ["Waiting (12)", "Closed (3)"]
  expect tab.texts(css(".others li")) == [
    "Harbor Street: Closes at 7 pm · Thu, Feb 11",
    "Harbor Street · Pharmacy: Found shut at 7:15 pm · Wed, Feb 17",
  ]
  expect door(tab, "Harbor Street")[2] == "Mar 1 – Apr 9 Mon–Fri 8 am–7 pm"
  tab.reload()
  tab.click("Closed (3)")
  expect tab.texts(css(".reports .badge")) == ["Applied", "Explained", "Explained"]
  tab.click("Next report")
  expect only_text(tab, "h1") == "Found open at 9:30 am · Sun, Feb 21"
}

test "applying it once changes one day, and leaves the other reports waiting" {
  tab = open_tab("/")
  tab.click("Once")
  expect tab.count(css(".day .removed")) == 1
  tab.click("Apply once")
  expect only_text(tab, ".finding h2") == "Closes at 7 pm · Tue, Feb 23"
  expect trays(tab) == ["Waiting (14)", "Closed (1)"]
}

test "each way of applying a report is scored against the sales" {
  tab = open_tab("/")
  open_report(tab, "Found shut at 10 am")

  // It opened late for two weeks, and there have been two usual ones since.
  expect tab.texts(css(".extent")) == [
    "Once Tue, Feb 9 Fits 1 day of sales",
    "For a date range Proposed Mon–Fri · Feb 1 – Feb 12 Fits 10 days of sales",
    "Permanently Mon–Fri · From Feb 1 Fits 10 days of sales, goes against 10",
  ]
  tab.click("Friday")
  tab.type("Last day", "2027-02-16")
  expect tab.texts(css(".prospect"))[1]
    == "Mon–Thu · Feb 1 – Feb 16 Fits 8 days of sales, goes against 2"
  tab.click("Permanently")
  tab.click("Apply permanently")
  expect only_text(tab, ".finding h2") == "Opens at noon · Mon–Thu · From Feb 1"
}

test "a draft that makes no sense says why, and can't be applied" {
  tab = open_tab("/")
  tab.type("Last day", "2027-01-01")
  expect only_text(tab, ".summary") == "The last day comes before the first."
  expect tab.is_disabled("Apply for these dates") and tab.count(css(".day .removed")) == 0
  tab.type("Last day", "2027-02-19")
  expect only_text(tab, ".summary")
    .starts_with("That wouldn't change the day that the report is about.")
  tab.type("Last day", "2027-02-26")
  tab.type("Closes", "As published")
  expect only_text(tab, ".summary") == "Choose an opening time, a closing time or both."
  tab.type("Closes", "8 pm")
  expect tab.is_visible("The hours still won't agree with all that this report says.")
  expect tab.is_enabled("Apply for these dates")
}

test "edits to one report aren't carried to the next" {
  tab = open_tab("/")
  tab.click("Closed all day")
  open_report(tab, "Found open at 12:30 am")
  expect only_text(tab, ".summary")
    == "University Row: Closes at 1 am · Fri–Sat · From Jan 22 Also closes 1 report."
}

test "undoing a change brings back its reports and its proposal" {
  tab = open_tab("/")
  open_report(tab, "Found shut at 7:40 pm")
  before = tab.screen()
  tab.click("Apply for these dates")
  tab.click("Undo this change")
  expect tab.screen() == before
}

test "a double click applies only one report" {
  tab = open_tab("/")
  tab.double_click("Apply for these dates")
  expect trays(tab) == ["Waiting (12)", "Closed (3)"]
}

test "a report that the sales contradict is rejected with a reason, and can be reopened" {
  tab = open_tab("/")
  open_report(tab, "Riverside", date: "Thu, Feb 25")
  expect only_text(tab, ".reason").ends_with("That fits the published hours, and not the report.")
  tab.click("Reject…")
  tab.click("Cancel")
  expect trays(tab) == ["Waiting (15)", "Closed (0)"]
  tab.click("Reject…")
  tab.click("Reject report")
  expect only_text(tab, ".finding .sign") == "Rejected"
    and only_text(tab, ".reason") == "The sales don't bear it out."
  tab.click("Reopen")
  tab.click("Change the hours anyway")
  expect tab.texts(css(".prospect"))[0] == "Thu, Feb 25 Fits 0 days of sales, goes against 1"
}

test "a report that a published exception has been called off isn't said to be shown already" {
  tab = open_tab("/")
  tab.click("Log a report")
  tab.type("Store", "Northgate")
  tab.type("What they say", "They give its hours")
  tab.type("For how long", "From a date on")
  tab.type(css("dialog .fields label:nth-child(2) select"), "10 pm")
  tab.type(css("dialog input[type=date]"), "2027-03-08")
  tab.click(css(`dialog [aria-label="Sunday"]`))
  tab.click("Add to the queue")
  expect only_text(tab, ".finding .sign") == "Needs a look"
  expect only_text(tab, ".reason")
    == "This is published, but another change overrides it. The store finder shows “7 am–6 pm” for Tue, Mar 9. If that's wrong, change or withdraw it under Stores."
  tab.click("Reject…")
  expect tab.value("Reason") == ""
}

test "a visit that was filed under one day is answered for the day whose hours now cover it" {
  tab = open_tab("/")
  tab.click("Log a report")
  tab.type("Time of the visit", "04:30")
  tab.click("Add to the queue")
  tab.visit("/?screen=stores&store=Harbor Street")
  tab.type("Day", "2027-02-28")
  tab.type("Closes", "6 am")
  tab.click("Apply once")
  tab.click("Reports")
  open_report(tab, "Found shut at 4:30 am")
  expect only_text(tab, ".reason").starts_with("The sales of Sun, Feb 28 bear this out")
  expect only_text(tab, ".summary") == "Harbor Street: Closes at 6 pm · Sun, Feb 28"
  tab.click("Apply once")
  expect only_text(tab, ".finding .sign") == "Applied"
}

test "a counter can't be made to stay open after its store" {
  tab = open_tab("/")
  open_report(tab, "Café")
  tab.click("Change the hours anyway")
  expect only_text(tab, ".summary")
    == "That wouldn't change what the store finder shows. The counter is shown open only while the store is."
}

test "two editors can work at once, and one's undo keeps the other's change" {
  (ann, bob) = (open_tab("/"), open_tab("/"))
  open_report(bob, "Found shut at 2 pm")
  ann.click("Apply for these dates")
  bob.click("Apply once")
  expect trays(ann) == trays(bob) == ["Waiting (10)", "Closed (5)"]
  ann.click("Undo this change")
  expect trays(bob) == ["Waiting (13)", "Closed (2)"]
    and only_text(bob, ".finding .sign") == "Applied"
}

test "the next report is the one below, and not the one at the top" {
  tab = open_tab("/")
  open_report(tab, "Found shut at 2 pm")
  tab.click("Apply once")
  tab.click("Next report")
  expect only_text(tab, "h1") == "Opens at 7 am · Mon–Fri · From Mar 22"
}

test "the queue can be worked to its end" {
  tab = open_tab("/")
  for _ in 0..10 {
    is_rejection = tab.is_visible("No change is proposed.")
    tab.click(css(".action-bar .primary"))
    if is_rejection { tab.click("Reject report") }
    tab.click(css(".action-bar .primary"))
  }

  expect trays(tab) == ["Waiting (0)", "Closed (15)"] and tab.is_visible("All clear")
}
