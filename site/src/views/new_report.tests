import test_tabs { BrowserTab, css, open_tab, role }
import ./steps { only_text, trays }

with test_tabs

fn begin(store: Str) -> BrowserTab {
  tab = open_tab("/")
  tab.click("Log a report")
  tab.type("Store", store)
  tab
}

test "a visit at half past midnight on Sunday is a report about Saturday" {
  tab = begin("University Row")
  tab.type("What they say", "They found it open")
  tab.type("Date of the visit", "2027-02-21")
  tab.type("Time of the visit", "00:30")
  tab.type("Name", " Kim ")
  tab.type("In their words", "Still open!")
  tab.click("Add to the queue")
  expect only_text(tab, "h1") == "Found open at 12:30 am that night · Sat, Feb 20"
  expect only_text(tab, ".quote") == "Still open! Kim · Customer · received Mar 1"
  expect only_text(tab, ".summary")
    .ends_with("Closes at 1 am · Fri–Sat · From Jan 22 Also closes 2 reports.")
  expect trays(tab) == ["Waiting (16)", "Closed (0)"] and not tab.is_visible(role(:dialog))
}

test "a manager's notice of a counter's season is proposed as it's given" {
  tab = open_tab("/?report=13")
  tab.click("Log a report")
  tab.type("Store", "Northgate")
  tab.type("Counter", "Deli")
  tab.type("What they say", "They give its hours")
  tab.type("For how long", "A date range")
  tab.click("Closed all day")
  tab.type("First day", "2027-04-05")
  tab.type("Last day", "2027-04-18")
  tab.click("Saturday")
  tab.click("Add to the queue")
  expect only_text(tab, ".summary")
    == "Northgate · Deli: Closed all day · Mon–Fri, Sun · Apr 5 – Apr 18"
  expect only_text(tab, ".reason") == "The report gives its own dates. No sales can confirm it yet."
}

test "a report that's half filled in is held back, with the reason" {
  tab = begin("Riverside")
  tab.click("Add to the queue")
  expect tab.texts(role(:alert)) == ["Fill in the time of the visit."]
  tab.type("Time of the visit", "20:00")
  tab.type("Date of the visit", "2027-03-02")
  tab.click("Add to the queue")
  expect tab.texts(role(:alert)) == ["The visit can't be after today."]
  tab.click("Cancel")
  expect trays(tab) == ["Waiting (15)", "Closed (0)"]
}

test "choosing another store forgets the first one's counter" {
  tab = begin("Northgate")
  tab.type("Counter", "Deli")
  tab.type("Store", "Riverside")
  tab.type("Time of the visit", "08:10")
  tab.click("Add to the queue")
  expect only_text(tab, ".eyebrow") == "Riverside"
  expect only_text(tab, ".finding h2") == "Opens at 8:30 am · Mon, Mar 1"
  expect tab.texts(css(".reason"))
    == ["No sales can confirm this or rule it out, so it rests on the report alone."]
}
