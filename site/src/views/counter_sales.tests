// What a counter's sales show about its store.
import test_tabs { BrowserTab, css }
import ../rules/calendar { date_of }
import ../rules/fixtures { on }
import ./steps { only_text, with_plain_pharmacy }

with test_tabs

// Each day's rows from Jan 1 to Feb 28. Wednesday, Feb 17 has its own times.
fn rows(counter: Str, usual: [Str], on_the_17th: [Str]) -> Text {
  var text = ""
  for day in on("2027-01-01")..=on("2027-02-28") {
    for time in if day == on("2027-02-17") { on_the_17th } else { usual } {
      text.add("Corner Shop,{counter},{date_of(day)} {time}\n")
    }
  }

  text
}

fn store_rows(on_the_17th: [Str]) -> Text { rows("", ["09:05", "20:50"], on_the_17th) }

fn pharmacy_rows() -> Text { rows("Pharmacy", ["10:05", "17:50"], ["10:05", "17:50"]) }

fn with_files(files: [Text]) -> BrowserTab {
  tab = with_plain_pharmacy()
  tab.click("Sales")
  for at, file in files {
    tab.add_file("{at}.csv", "text/csv", "store,counter,time\n{file}".bytes)
    tab.type(css("input[type=file]"), "{at}.csv")
  }

  tab.click("Reports")
  tab
}

fn log_found_shut(tab: BrowserTab, time: Str, counter: Str = "The whole store") {
  tab.click("Log a report")
  tab.type("Counter", counter)
  tab.type("Date of the visit", "2027-02-17")
  tab.type("Time of the visit", time)
  tab.click("Add to the queue")
}

fn proposal(tab: BrowserTab) -> Text {
  "{only_text(tab, ".finding .sign")}: {only_text(tab, ".finding h2")}"
}

test "a store was open while its pharmacy was selling, whichever file came first" {
  (own, pharmacy) = (store_rows([]), pharmacy_rows())
  files: List<List<Text>> = [[own + pharmacy], [own, pharmacy], [pharmacy, own]]
  tab = with_files(files[each(0..3)])
  log_found_shut(tab, "20:00")
  expect proposal(tab) == "One day: Open 10 am–6 pm · Wed, Feb 17"
  expect tab.attribute(css(".day.subject"), "data-tip")
    == "Wed, Feb 17: 9 am–9 pm → 10 am–6 pm. Sales 10:05 am–5:50 pm."
  expect tab.texts(css(".comparable tbody tr"))
    .has("Wed, Feb 17 9 am–9 pm 10:05 am 5:50 pm The change")

  tab.click("Log a report")
  tab.type("What they say", "They give its hours")
  tab.click(css("dialog .closed input"))
  tab.type(css("dialog input[type=date]"), "2027-02-17")
  tab.click("Add to the queue")
  expect proposal(tab) == "No change: Published: 9 am–9 pm"
  expect only_text(tab, ".reason")
    .starts_with("On Wed, Feb 17, sales ran from 10:05 am to 5:50 pm.")
}

test "a store closes no sooner than its pharmacy's last sale, and its own aren't the pharmacy's" {
  tab = with_files([store_rows(["09:05", "15:50"]) + pharmacy_rows()])
  log_found_shut(tab, "20:00")
  expect proposal(tab) == "One day: Closes at 6 pm · Wed, Feb 17"
  log_found_shut(tab, "17:00", counter: "Pharmacy")
  expect proposal(tab) == "No change: Published: 10 am–6 pm"
  expect only_text(tab, ".reason")
    .starts_with("On Wed, Feb 17, sales ran from 10:05 am to 5:50 pm.")
}

test "a pharmacy's sales say nothing of a store that has none of its own" {
  tab = with_files([pharmacy_rows()])
  log_found_shut(tab, "20:00")
  expect proposal(tab) == "One day: Closes at 8 pm · Wed, Feb 17"
  expect tab.is_visible("There are no sales for these days.")
}
