// Steps that several page tests take. In a test, today is Monday, March 1, 2027.
import test_tabs { BrowserTab, css, open_tab }
import ../rules/calendar { Day, date_of }
import ../rules/fixtures { on, sheet_of }

// `words` and `date` are parts of the report's row in the queue.
pub fn open_report(tab: BrowserTab, words: Str, date: Str = "") {
  at = tab.texts(css(".reports li")).find_where(row => row.contains(words) and row.contains(date))
  tab.click(css(".reports li:nth-child({(at else panic("there's no such report")) + 1}) a"))
}

pub fn trays(tab: BrowserTab) -> List<Text> { tab.texts(css(".reports [role=tab]")) }

pub fn only_text(tab: BrowserTab, selector: Str) -> Text {
  [text] = tab.texts(css(selector)) else panic("there isn't just one {selector}")
  text
}

// The verdict on the report that's open, and the change or the hours that it's given with.
pub fn proposal(tab: BrowserTab) -> Text {
  "{only_text(tab, ".finding .sign")}: {only_text(tab, ".finding h2")}"
}

// The lines on a store's door, with its counters' after its own.
pub fn door(tab: BrowserTab, store: Str) -> List<Text> {
  tab.texts(css(`.door[aria-label="` + store + `"] dl > div`))
}

// Corner Shop is published as 9 am to 9 pm every day.
pub fn with_plain_store() -> BrowserTab {
  tab = with_no_stores()
  tab.click("Add a store")
  tab.type("Name", "Corner Shop")
  tab.type("Monday opens", "9 am")
  tab.type("Monday closes", "9 pm")
  tab.click("Add it")
  tab.click("Edit Corner Shop")
  tab
}

// Its Pharmacy is published as 10 am to 6 pm.
pub fn with_plain_pharmacy() -> BrowserTab {
  tab = with_plain_store()
  tab.click("Add a counter")
  tab.type("Name", "Pharmacy")
  tab.type("Monday opens", "10 am")
  tab.type("Monday closes", "6 pm")
  tab.click("Add it")
  tab
}

pub fn with_no_stores() -> BrowserTab {
  tab = open_tab("/?screen=sales")
  tab.click("Start with no stores")
  tab.click("Erase and start over")
  tab
}

// Under Stores, this opens a file's preview.
pub fn choose_hours(tab: BrowserTab, text: Str, name: Str = "hours.csv") {
  tab.add_file(name, "text/csv", text.bytes)
  tab.type(css(".spreadsheet input[type=file]"), name)
}

pub fn load_hours(tab: BrowserTab, rows: [Text]) {
  choose_hours(tab, sheet_of(rows))
  tab.click("Load it")
}

// A place's rows in a file of sales, from the `first` date to yesterday.
pub fn sales_rows(store: Str, counter: Str, first: Str, times_on: fn(Day) -> List<Text>) -> Text {
  var rows = ""
  for day in on(first)..=on("2027-02-28") {
    for time in times_on(day) { rows.add("{store},{counter},{date_of(day)} {time}\n") }
  }

  rows
}

pub fn add_sales(tab: BrowserTab, rows: Str, name: Str = "sales.csv") {
  tab.click("Sales")
  tab.add_file(name, "text/csv", "store,counter,time\n{rows}".bytes)
  tab.type(css("input[type=file]"), name)
}

// The form starts on the first store, and not on any of its counters.
fn begin_report(tab: BrowserTab, says: Str, store: Str? = none, counter: Str? = none) {
  tab.click("Reports")
  tab.click("Log a report")
  if store is some(name) { tab.type("Store", name) }
  if counter is some(name) { tab.type("Counter", name) }
  tab.type("What they say", says)
}

// The place was `found` "open" or "shut".
pub fn log_visit(
  tab: BrowserTab,
  found: Str,
  date: Str,
  time: Str,
  store: Str? = none,
  counter: Str? = none,
) {
  begin_report(tab, "They found it {found}", store: store, counter: counter)
  tab.type("Date of the visit", date)
  tab.type("Time of the visit", time)
  tab.click("Add to the queue")
}

// A report of one day, or of a date range if it has a `last`. A blank time isn't given, and a
// report with neither says that the store is closed.
pub fn log_hours(
  tab: BrowserTab,
  opens: Str,
  closes: Str,
  first: Str,
  last: Str? = none,
  source: Str = "Customer",
) {
  begin_report(tab, "They give its hours")
  tab.type("Reported by", source)
  if opens != "" {
    tab.type(css("dialog .fields > label:nth-child(1) select"), opens)
  }

  if closes != "" {
    tab.type(css("dialog .fields > label:nth-child(2) select"), closes)
  }

  if opens == "" and closes == "" { tab.click(css("dialog .closed input")) }
  if last is some(date) {
    tab.type("For how long", "A date range")
    tab.type(css("dialog .fields > label:nth-child(2) input[type=date]"), date)
  }

  tab.type(css("dialog .fields > label:nth-child(1) input[type=date]"), first)
  tab.click("Add to the queue")
}
