// Steps that several page tests take. In a test, today is Monday, March 1, 2027.
import test_tabs { BrowserTab, css, open_tab }

// `words` and `date` are parts of the report's row in the queue.
pub fn open_report(tab: BrowserTab, words: Str, date: Str = "") {
  at = tab.texts(css(".reports li")).find_where(row => row.contains(words) and row.contains(date))
  tab.click(css(".reports li:nth-child({(at else panic("there's no such report")) + 1}) a"))
}

pub fn trays(tab: BrowserTab) -> List<Text> { tab.texts(css(".reports [role=tab]")) }

pub fn only_text(tab: BrowserTab, selector: Str) -> Text {
  [text] = tab.texts(css(selector)) else panic("there isn't just one {selector}")
  text
}

// The lines on a store's door, with its counters' after its own.
pub fn door(tab: BrowserTab, store: Str) -> List<Text> {
  tab.texts(css(`.door[aria-label="` + store + `"] dl > div`))
}

// Corner Shop is published as 9 am to 9 pm every day.
pub fn with_plain_store() -> BrowserTab {
  tab = with_no_stores()
  tab.click("Add a store")
  tab.type("Name", "Corner Shop")
  tab.type("Monday opens", "9 am")
  tab.type("Monday closes", "9 pm")
  tab.click("Add it")
  tab.click("Edit Corner Shop")
  tab
}

// Its Pharmacy is published as 10 am to 6 pm.
pub fn with_plain_pharmacy() -> BrowserTab {
  tab = with_plain_store()
  tab.click("Add a counter")
  tab.type("Name", "Pharmacy")
  tab.type("Monday opens", "10 am")
  tab.type("Monday closes", "6 pm")
  tab.click("Add it")
  tab
}

pub fn with_no_stores() -> BrowserTab {
  tab = open_tab("/?screen=sales")
  tab.click("Start with no stores")
  tab.click("Erase and start over")
  tab
}

// Under Stores, this opens a file's preview.
pub fn choose_hours(tab: BrowserTab, text: Str, name: Str = "hours.csv") {
  tab.add_file(name, "text/csv", text.bytes)
  tab.type(css(".spreadsheet input[type=file]"), name)
}
