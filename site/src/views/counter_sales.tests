// What a counter's sales show about its store.
import test_tabs { BrowserTab, css }
import ../rules/fixtures { on }
import ./steps {
  add_sales, log_hours, log_visit, only_text, proposal, sales_rows, with_plain_pharmacy,
}

with test_tabs

// The sales are from Jan 1 on, and the reports are all of this Wednesday.
const wednesday = "2027-02-17"

fn store_rows(on_wednesday: List<Text>) -> Text {
  sales_rows("Corner Shop", "", "2027-01-01", day => {
    if day == on(wednesday) { on_wednesday } else { ["09:05", "20:50"] }
  })
}

fn pharmacy_rows() -> Text {
  sales_rows("Corner Shop", "Pharmacy", "2027-01-01", _ => ["10:05", "17:50"])
}

fn with_files(files: [Text]) -> BrowserTab {
  tab = with_plain_pharmacy()
  for at, file in files { add_sales(tab, file, name: "{at}.csv") }
  tab
}

test "a store was open while its pharmacy was selling, whichever file came first" {
  (own, pharmacy) = (store_rows([]), pharmacy_rows())
  files: List<List<Text>> = [[own + pharmacy], [own, pharmacy], [pharmacy, own]]
  tab = with_files(files[each(0..3)])
  log_visit(tab, "shut", wednesday, "20:00")
  expect proposal(tab) == "One day: Open 10 am–6 pm · Wed, Feb 17"
  expect tab.attribute(css(".day.subject"), "data-tip")
    == "Wed, Feb 17: 9 am–9 pm → 10 am–6 pm. Sales 10:05 am–5:50 pm."
  expect tab.texts(css(".comparable tbody tr"))
    .has("Wed, Feb 17 9 am–9 pm 10:05 am 5:50 pm The change")

  log_hours(tab, "", "", wednesday)
  expect proposal(tab) == "No change: Published: 9 am–9 pm"
  expect only_text(tab, ".reason")
    .starts_with("On Wed, Feb 17, sales ran from 10:05 am to 5:50 pm.")
}

test "a store closes no sooner than its pharmacy's last sale, and its own aren't the pharmacy's" {
  tab = with_files([store_rows(["09:05", "15:50"]) + pharmacy_rows()])
  log_visit(tab, "shut", wednesday, "20:00")
  expect proposal(tab) == "One day: Closes at 6 pm · Wed, Feb 17"
  log_visit(tab, "shut", wednesday, "17:00", counter: "Pharmacy")
  expect proposal(tab) == "No change: Published: 10 am–6 pm"
  expect only_text(tab, ".reason")
    .starts_with("On Wed, Feb 17, sales ran from 10:05 am to 5:50 pm.")
}

test "a pharmacy's sales say nothing of a store that has none of its own" {
  tab = with_files([pharmacy_rows()])
  log_visit(tab, "shut", wednesday, "20:00")
  expect proposal(tab) == "One day: Closes at 8 pm · Wed, Feb 17"
  expect tab.is_visible("There are no sales for these days.")
}
