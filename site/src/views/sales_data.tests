import test_tabs { BrowserTab, css, open_tab }
import ./steps { door, log_visit, only_text, open_report, trays }

with test_tabs

fn with_own_store() -> BrowserTab {
  tab = open_tab("/?screen=sales")
  tab.click("Start with no stores")
  tab.click("Erase and start over")
  tab.click("Reports")
  tab.click("Add the first one.")
  tab.click("Add a store")
  tab.type("Name", "Corner Shop")
  tab.type("Monday opens", "9 am")
  tab.type("Monday closes", "10 pm")
  tab.click("Add it")
  tab.click("Sales")
  tab
}

fn drop_file(tab: BrowserTab, text: Str) {
  tab.add_file("till.csv", "text/csv", text.bytes)
  tab.drop_files(css(".drop-zone"), ["till.csv"])
}

// From February 1 to 27. The Fridays from the 12th on go on into Saturday morning.
fn february() -> Text {
  var text = "store,time\n"
  for day in 1..=27 {
    last = if day is 12 | 19 | 26 {
      "{(day + 1).zero_pad(2)} 00:52"
    } else {
      "{day.zero_pad(2)} 21:49"
    }

    text.add("Corner Shop,2027-02-{day.zero_pad(2)} 09:06\nCorner Shop,2027-02-{last}\n")
  }

  text
}

test "a shop's own sales turn one late visit into a new weekly schedule" {
  tab = with_own_store()
  drop_file(tab, february())
  expect only_text(tab, ".alert") == "Read 54 sales from till.csv."
  tab.reload()
  expect tab.texts(css(".coverage td")) == ["Corner Shop", "Feb 1 – Feb 27", "27"]

  log_visit(tab, "open", "2027-02-20", "00:15")
  expect only_text(tab, ".reason")
    .starts_with("The sales of 3 Fridays from Feb 12 to Feb 26 fit these hours.")
  expect tab.texts(css(".comparable tbody tr")) == [
    "Fri, Feb 5 9 am–10 pm 9:06 am 9:49 pm Published hours",
    "Fri, Feb 12 9 am–10 pm 9:06 am 12:52 am The change",
    "Fri, Feb 19 9 am–10 pm 9:06 am 12:52 am The change",
    "Fri, Feb 26 9 am–10 pm 9:06 am 12:52 am The change",
  ]

  // The chart runs for 18 hours from 8 am. The sales start 66 minutes in, and end 68 short.
  expect tab.attribute(css(".subject .sales"), "style") == "top: 6.1%; bottom: 6.3%;"
  tab.click("Apply permanently")
  tab.click("Stores")
  expect door(tab, "Corner Shop") == ["Mon–Thu 9 am–10 pm", "Fri 9 am–1 am", "Sat–Sun 9 am–10 pm"]
}

test "the last Friday isn't counted until a file has the rest of its night" {
  tab = with_own_store()
  drop_file(tab, february().cut_text("Corner Shop,2027-02-27").0 + "Corner Shop,2027-02-26 23:50\n")
  expect tab.texts(css(".coverage td")) == ["Corner Shop", "Feb 1 – Feb 25", "25"]
  drop_file(tab, "store,time\nCorner Shop,2027-02-27 00:52\n")
  expect tab.texts(css(".coverage td")) == ["Corner Shop", "Feb 1 – Feb 26", "26"]
}

test "a file with a bad row adds nothing, and one with a strange store says so" {
  tab = with_own_store()
  drop_file(tab, february() + "Corner Shop,yesterday\n")
  expect only_text(tab, ".alert")
    == "Nothing was added from till.csv. The time in line 56 isn't written like 2027-01-08 21:04."
  expect tab.is_visible("No sales yet")
  drop_file(tab, february() + "Other Shop,2027-02-01 09:00\nCorner Shop,2027-03-01 09:00\n")
  expect only_text(tab, ".alert")
    == "Read 54 sales from till.csv. Left out 1 from a day that isn't over, or from over five years ago. Left out the rows of places that aren't under Stores, such as Other Shop."
  tab.click("Forget added sales")
  tab.click("Forget them")
  expect tab.is_visible("No sales yet")
}

test "a file of sales without a store column adds nothing, and says which columns it needs" {
  tab = with_own_store()
  tab.add_file("s.csv", "text/csv", "shop,time\nCorner Shop,2027-02-01 09:00\n".bytes)
  tab.drop_files(css(".drop-zone"), ["s.csv"])
  expect only_text(tab, ".alert")
    == "Nothing was added from s.csv. Its first row has to name the columns “store” and “time”."
}

test "a store's sales go when it does" {
  tab = with_own_store()
  drop_file(tab, february())
  expect tab.is_visible("Forget added sales")
  tab.visit("/?screen=stores&store=Corner Shop")
  tab.click("Remove Corner Shop")
  tab.click("Remove it")
  tab.click("Sales")
  expect not tab.is_visible("Forget added sales")
}

test "a file's day takes the place of the sample's, and can overturn a proposal" {
  tab = open_tab("/?screen=sales")
  drop_file(tab, "store,time\nNorthgate,2027-02-24 07:05\nNorthgate,2027-02-24 21:50\n")
  tab.click("Reports")
  open_report(tab, "Northgate Closed all day")
  expect only_text(tab, ".reason")
    == "On Wed, Feb 24, sales ran from 7:05 am to 9:50 pm. That fits the published hours, and not the report."
}

test "a browser that's full doesn't claim to have kept the sales" {
  tab = with_own_store()
  tab.set_storage_full(true)
  drop_file(tab, february())
  expect only_text(tab, "main .alert") == "This browser has no room to keep the sales in till.csv."
}

test "starting over asks first, and can bring the sample back" {
  tab = open_tab("/")
  tab.click("Apply for these dates")
  tab.click("Sales")
  tab.click("Start with no stores")
  tab.click("Cancel")
  expect tab.count(css(".coverage tbody tr")) == 11
  tab.click("Start with the sample")
  tab.click("Erase and start over")
  expect trays(tab) == ["Waiting (15)", "Closed (0)"]
}
