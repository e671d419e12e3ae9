import test_tabs { BrowserTab, css, open_tab, role }
import ../rules/fixtures { elm_oak_and_ash, sheet_of }
import ./steps { choose_hours, door, load_hours, log_visit, only_text, trays, with_no_stores }

with test_tabs

fn with_three_stores() -> BrowserTab {
  tab = with_no_stores()
  load_hours(tab, elm_oak_and_ash)
  tab
}

// The new stores, counters and changes, each followed by those that are skipped.
fn counts(tab: BrowserTab) -> Text { tab.texts(css(".stats dd")).join(", ") }

fn doors(tab: BrowserTab) -> List<List<Text>> {
  ["Elm", "Oak", "Ash"][..].map(name => door(tab, name))
}

const usual_doors: List<List<Text>> = [
  ["Mon–Sat 9 am–9 pm", "Sun Closed", "Mon–Fri 9 am–6 pm", "Sat–Sun Closed"],
  ["Every day 6 pm–2 am"],
  ["Every day 9 am–9 pm", "Every day 10 am–6 pm"],
]

const holiday: List<Text> = ["*,,once,,3/28/2027,,closed,"]

test "usual rows add their places once the preview is accepted, and only once" {
  tab = with_no_stores()
  choose_hours(tab, sheet_of(elm_oak_and_ash))
  expect counts(tab) == "3, 0 skipped, 2, 0 skipped, 0, 0 skipped"
  tab.click("Cancel")
  expect tab.count(css(".door")) == 0

  load_hours(tab, elm_oak_and_ash)
  expect tab.is_visible("hours.csv was loaded.")
  tab.reload()
  expect doors(tab) == usual_doors

  choose_hours(tab, sheet_of(elm_oak_and_ash))
  expect counts(tab) == "0, 3 skipped, 0, 2 skipped, 0, 0 skipped"
  expect tab.is_visible("There's nothing new in this file.") and not tab.is_visible("Load it")
}

test "the example on the page loads" {
  tab = with_no_stores()
  expect only_text(tab, ".spreadsheet pre").starts_with("store,counter,kind,days,first,last,")
  choose_hours(tab, example)
  expect counts(tab) == "1, 0 skipped, 1, 0 skipped, 3, 0 skipped"
}

test "a holiday stands at a store that opens that weekday later, and a reload leaves a later fix" {
  tab = with_three_stores()
  choose_hours(tab, sheet_of(holiday))
  expect counts(tab) == "0, 0 skipped, 0, 0 skipped, 3, 0 skipped"
  expect only_text(tab, ".what") == "Every store: Closed all day · Sun, Mar 28 3 new, 0 skipped"
  expect tab.texts(css(".note")) == [
    "Elm: This wouldn't change what the store finder shows yet, but it's kept.",
    "Ash: This also changes what's shown for Pharmacy.",
  ]
  tab.click("Load it")
  tab.click("Download CSV")
  feed = tab.downloads()[0].text().lines()
  expect feed.count(row => row.ends_with(",2027-03-28,,")) == 5
  expect feed.has("Oak,,2027-03-27,2027-03-27 18:00,2027-03-28 02:00")

  tab.click("Edit Elm")
  tab.click("Permanently")
  for day in ["Monday", "Tuesday", "Wednesday", "Thursday", "Friday", "Saturday"] { tab.click(day) }
  tab.type("Opens", "10 am")
  tab.type("Closes", "4 pm")
  tab.click("Apply permanently")
  expect door(tab, "Elm")[..3] == ["Mon–Sat 9 am–9 pm", "Sun 10 am–4 pm", "Sun, Mar 28 Closed"]

  tab.visit("/?screen=stores&store=Ash")
  tab.type("Day", "2027-03-28")
  tab.type("Opens", "10 am")
  tab.type("Closes", "4 pm")
  tab.click("Apply once")
  tab.click("Stores")
  choose_hours(tab, sheet_of(holiday))
  expect counts(tab) == "0, 0 skipped, 0, 0 skipped, 0, 3 skipped"
  expect only_text(tab, ".note")
    == "Ash: This is skipped, and something newer overrides it on Sun, Mar 28."
  tab.click("Cancel")
  expect door(tab, "Ash")[1] == "Sun, Mar 28 10 am–4 pm"
}

test "a mistake stops the whole file, and each is given its line and reason" {
  tab = with_three_stores()
  choose_hours(tab, sheet_of([
    "*,,once,,2027-03-28,,closed,",
    "Pine,,once,,2027-03-05,,closed,",
    "Ash,,range,,2027-03-12,2027-03-10,closed,",
    "Ash,,once,,2027-03-05,,9:10,",
    "Elm,,usual,,,,9:00,21:00",
  ]))
  expect tab.texts(css(".problems li")) == [
    "Line 3 Pine isn't under Stores, and no usual row adds it.",
    "Line 4 The last day comes before the first.",
    "Line 5 “9:10” under opens isn't on the quarter hour.",
    "Line 6 Elm already has a different usual week. To change its hours, use a permanent row.",
  ]
  expect not tab.is_visible("Load it")
  tab.click("Cancel")
  expect doors(tab) == usual_doors
}

test "only the first 20 mistakes are named, and a file that isn't text is refused" {
  tab = with_no_stores()
  choose_hours(tab, sheet_of(List.filled(21, Text("Pine,,once,,2027-03-05,,closed,"))))
  expect only_text(tab, ".preview .alert")
    == "It has 21 mistakes, so nothing can be loaded. These are the first 20."
  expect tab.count(css(".problems li")) == 20
  tab.click("Cancel")
  tab.add_file("old.csv", "text/csv", [0x43, 0x61, 0x66, 0xe9])
  tab.type(css(".spreadsheet input[type=file]"), "old.csv")
  expect only_text(tab, ".preview").starts_with("It isn't UTF-8 text.")
}

test "a browser that's full says so, and even this tab is left as it was" {
  tab = with_three_stores()
  tab.set_storage_full(true)
  load_hours(tab, holiday)
  expect only_text(tab, ".load [role=alert]")
    == "This browser has no room for these hours, so nothing was loaded."
  tab.click("Cancel")
  expect doors(tab) == usual_doors and tab.count(css(".loads li")) == 0
  if each(false, true) {
    // Nor does it get in with the next change that's saved.
    tab.set_storage_full(false)
    load_hours(tab, ["Yew,,usual,,,,9:00,17:00"])
  }

  tab.reload()
  expect doors(tab) == usual_doors and tab.count(css(".loads li")) == 0
}

fn close_oak_today(tab: BrowserTab) {
  tab.click("Edit Oak")
  tab.click("Closed all day")
  tab.click("Apply once")
  tab.click("Stores")
}

test "a load that there's no room for leaves a change that the tab hadn't been able to save" {
  tab = with_three_stores()
  tab.set_storage_full(true)
  close_oak_today(tab)
  load_hours(tab, holiday)
  tab.click("Cancel")
  expect door(tab, "Oak") == ["Every day 6 pm–2 am", "Mon, Mar 1 Closed"]
}

test "after a load that there was no room for, the tab still follows the others" {
  (tab, other) = (with_three_stores(), open_tab("/?screen=stores"))
  tab.set_storage_full(true)
  load_hours(tab, holiday)
  tab.click("Cancel")
  tab.set_storage_full(false)
  load_hours(other, ["Yew,,usual,,,,9:00,17:00"])
  expect door(tab, "Yew") == ["Every day 9 am–5 pm"]
  load_hours(tab, holiday)
  expect door(other, "Yew") == ["Every day 9 am–5 pm", "Sun, Mar 28 Closed"]
}

test "a load that fails in a tab that's behind doesn't erase another tab's work" {
  (tab, other) = (with_three_stores(), open_tab("/?screen=stores"))
  tab.set_storage_full(true)
  close_oak_today(tab)
  tab.set_storage_full(false)
  load_hours(other, ["Yew,,usual,,,,9:00,17:00"])
  load_hours(tab, holiday)
  expect tab.count(css(".load [role=alert]")) == 1
  tab.reload()
  expect door(tab, "Yew") == ["Every day 9 am–5 pm"] and doors(tab) == usual_doors
}

test "the preview follows another tab, and the load keeps that tab's work" {
  (tab, other) = (with_three_stores(), open_tab("/?screen=stores"))
  choose_hours(tab, sheet_of(holiday))
  load_hours(other, ["Yew,,usual,,,,9:00,17:00", "Oak,,once,,2027-03-28,,closed,"])
  expect counts(tab) == "0, 0 skipped, 0, 0 skipped, 3, 1 skipped"
  tab.click("Load it")
  expect door(other, "Yew") == ["Every day 9 am–5 pm", "Sun, Mar 28 Closed"]
}

fn withdraw_load(tab: BrowserTab) {
  tab.click("Withdraw hours.csv, loaded Mar 1")
  tab.click("Withdraw it")
}

test "rows are applied in order, and are withdrawn one at a time or together" {
  tab = with_three_stores()
  choose_hours(tab, sheet_of([
    "Ash,,range,,2027-03-10,2027-03-12,closed,",
    "*,,range,,2027-03-01,2027-03-31,,20:00",
    "*,pharmacy,range,,2027-03-01,2027-03-05,,21:00",
  ]))
  expect counts(tab) == "0, 0 skipped, 0, 0 skipped, 6, 0 skipped"
  expect only_text(tab, ".changes > li:nth-child(2)")
    .starts_with("Line 3 Every store: Closes at 8 pm")
  expect tab.texts(css(".changes > li:nth-child(2) .note")).has("Ash: Mar 10 – Mar 12 stay closed.")
  tab.click("Load it")
  elm = usual_doors[0][..2]
    + ["Mar 1 – Mar 31 Mon–Sat 9 am–8 pm"]
    + usual_doors[0][2..]
    + ["Mar 1 – Mar 5 9 am–8 pm"]
  ash: List<Text> = [
    "Every day 9 am–9 pm",
    "Mar 1 – Mar 9 9 am–8 pm",
    "Mar 10 – Mar 12 Closed",
    "Mar 13 – Mar 31 9 am–8 pm",
    "Every day 10 am–6 pm",
    "Mar 1 – Mar 5 10 am–8 pm",
    "Mar 10 – Mar 12 Closed",
  ]
  expect doors(tab) == [elm, ["Every day 6 pm–2 am", "Mar 1 – Mar 31 6 pm–8 pm"], ash]

  tab.click("Edit Oak")
  tab.click("Withdraw Closes at 8 pm · Every day · Mar 1 – Mar 31")
  tab.click("Withdraw it")
  tab.click("Stores")
  tab.reload()
  tab.click("Withdraw hours.csv, loaded Mar 1")
  tab.click("Cancel")
  expect doors(tab) == [elm, usual_doors[1], ash]
  expect only_text(tab, ".loads li div") == "hours.csv Loaded Mar 1, with 5 changes still published"

  withdraw_load(tab)
  expect doors(tab) == usual_doors and tab.count(css(".loads li")) == 0
}

test "reports are judged once the whole file is in, and reopen when it's withdrawn" {
  tab = with_three_stores()
  for store in ["Elm", "Ash"] { log_visit(tab, "shut", "2027-02-24", "20:00", store: store) }
  tab.click("Stores")
  choose_hours(tab, sheet_of(["*,,once,,2027-02-24,,,19:00", "Ash,,once,,2027-02-24,,,20:30"]))
  expect only_text(tab, ".closes li") == "Elm: Found shut at 8 pm · Wed, Feb 24"
  tab.click("Load it")
  expect only_text(tab, ".door[aria-label=Ash] .doubts") == "1 report waiting"
  tab.visit("/?report=1")
  expect trays(tab) == ["Waiting (1)", "Closed (1)"]
  expect only_text(tab, ".finding")
    == "Explained Closes at 7 pm · Wed, Feb 24 Published for Elm on Mar 1."

  tab.click("Stores")
  withdraw_load(tab)
  tab.click("Reports")
  expect trays(tab) == ["Waiting (2)", "Closed (0)"]
}

// What "Copy as text" and "Download CSV" give.
fn exports(tab: BrowserTab) -> (Text?, Text?) {
  tab.click("Copy as text")
  tab.click("Download CSV")
  (tab.copied(), tab.downloads().last()?.text())
}

test "the download brings the sample chain back, with a change that was made twice" {
  tab = open_tab("/")
  tab.click("Apply for these dates")
  tab.visit("/?screen=stores&store=Riverside")
  tab.click("For a date range")
  first_days = ("10 am", "4 pm", "01", "10")
  for (opens, closes, first, last) in [first_days, ("11 am", "5 pm", "05", "15"), first_days] {
    tab.type("Opens", opens)
    tab.type("Closes", closes)
    tab.type("First day", "2027-04-{first}")
    tab.type("Last day", "2027-04-{last}")
    tab.click("Apply for these dates")
  }

  tab.click("Stores")
  tab.click("Download for editing")
  [file] = tab.downloads() else panic("one download")
  expect file.name == "hours-for-editing-2027-03-01.csv" and file.body.starts_with("\u{feff}store,")
  before = exports(tab)

  tab.click("Sales")
  tab.click("Start with no stores")
  tab.click("Erase and start over")
  choose_hours(tab, file.body.utf8() else panic("it's text"))
  tab.click("Load it")
  expect exports(tab) == before
  expect before.1?.contains("Riverside,,2027-04-06,2027-04-06 10:00,2027-04-06 16:00") == true
}

test "100 stores with ten holidays have ten entries in the preview, and can be withdrawn" {
  set_time_limit(120s)
  stores = List.filled_by(100, at => "Store {at},,usual,,,,9:00,21:00")
  counters = List.filled_by(100, at => "Store {at},Pharmacy,usual,,,,10:00,18:00")
  holidays = List.filled_by(10, at => "*,,once,,{at + 3}/15/2027,,closed,")
  tab = with_no_stores()
  choose_hours(tab, sheet_of(stores + counters + holidays))
  expect counts(tab) == "100, 0 skipped, 100, 0 skipped, 1,000, 0 skipped"
  expect tab.count(css(".changes > li")) == 10
  expect tab.texts(css(".note"))
    == List.filled(10, Text("Store 0 and 99 more: This also changes what's shown for Pharmacy."))
  tab.click("Load it")
  expect tab.count(css(".door .notice")) == 2_000
  withdraw_load(tab)
  expect tab.count(css(".door")) == 100 and tab.count(css(".door .notice")) == 0
}

test "a row's warnings are folded away if many stores have their own" {
  stores = List.filled_by(11, at => "Store {at},,usual,,,,9:00,21:00")
  closures = List.filled_by(11, at => "Store {at},,once,,4/{at + 1}/2027,,closed,")
  tab = with_no_stores()
  choose_hours(tab, sheet_of(stores + closures + ["*,,range,,4/1/2027,4/30/2027,,20:00"]))
  expect tab.texts(css(".note")).size == 8
  tab.click("3 more warnings")
  expect tab.texts(css(".note")).last()
    == "Store 10: A dated exception outranks this on Sun, Apr 11."
}

test "a counter's range gets the same four warnings, in the same order, by hand and in a file" {
  tab = with_no_stores()
  load_hours(tab, [
    "Shop,,usual,,,,9:00,21:00",
    "Shop,Pharmacy,usual,Mon-Sat,,,10:00,18:00",
    "Shop,Pharmacy,range,,2027-03-10,2027-03-12,closed,",
    "Shop,Pharmacy,once,,2027-03-09,,,16:00",
  ])
  warnings: List<Text> = [
    "Mar 10 – Mar 12 stay closed.",
    "A dated exception outranks this on Tue, Mar 9.",
    "It needs both times on Sun, Mar 14, which would be left alone.",
    "The counter is shown open only while the store is.",
  ]

  tab.click("Edit Shop")
  tab.type("Counter", "Pharmacy")
  tab.click("For a date range")
  tab.type("Closes", "10 pm")
  tab.type("First day", "2027-03-08")
  tab.type("Last day", "2027-03-14")
  expect tab.texts(css(".consequences li")) == warnings

  tab.click("Stores")
  choose_hours(tab, sheet_of(["*,Pharmacy,range,,2027-03-08,2027-03-14,,22:00"]))
  expect only_text(tab, ".what")
    == "Every Pharmacy: Closes at 10 pm · Every day · Mar 8 – Mar 14 1 new, 0 skipped"
  expect tab.texts(css(".note")) == warnings.map(warning => "Shop · Pharmacy: {warning}")
}
