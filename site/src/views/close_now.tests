import test_tabs { BrowserTab, css, open_tab, role, wait }
import ./steps {
  choose_hours, door, load_hours, log_visit, only_text, trays, with_no_stores, with_plain_pharmacy,
}

with test_tabs

// A test begins at 9 am on Monday. The page is closed meanwhile, so that its clock doesn't tick.
fn reopened_at(tab: BrowserTab, hours: Int, minutes: Int, seconds: Int = 0) -> BrowserTab {
  tab.close()
  wait(monday + 1h * hours + 1m * minutes + 1s * seconds - Clock.now())
  open_tab(store_page)
}

const monday = Moment.from_ms(20_878 * 86_400_000)
const store_page = "/?screen=stores&store=Corner Shop"
const usual: List<Text> = ["Every day 9 am–9 pm", "Every day 10 am–6 pm"]
const both: List<Text> = ["Close now", "Close Pharmacy now"]

fn at(hours: Int, minutes: Int) -> BrowserTab { reopened_at(with_plain_pharmacy(), hours, minutes) }

fn buttons(tab: BrowserTab) -> List<Text> { tab.texts(css(".closings button")) }

fn lines(tab: BrowserTab) -> List<Text> { door(tab, "Corner Shop") }

fn changes(tab: BrowserTab) -> List<Text> { tab.texts(css(".history li > div")) }

fn question(tab: BrowserTab) -> Text { tab.texts(css("dialog :is(h2, p)")).join(" ") }

fn close_now(tab: BrowserTab, button: Str = "Close now") {
  tab.click(button)
  tab.click("Close it")
}

fn withdraw(tab: BrowserTab, change: Str) {
  tab.click("Withdraw {change}")
  tab.click("Withdraw it")
}

// For today. A blank time is left as published.
fn apply_once(tab: BrowserTab, opens: Str, closes: Str) {
  if opens != "" { tab.type("Opens", opens) }
  if closes != "" { tab.type("Closes", closes) }
  tab.click("Apply once")
}

test "a store is closed after a yes, stays so after a reload, and comes back if that's withdrawn" {
  tab = at(14, 20)
  tab.click("Close now")
  expect question(tab) == "Close Corner Shop now? It will close at 2:15 pm. Opens tomorrow at 9 am."
  tab.click("Cancel")
  expect lines(tab) == usual and changes(tab) == [] and buttons(tab) == both

  close_now(tab)
  expect tab.is_visible("The change was published.")
  for _ in 0..2 {
    expect only_text(tab, ".sign") == "Closed"
      and only_text(tab, ".now") == "Opens tomorrow at 9 am"
    expect lines(tab) == [usual[0], "Mon, Mar 1 9 am–2:15 pm", usual[1], "Mon, Mar 1 10 am–2:15 pm"]
    expect changes(tab) == ["Closes at 2:15 pm · Mon, Mar 1 Corner Shop, published Mar 1"]
    expect buttons(tab) == []
    tab.reload()
  }

  withdraw(tab, "Closes at 2:15 pm · Mon, Mar 1")
  expect lines(tab) == usual and buttons(tab) == both and only_text(tab, ".sign") == "Open"
}

test "closing a counter leaves its store open" {
  tab = at(14, 20)
  tab.click("Close Pharmacy now")
  expect question(tab)
    == "Close Corner Shop · Pharmacy now? It will close at 2:15 pm. Opens tomorrow at 10 am."
  tab.click("Close it")
  expect lines(tab) == usual + ["Mon, Mar 1 10 am–2:15 pm"]
  expect only_text(tab, ".counter h3") == "Pharmacy Opens tomorrow at 10 am"
  expect only_text(tab, ".now") == "Open until 9 pm" and buttons(tab) == ["Close now"]
}

test "a store that's closed in its first quarter hour is closed all day" {
  tab = at(9, 10)
  expect buttons(tab) == ["Close now"]
  tab.click("Close now")
  expect question(tab)
    == "Close Corner Shop now? It will be closed all day on Mon, Mar 1. Opens tomorrow at 9 am."
  tab.click("Close it")
  expect changes(tab) == ["Closed all day · Mon, Mar 1 Corner Shop, published Mar 1"]
  expect lines(tab) == [usual[0], "Mon, Mar 1 Closed", usual[1], "Mon, Mar 1 Closed"]
}

test "a store that's closed in its second quarter hour keeps the first" {
  tab = at(9, 16)
  close_now(tab)
  expect lines(tab) == [usual[0], "Mon, Mar 1 9 am–9:15 am", usual[1], "Mon, Mar 1 Closed"]
}

test "closing keeps the opening time of that day's own change, which comes back afterward" {
  evening = at(21, 5)
  expect buttons(evening) == []
  apply_once(evening, "11 am", "11 pm")
  expect buttons(evening) == ["Close now"]

  tab = reopened_at(evening, 22, 5)
  close_now(tab)
  expect lines(tab)[1] == "Mon, Mar 1 11 am–10 pm"
  withdraw(tab, "Closes at 10 pm · Mon, Mar 1")
  expect lines(tab)[1] == "Mon, Mar 1 11 am–11 pm"
}

test "closing explains a visit from the closing time on, until it's withdrawn" {
  tab = at(14, 20)
  for time in ["13:00", "14:15"] { log_visit(tab, "shut", "2027-03-01", time) }
  tab.visit(store_page)
  close_now(tab)
  tab.click("1 report waiting")
  expect trays(tab) == ["Waiting (1)", "Closed (1)"]
  expect only_text(tab, "h1") == "Found shut at 1 pm · Mon, Mar 1"
  tab.visit("/?report=2")
  expect only_text(tab, ".finding .sign") == "Explained"

  tab.visit(store_page)
  withdraw(tab, "Closes at 2:15 pm · Mon, Mar 1")
  expect tab.is_visible("2 reports waiting")
}

test "the closing time goes by the press and not the yes, and is in both downloads" {
  tab = at(14, 28)
  tab.click("Close now")
  wait(4m)
  tab.click("Close it")
  tab.click("Stores")
  tab.click("Download for editing")
  tab.click("Download CSV")
  [for_editing, feed] = tab.downloads().map(file => file.text().lines().map(row => Text(row)))
    else panic("two downloads")
  expect for_editing.last() == "Corner Shop,,once,,2027-03-01,,,14:15"
  expect feed[2..4] == [
    "Corner Shop,,2027-03-01,2027-03-01 09:00,2027-03-01 14:15",
    "Corner Shop,,2027-03-02,2027-03-02 09:00,2027-03-02 21:00",
  ]
}

test "nothing is published if another tab has since made the store shut at the time of the press" {
  (opens, closes, hours, why) = each(
    ("", "1 pm", "9 am–1 pm", "It had closed already."),
    ("3 pm", "", "3 pm–9 pm", "It hadn't opened yet."),
  )
  tab = at(14, 20)
  tab.click("Close now")
  apply_once(open_tab(store_page), opens, closes)
  tab.click("Close it")
  expect tab.is_visible("Nothing was published for Corner Shop. {why}")
  expect not tab.is_visible("The change was published.")
  tab.reload()
  expect lines(tab)[1] == "Mon, Mar 1 {hours}" and changes(tab).size == 1
}

test "if two tabs ask at once, only the first yes publishes" {
  tab = at(14, 20)
  other = open_tab(store_page)
  tab.click("Close Pharmacy now")
  close_now(other, button: each("Close now", "Close Pharmacy now"))
  tab.click("Close it")
  expect tab.is_visible("Nothing was published for Corner Shop · Pharmacy. It had closed already.")
  expect changes(tab).size == 1
}

test "if another tab moves the opening up to the closing time, the store is closed all day" {
  tab = at(14, 20)
  tab.click("Close now")
  apply_once(open_tab(store_page), "2:15 pm", "")
  tab.click("Close it")
  expect lines(tab)[1] == "Mon, Mar 1 Closed"
}

test "nothing is published for a place that another tab has removed" {
  (button, removal, name) = each(
    ("Close now", "Remove Corner Shop", "Corner Shop"),
    ("Close Pharmacy now", "Remove Pharmacy", "Corner Shop · Pharmacy"),
  )
  tab = at(14, 20)
  tab.click(button)
  other = open_tab(store_page)
  other.click(removal)
  other.click("Remove it")
  tab.click("Close it")
  expect tab.is_visible(
    "Nothing was published for {name}. That has been removed, perhaps in another tab."
  )
}

test "a press reads the clock afresh" {
  tab = reopened_at(with_plain_pharmacy(), 14, 29, seconds: 55)
  wait(6s)
  close_now(tab)
  expect lines(tab)[1] == "Mon, Mar 1 9 am–2:30 pm" and only_text(tab, ".sign") == "Closed"
}

test "a press just after closing time publishes nothing" {
  tab = reopened_at(with_plain_pharmacy(), 20, 59, seconds: 55)
  wait(6s)
  tab.click("Close now")
  expect tab.is_visible("Nothing was published for Corner Shop. It had closed already.")
  expect buttons(tab) == [] and changes(tab) == [] and tab.count(css("dialog")) == 0
}

test "a yes after midnight closes the day of the press, and so does a press in its night" {
  morning = at(9, 30)
  apply_once(morning, "", "2 am")
  (minutes, closes) = each((58, "11:45 pm"), (80, "12:15 am"))
  tab = reopened_at(morning, 23, minutes)
  tab.click("Close now")
  wait(4m)
  tab.click("Close it")
  expect changes(tab)[0] == "Closes at {closes} · Mon, Mar 1 Corner Shop, published Mar 2"
  expect only_text(tab, ".now") == "Opens at 9 am" and lines(tab) == usual
}

test "with the storage full, the closing shows in its tab and isn't said to be published" {
  tab = at(14, 20)
  tab.set_storage_full(true)
  close_now(tab)
  expect tab.screen().contains("Your changes couldn't be saved on this device.")
  expect not tab.is_visible("The change was published.") and only_text(tab, ".sign") == "Closed"
  tab.reload()
  expect lines(tab) == usual
}

// Tuesday opens at 6 am, and the store is closed now at that hour and 20 minutes.
fn closed_after_early_opening(hours: Int, is_loaded: Bool = false) -> BrowserTab {
  before = with_plain_pharmacy()
  if is_loaded {
    before.click("Stores")
    load_hours(before, ["*,,once,,2027-03-02,,6:00,"])
  } else {
    before.type("Day", "2027-03-02")
    apply_once(before, "6 am", "")
  }

  tab = reopened_at(before, 24 + hours, 20)
  close_now(tab)
  tab
}

fn withdraw_newest(tab: BrowserTab) {
  tab.click(css(".history li:first-child button"))
  tab.click("Withdraw it")
}

const early_opening = "Opens at 6 am · Tue, Mar 2"

test "a store stays shut if the early opening is withdrawn in which it was closed" {
  is_loaded = each(false, true)
  tab = closed_after_early_opening(each(7, 8), is_loaded: is_loaded)
  if is_loaded {
    tab.click("Stores")
    withdraw(tab, "hours.csv, loaded Mar 1")
    tab.visit(store_page)
  } else {
    withdraw(tab, early_opening)
  }

  for _ in 0..2 {
    expect lines(tab) == [usual[0], "Tue, Mar 2 Closed", usual[1], "Tue, Mar 2 Closed"]
    expect only_text(tab, ".now") == "Opens tomorrow at 9 am"
    expect changes(tab) == ["Closed all day · Tue, Mar 2 Corner Shop, published Mar 2"]
    tab.reload()
  }

  withdraw_newest(tab)
  expect lines(tab) == usual
}

test "a closing is cut afresh at each withdrawal, until no time is left" {
  before = with_plain_pharmacy()
  before.click("Stores")
  load_hours(before, ["*,,range,,2027-03-01,2027-03-07,7:00,", "*,,once,,2027-03-02,,6:00,"])
  tab = reopened_at(before, 24 + 7, 50)
  close_now(tab)
  expect lines(tab).has("Tue, Mar 2 6 am–7:45 am")
  withdraw(tab, early_opening)
  expect lines(tab).has("Tue, Mar 2 7 am–7:45 am")
  withdraw(tab, "Opens at 7 am · Every day · Mar 1 – Mar 7")
  expect lines(tab)[..2] == [usual[0], "Tue, Mar 2 Closed"]
  expect changes(tab) == ["Closed all day · Tue, Mar 2 Corner Shop, published Mar 2"]
}

test "the download has the closed day too, and adds nothing where it came from" {
  tab = closed_after_early_opening(7)
  withdraw(tab, early_opening)
  tab.click("Stores")
  tab.click("Download for editing")
  file = tab.downloads()[0].text()
  choose_hours(tab, file)
  expect tab.screen().contains("nothing new")
  tab.click("Cancel")

  tab.click("Sales")
  tab.click("Start with no stores")
  tab.click("Erase and start over")
  tab.click("Stores")
  choose_hours(tab, file)
  tab.click("Load it")
  expect lines(tab)[1] == "Tue, Mar 2 Closed"
}

test "a closing in the afternoon keeps its time when the early opening is withdrawn" {
  tab = closed_after_early_opening(14)
  withdraw(tab, early_opening)
  expect lines(tab)[1] == "Tue, Mar 2 9 am–2:15 pm"
}

test "a day that was reopened by hand stays open when the early opening is withdrawn" {
  tab = closed_after_early_opening(each(7, 8))
  apply_once(tab, each("", "9 am"), "8 pm")
  withdraw(tab, early_opening)
  expect lines(tab)[1] == "Tue, Mar 2 9 am–8 pm"
  withdraw_newest(tab)
  expect lines(tab)[1] == "Tue, Mar 2 Closed"
}

test "a store's usual hours stand if the late closing is withdrawn in which it was closed" {
  morning = with_plain_pharmacy()
  morning.click("For a date range")
  morning.type("Last day", "2027-03-07")
  morning.type("Closes", "11 pm")
  morning.click("Apply for these dates")
  tab = reopened_at(morning, 22, 5)
  close_now(tab)
  withdraw(tab, "Closes at 11 pm · Every day · Mar 1 – Mar 7")
  expect lines(tab) == usual
}

test "a counter's usual hours stand if the late closing is withdrawn in which it was closed" {
  morning = with_plain_pharmacy()
  morning.type("Counter", "Pharmacy")
  apply_once(morning, "", "8 pm")
  tab = reopened_at(morning, 19, 5)
  close_now(tab, button: "Close Pharmacy now")
  withdraw(tab, "Closes at 8 pm · Mon, Mar 1")
  expect lines(tab) == usual
}

test "after midnight, the CSV has last night's hours, and then their closing" {
  day = with_no_stores()
  day.click("Stores")
  load_hours(day, ["Corner Shop,,usual,,,,18:00,3:00"])
  tab = reopened_at(day, 25, 10)
  before = feed_rows(tab)
  expect before[0] == "Corner Shop,,2027-03-01,2027-03-01 18:00,2027-03-02 03:00"
  expect before.size == 92 and before[91].starts_with("Corner Shop,,2027-05-31,")

  tab.visit(store_page)
  close_now(tab)
  after = feed_rows(tab)
  expect after[0] == "Corner Shop,,2027-03-01,2027-03-01 18:00,2027-03-02 01:00"
  expect after[1..] == before[1..]
}

fn feed_rows(tab: BrowserTab) -> List<Text> {
  tab.click("Stores")
  tab.click("Download CSV")
  (tab.downloads().last() else panic("there's no download")).text()
    .lines()[1..]
    .map(row => Text(row))
}
