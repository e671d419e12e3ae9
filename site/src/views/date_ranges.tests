// Date ranges that meet one another, as an editor makes them.
import test_tabs { BrowserTab, css }
import ./steps { door, log_hours, only_text, trays, with_plain_store }

with test_tabs

fn draft_dates(tab: BrowserTab, first: Str, last: Str) {
  tab.click("For a date range")
  tab.type("First day", "2027-03-{first}")
  tab.type("Last day", "2027-03-{last}")
}

fn apply_closure(tab: BrowserTab, first: Str, last: Str) {
  draft_dates(tab, first, last)
  tab.click("Closed all day")
  tab.click("Apply for these dates")
}

fn draft_hours(tab: BrowserTab, opens: Str, closes: Str, first: Str, last: Str) {
  draft_dates(tab, first, last)
  tab.type("Opens", opens)
  tab.type("Closes", closes)
}

fn apply_march(tab: BrowserTab) {
  draft_hours(tab, "8 am", "8 pm", "01", "31")
  tab.click("Apply for these dates")
}

fn notices(tab: BrowserTab) -> List<Text> { door(tab, "Corner Shop")[1..] }

const march_with_closure: List<Text> = [
  "Mar 1 – Mar 9 8 am–8 pm",
  "Mar 10 – Mar 12 Closed",
  "Mar 13 – Mar 31 8 am–8 pm",
]

test "a closure stands inside a season, in either order, until it's withdrawn" {
  (tab, is_season_first) = (with_plain_store(), each(false, true))
  if is_season_first { apply_march(tab) }
  apply_closure(tab, "10", "12")
  if not is_season_first { apply_march(tab) }
  expect notices(tab) == march_with_closure

  tab.click("Withdraw Closed all day · Every day · Mar 10 – Mar 12")
  tab.click("Withdraw it")
  expect notices(tab) == ["Mar 1 – Mar 31 8 am–8 pm"]
}

test "the editor is told which days stay closed, before the season is applied" {
  tab = with_plain_store()
  apply_closure(tab, "10", "12")
  draft_hours(tab, each("8 am", "As published"), "8 pm", "01", "31")
  expect tab.texts(css(".consequences li")) == ["Mar 10 – Mar 12 stay closed."]
  expect only_text(tab, ".summary").ends_with("8 pm · Every day · Mar 1 – Mar 31")
}

test "a range that overlaps a closure replaces it, and says from when beside the button" {
  tab = with_plain_store()
  apply_closure(tab, "10", "20")
  draft_hours(tab, "10 am", "4 pm", "18", "31")
  expect only_text(tab, "footer .summary")
    == "Corner Shop: Open 10 am–4 pm · Every day · Mar 18 – Mar 31 This replaces another range from Mar 18."
  tab.click("Apply for these dates")
  expect notices(tab) == ["Mar 10 – Mar 17 Closed", "Mar 18 – Mar 31 10 am–4 pm"]
}

test "a range with a closure's own dates replaces it, and says so beside the button" {
  tab = with_plain_store()
  apply_closure(tab, "10", "20")
  draft_hours(tab, "10 am", "4 pm", "10", "20")
  expect only_text(tab, "footer .summary .danger") == "This replaces another range from Mar 10."
  expect tab.count(css(".consequences li")) == 0
  tab.click("Apply for these dates")
  expect notices(tab) == ["Mar 10 – Mar 20 10 am–4 pm"]
}

test "a season explains a report of it, and leaves the closure inside it" {
  tab = with_plain_store()
  apply_closure(tab, "10", "12")
  log_hours(tab, "8 am", "8 pm", "2027-03-01", last: "2027-03-31", source: "Manager")
  tab.visit("/?screen=stores&store=Corner Shop")
  apply_march(tab)
  expect notices(tab) == march_with_closure
  tab.click("Reports")
  tab.click("Closed (1)")
  expect trays(tab) == ["Waiting (0)", "Closed (1)"]
    and only_text(tab, ".reports .badge") == "Explained"
}

test "a report of a season that's published needs no change, and the page names its closure" {
  tab = with_plain_store()
  apply_closure(tab, "10", "12")
  apply_march(tab)
  log_hours(tab, "8 am", "8 pm", "2027-03-01", last: "2027-03-31", source: "Manager")
  expect only_text(tab, ".finding .sign") == "No change"
  expect only_text(tab, ".reason")
    == "The store finder already shows this, except that it's closed on Mar 10 – Mar 12."
}
