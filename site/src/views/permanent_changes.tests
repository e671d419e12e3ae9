// Permanent changes that meet one another, as an editor makes them.
import test_tabs { BrowserTab, css, open_tab }
import ../rules/fixtures { on }
import ./steps {
  add_sales, door, log_hours, log_visit, only_text, open_report, proposal, sales_rows, trays,
  with_plain_store,
}

with test_tabs

fn draft_for_good(tab: BrowserTab, field: Str, time: Str, first: Str) {
  tab.click("Permanently")
  tab.type(field, time)
  tab.type("First day", first)
}

fn apply_for_good(tab: BrowserTab, field: Str, time: Str, first: Str) {
  draft_for_good(tab, field, time, first)
  tab.click("Apply permanently")
}

test "a new opening time and an older closing time are both proposed, and both kept" {
  tab = with_plain_store()

  // It has closed at 7 pm since January 11, and opened at 8 am since February 8.
  add_sales(tab, sales_rows("Corner Shop", "", "2026-12-01", day => [
    if day >= on("2027-02-08") { "08:05" } else { "09:05" },
    if day >= on("2027-01-11") { "18:50" } else { "20:50" },
  ]))
  log_hours(tab, "8 am", "", "2027-02-16")
  expect only_text(tab, ".finding h2") == "Opens at 8 am · Every day · From Feb 8"
  tab.click("Apply permanently")

  log_visit(tab, "shut", each("2027-01-20", "2027-02-24"), "20:00")
  expect proposal(tab) == "New weekly hours: Closes at 7 pm · Every day · From Jan 11"
  tab.click("Apply permanently")
  expect door(tab, "Corner Shop") == ["Every day 8 am–7 pm"]
  expect trays(tab) == ["Waiting (0)", "Closed (2)"]
}

fn open_riverside_earlier(tab: BrowserTab) {
  tab.visit("/")
  open_report(tab, "Opens at 7 am")
  tab.click("Apply permanently")
}

test "a closing time outlasts a later opening time, in either order, until it's withdrawn" {
  (tab, is_opening_first) = (open_tab("/"), each(true, false))
  if is_opening_first { open_riverside_earlier(tab) }
  tab.visit("/?screen=stores&store=Riverside")
  apply_for_good(tab, "Closes", "11 pm", "2027-03-01")
  if not is_opening_first { open_riverside_earlier(tab) }
  expect door(tab, "Riverside")
    == ["Mon–Fri 8 am–11 pm", "Sat 9 am–11 pm", "Sun 10 am–11 pm", "From Mar 22 Mon–Fri 7 am–11 pm"]

  tab.visit("/?screen=stores&store=Riverside")
  tab.click("Withdraw Closes at 11 pm · Every day · From Mar 1")
  tab.click("Withdraw it")
  expect door(tab, "Riverside")
    == ["Mon–Fri 8 am–9 pm", "Sat 9 am–9 pm", "Sun 10 am–5 pm", "From Mar 22 Mon–Fri 7 am–9 pm"]
}

test "the editor is told when a later change to the same time will take over, and it does" {
  tab = with_plain_store()
  apply_for_good(tab, "Closes", "10 pm", "2027-03-22")
  draft_for_good(tab, "Closes", "7 pm", "2027-03-01")
  expect only_text(tab, ".summary")
    == "Corner Shop: Closes at 7 pm · Every day · From Mar 1 Another change takes over on Mar 22."
  expect tab.texts(css(".consequences li"))
    == ["“Closes at 10 pm · Every day” overrides this from Mar 22."]
  tab.click("Apply permanently")
  expect door(tab, "Corner Shop") == ["Every day 9 am–7 pm", "From Mar 22 9 am–10 pm"]
}

test "a later opening time doesn't reopen a day that's been closed for good" {
  tab = with_plain_store()
  apply_for_good(tab, "Opens", "8 am", "2027-03-22")
  tab.click("Closed all day")
  tab.type("First day", "2027-03-01")
  for weekday in ["Monday", "Tuesday", "Wednesday", "Thursday", "Friday", "Saturday"] {
    tab.click(weekday)
  }

  expect tab.count(css(".consequences li")) == 0
  tab.click("Apply permanently")
  expect door(tab, "Corner Shop")
    == ["Mon–Sat 9 am–9 pm", "Sun Closed", "From Mar 22 Mon–Sat 8 am–9 pm"]
}

test "a day's exception keeps both of its times when the week changes under it" {
  tab = with_plain_store()
  tab.type("Opens", "10 am")
  tab.type("Day", "2027-03-10")
  tab.click("Apply once")
  apply_for_good(tab, "Closes", "7 pm", "2027-03-01")
  expect door(tab, "Corner Shop") == ["Every day 9 am–7 pm", "Wed, Mar 10 10 am–9 pm"]
}
