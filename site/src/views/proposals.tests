// What's proposed from a file of sales, as the editor sees it.
import test_tabs { BrowserTab, css }
import ../rules/calendar { Day, weekday_of }
import ../rules/fixtures { on }
import ./steps {
  add_sales, load_hours, log_hours, log_visit, only_text, proposal, sales_rows, with_no_stores,
  with_plain_pharmacy,
}

with test_tabs

const usual: List<Text> = ["09:05", "20:50"]

// Shop is published as 9 am to 9 pm on these `days`, and has sales from Nov 1 to Feb 28.
fn with_shop(times_on: fn(Day) -> List<Text>, days: Str = "") -> BrowserTab {
  tab = with_no_stores()
  load_hours(tab, ["Shop,,usual,{days},,,9:00,21:00"])
  add_sales(tab, sales_rows("Shop", "", "2026-11-01", times_on))
  tab
}

fn with_late_february() -> BrowserTab {
  with_shop(day => if day >= on("2027-02-01") { ["09:05", "21:15"] } else { usual })
}

test "a closing time that's hours after the last sales gets no change" {
  tab = with_late_february()
  match each(0..3) {
    0 => log_hours(tab, "", "midnight", "2027-02-24")
    1 => log_hours(tab, "", "11 pm", "2027-02-24")
    else => log_visit(tab, "open", "2027-02-25", "01:00")
  }

  expect proposal(tab) == "No change: Published: 9 am–9 pm"
}

test "a visit that the late sales bear out gets the time that they give" {
  tab = with_late_february()
  log_visit(tab, "open", "2027-02-24", "21:10")
  expect proposal(tab) == "New weekly hours: Closes at 9:30 pm · Every day · From Feb 1"
}

test "a closed day isn't opened for hours longer than its sales" {
  tab = with_shop(
    day => if weekday_of(day) != :sunday {
      usual
    } else if day >= on("2027-01-03") {
      ["11:05", "15:50"]
    } else {
      []
    },
    days: "Mon-Sat",
  )

  log_hours(tab, "9 am", "9 pm", "2027-02-21")
  expect proposal(tab) == "No change: Published: Closed"
  expect only_text(tab, ".reason").ends_with("it doesn't fit the published hours either.")
  log_hours(tab, "11 am", "4 pm", "2027-02-21")
  expect proposal(tab) == "New weekly hours: Open 11 am–4 pm · Sun · From Jan 3"
}

test "late hours have ended if the store has closed early ever since" {
  tab = with_shop(day => if day >= on("2026-12-24") {
    ["09:05", "18:50"]
  } else if day >= on("2026-12-01") {
    ["09:05", "22:50"]
  } else {
    usual
  })

  log_visit(tab, "open", "2026-12-18", "22:30")
  expect proposal(tab) == "A season: Closes at 11 pm · Every day · Dec 1 – Dec 23"
  log_visit(tab, "shut", "2027-02-24", "20:00")
  expect proposal(tab) == "New weekly hours: Closes at 7 pm · Every day · From Dec 24"
}

test "sales that bear out a later closing aren't said to fit, if they begin hours after the opening" {
  tab = with_shop(day => if day >= on("2027-02-01") { ["11:05", "22:50"] } else { usual })
  log_hours(tab, "", "11 pm", "2027-02-24")
  expect proposal(tab) == "New weekly hours: Closes at 11 pm · Every day · From Feb 1"
  expect only_text(tab, ".reason").starts_with(
    "The sales of 28 days from Feb 1 to Feb 28 point to this, though the other end of the day may be wrong too."
  )
  expect tab.texts(css(".prospect"))[2] == "Every day · From Feb 1 Partly fits 28 days of sales"
}

fn with_february_closure() -> BrowserTab {
  with_shop(day => if on("2027-02-15") <= day <= on("2027-02-27") { [] } else { usual })
}

test "next week's closure isn't joined to one that has ended" {
  tab = with_february_closure()
  log_hours(tab, "", "", "2027-03-08", last: "2027-03-10")
  expect proposal(tab) == "A season: Closed all day · Every day · Mar 8 – Mar 10"
  expect only_text(tab, ".reason") == "The report gives its own dates. No sales can confirm it yet."
  tab.click("Apply for these dates")
  expect only_text(tab, ".now") == "Open until 9 pm"
}

test "a closure starts sooner than its report says, if nothing was sold the day before" {
  tab = with_february_closure()
  log_hours(tab, "", "", "2027-02-20", last: "2027-02-27")
  expect proposal(tab) == "A season: Closed all day · Every day · Feb 15 – Feb 27"
}

fn with_early_nights(first: Str, last: Str) -> BrowserTab {
  with_shop(day => if on(first) <= day <= on(last) { ["09:05", "18:50"] } else { usual })
}

test "a report starts sooner only if the sales of the day before it are known" {
  (first, proposed) = each(("2027-03-01", "Feb 15"), ("2027-03-08", "Mar 8"))
  tab = with_early_nights("2027-02-15", "2027-02-28")
  log_hours(tab, "", "7 pm", first, last: "2027-03-10")
  expect proposal(tab) == "A season: Closes at 7 pm · Every day · {proposed} – Mar 10"
}

test "one early night is proposed for its day alone" {
  tab = with_early_nights("2027-02-24", "2027-02-24")
  log_visit(tab, "shut", "2027-02-24", "20:00")
  expect proposal(tab) == "One day: Closes at 7 pm · Wed, Feb 24"
  expect only_text(tab, ".reason")
    == "The sales of Wed, Feb 24 bear this out, and no run of comparable days does."
}

test "a week of early nights is too soon to call, and changes only those days" {
  tab = with_early_nights("2027-02-22", "2027-02-28")
  log_visit(tab, "shut", "2027-02-24", "20:00")
  expect proposal(tab) == "Too soon to say: Closes at 7 pm · Every day · Feb 22 – Feb 28"
  expect only_text(tab, ".reason")
    == "The sales of 7 days from Feb 22 to Feb 28 fit these hours. That's not long enough to call it the new week, so only those days change."
}

test "a report of a range that the sales don't bear out is rejected with the reason that's offered" {
  tab = with_shop(_ => usual)
  log_hours(tab, "", "7 pm", "2027-02-15", last: "2027-02-28")
  expect proposal(tab) == "No change: Published: 9 am–9 pm"
  expect only_text(tab, ".reason") == "The latest sales within these dates don't bear it out."
  tab.click("Reject…")
  tab.click("Reject report")
  expect proposal(tab) == "Rejected: The hours were left as they were"
  expect only_text(tab, ".reason") == "The sales don't bear it out."
}

test "a counter that was found open after its store had closed needs a look" {
  tab = with_plain_pharmacy()
  log_visit(tab, "open", "2027-02-24", "22:00", counter: "Pharmacy")
  expect only_text(tab, ".finding .sign") == "Needs a look"
  expect only_text(tab, ".reason")
    == "A counter is never shown open while its store is closed, and the store shows “9 am–9 pm” for Wed, Feb 24. If that's wrong, change the store's hours first."
  tab.click("Reject…")
  expect tab.value("Reason") == "The store itself was closed then."
}

test "a visit on a closed day with no sales needs both times from the editor" {
  tab = with_no_stores()
  load_hours(tab, ["Shop,,usual,Mon-Sat,,,9:00,21:00"])
  log_visit(tab, "open", "2027-02-21", "12:00")
  expect only_text(tab, ".finding .sign") == "Needs a look"
  expect only_text(tab, ".reason")
    == "The store finder shows “Closed” for Sun, Feb 21, and no sales say what the hours really were. Fill in both times to apply this."
  expect only_text(tab, ".summary") == "Choose an opening time, a closing time or both."
}
