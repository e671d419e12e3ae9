import test_tabs { css, open_tab, wait }
import ./views/steps { door, only_text, open_report, proposal, trays }

with test_tabs

// These are a week of dates from Mar 1, and then some around the end of a year and a leap day.
test "README.md's example runs as it's shown, whatever the date" {
  wait(24h * each(0, 1, 2, 3, 4, 5, 6, 305, 314, 365))
  tab = open_tab("/?screen=stores")
  expect door(tab, "Maple Crossing")[..2] == ["Mon–Sat 8 am–8 pm", "Sun 11 am–5 pm"]

  tab.click("Reports")
  expect trays(tab)[0] == "Waiting (15)"
  open_report(tab, "Maple Crossing Found open at 9:30 am")
  expect proposal(tab).starts_with("New weekly hours: Opens at 9 am · Sun · From ")
  expect only_text(tab, ".summary").ends_with("Also closes 1 report.")

  tab.click("Apply permanently")
  expect only_text(tab, ".finding .sign") == "Applied" and trays(tab)[0] == "Waiting (13)"
  expect only_text(tab, ".others")
    .starts_with("Closed by the same change Maple Crossing: Opens at 9 am")

  tab.click("Stores")
  expect door(tab, "Maple Crossing")[..2] == ["Mon–Sat 8 am–8 pm", "Sun 9 am–5 pm"]
}

test "every screen fits a phone" {
  tab = open_tab("/")
  tab.resize(360, 740)
  for address in [
    "/", "/?report=4", "/?screen=stores", "/?screen=stores&store=Northgate", "/?screen=sales",
  ] {
    tab.visit(address)
    expect not tab.overflows_horizontally(css("html"))
  }
}

test "a link to something that has gone opens the list that it was in" {
  tab = open_tab("/?report=999")
  expect tab.texts(css("h1")) == ["Found shut at 7:40 pm · Tue, Feb 23"]
  tab.visit("/?screen=stores&store=Nowhere")
  expect tab.count(css(".door")) == 6
}

test "a pattern that was too new to call is called once it has lasted" {
  set_time_limit(120s)
  tab = open_tab("/")
  tab.click("Apply for these dates")
  tab.close()
  wait(24h * 14)
  later = open_tab("/?report=14")
  expect later.texts(css(".finding h2")) == ["Opens at 6 am · Mon–Fri · From Feb 22"]
  expect trays(later) == ["Waiting (12)", "Closed (3)"]
}

test "nothing that someone might click or type breaks the page" {
  set_time_limit(120s)
  open_tab(each("/", "/?screen=stores&store=Northgate")).run_random_steps(60)
}
