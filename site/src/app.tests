import test_tabs { css, open_tab, wait }
import ./views/steps { trays }

with test_tabs

test "every screen fits a phone" {
  tab = open_tab("/")
  tab.resize(360, 740)
  for address in [
    "/", "/?report=4", "/?screen=stores", "/?screen=stores&store=Northgate", "/?screen=sales",
  ] {
    tab.visit(address)
    expect not tab.overflows_horizontally(css("html"))
  }
}

test "a link to something that has gone opens the list that it was in" {
  tab = open_tab("/?report=999")
  expect tab.texts(css("h1")) == ["Found shut at 7:40 pm · Tue, Feb 23"]
  tab.visit("/?screen=stores&store=Nowhere")
  expect tab.count(css(".door")) == 6
}

test "a pattern that was too new to call is called once it has lasted" {
  set_time_limit(120s)
  tab = open_tab("/")
  tab.click("Apply for these dates")
  tab.close()
  wait(24h * 14)
  later = open_tab("/?report=14")
  expect later.texts(css(".finding h2")) == ["Opens at 6 am · Mon–Fri · From Feb 22"]
  expect trays(later) == ["Waiting (12)", "Closed (3)"]
}

test "nothing that someone might click or type breaks the page" {
  set_time_limit(120s)
  open_tab(each("/", "/?screen=stores&store=Northgate")).run_random_steps(60)
}
