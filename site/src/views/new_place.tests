import test_tabs { BrowserTab, css, open_tab, role }
import ./steps { door, trays }

with test_tabs

fn fill(tab: BrowserTab, name: Str, opens: Str, closes: Str) {
  tab.type("Name", name)
  tab.type("Monday opens", opens)
  tab.type("Monday closes", closes)
}

test "a store is added with its week, and then a counter that opens after midnight" {
  tab = open_tab("/?screen=stores")
  tab.click("Add a store")
  fill(tab, " Bell & Anchor ", "6 pm", "11 pm")
  tab.type("Friday closes", "3 am")
  tab.click("Closed on Sunday")
  tab.click("Add it")
  expect door(tab, "Bell & Anchor") == ["Mon–Thu 6 pm–11 pm", "Fri–Sat 6 pm–3 am", "Sun Closed"]

  tab.click("Edit Bell & Anchor")
  tab.click("Add a counter")
  fill(tab, "Night hatch", "1 am", "4 am")
  tab.click("Add it")
  expect door(tab, "Bell & Anchor")[3..]
    == ["Mon–Thu Closed", "Fri–Sat 1 am–3 am that night", "Sun Closed"]
}

test "a store needs its times, and a name that's its own" {
  tab = open_tab("/?screen=stores")
  tab.click("Add a store")
  tab.click("Add it")
  expect tab.texts(role(:alert)) == ["Give both times for the first day that it's open."]
  for (name, problem) in [(" ", "Give it a name."), ("NORTHGATE", "That name is already in use.")] {
    fill(tab, name, "9 am", "5 pm")
    tab.click("Add it")
    expect tab.texts(role(:alert)) == [problem]
  }

  expect tab.count(css(".door")) == 6
}

test "a store that takes the name of a removed sample store doesn't get its made-up sales" {
  tab = open_tab("/?screen=stores&store=Riverside")
  tab.click("Remove Riverside")
  tab.click("Remove it")
  tab.click("Add a store")
  fill(tab, "Riverside", "9 am", "5 pm")
  tab.click("Add it")
  tab.click("Sales")
  expect tab.texts(css(".coverage tbody tr")).last() == "Riverside No sales yet 0"
}

test "removing a counter or a store takes its reports too, even from another tab" {
  (tab, other) = (open_tab("/?screen=stores&store=Station Square"), open_tab("/?report=15"))
  tab.type("Counter", "Café")
  tab.click("Remove Café")
  tab.click("Remove it")
  expect door(tab, "Station Square").size == 3 and trays(other) == ["Waiting (14)", "Closed (0)"]
  tab.type("Closes", "7 pm")
  expect tab.is_enabled("Apply once")
  tab.click("Remove Station Square")
  tab.click("Remove it")
  expect tab.count(css(".door")) == 5 and trays(other) == ["Waiting (12)", "Closed (0)"]
}

test "a place that's removed and added again starts with nothing, and the others keep their sales" {
  (store, counter) = each(("Northgate", ""), ("Northgate", "Deli"), ("Harbor Street", "Pharmacy"))
  tab = open_tab("/?screen=sales")
  before = tab.texts(css(".coverage tbody tr"))
  tab.visit("/?screen=stores&store={store}")
  tab.click("Remove {if counter.is_empty() { store } else { counter }}")
  tab.click("Remove it")
  if counter.is_empty() {
    tab.click("Add a store")
    fill(tab, store, "9 am", "5 pm")
    tab.click("Add it")
  }

  tab.click("Add a counter")
  fill(tab, if counter.is_empty() { "Pharmacy" } else { counter }, "9 am", "5 pm")
  tab.click("Add it")
  tab.visit("/?screen=sales")
  gone = if counter.is_empty() { Text(store) } else { "{store} · {counter}" }
  after = tab.texts(css(".coverage tbody tr"))
  expect after.any(row => row.starts_with(gone))
  expect after.all(row => row.starts_with(gone) == row.ends_with("No sales yet 0"))
  expect before.all(row => row.starts_with(gone) or after.has(row))
}
