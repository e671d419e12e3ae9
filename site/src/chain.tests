import test_tabs { css, open_tab, role }
import ./rules/fixtures { change, mill_store, on, open, report, till_of, workdays }
import ./views/steps { trays }

with test_tabs

test "a chain of 60 stores, with 240 reports and a year of sales, can be worked on" {
  set_time_limit(120s)
  names = List.filled_by(60, number => "Store {number}")
  var big = Desk(stores: Map.of(names, name => (name, mill_store()))), files = Imported {}
  early = change(:onward(on("2026-11-02")), open(8, 19), weekdays: workdays)
  for store in names {
    files.tills[Place { store }] = till_of(mill_store().with_change(none, early))

    // The last of these is a Saturday, which the change doesn't explain.
    for date in ["2027-01-04", "2027-01-05", "2026-12-09", "2026-12-12"] {
      _ = big.file(report(Place { store }, date, :shut_at(20 * 60)))
    }
  }

  tab = open_tab("/?screen=sales")
  tab.store(:local, "chain", json.encode(Saved { desk: big }))
  tab.store(:local, "sales", json.encode(files))
  tab.click("Reports")
  tab.click("Apply permanently")
  expect trays(tab) == ["Waiting (237)", "Closed (3)"]
}

test "saved work that can't be read isn't passed off as the sample" {
  tab = open_tab("/")
  expect tab.count(role(:alert)) == 0
  tab.store(:local, "chain", "[]")
  tab.reload()
  expect tab.has_text(role(:alert), "couldn't be read") and tab.count(css(".reports li")) == 15
}
