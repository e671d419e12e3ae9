import test_tabs { css, open_tab, role }
import ./rules/fixtures { for_good, mill_store, on, open, report, till_of, workdays }
import ./views/steps { door, trays }

with test_tabs

test "a chain of 60 stores, with 240 reports and a year of sales, can be worked on" {
  set_time_limit(120s)
  names = List.filled_by(60, number => "Store {number}")
  var big = Desk(stores: Map.of(names, name => (name, mill_store()))), files = Imported {}
  early = for_good(on("2026-11-02"), open(8, 19), weekdays: workdays)
  for store in names {
    files.tills[Place { store }] = till_of(mill_store().with_permanent(none, early))

    // The last of these is a Saturday, which the change doesn't explain.
    for date in ["2027-01-04", "2027-01-05", "2026-12-09", "2026-12-12"] {
      _ = big.file(report(Place { store }, date, :shut_at(20 * 60)))
    }
  }

  tab = open_tab("/?screen=sales")
  tab.store(:local, "chain", json.encode(Saved { desk: big }))
  tab.store(:local, "sales", json.encode(files))
  tab.click("Reports")
  tab.click("Apply permanently")
  expect trays(tab) == ["Waiting (237)", "Closed (3)"]
}

test "saved work that can't be read isn't passed off as the sample" {
  tab = open_tab("/")
  expect tab.count(role(:alert)) == 0
  tab.store(:local, "chain", "[]")
  tab.reload()
  expect tab.has_text(role(:alert), "couldn't be read") and tab.count(css(".reports li")) == 15
}

test "work that can't be read is kept where README.md says, once a change has saved over it" {
  tab = open_tab("/")
  tab.store(:local, "chain", "[1]")
  tab.reload()
  tab.click("Apply for these dates")
  expect tab.stored(:local, "chain.unread") == "[1]"
}

fn saved_week(opens: Int, closes: Int) -> Text {
  List.filled(7, Text(`{"open":{"opens":` + "{opens * 60}" + `,"closes":` + "{closes * 60}" + `}}`))
    .join(",")
}

// Version 1 saved this. Mill's Wednesdays open at 7 from Feb 8 and close at 7 from Jan 11, and it
// showed them as 7 am to 9 pm. Then Mar 10 was set to open at 10, and the pharmacy to shut on
// Sundays from Mar 22.
fn saved_by_version_1() -> Text {
  [
    `{"desk":{"stores":{"Mill":{"schedule":{"week":[`,
    saved_week(8, 21),
    `],"changes":[`,
    `{"scope":{"onward":20857},"week":[null,null,{"open":{"opens":420,"closes":1260}},null,null,null,null]},`,
    `{"scope":{"onward":20829},"week":[null,null,{"open":{"opens":480,"closes":1140}},null,null,null,null]},`,
    `{"scope":{"once":20887},"week":[null,null,{"open":{"opens":600,"closes":1260}},null,null,null,null]}]},`,
    `"counters":{"Pharmacy":{"week":[`,
    saved_week(9, 20),
    `],"changes":[`,
    `{"scope":{"onward":20899},"week":[null,null,null,null,null,null,"closed"]}]}}}},`,
    `"reports":[[1,{"report":{"place":{"store":"Mill"},"scope":{"once":20838},"weekdays":[],"says":{"shut_at":1200},`,
    `"source":"customer","from":"","note":"","received":20838},"status":{"applied":3}}]],"amendments":[`,
    `[2,{"plan":{"place":{"store":"Mill"},"scope":{"onward":20857},"weekdays":["wednesday"],"adjustment":{"times":{"opens":420}}},"made":20878}],`,
    `[3,{"plan":{"place":{"store":"Mill"},"scope":{"onward":20829},"weekdays":["wednesday"],"adjustment":{"times":{"closes":1140}}},"made":20878}],`,
    `[4,{"plan":{"place":{"store":"Mill"},"scope":{"once":20887},"weekdays":[],"adjustment":{"times":{"opens":600}}},"made":20878}],`,
    `[5,{"plan":{"place":{"store":"Mill","counter":"Pharmacy"},"scope":{"onward":20899},"weekdays":["sunday"],"adjustment":"closed"},"made":20878}]],`,
    `"next_id":6}}`,
  ].join("")
}

test "work that version 1 saved opens with its weekly hours put right, and its exceptions kept" {
  tab = open_tab("/?screen=stores&store=Mill")
  tab.store(:local, "chain", saved_by_version_1())
  tab.reload()
  expect tab.count(role(:alert)) == 0
  expect door(tab, "Mill") == [
    "Mon–Tue 8 am–9 pm", "Wed 7 am–7 pm", "Thu–Sun 8 am–9 pm", "Wed, Mar 10 10 am–9 pm",
    "Mon–Tue 9 am–8 pm", "Wed 9 am–7 pm", "Thu–Sun 9 am–8 pm", "Wed, Mar 10 10 am–8 pm",
    "From Mar 22 Sun Closed",
  ]

  // What's saved next isn't taken for version 1, which would lose the exceptions.
  tab.type("Closes", "10 pm")
  tab.click("Apply once")
  before = door(tab, "Mill")
  tab.reload()
  expect door(tab, "Mill") == before
    and before[3..5] == ["Mon, Mar 1 8 am–10 pm", "Wed, Mar 10 10 am–9 pm"]
  expect tab.count(css(".history li")) == 5

  tab.click("Withdraw Closes at 7 pm · Wed · From Jan 11")
  tab.click("Withdraw it")
  expect door(tab, "Mill")[1] == "Wed 7 am–9 pm" and tab.is_visible("1 report waiting")
}

// Version 2 saved this. Mill was closed for Mar 10 to 12, until 8 am to 8 pm for March replaced
// that. Then it was closed on Sundays for Apr 1 to 30.
fn saved_by_version_2() -> Text {
  every_day = `["monday","tuesday","wednesday","thursday","friday","saturday","sunday"]`
  [
    `{"desk":{"stet_version":2,"stores":{"Mill":{"schedule":{"week":[`,
    saved_week(9, 21),
    `],"permanent":[],"exceptions":[`,
    `{"scope":{"range":{"first":20887,"last":20889}},"week":[null,null,"closed","closed","closed",null,null]},`,
    `{"scope":{"range":{"first":20878,"last":20908}},"week":[`,
    saved_week(8, 20),
    `]},{"scope":{"range":{"first":20912,"last":20933}},"week":[null,null,null,null,null,null,"closed"]}]},`,
    `"counters":{}}},"reports":[],"amendments":[`,
    `[1,{"plan":{"place":{"store":"Mill"},"scope":{"range":{"first":20887,"last":20889}},"weekdays":`,
    every_day,
    `,"adjustment":"closed"},"made":20878}],`,
    `[2,{"plan":{"place":{"store":"Mill"},"scope":{"range":{"first":20878,"last":20908}},"weekdays":`,
    every_day,
    `,"adjustment":{"times":{"opens":480,"closes":1200}}},"made":20878}],`,
    `[3,{"plan":{"place":{"store":"Mill"},"scope":{"range":{"first":20909,"last":20938}},"weekdays":["sunday"],`,
    `"adjustment":"closed"},"made":20878}]],"next_id":4},"removed":[]}`,
  ].join("")
}

test "work that version 2 saved opens as it was, and its closures go by the dates they were given" {
  tab = open_tab("/?screen=stores&store=Mill")
  tab.store(:local, "chain", saved_by_version_2())
  tab.reload()
  expect door(tab, "Mill")
    == ["Every day 9 am–9 pm", "Mar 1 – Mar 31 8 am–8 pm", "Apr 4 – Apr 25 Sun Closed"]

  tab.click("For a date range")
  tab.type("Opens", "10 am")
  tab.type("Closes", "4 pm")
  tab.type("First day", "2027-04-01")
  tab.type("Last day", "2027-05-01")
  expect tab.texts(css(".consequences li")) == ["Apr 4, Apr 11, Apr 18 and Apr 25 stay closed."]
  tab.type("Last day", "2027-04-30")
  expect tab.texts(css(".summary .danger")) == ["This replaces another range from Apr 4."]
  tab.click("Apply for these dates")
  tab.reload()
  expect door(tab, "Mill")[1..] == ["Mar 1 – Mar 31 8 am–8 pm", "Apr 1 – Apr 30 10 am–4 pm"]
}

test "withdrawing Close now straight away leaves the work of an earlier release just as it was" {
  tab = open_tab("/?screen=stores&store=Mill")
  tab.store(:local, "chain", saved_by_version_2())
  tab.reload()
  before = door(tab, "Mill")
  tab.click("Close now")
  tab.click("Close it")
  tab.reload()
  tab.click("Withdraw Closes at 9 am · Mon, Mar 1")
  tab.click("Withdraw it")
  expect door(tab, "Mill") == before

  // The same change made by hand is undone as it always was, which brings the closure back.
  tab.type("Closes", "9 am")
  tab.click("Apply once")
  tab.click("Withdraw Closes at 9 am · Mon, Mar 1")
  tab.click("Withdraw it")
  expect door(tab, "Mill").has("Mar 10 – Mar 12 Closed")
}

// This was saved before a closing had a cutoff. Mill was opened at 6 am on Mar 1, and closed now at
// 7:20 am. `made` is the date of the yes, and `ruling` the day's hours.
fn saved_without_cutoff(made: Int, ruling: Str) -> Text {
  mill_on_monday = `"place":{"store":"Mill"},"scope":{"once":20878},"weekdays":[]`
  [
    `{"desk":{"stet_version":3,"stores":{"Mill":{"schedule":{"week":[`,
    saved_week(9, 21),
    `],"permanent":[],"exceptions":[`,
    `{"scope":{"once":20878},"week":[{"open":{"opens":360,"closes":1260}},null,null,null,null,null,null]},`,
    `{"scope":{"once":20878},"week":[{"open":` + ruling + `},null,null,null,null,null,null]}]},`,
    `"counters":{}}},"reports":[],"amendments":[`,
    `[1,{"plan":{` + mill_on_monday + `,"adjustment":{"times":{"opens":360}}},"made":20878}],`,
    `[2,{"plan":{` + mill_on_monday + `,"adjustment":{"times":{"closes":435}}},"pressed":440,`,
    `"made":` + "{made}" + `}]],"next_id":3},"removed":[]}`,
  ].join("")
}

test "a closing that an earlier release saved holds when the early opening is withdrawn" {
  (made, ruling) = each(
    (20_878, `{"opens":360,"closes":435}`),
    // The question was left open until the next day.
    (20_879, `{"opens":360,"closes":435}`),
    // That release had already moved the closing to the next morning.
    (20_878, `{"opens":540,"closes":1875}`),
  )
  tab = open_tab("/?screen=stores&store=Mill")
  tab.store(:local, "chain", saved_without_cutoff(made, ruling))
  tab.reload()
  tab.click("Withdraw Opens at 6 am · Mon, Mar 1")
  tab.click("Withdraw it")
  expect door(tab, "Mill") == ["Every day 9 am–9 pm", "Mon, Mar 1 Closed"]
}
