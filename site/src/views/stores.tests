import test_tabs { css, open_blank_tab, open_tab, wait }
import ./steps { door, open_report }

with test_tabs

test "an applied season comes out on the store's door and its counter's, around a published day" {
  tab = open_tab("/")
  tab.click("Apply for these dates")
  tab.click("Stores")
  expect door(tab, "Harbor Street") == [
    "Mon–Sat 8 am–9 pm",
    "Sun 10 am–6 pm",
    "Mar 1 – Apr 9 Mon–Fri 8 am–7 pm",
    "Mon, Mar 15 8 am–4 pm",
    "Mon–Fri 9 am–8 pm",
    "Sat 9 am–5 pm",
    "Sun Closed",
    "Mar 1 – Apr 9 Mon–Fri 9 am–7 pm",
    "Mon, Mar 15 9 am–4 pm",
  ]
  expect tab.texts(css(".doubts")) == [
    "3 reports waiting", "2 reports waiting", "2 reports waiting", "3 reports waiting",
    "2 reports waiting",
  ]
}

test "a permanent change becomes the week, or is announced if it's still to come" {
  tab = open_tab("/")
  for words in ["Found open at 12:30 am", "Opens at 7 am"] {
    open_report(tab, words)
    tab.click("Apply permanently")
  }

  tab.click("Stores")
  expect door(tab, "University Row")
    == ["Mon–Thu 9 am–11 pm", "Fri–Sat 9 am–1 am", "Sun 10 am–10 pm"]
  expect door(tab, "Riverside")
    == ["Mon–Fri 8 am–9 pm", "Sat 9 am–9 pm", "Sun 10 am–5 pm", "From Mar 22 Mon–Fri 7 am–9 pm"]
}

test "the signs follow this device's clock" {
  tab = open_blank_tab()

  // It's 6 pm there.
  tab.set_time_zone("Asia/Tokyo")
  tab.visit("/?screen=stores")
  expect tab.texts(css(".sign")) == ["Open", "Open", "Open", "Open", "Open", "Open"]
  wait(121m)
  expect tab.texts(css(".sign")) == ["Open", "Closed", "Open", "Open", "Closed", "Open"]
  expect tab.texts(css(".now"))[..2] == ["Open until 9 pm", "Opens tomorrow at 8 am"]
  expect tab.texts(css(".counter h3"))[0] == "Pharmacy Opens tomorrow at 9 am"
}

test "the hours can be copied and downloaded" {
  tab = open_tab("/?screen=stores")
  tab.click("Copy as text")
  expect (tab.copied() else "").starts_with(
    "Harbor Street\nMon–Sat 8 am–9 pm\nSun 10 am–6 pm\nMon, Mar 15: 8 am–4 pm\n\nHarbor Street · Pharmacy\n"
  )
  tab.click("Download CSV")
  [file] = tab.downloads() else panic("one download")
  expect file.name == "hours-2027-03-01.csv" and file.text().lines().size == 1 + 11 * 92
}

test "the download is marked as UTF-8, so that a spreadsheet reads “Café”" {
  tab = open_tab("/?screen=stores")
  tab.click("Download CSV")
  [file] = tab.downloads() else panic("one download")
  expect file.body.starts_with("\u{feff}store,counter,") and file.text().contains(",Café,")
}
