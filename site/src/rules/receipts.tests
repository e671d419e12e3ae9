import ./calendar { days_through }
import ./fixtures { daily, desk_of, mill, mill_store, on, pharmacy, timetable }
import ./hours { Hours }
import ./sales { Takings }
import ./store { Store }

fn read_file(text: Str) -> Receipts { read_receipts(text, desk_of(mill_store()), on("2027-01-09")) }

fn till_from(files: [Str]) -> Till {
  var tills = Map<Place, Till>()
  for times in files {
    read_file("store,time\n" + times.split(',').list().map(when => "Mill,{when}\n").join(""))
      .add_to(edit tills)
  }

  whole_days(tills.get(mill) else Till())
}

fn sold(first: Int, last: Int) -> Takings {
  :sold(Sales { first: first * hour, last: last * hour })
}

test "sales in any order give each day's first and last, and a late one goes to the day before" {
  till = till_from([
    "2027-01-05 01:00,2027-01-04 12:00,2027-01-05T09:00:59,2027-01-04 08:00,2027-01-05 20:00",
  ])
  expect till == Map.of(
    [("2027-01-04", sold(8, 25)), ("2027-01-05", sold(9, 20))],
    ((date, takings)) => (on(date), takings),
  )
}

type Quarter = Int where 0 <= it < 96
type Minutes = Int where 0 <= it < 1440

test "a sale within a day's hours is that day's, at any hours and whatever the next day's are" (
  opens: Quarter,
  closes: Quarter,
  next: (Quarter, Quarter)?,
  after_opening: [Minutes; 3],
) {
  (friday, hours) = (on("2027-01-01"), Hours.between(opens * 15, closes * 15))
  :open(span) = hours else panic("it's open")
  next_hours = next.map(((from, to)) => Hours.between(from * 15, to * 15)) else :closed
  store =
    Store { schedule: daily(hours) }.with_exception(none, timetable(:once(friday + 1), next_hours))
  times = after_opening.map(minutes => span.opens + minutes % (span.closes - span.opens))
  rows = times.map(minute => {
    date = if minute < 1440 { "2027-01-01" } else { "2027-01-02" }
    "Mill,{date} {(minute / 60 % 24).zero_pad(2)}:{(minute % 60).zero_pad(2)}\n"
  })

  desk = desk_of(store)
  till =
    copy read_receipts("store,time\n{rows.join("")}", desk, friday + 8).tills.get(mill) else Till()
  sorted = times.sorted()
  expect till.size == 1 and till.get(friday) == :sold(Sales { first: sorted[0], last: sorted[2] })
}

test "a short gap means that nothing was sold, and a long one that nothing is known" {
  till = till_from(["2026-12-01 09:00,2026-12-16 09:00,2027-01-01 09:00"])
  expect till.get(on("2026-12-02")) == :nothing and till.get(on("2026-12-15")) == :nothing
  expect till.get(on("2026-12-17")) is none and till.size == 17
}

test "a night that's split between two files is put together, and half of one is left out" {
  (before, after) = ("2027-01-04 08:00,2027-01-04 23:00", "2027-01-05 01:00,2027-01-05 09:00")
  expect till_from([before, after, before]).get(on("2027-01-04")) == sold(8, 25)
  expect till_from([after]).get(on("2027-01-04")) is none
}

test "a file that stops at midnight doesn't show a late store closing then" {
  till = till_from(["2027-01-04 08:00,2027-01-05 02:00,2027-01-05 08:00,2027-01-05 23:55"])
  expect till.get(on("2027-01-04")) == sold(8, 26) and till.get(on("2027-01-05")) is none
}

test "a split night is put together when the later file is read first" {
  (before, after) = ("2027-01-04 08:00,2027-01-04 23:00", "2027-01-05 01:00,2027-01-05 09:00")
  expect till_from([after, before]).get(on("2027-01-04")) == sold(8, 25)
}

test "a place that sells only after midnight is known from its second night" {
  till = till_from(["2027-01-04 01:00,2027-01-04 02:00", "2027-01-05 01:00,2027-01-05 03:00"])
  expect till.keys() == [on("2027-01-04")] and till.get(on("2027-01-04")) == sold(25, 27)
}

test "names are matched as a person would, and rows that can't be used are accounted for" {
  receipts = read_file("""
    Time;Total; Store ;Counter
    2027-01-04 10:00;3,50;MILL; pharmacy
    ;;;
    2027-01-04 10:00;1,00;Quay;
    2027-01-09 10:00;1,00;Mill;
    0000-01-01 00:00;1,00;Mill;
    """)
  expect receipts.tills.keys() == [pharmacy]
  expect (receipts.count, receipts.untimely, receipts.strangers) == (1, 2, ["Quay"])
}

test "a file that can't be read says where" {
  expect read_file(
    "store,time\nMill,2027-01-04 10:00\nMill,2027-01-04T10:00:00Z\n"
  ) fails Unreadable { why: "The time in line 3 isn't written like 2027-01-08 21:04." }
  expect read_file("shop,when\n") fails Unreadable { .. }
  expect read_file("store,time\nMill\n") fails Unreadable { why: "It isn't valid CSV, at line 2." }
}

test "no text in a file of sales causes a panic" (text: Text) {
  _ = read_file("store,time\nMill,{text}") catch _ { Receipts {} }
}

type ClosingHour = Int where 21 <= it <= 27
type Date = Int where 1 <= it <= 8
data Export { from: Date, through: Date }

// A sale every 20 minutes from 8 am, on each day from Dec 31 to Jan 8. These are one date's.
fn sales_dated(date: Int, closings: [ClosingHour]) -> List<Text> {
  (last_night, today) = (closings[date - 1] * hour - whole_day, closings[date] * hour)
  List
    .filled_by(72, at => 20 * at)
    .filter(minute => minute <= last_night or 8 * hour <= minute <= today)
    .map(minute => "2027-01-0{date} {(minute / 60).zero_pad(2)}:{(minute % 60).zero_pad(2)}")
}

test "files of any dates, in any order, give a day's whole sales or none of them" (
  closings: [ClosingHour; 9],
  exports: [Export; 4],
) {
  dates = exports.map(file => days_through(file.from, file.through)).filter(all => all.size > 0)
  files = dates.map(all => all.flat_map(date => sales_dated(date, closings)).join(","))
  till = till_from(files.map(file => file[..]))
  for date, closing in closings {
    takings = till.get(on("2026-12-31") + date)
    has_day = dates.any(all => all.has(date))
    has_night = closing < 24 or dates.any(all => all.has(date + 1))
    expect takings == if has_day and has_night { some(sold(8, closing)) } else { none }
  }
}

const quay = Place { store: "Quay" }

const places: List<Place> = [
  mill,
  pharmacy,
  Place { ..mill, counter: "Deli" },
  quay,
  Place { ..quay, counter: "Deli" },
]

// A day's first and last sale, in half hours. Some are cut off by midnight, or all come after it.
type Half = Int where 0 <= it <= 56
type Sold = unknown | nothing | between(Half, Half)

// Three days at each of the places.
fn tills_of(sold: [[Sold; 3]]) -> Map<Place, Till> {
  var tills = Map<Place, Till>()
  for at, days in sold {
    for day, made in days {
      takings: Takings = match made {
        :unknown => continue
        :nothing => :nothing
        :between(one, other) =>
          :sold(Sales { first: 30 * min(one, other), last: 30 * max(one, other) })
      }

      tills.get_or_insert(places[at], Till())[100 + day] = takings
    }
  }

  tills
}

fn times_of(takings: Takings?) -> List<Int> {
  if takings is some(:sold(sales)) { [sales.first, sales.last] } else { [] }
}

test "a store's known day runs from the first sale anywhere in it to the last, and no other changes" (
  made_up: [[Sold; 3]; 5],
  read: [[Sold; 3]; 5],
) {
  (sample, files) = (tills_of(made_up), tills_of(read))
  own = Map.of(places, place => {
    var till = sample.get(place) else Till()
    for day, takings in whole_days(files.get(place) else Till()) { till[day] = takings }
    (place, till)
  })

  known = known_sales(sample, files)
  for place in places {
    counters = places.filter(other => other != place and other.whole_store() == place)
    for day in 99..=103 {
      (found, by_itself) = (known.get(place)?.get(day), own.get(place)?.get(day))
      expect (found is none) == (by_itself is none)
      if found is none { continue }
      times = times_of(by_itself) + counters.flat_map(counter => {
        times_of(own.get(counter)?.get(day)) + times_of(files.get(counter)?.get(day))
      })

      expect times_of(found) == [times.min(), times.max()].filter_map(time => time)
    }
  }
}
