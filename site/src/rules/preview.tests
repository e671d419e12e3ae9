import ./adjustment { Adjustment }
import ./calendar { Weekday, date_of }
import ./draft { Dates, HoursDraft }
import ./fixtures {
  closes_at, desk_of, for_good, mill, mill_store, on, open, opens_at, pharmacy, range, saturday,
  timetable,
}
import ./hours { hour }
import ./schedule { PermanentChange }

const early = Draft {
  place: mill,
  dates: Dates { ..Dates.starting(saturday), extent: :range, last: date_of(saturday + 20) },
  hours: HoursDraft { closes: 20 * hour },
}

// The notes, or else why it can't be published.
fn said(draft: Draft, store: Store = mill_store()) -> List<Text> {
  match outlook(desk_of(store), Map(), draft, none, saturday) {
    :ready(preview) => preview.warnings.notes
    :blocked(why) => [why]
  }
}

fn with_dates(dates: Dates) -> List<Text> { said(Draft { ..early, dates }) }

expect said(early) == []

expect said(Draft { ..early, hours: HoursDraft {} })
  == ["Choose an opening time, a closing time or both."]

expect with_dates(Dates { ..early.dates, last: none }) == ["Fill in the date."]

expect with_dates(Dates { ..early.dates, last: date_of(saturday - 1) })
  == ["The last day comes before the first."]

expect with_dates(Dates { ..early.dates, first: date_of(on("0027-01-09")) })
  == ["Dates have to be within five years of today."]

expect with_dates(Dates { ..early.dates, last: date_of(saturday), weekdays: [:monday] })
  == ["Choose a day of the week that falls within these dates."]

test "the editor is told of an exception that outranks the change, however far off" {
  store = mill_store().with_exception(none, timetable(:once(on("2027-05-31")), open(10, 22)))
  expect said(early, store: store) == []
  expect said(Draft { ..early, dates: Dates { ..early.dates, extent: :onward } }, store: store)
    == ["A dated exception outranks this on Mon, May 31."]
}

test "the editor is told of closed days that a closing time leaves alone" {
  store = mill_store().with_permanent(none, for_good(saturday, :closed, weekdays: [:sunday]))
  expect said(early, store: store)
    == ["It needs both times on Sun, Jan 10 and 2 more days, which would be left alone."]
}

test "the editor is told when a store takes its counter with it, or holds it back" {
  expect said(Draft { ..early, hours: HoursDraft { closes: 19 * hour } })
    == ["This also changes what's shown for Pharmacy."]
  expect said(Draft { ..early, place: pharmacy, hours: HoursDraft { closes: 23 * hour } })
    == ["The counter is shown open only while the store is."]
}

test "the editor is told of every day that stays closed, but not of one that's been opened by itself" {
  store = mill_store()
    .with_exception(none, timetable(range("2027-01-11", "2027-01-14"), :closed))
    .with_exception(none, timetable(range("2027-01-20", "2027-01-22"), :closed))
    .with_exception(none, timetable(:once(on("2027-01-13")), open(10, 20)))
  closed = "Jan 11 – Jan 12, Jan 14 and Jan 20 – Jan 22 stay closed."
  expect said(early, store: store) == [closed, "A dated exception outranks this on Wed, Jan 13."]
  expect said(
    Draft { ..early, place: pharmacy, hours: HoursDraft { closes: 19 * hour } },
    store: store,
  ) == [closed]
}

fn from(date: Str, adjustment: Adjustment, weekdays: [Weekday] = Weekday.all) -> PermanentChange {
  PermanentChange { first: on(date), weekdays, adjustment }
}

// What's said of a permanent change to the pharmacy's weekends from Jan 9, once it has these.
fn said_among(published: [PermanentChange], hours: HoursDraft) -> List<Text> {
  var store = mill_store()
  for made in published { store = store.with_permanent("Pharmacy", made) }
  dates = Dates { ..early.dates, extent: :onward, weekdays: [:saturday, :sunday] }
  said(Draft { place: pharmacy, dates, hours }, store: store)
}

const at_seven = HoursDraft { closes: 19 * hour }

test "the editor is told of each later change that replaces one of its times, however far off" {
  published = [from("2029-01-01", :closed, weekdays: [:sunday]), from("2027-03-22", closes_at(18))]
  expect said_among(published, at_seven) == [
    "“Closes at 6 pm · Every day” overrides this from Mar 22.",
    "“Closed all day · Sun” overrides this from Jan 1, 2029.",
  ]
  expect said_among([for_good(on("2027-03-22"), open(9, 20))], HoursDraft { is_closed: true })
    == ["“Open 9 am–8 pm · Every day” overrides this from Mar 22."]
}

test "a change that replaces none of its times isn't said to take over" {
  other = each(
    from("2027-03-22", opens_at(10)),
    from("2027-03-22", closes_at(19)),
    from("2027-03-22", closes_at(18), weekdays: [:monday]),
    from("2027-01-09", closes_at(18)),
    from("2027-01-01", closes_at(18)),
  )
  expect said_among([other], at_seven) == []
  expect said_among([from("2027-03-22", opens_at(10))], HoursDraft { is_closed: true }) == []
}

test "a change that's overridden before it's ever seen is refused, with the reason" {
  store = mill_store().with_permanent(none, from("2027-01-10", closes_at(22)))
  dates = Dates { ..early.dates, extent: :onward, weekdays: [:monday] }
  expect said(Draft { ..early, dates }, store: store) == [
    "That wouldn't change what the store finder shows. “Closes at 10 pm · Every day” overrides this from Jan 10.",
  ]
}

test "the editor is told if a later change would stop making sense, and its time be lost" {
  published = [from("2027-03-22", closes_at(11))]
  expect said_among(published, HoursDraft { opens: 10 * hour }) == []
  expect said_among(published, HoursDraft { opens: 12 * hour }) == [
    "The closing time also changes from Sat, Mar 27, since this affects whether a later change makes sense.",
  ]
}
