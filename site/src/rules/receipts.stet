// Reads a till's export, which has a row for each sale, into each day's first and last.
import csv
import time
import ./calendar { Day }
import ./desk { Desk, name_key }
import ./draft { farthest }
import ./hours { ClockTime, hour, whole_day }
import ./sales { Sales, Takings, Till, lull }
import ./store { Place }

pub data Unreadable { why: Text }

// `strangers` has the names that matched no place. `untimely` counts the sales of a day that isn't
// over, or is over five years ago.
pub data Receipts {
  tills: Map<Place, Till> = Map(),
  count: Int = 0,
  untimely: Int = 0,
  strangers: List<Text> = [],
}

pub fn read_receipts(text: Str, desk: Desk, today: Day) -> Receipts {
  read_rows(text, desk, today) catch csv.ParseError(problem) {
    fail Unreadable { why: "It isn't valid CSV, at line {problem.line}." }
  }
}

fn read_rows(text: Str, desk: Desk, today: Day) -> Receipts {
  var rows = csv.named_reader(text, csv.guess_separator(text))
  rows.rename_columns(name => name.trim().lower_ascii())
  if not rows.names.has("store") or not rows.names.has("time") {
    fail Unreadable { why: "Its first row has to name the columns “store” and “time”." }
  }

  places = Map.of(desk.places(), place => (name_key(place), place))
  var receipts = Receipts {}
  while rows.next() {
    if rows.row.all(cell => cell.is_blank()) { continue }
    (date, clock) = parse_time((rows.get("time") else "").trim()) else fail Unreadable {
      why: "The time in line {rows.line} isn't written like 2027-01-08 21:04.",
    }

    counter = (rows.get("counter") else "").trim()
    named = Place {
      store: (rows.get("store") else "").trim(),
      counter: if counter.is_empty() { none } else { Text(counter) },
    }

    if places.get(name_key(named)) is some(place) {
      receipts.add(desk, place, date, clock, today)
    } else if receipts.strangers.size < strangers_to_name
        and not receipts.strangers.has(named.name()) {
      receipts.strangers.push(named.name())
    }
  }

  receipts
}

const strangers_to_name = 10

fn parse_time(text: Str) -> (Day, ClockTime)? {
  if text.size < 11 or text[10] is not ' ' | 'T' { return none }
  clock = try time.TimeOfDay.parse(text.bytes[11..])
  ((try time.Date.parse(text.bytes[..10])).day_number(), clock.hour * hour + clock.minute)
}

fn Receipts.add(edit self, desk: Desk, place: Place, date: Day, clock: ClockTime, today: Day) {
  store = desk.store_at(place) else panic("the place came from the desk")
  if date >= today - farthest {
    (day, minute) = store.trading_time(date, clock)
    if day < today {
      record(edit @tills.get_or_insert(place, Till()), day, Sales { first: minute, last: minute })
      @count += 1
      return
    }
  }

  @untimely += 1
}

fn record(edit till: Till, day: Day, sales: Sales) {
  till[day] = if till.get(day) is some(:sold(known)) {
    :sold(Sales { first: min(known.first, sales.first), last: max(known.last, sales.last) })
  } else {
    :sold(sales)
  }
}

// A longer gap in a file is more likely to be missing data than a closed store.
pub const longest_closed_gap = 14

// Adds to what's known, so a file may be read twice, or go on from where another left off.
pub fn Receipts.add_to(self, edit tills: Map<Place, Till>) {
  for place, found in @tills {
    edit till = tills.get_or_insert(place, Till())
    days = found.keys().sorted()
    for day in days {
      if found.get(day) is some(:sold(sales)) { record(edit till, day, sales) }
    }

    for at in 1..days.size {
      if days[at] - days[at - 1] - 1 > longest_closed_gap { continue }
      for day in days[at - 1] + 1..days[at] { _ = till.get_or_insert(day, :nothing) }
    }
  }
}

// The sales that the page goes by. Where a file and the sample have the same day, the file wins.
pub fn known_sales(take sample: Map<Place, Till>, files: Map<Place, Till>) -> Map<Place, Till> {
  // Where a store's own sales are known, a sale at its counter shows that the store was open.
  claim counts_for_stores(result, files) and counts_for_stores(result, result)

  var own = sample
  for place, till in files {
    for day, sold in whole_days(till) { own.get_or_insert(place, Till())[day] = sold }
  }

  // That's so even on a day that the counter has only half of.
  with_counters(with_counters(own, own), files)
}

// Adds the counters' sales in `sold` to their stores', on the days that those have.
fn with_counters(tills: Map<Place, Till>, sold: Map<Place, Till>) -> Map<Place, Till> {
  claim counts_for_stores(result, sold) and only_widens_stores(result, tills)

  var widened = copy tills
  for place, till in sold {
    invariant only_widens_stores(widened, tills)
    invariant every done, _ in sold { _rest.has(done) or counts_for_store(widened, sold, done) }

    if place.counter is none { continue }
    edit whole = widened.get(place.whole_store()) else continue
    add_to_known_days(edit whole, till)
  }

  widened
}

fn add_to_known_days(edit whole: Till, part: Till) {
  claim every day: Day {
    whole.has(day) == (old whole).has(day)
      and spans(whole.get(day), (old whole).get(day))
      and spans(whole.get(day), part.get(day))
  }

  for day, takings in part {
    invariant every other: Day {
      whole.has(other) == (old whole).has(other)
        and spans(whole.get(other), (old whole).get(other))
        and (_rest.has(other) or spans(whole.get(other), part.get(other)))
    }

    if takings is :sold(sales) and whole.has(day) { record(edit whole, day, sales) }
  }
}

// Whether every sale in `part` is between the first and the last of `whole`, if that's known.
spec fn spans(whole: Takings?, part: Takings?) -> Bool {
  if whole is some(known) and part is some(:sold(some_sales)) {
    known is :sold(all) and all.first <= some_sales.first and some_sales.last <= all.last
  }
}

spec fn sold_on(tills: Map<Place, Till>, place: Place, day: Day) -> Takings? {
  (try tills.get(place)).get(day)
}

spec fn counts_for_store(tills: Map<Place, Till>, sold: Map<Place, Till>, place: Place) -> Bool {
  place.counter is none or every day: Day {
    spans(sold_on(tills, place.whole_store(), day), sold_on(sold, place, day))
  }
}

spec fn counts_for_stores(tills: Map<Place, Till>, sold: Map<Place, Till>) -> Bool {
  every place: Place { counts_for_store(tills, sold, place) }
}

// No unknown day becomes known, no sale is lost, and a counter's sales stay its own.
spec fn only_widens_stores(after: Map<Place, Till>, before: Map<Place, Till>) -> Bool {
  every place: Place {
    every day: Day {
      (now, was) = (sold_on(after, place, day), sold_on(before, place, day))
      (now is none) == (was is none) and spans(now, was) and (place.counter is none or now == was)
    }
  }
}

// Files start and stop at midnight, which may be partway through a day's trading. Half a day would
// look like short hours, so it's left out until a file brings the rest.
fn whole_days(till: Till) -> Till {
  var whole = Till()
  for day, takings in till {
    is_still_selling = takings is :sold(sales) and whole_day - lull <= sales.last < whole_day
    if has_daytime(till, day) and (not is_still_selling or has_daytime(till, day + 1)) {
      whole[day] = takings
    }
  }

  whole
}

// Whether a file covered this date. Sales that all come after midnight don't show that it did,
// unless the place sold nothing by day on the one before either.
fn has_daytime(till: Till, day: Day) -> Bool {
  takings = till.get(day) else return false
  if takings is not :sold(_) or sold_by_day(takings) { return true }
  till.get(day - 1) is some(before) and not sold_by_day(before)
}

fn sold_by_day(takings: Takings) -> Bool { takings is :sold(sales) and sales.first < whole_day }
