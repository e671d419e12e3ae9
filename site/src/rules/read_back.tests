// Reads what customers are given as one of them would, and compares that with the schedule. The
// readers share no code with the words or the feed.
import csv
import time
import ./calendar { Day, Weekday, days_through }
import ./drawn { Hour, Sets, Shop, Term, place_at }
import ./finder { as_csv, as_text, status_text }
import ./fixtures { daily, on }
import ./hours { ClockTime, Hours }
import ./plan { Plan }
import ./store { Store }

type Past = Int where 0 <= it < 60
data Time { hour: Hour, past: Past? }

fn Time.minutes(self) -> ClockTime { @hour * 60 + (@past else 0) }

// Dates get their years from six months off, and may be five years off.
type Few = Int where -10 <= it <= 20
type Many = Int where 0 <= it <= 1830
type Distance = near(Few) | half_a_year(Few) | far(Many)

table days_off(distance: Distance) -> Int {
  :near(days)        => days
  :half_a_year(days) => 180 + days
  :far(days)         => days
}

// Words have to be right for more than a Wish draws: any minute, any weekdays, and distant dates.
data WideWish {
  is_counter: Bool,
  start: Distance,
  term: Term<Distance>,
  skipped: List<Weekday>,
  sets: Sets<Time>,
}

fn WideWish.plan(self, today: Day) -> Plan {
  Plan {
    place: place_at(@is_counter),
    scope: @term.scope(today + days_off(@start), length => days_off(length).abs()),
    weekdays: Weekday.all.filter(weekday => not @skipped.has(weekday)),
    adjustment: @sets.adjustment(given => given.minutes()),
  }
}

data Sample { shop: Shop, changes: [WideWish; 6], since_new_year: Many }

fn Sample.today(self) -> Day { on("2027-01-01") + @since_new_year }

fn Sample.stores(self) -> Map<Text, Store> {
  var stores = copy @shop.desk().stores
  for _, edit store in stores {
    for made in @changes { store = made.plan(@today()).applied_to(store) }
  }

  stores
}

// When a place opens and closes, in minutes from the start of its day. It's none on a closed day.
type Stretch = (Int, Int)

fn stretch_of(hours: Hours) -> Stretch? {
  :open(span) = hours else return none
  (span.opens, span.closes)
}

const weekday_names = ["Mon", "Tue", "Wed", "Thu", "Fri", "Sat", "Sun"]

const month_names = [
  "Jan", "Feb", "Mar", "Apr", "May", "Jun", "Jul", "Aug", "Sep", "Oct", "Nov", "Dec",
]

fn weekday_number(day: Day) -> Int { time.Date.from_day_number(day).weekday() - 1 }

fn read_time(text: Str) -> Int? {
  if text == "midnight" { return 0 }
  if text == "noon" { return 720 }
  (dial, some(half)) = text.cut(' ') else return none
  (hours, minutes) = dial.cut(':')
  (hour, past) = (try hours.to_int(), minutes else "00")
  if not (1 <= hour <= 12) or past.size != 2 { return none }
  (hour % 12 + 12 * try ["am", "pm"].find(half)) * 60 + try past.to_int()
}

fn read_hours(text: Str) -> Stretch? {
  if text == "Closed" { return none }
  if text == "Open 24 hours" { return (0, 1440) }
  for later in [" that night", " on the next day"] {
    (opens, closes) = read_hours(text.strip_suffix(later) else continue) else panic("not hours")
    return (opens + 1440, closes + 1440)
  }

  (from, to) = text.cut_text("–")
  (some(opens), some(closes)) =
    (read_time(from), read_time(to else "")) else panic("not hours: {text}")
  (opens, if closes > opens { closes } else { closes + 1440 })
}

// A date without a year is the nearest one.
fn read_date(text: Str, today: Day) -> Day? {
  (date, year) = text.cut_text(", ")
  (name, some(number)) = date.cut(' ') else return none
  rest = "{(1 + try month_names.find(name)).zero_pad(2)}-{number.pad_start(2, fill: '0')}"
  this_year = time.Date.from_day_number(today).year
  years: List<Int> = if year is some(given) {
    [try given.to_int()]
  } else {
    [this_year - 1, this_year, this_year + 1]
  }

  years
    .filter_map(candidate => time.Date.parse("{candidate}-{rest}")?.day_number())
    .min_by(day => (day - today).abs())
}

// Such as "Fri, Dec 25", where the weekday has to be right.
fn read_day(text: Str, today: Day) -> Day? {
  (name, some(date)) = text.cut_text(", ") else return none
  day = try read_date(date, today)
  if weekday_names[weekday_number(day)] == name { day } else { none }
}

// What part of a line says. A higher rank wins, and then a later first day.
data Rule { rank: Int, first: Day, last: Day?, weekdays: (Int, Int), hours: Stretch? }

fn Rule.covers(self, day: Day) -> Bool {
  @first <= day <= (@last else day) and @weekdays.0 <= weekday_number(day) <= @weekdays.1
}

// Such as "Mon–Fri 8 am–7 pm". Hours by themselves are for every day.
fn Rule.with_hours(self, text: Str) -> Rule {
  (word, rest) = text.cut(' ')
  (from, to) = word.cut_text("–")
  if weekday_names.find(from) is some(first) and weekday_names.find(to else from) is some(last) {
    return Rule { ..self, weekdays: (first, last), hours: read_hours(rest else "") }
  }

  Rule { ..self, hours: read_hours(text.strip_prefix("Every day ") else text) }
}

fn read_dates(text: Str, today: Day) -> Rule? {
  rule = Rule { rank: 1, first: today, last: none, weekdays: (0, 6), hours: none }
  if text.strip_prefix("From ") is some(date) {
    return Rule { ..rule, first: try read_date(date, today) }
  }

  if text.cut_text(" – ") is (from, some(to)) {
    return Rule {
      ..rule,
      rank: 2,
      first: try read_date(from, today),
      last: try read_date(to, today),
    }
  }

  day = try read_day(text, today)
  Rule { ..rule, rank: 3, first: day, last: day }
}

fn read_door(lines: [Str], today: Day) -> List<Rule> {
  lines.flat_map(line => {
    (dates, some(hours)) = line.cut_text(": ") else return [
      Rule { rank: 0, first: today, last: none, weekdays: (0, 6), hours: none }.with_hours(line),
    ]

    dated = read_dates(dates, today) else panic("not dates: {dates}")
    hours.split_text("; ").list().map(part => dated.with_hours(part))
  })
}

// The reader is never left to choose between two lines that are as strong as each other.
fn hours_by(rules: [Rule], day: Day) -> Stretch? {
  covering = rules.filter(rule => rule.covers(day))
  strongest = covering.max_by(rule => (rule.rank, rule.first)) else panic("a day has no hours")
  expect covering.count(
    rule => rule.rank == strongest.rank and (rule.rank != 1 or rule.first == strongest.first)
  ) == 1
  strongest.hours
}

test "the words give each place's hours on every day, up to and past the last change" (
  sample: Sample,
) {
  (today, stores) = (sample.today(), sample.stores())
  store = stores.get("Mill") else panic("the store is there")
  text = as_text(stores, today)
  [outer, inner] =
    text.split_text("\n\n").list().map(door => door.lines()) else panic("not two places")
  expect outer[0] == "Mill" and inner[0] == "Mill · Pharmacy"
  (store_rules, counter_rules) = (read_door(outer[1..], today), read_door(inner[1..], today))

  // Nothing is listed that's over.
  expect (store_rules + counter_rules).all(rule => rule.first >= today)

  ends =
    sample.changes.map(made => made.plan(today).scope).map(scope => scope.last() else scope.first())
  for day in today..max(ends.max() else today, today) + 15 {
    whole = hours_by(store_rules, day)
    expect whole == stretch_of(store.shown(none, day))

    // A customer reads a counter's lines without looking at its store's.
    counter = hours_by(counter_rules, day)
    expect counter == stretch_of(store.shown("Pharmacy", day))
    if counter is some((opens, closes)) {
      expect whole is some(open) and open.0 <= opens and closes <= open.1
    }
  }
}

type Length = Int where 1 <= it <= 20

test "a closure's days are on one line that says only “Closed”, whatever it's among" (
  sample: Sample,
  closed_at_counter: Bool,
  start: Few,
  length: Length,
) {
  today = sample.today()
  closure = WideWish {
    is_counter: closed_at_counter,
    start: :near(start),
    term: :range(:near(length)),
    skipped: [],
    sets: :closed,
  }.plan(today)

  var stores = sample.stores()
  for _, edit store in stores { store = closure.applied_to(store) }
  store = stores.get("Mill") else panic("the store is there")
  days = closure.scope.days().filter(day => day >= today)
  doors = as_text(stores, today).split_text("\n\n").list()
  for at, place in store.places("Mill") {
    is_felt = days.any(day => store.shown(place.counter, day, top: :weekly) != :closed)
    if not closure.place.contains(place) or days.size < 2 or not is_felt { continue }
    ranges = read_door(doors[at].lines()[1..], today).filter(rule => {
      rule.rank == 2 and days.any(day => rule.first <= day <= (rule.last else day))
    })

    expect ranges is [line]
      and line.hours is none
      and line.weekdays == (0, 6)
      and days.all(day => line.covers(day))
  }
}

// Minutes from the start of `day` to a time such as "2027-01-10 01:00".
fn read_stamp(text: Str, day: Day) -> Int? {
  (date, some(clock)) = text.cut(' ') else return none
  of_day = try time.TimeOfDay.parse(clock)
  ((try time.Date.parse(date)).day_number() - day) * 1440 + of_day.hour * 60 + of_day.minute
}

test "the feed has each place's hours for yesterday and 13 weeks, a row to a day" (sample: Sample) {
  (today, stores) = (sample.today(), sample.stores())
  store = stores.get("Mill") else panic("the store is there")
  rows = csv.rows(as_csv(stores, today), ',')
  expect rows[0] == ["store", "counter", "day", "opens", "closes"] and rows.size == 1 + 2 * 92
  for at, row in rows[1..] {
    [name, counter, date, opens, closes] = row else panic("not five cells")
    day = today - 1 + at % 92
    expect name == "Mill" and counter == if at < 92 { "" } else { "Pharmacy" }
    expect on(date) == day
    if stretch_of(store.shown(if at < 92 { none } else { "Pharmacy" }, day)) is some((from, to)) {
      expect read_stamp(opens, day) == from and read_stamp(closes, day) == to
    } else {
      expect opens == "" and closes == ""
    }
  }
}

test "the feed says that a place is open just when its sign does, at any time today" (
  sample: Sample,
  past: Past,
) {
  (today, stores) = (sample.today(), sample.stores())
  store = stores.get("Mill") else panic("the store is there")
  rows = csv.rows(as_csv(stores, today), ',')
  for place in store.places("Mill") {
    stretches = rows[1..]
      .filter(row => row[1] == (place.counter else ""))
      .filter_map(row => (try read_stamp(row[3], today), try read_stamp(row[4], today)))
    for hour in 0..24 {
      now: ClockTime = hour * 60 + past
      expect stretches.any(((opens, closes)) => opens <= now < closes)
        == status_text(store, place.counter, today, now).starts_with("Open ")
    }
  }
}

test "a name stays in its own cell of the feed, and never runs as a formula" {
  name = each(`Bell, Book & "Candle"`, "Café; Bar", "=1+1", "@Home")
  var store = Store { schedule: daily(:closed) }
  store.counters[name] = daily(:closed)
  rows = csv.rows(as_csv(Map.of([store], only => (Text(name), only)), on("2027-01-09")), ',')
  expect rows[94].map(cell => csv.unescape_formula(cell)) == [name, name, "2027-01-09", "", ""]
  expect rows[94].all(cell => not cell.starts_with("=") and not cell.starts_with("@"))
}

test "the line under a place's name says whether it's open, and when that changes" (
  sample: Sample,
  is_counter: Bool,
  ahead: Few,
  clock: Time,
) {
  (today, now) = (sample.today() + ahead, clock.minutes())
  store = copy sample.stores().get("Mill") else panic("the store is there")
  counter: Text? = if is_counter { "Pharmacy" } else { none }

  // These are in minutes from the start of today.
  stretches = days_through(today - 1, today + 365).filter_map(day => {
    (opens, closes) = try stretch_of(store.shown(counter, day))
    ((day - today) * 1440 + opens, (day - today) * 1440 + closes)
  })

  text = status_text(store, counter, today, now)
  if stretches.first_where(((opens, closes)) => opens <= now < closes) is some((_, end)) {
    if stretches.any(((opens, closes)) => opens <= end < closes) {
      expect text == "Open now"
    } else {
      expect read_time(text.strip_prefix("Open until ") else "") == end % 1440
    }
  } else if stretches.map(stretch => stretch.0).filter(opens => opens > now).min() is some(next) {
    (when, some(at)) = text.cut_text(" at ") else panic("no time in {text}")
    date = match when {
      "Opens" => some(today)
      "Opens tomorrow" => some(today + 1)
      else => read_day(when.strip_prefix("Opens ") else "", today)
    }

    expect date == today + next / 1440 and read_time(at) == next % 1440
  } else {
    expect text == "Closed until further notice"
  }
}
