// What the store finder is given: whether a place is open now, and every store's hours to take
// away.
import csv
import ./calendar { Day, date_of }
import ./hours { ClockTime, Hours, hour, whole_day }
import ./listing { listing }
import ./store { Store }
import ./words { day_text, time_text }

// Such as "Open until 9 pm" or "Opens tomorrow at 8 am".
pub fn status_text(store: Store, counter: Text?, today: Day, time: ClockTime) -> Text {
  if store.open_day(counter, today, time) is some(day)
      and store.shown(counter, day) is :open(span) {
    stays_open = store.open_at(counter, day, span.closes) is not none
    return if stays_open { "Open now" } else { "Open until {time_text(span.closes)}" }
  }

  (date, opens) =
    next_opening(store, counter, today, time) else return "Closed until further notice"
  if date == today { return "Opens at {time_text(opens)}" }
  if date == today + 1 { return "Opens tomorrow at {time_text(opens)}" }
  "Opens {day_text(date, today)} at {time_text(opens)}"
}

// A counter may still have to open for last night, and that may even come after it opens for today.
fn next_opening(store: Store, counter: Text?, today: Day, time: ClockTime) -> (Day, ClockTime)? {
  var next: (Day, ClockTime)? = none
  for day in today - 1..today + 366 {
    if next is some((date, _)) and date < day { break }
    :open(span) = store.shown(counter, day) else continue
    opening: (Day, ClockTime) = (day + span.opens / whole_day, span.opens % whole_day)
    if opening > (today, time) { next = min(opening, next else opening) }
  }

  next
}

pub fn as_text(stores: Map<Text, Store>, today: Day) -> Text {
  var paragraphs = List<Text>()
  for name, store in stores {
    for place in store.places(name) {
      listed = listing(store, place.counter, today)
      lines = listed.week.map(line => line.text())
        + listed.notices.map(notice => "{notice.dates}: {notice.hours}")
      paragraphs.push("{place.name()}\n{lines.join("\n")}\n")
    }
  }

  paragraphs.join("\n")
}

pub const weeks_in_feed = 13

// A row for each place and day. Both times have their dates, so no reader has to guess about
// midnight. It begins with yesterday, whose hours may still be running.
pub fn as_csv(stores: Map<Text, Store>, today: Day) -> Text {
  var sheet = csv.Writer.for_people(',')
  sheet.write_row(["store", "counter", "day", "opens", "closes"])
  for name, store in stores {
    for place in store.places(name) {
      for day in today - 1..today + 7 * weeks_in_feed {
        (opens, closes) = stamps(day, store.shown(place.counter, day))
        sheet.write_row([name, place.counter else "", "{date_of(day)}", opens, closes])
      }
    }
  }

  sheet.take_text()
}

fn stamps(day: Day, hours: Hours) -> (Text, Text) {
  :open(span) = hours else return ("", "")
  (stamp(day, span.opens), stamp(day, span.closes))
}

fn stamp(day: Day, minute: Int) -> Text {
  "{date_of(day + minute / whole_day)} {(minute / hour % 24).zero_pad(2)}:{(minute % hour).zero_pad(2)}"
}
