// Names, weekdays, dates and times as they're written in a spreadsheet of hours.
import csv
import time
import unicode
import ./calendar { Weekday }
import ./hours { ClockTime, hour }
import ./words { weekdays_text }

pub const every_store = "*"

// A store whose name is a star gets a ' in front, and so does one that would look as if it had.
fn is_starred(name: Str) -> Bool {
  name.strip_suffix(every_store) is some(marks) and marks.bytes.all(mark => mark == '\'')
}

pub fn store_cell(name: Str) -> Text {
  if is_starred(name) { "'{name}" } else { name }
}

pub fn parse_store(cell: Str) -> Text {
  if is_starred(cell) and cell.strip_prefix("'") is some(name) { name } else { parse_name(cell) }
}

// A download marks the names that a spreadsheet would take for formulas or numbers.
pub fn parse_name(cell: Str) -> Text { unicode.trim(csv.unescape_formula(cell)) }

pub fn days_cell(weekdays: [Weekday]) -> Text {
  if Weekday.all.all(weekday => weekdays.has(weekday)) { return "" }
  weekdays_text(weekdays).replace("–", "-").replace(",", "")
}

// A weekday that's given twice is in the list twice.
pub fn parse_days(cell: Str) -> List<Weekday>? {
  if cell.is_empty() { return Weekday.all }
  joined = cell.replace("–", "-").replace(",", " ").split('-').list().map(part => Text(part.trim()))
  var weekdays = List<Weekday>()
  for word in joined.join("-").words() {
    (from, to) = word.cut('-')
    (first, last) = (Int(try parse_weekday(from)), Int(try parse_weekday(to else from)))
    for at in first..=first + (last - first).floor_mod(7) { weekdays.push(Weekday.all[at % 7]) }
  }

  if weekdays.is_empty() { none } else { weekdays }
}

fn parse_weekday(word: Str) -> Weekday? {
  Weekday.all.first_where(weekday => {
    word.equals_no_case_ascii(weekday.short) or word.equals_no_case_ascii(weekday.long)
  })
}

pub fn parse_date(cell: Str) -> time.Date? {
  [month, day, year] = cell.split('/').list() else return time.Date.parse(cell.bytes)
  if year.size != 4 { return none }
  time.Date.of(try year.parse_digits(10), try short_number(month), try short_number(day))
}

pub fn time_cell(minute: ClockTime) -> Text { "{minute / hour}:{(minute % hour).zero_pad(2)}" }

// An hour by itself isn't a time, since "9" may be morning or evening.
pub fn parse_time(cell: Str) -> time.TimeOfDay? {
  text = cell.lower_ascii()
  dial = text.strip_suffix("am") else text.strip_suffix("pm")
  parts = unicode.trim(dial else text).split(':').list()
  if parts.size > 3 or parts[1..].any(part => part.size != 2) { return none }
  if parts.size == 1 and dial is none { return none }
  var numbers = [0, 0, 0]
  for at, part in parts { numbers[at] = try short_number(part) }
  if dial is not none {
    if numbers[0] is not 1..=12 { return none }
    numbers[0] = numbers[0] % 12 + if text.ends_with("pm") { 12 } else { 0 }
  }

  time.TimeOfDay.of(numbers[0], numbers[1], numbers[2])
}

fn short_number(digits: Str) -> Int? {
  if digits.size > 2 { none } else { digits.parse_digits(10) }
}
