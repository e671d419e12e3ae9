// Reads a spreadsheet of hours, a row at a time. Which places there are is left to loading.stet.
import csv
import time
import unicode
import ./adjustment { Adjustment }
import ./calendar { Day, Weekday }
import ./cells { every_store, parse_date, parse_days, parse_name, parse_store, parse_time }
import ./draft { Dates, Extent, HoursDraft, Mistake, farthest }
import ./hours { ClockTime, Hours, hour }
import ./plan { Plan }
import ./schedule { Scope }
import ./store { Place }

pub type Column = store | counter | kind | days | first | last | opens | closes

pub table Kind | extent: Extent? {
  usual        | none
  once         | :once
  range        | :range
  permanent    | :onward
}

pub data Problem { line: Int, why: Text }

// A row that has a mistake has no `days`, but still says that its place is meant to be there.
pub data UsualRow { line: Int, place: Place, days: List<(Weekday, Hours)> = [] }

// `store` is none for every store.
pub data ChangeRow {
  line: Int,
  store: Text?,
  counter: Text?,
  scope: Scope,
  weekdays: List<Weekday>,
  adjustment: Adjustment,
}

pub fn ChangeRow.plan_for(self, place: Place) -> Plan {
  Plan { place, scope: @scope, weekdays: @weekdays, adjustment: @adjustment }
}

pub data Sheet {
  usual: List<UsualRow> = [],
  changes: List<ChangeRow> = [],
  problems: List<Problem> = [],
}

pub fn read_sheet(text: Str, today: Day) -> Sheet {
  var sheet = Sheet {}
  sheet.add_rows(text, today) catch failure {
    sheet.problems.push(match take failure {
      Problem(problem) => problem
      csv.ParseError(error) => Problem {
        line: error.line,
        why: "It isn't valid CSV, since {error.kind.message()}.",
      }
    })
  }

  sheet
}

// It fails only for a mistake that leaves the rest of the file unreadable.
fn Sheet.add_rows(edit self, text: Str, today: Day) {
  separator = csv.guess_separator(text)
  repaired = csv.repair(text, separator)
  var rows = csv.reader(repaired, separator)
  _ = rows.next()
  names = rows.row.map(name => name.trim().lower_ascii())
  if Column.all.first_where(column => names.count(name => name == column.name) != 1) is some(odd) {
    fail Problem {
      line: rows.line,
      why: "The first row has to name the column “{odd.name}”, once.",
    }
  }

  positions = Column.all.filter_map(column => names.find_where(name => name == column.name))
  while rows.next() {
    if rows.row.all(cell => unicode.trim(cell).is_empty()) { continue }
    if rows.row.size != names.size {
      why = "It has {rows.row.size.with_noun("cell", "cells")}, and the first row has {names.size}."
      @problems.push(Problem { line: rows.line, why })
      continue
    }

    row = Row { line: rows.line, cells: positions.map(at => Text(unicode.trim(rows.row[at]))) }
    @add(row, today) catch failure {
      @problems.push(match take failure {
        Problem(problem) => problem
        Mistake(mistake) => row.problem(mistake.message)
      })
    }
  }
}

// Its cells are in the order of Column's cases.
data Row { line: Int, cells: List<Text> }

fn Row.cell(self, column: Column) -> Str { @cells[Int(column)] }

fn Row.problem(self, why: Str) -> Problem { Problem { line: @line, why } }

fn Row.unreadable(self, column: Column, wanted: Str) -> Problem {
  @problem("“{@cell(column)}” under {column.name} isn't {wanted}.")
}

table belongs(kind: Kind, column: Column) -> Bool {
  :usual              | :first or :last => false
  :once               | :days           => false
  :once or :permanent | :last           => false
  _                   | _               => true
}

fn Sheet.add(edit self, row: Row, today: Day) {
  kind = Kind.from_name(row.cell(:kind).lower_ascii())
    else fail row.unreadable(:kind, "usual, once, range or permanent")
  (store, counter) = (row.store(), row.counter())
  if kind == :usual {
    name = store else fail row.problem("A usual row is for one store, so it can't have “*”.")
    @usual.push(UsualRow { line: row.line, place: Place { store: name, counter } })
  }

  for column in Column.all {
    if not belongs(kind, column) and not row.cell(column).is_empty() {
      fail row.problem("A {kind.name} row leaves {column.name} blank.")
    }
  }

  weekdays =
    parse_days(row.cell(:days)) else fail row.unreadable(:days, "like Mon-Fri or Mon Wed Sat")
  if kind.extent is some(extent) {
    (scope, adjustment) = (row.scope(extent, weekdays, today), row.hours().adjustment())
    @changes.push(ChangeRow { line: row.line, store, counter, scope, weekdays, adjustment })
  } else {
    hours = row.usual_hours()
    @usual[@usual.size - 1].days = weekdays.map(weekday => (weekday, hours))
  }
}

fn Row.store(self) -> Text? {
  if @cell(:store) == every_store { return none }
  name = parse_store(@cell(:store))
  if name.is_empty() { fail @problem("Give the store's name.") }
  name
}

fn Row.counter(self) -> Text? {
  name = parse_name(@cell(:counter))
  if name.is_empty() { none } else { name }
}

// January 1, 2022. No release of the page has taken an earlier date.
const earliest: Day = 18_993

// A download may hold a change that has grown too old for the form. So that's judged as it would
// have been in its time, and loading.stet says where it's welcome.
fn Row.scope(self, extent: Extent, weekdays: [Weekday], today: Day) -> Scope {
  first = @date(:first)
  dates = Dates { extent, day: first, first, last: @date(:last), weekdays }
  if first?.day_number() is some(day) and earliest <= day < today - farthest {
    return dates.scope(day + farthest)
  }

  dates.scope(today)
}

fn Row.date(self, column: Column) -> time.Date? {
  if @cell(column).is_empty() { return none }
  parse_date(@cell(column)) else fail @unreadable(column, "a date like 2027-03-28 or 3/28/2027")
}

fn Row.hours(self) -> HoursDraft {
  if not @cell(:opens).equals_no_case_ascii("closed") {
    return HoursDraft { opens: @time(:opens), closes: @time(:closes) }
  }

  if not @cell(:closes).is_empty() { fail @problem("A row that's closed leaves closes blank.") }
  HoursDraft { is_closed: true }
}

fn Row.usual_hours(self) -> Hours {
  given = @hours()
  if given.is_closed { return :closed }
  (some(opens), some(closes)) = (given.opens, given.closes)
    else fail @problem("A usual row needs both times, or “closed” under opens.")
  Hours.between(opens, closes)
}

fn Row.time(self, column: Column) -> ClockTime? {
  if @cell(column).is_empty() { return none }
  clock = parse_time(@cell(column)) else fail @unreadable(column, "a time like 21:00 or 9 pm")
  if clock.minute % 15 != 0 or clock.second != 0 { fail @unreadable(column, "on the quarter hour") }
  clock.hour * hour + clock.minute
}
