// What the evidence chart draws: a column for each day, with the morning at the top.
import ./calendar { Day, days_through, monday_of, week_index }
import ./hours { Hours, hour }
import ./proposal { year }
import ./report { Report }
import ./sales { Takings, Till }
import ./schedule { Scope }
import ./store { Store }
import ./words { day_text, hours_text, time_text }

pub type Lens = every_day | same_weekday | year_ago

// The days that are worth seeing for a report of `day`, whose proposal has this scope.
pub fn days_for(lens: Lens, day: Day, scope: Scope, today: Day) -> List<Day> {
  start = max(min(scope.first() - 14, day - 35), day - year / 2)
  latest = max(scope.last() else day, today.clamp(day, day + 56))
  end = min(latest + 7, day + year / 2)
  whole_weeks = days_through(monday_of(start), monday_of(end) + 6)
  match lens {
    :every_day => whole_weeks
    :year_ago => whole_weeks.map(other => other - year)
    :same_weekday =>
      days_through(min(start, day - 84), end).filter(other => week_index(other) == week_index(day))
  }
}

// `reported` has the times at which to mark that day's reports.
pub data Column {
  key day: Day,
  published: Hours,
  proposed: Hours,
  takings: Takings?,
  reported: List<Int>,
}

// It runs from `top` down to `bottom`, in minutes of the trading day.
pub data Chart { columns: List<Column>, top: Int, bottom: Int }

pub fn chart(
  days: [Day],
  counter: Text?,
  store: Store,
  changed: Store,
  till: Till,
  reports: [Report],
) -> Chart {
  columns = days.map(day => {
    (published, proposed) = (store.shown(counter, day), changed.shown(counter, day))
    reported = reports.filter(report => report.day() == day).map(report => mark(report, published))
    Column { day, published, proposed, takings: till.get(day), reported }
  })

  times = columns.flat_map(column => column.times())
  (earliest, latest) = (times.min() else (9 * hour), times.max() else (17 * hour))
  Chart {
    columns,
    top: (earliest - 30).floor_div(hour) * hour,
    bottom: (latest + 30).ceil_div(hour) * hour,
  }
}

fn Column.times(self) -> List<Int> {
  var times = copy @reported
  for hours in [@published, @proposed] {
    if hours is :open(span) { times.extend([span.opens, span.closes]) }
  }

  if @takings is some(:sold(sales)) { times.extend([sales.first, sales.last]) }
  times
}

// A report is marked at the time that it gives, or else in the middle of the day.
fn mark(report: Report, published: Hours) -> Int {
  match report.says {
    :shut_at(minute) | :open_at(minute) => minute
    :hours(adjustment) => {
      if adjustment is :times(times) and adjustment.applied_to(published) is some(:open(span)) {
        return if times.closes is none { span.opens } else { span.closes }
      }

      if published is :open(span) { (span.opens + span.closes) / 2 } else { 12 * hour }
    }
  }
}

// How far down the chart a time is, in percent.
pub fn Chart.depth(self, minute: Int) -> F64 { F64(minute - @top) * 100.0 / F64(@bottom - @top) }

// The times that get a line and a label.
pub fn Chart.ticks(self) -> List<Int> {
  step = if @bottom - @top > 12 * hour { 3 * hour } else { 2 * hour }
  var ticks = List<Int>()
  for multiple in @top.ceil_div(step)..=@bottom.floor_div(step) { ticks.push(multiple * step) }
  ticks
}

// About seven columns get a date, and they're whole weeks apart.
pub fn Chart.is_labeled(self, position: Int) -> Bool {
  is_daily = @columns is [first, second, ..] and second.day == first.day + 1
  step = if is_daily { @columns.size.ceil_div(49) * 7 } else { @columns.size.ceil_div(7) }
  position % step == 0
}

pub fn takings_text(takings: Takings?) -> Text {
  match takings {
    none => "No sales data"
    some(:nothing) => "Nothing sold"
    some(:sold(sales)) => "Sales {time_text(sales.first)}–{time_text(sales.last)}"
  }
}

pub fn Column.text(self, today: Day) -> Text {
  proposed = if @proposed == @published { Text("") } else { " → {hours_text(@proposed)}" }
  "{day_text(@day, today)}: {hours_text(@published)}{proposed}. {takings_text(@takings)}."
}
