// Times, dates and hours as they'd be written on a door.
import time
import ./adjustment { Adjustment }
import ./calendar { Day, Weekday, date_of, weekday_of }
import ./hours { Hours, hour, latest_night, whole_day }
import ./plan { Plan }
import ./report { Report, Statement }
import ./schedule { Range, Scope }

pub fn time_text(minute: Int) -> Text {
  clock = minute.floor_mod(whole_day)
  if clock == 0 { return "midnight" }
  if clock == 12 * hour { return "noon" }
  on_dial = (clock / hour + 11) % 12 + 1
  half = if clock < 12 * hour { "am" } else { "pm" }
  if clock % hour == 0 { return "{on_dial} {half}" }
  "{on_dial}:{(clock % hour).zero_pad(2)} {half}"
}

// A counter that opens only after midnight is listed under the day that its store opened, so the
// words have to say that it's not that morning.
pub fn hours_text(hours: Hours) -> Text {
  :open(span) = hours else return "Closed"
  if span.opens == 0 and span.closes == whole_day { return "Open 24 hours" }
  times = "{time_text(span.opens)}–{time_text(span.closes)}"
  if span.opens < whole_day { return times }
  if span.closes <= whole_day + latest_night {
    "{times} that night"
  } else {
    "{times} on the next day"
  }
}

pub fn short_date_text(day: Day) -> Text {
  date = date_of(day)
  "{time.month_names[date.month - 1][..3]} {date.day}"
}

// The year is left out within six months of today, where nobody would doubt it.
pub fn date_text(day: Day, today: Day) -> Text {
  if (day - today).abs() <= 182 { return short_date_text(day) }
  "{short_date_text(day)}, {date_of(day).year}"
}

pub fn day_text(day: Day, today: Day) -> Text { "{weekday_of(day).short}, {date_text(day, today)}" }

pub fn scope_text(scope: Scope, today: Day) -> Text {
  match scope {
    :once(day) => day_text(day, today)
    :range(range) => "{date_text(range.first, today)} – {date_text(range.last, today)}"
    :onward(first) => "From {date_text(first, today)}"
  }
}

// Such as "Mar 10 – Mar 12 and Mar 21". The days have to be in order.
pub fn dates_text(days: [Day], today: Day) -> Text {
  var stretches = List<(Day, Day)>()
  for day in days {
    if stretches.last() is some((first, last)) and last + 1 == day {
      stretches[stretches.size - 1] = (first, day)
    } else {
      stretches.push((day, day))
    }
  }

  var parts = stretches.map(((first, last)) => if first == last {
    date_text(first, today)
  } else {
    scope_text(:range(Range { first, last }), today)
  })

  last_part = parts.pop() else return ""
  if parts.is_empty() { last_part } else { "{parts.join(", ")} and {last_part}" }
}

// Such as "Mon–Wed, Fri".
pub fn weekdays_text(weekdays: [Weekday]) -> Text {
  var stretches = List<(Weekday, Weekday)>()
  for weekday in Weekday.all {
    if not weekdays.has(weekday) { continue }
    if stretches.last() is some((first, last)) and Int(last) + 1 == Int(weekday) {
      stretches[stretches.size - 1] = (first, weekday)
    } else {
      stretches.push((weekday, weekday))
    }
  }

  if stretches == [(:monday, :sunday)] { return "Every day" }
  stretches
    .map(((first, last)) => if first == last {
      Text(first.short)
    } else {
      "{first.short}–{last.short}"
    })
    .join(", ")
}

pub fn adjustment_text(adjustment: Adjustment) -> Text {
  :times(times) = adjustment else return "Closed all day"
  match (times.opens, times.closes) {
    (some(0), some(0)) => "Open 24 hours"
    (some(opens), some(closes)) => "Open {hours_text(Hours.between(opens, closes))}"
    (some(opens), none) => "Opens at {time_text(opens)}"
    (none, some(closes)) => "Closes at {time_text(closes)}"
    (none, none) => panic("an adjustment has at least one time")
  }
}

// Such as "Mon–Fri · Nov 2 – Mar 5".
pub fn when_text(scope: Scope, weekdays: [Weekday], today: Day) -> Text {
  if scope is :once(day) { return day_text(day, today) }
  "{weekdays_text(weekdays)} · {scope_text(scope, today)}"
}

pub fn plan_text(plan: Plan, today: Day) -> Text {
  "{adjustment_text(plan.adjustment)} · {when_text(plan.scope, plan.weekdays, today)}"
}

pub fn statement_text(statement: Statement) -> Text {
  match statement {
    :hours(adjustment) => adjustment_text(adjustment)
    :shut_at(minute) => "Found shut at {visit_text(minute)}"
    :open_at(minute) => "Found open at {visit_text(minute)}"
  }
}

fn visit_text(minute: Int) -> Text {
  if minute >= whole_day { "{time_text(minute)} that night" } else { time_text(minute) }
}

pub fn report_text(report: Report, today: Day) -> Text {
  "{statement_text(report.says)} · {when_text(report.scope, report.weekdays, today)}"
}
