// Tidy opening hours: the week as it stands, and only those changes that are still to be felt.
import ./calendar { Day, Weekday, days_through, week_index }
import ./hours { Hours }
import ./runs
import ./schedule { Timetable, higher_layers_are_idle }
import ./store { Store, weeks_repeat }
import ./words { hours_text, scope_text, weekdays_text }

const a_year = 366

// Hours as they'd hang on a door, where every line has whole hours. The timetables come in rank
// order, so the last one that covers a day decides it.
pub data Tidy { week: [Hours; 7], timetables: List<Timetable> = [] }

pub fn Tidy.hours_on(self, day: Day) -> Hours {
  last = @timetables.last_where(timetable => timetable.hours_on(day) is not none)
  last?.hours_on(day) else @week[week_index(day)]
}

// Weekly schedules come by their first days, then seasons, and then single days.
spec fn is_in_rank_order(timetables: [Timetable]) -> Bool {
  every later in 0..timetables.size {
    every earlier in 0..later {
      (one, other) = (timetables[earlier].scope, timetables[later].scope)
      Int(one.layer()) <= Int(other.layer()) and if other is :onward(first) { one.first() <= first }
    }
  }
}

// A schedule that gives what the store finder shows from today on, with nothing to spare. It's
// built a layer at a time, and each layer has only what the ones below it get wrong.
pub fn tidy(store: Store, counter: Text?, today: Day) -> Tidy {
  claim every day: Day {
    day < today or result.hours_on(day) == store.shown(counter, day)
  }

  claim is_in_rank_order(result.timetables)

  var tidied = tidy_weeks(store, counter, today)
  own = store.schedule_of(counter)
  ends =
    (store.schedule.exceptions + own.exceptions).filter_map(exception => exception.scope.last())
  horizon: Day = max(ends.max() else today, today + a_year)

  // Past the horizon there are no exceptions, so the weeks are right already.
  prove every exception in store.schedule.exceptions + own.exceptions {
    exception.scope.last() is some(last) and last <= horizon
  }

  prove every day: Day {
    day <= horizon or tidied.hours_on(day) == store.shown(counter, day)
  } by {
    if day > horizon {
      higher_layers_are_idle(store.schedule, day, :weekly)
      higher_layers_are_idle(own, day, :weekly)
    }
  }

  seasons = days_through(today, horizon)
    .map(day => correction(tidied, day, store.shown(counter, day, top: :season)))
  for season in season_lines(today, seasons, closure_days(store, counter, today)) {
    invariant is_in_rank_order(tidied.timetables)
    invariant every timetable in tidied.timetables { timetable.scope is not :once(_) }
    invariant every day: Day {
      day <= horizon or tidied.hours_on(day) == store.shown(counter, day)
    }

    // A range of one day is left to the layer for single days.
    if season.scope.last() != season.scope.first() { tidied.timetables.push(season) }
  }

  for day in today..=horizon {
    invariant is_in_rank_order(tidied.timetables)
    invariant every done in today..day { tidied.hours_on(done) == store.shown(counter, done) }
    invariant every later: Day {
      later <= horizon or tidied.hours_on(later) == store.shown(counter, later)
    }

    var week: [Hours?; 7] = [none; 7]
    week[week_index(day)] = correction(tidied, day, store.shown(counter, day)) else continue
    tidied.timetables.push(Timetable { scope: :once(day), week })
  }

  tidied
}

// The days of the closures that keep a place shut from one day to the next. One that comes round by
// the week, such as a summer's weekends, reads better as a season.
fn closure_days(store: Store, counter: Text?, today: Day) -> Set<Day> {
  var found = Set<Day>()
  own = store.schedule_of(counter)
  for exception in store.schedule.exceptions + own.exceptions {
    :range(range) = exception.scope else continue
    if range.last < today or not exception.week.has(Hours.closed) { continue }
    closed = exception.scope.days().filter(day => exception.hours_on(day) == :closed)
    dates = days_through(closed.first() else continue, closed[closed.size - 1])
    is_by_the_week = dates.size > 7 and dates.any(day => {
      exception.hours_on(day) is none and store.shown(counter, day, top: :weekly) is :open(_)
    })

    if is_by_the_week { continue }
    days = dates.filter(day => day >= today and store.shown(counter, day, top: :season) is :closed)
    is_felt = days.any(day => {
      store.shown(counter, day, top: :weekly) is :open(_)
        or own.exceptions.any(season => season.opens_for_season(day))
    })

    if not is_felt { continue }
    for day in days { found.add(day) }
  }

  found
}

// The corrections from `first` on, as ranges. A closure has one to itself, which takes in any of
// its days that would be closed anyway.
fn season_lines(first: Day, wanted: [Hours?], closures: Set<Day>) -> List<Timetable> {
  claim every timetable in result {
    timetable.scope is :range(_)
      and every day: Day { timetable.hours_on(day) is none or day < first + wanted.size }
  }

  var lines = List<Timetable>(), start = 0
  for end in 1..=wanted.size {
    is_closure = closures.has(first + start)
    if end < wanted.size and closures.has(first + end) == is_closure { continue }
    var stretch: List<Hours?> = wanted[start..end]
    if is_closure { stretch.fill(Hours.closed) }
    lines.append(runs.as_ranges(first + start, stretch))
    start = end
  }

  lines
}

// The week as it stands, and each new one that has yet to begin.
fn tidy_weeks(store: Store, counter: Text?, today: Day) -> Tidy {
  claim every day: Day {
    day < today or result.hours_on(day) == store.shown(counter, day, top: :weekly)
  }

  claim is_in_rank_order(result.timetables)
  claim every timetable in result.timetables { timetable.scope is :onward(_) }

  permanent = store.schedule.permanent + store.schedule_of(counter).permanent
  starts = permanent.map(change => change.first).sorted()
  prove every change in permanent { starts.has(change.first) }

  var tidied = Tidy { week: [Hours.closed; 7] }
  for day in today..today + 7 {
    invariant every done in today..day {
      tidied.week[week_index(done)] == store.shown(counter, done, top: :weekly)
    }

    tidied.week[week_index(day)] = store.shown(counter, day, top: :weekly)
  }

  prove every day: Day {
    if is_settled(day, today, starts) {
      tidied.hours_on(day) == store.shown(counter, day, top: :weekly)
    }
  } by {
    weeks_repeat(store, counter, starts, today + (day - today) % 7, day)
  }

  for at, start in starts {
    // Each loop keeps the order because nothing that's there yet outranks what it adds.
    invariant is_in_rank_order(tidied.timetables)
    invariant every timetable in tidied.timetables {
      timetable.scope is :onward(first) and at > 0 and first <= starts[at - 1]
    }

    invariant every day: Day {
      if is_settled(day, today, starts[at..]) {
        tidied.hours_on(day) == store.shown(counter, day, top: :weekly)
      }
    }

    if start <= today { continue }
    week = corrected_week(tidied, store, counter, start)
    spec before = tidied
    if week.any(hours => hours is not none) {
      tidied.timetables.push(Timetable { scope: :onward(start), week })
    }

    // A later day is like the same weekday in this first week, both in the store and here.
    prove every day: Day {
      if is_settled(day, today, starts[at + 1..]) {
        tidied.hours_on(day) == store.shown(counter, day, top: :weekly)
      }
    } by {
      if day >= start {
        spec first = start + (day - start) % 7
        weeks_repeat(store, counter, starts, first, day)
        prove every timetable in before.timetables {
          timetable.hours_on(day) == timetable.hours_on(first)
        }

        prove before.hours_on(day) == before.hours_on(first)
        prove week[week_index(day)]
          == correction(before, first, store.shown(counter, first, top: :weekly))
      } else {
        prove is_settled(day, today, starts[at..])
        prove tidied.hours_on(day) == before.hours_on(day)
      }
    }
  }

  tidied
}

// Whether none of the new weeks that are `pending` begins between today and this day.
spec fn is_settled(day: Day, today: Day, pending: [Day]) -> Bool {
  day >= today and every start in pending { start <= today or start > day }
}

fn corrected_week(tidied: Tidy, store: Store, counter: Text?, start: Day) -> [Hours?; 7] {
  claim every day in start..start + 7 {
    result[week_index(day)] == correction(tidied, day, store.shown(counter, day, top: :weekly))
  }

  var week: [Hours?; 7] = [none; 7]
  for day in start..start + 7 {
    week[week_index(day)] = correction(tidied, day, store.shown(counter, day, top: :weekly))
  }

  week
}

fn correction(tidied: Tidy, day: Day, hours: Hours) -> Hours? {
  if tidied.hours_on(day) == hours { none } else { hours }
}

// Neighboring weekdays that have the same hours.
pub data Line { weekdays: List<Weekday>, hours: Hours }

pub fn lines_of(week: [Hours?]) -> List<Line> {
  var lines = List<Line>()
  for at, weekday in Weekday.all {
    hours = week[at] else continue
    if at > 0 and week[at - 1] == hours {
      lines[lines.size - 1].weekdays.push(weekday)
    } else {
      lines.push(Line { weekdays: [weekday], hours })
    }
  }

  lines
}

pub fn Line.text(self) -> Text { "{weekdays_text(@weekdays)} {hours_text(@hours)}" }

// A change in words. `is_exception` is false for a weekly schedule that has yet to begin.
pub data Notice { dates: Text, hours: Text, is_exception: Bool }

pub data Listing { week: List<Line>, notices: List<Notice> }

pub fn listing(store: Store, counter: Text?, today: Day) -> Listing {
  tidied = tidy(store, counter, today)
  notices = tidied.timetables
    .sorted_by(timetable => timetable.scope.first())
    .map(timetable => Notice {
      dates: scope_text(timetable.scope, today),
      hours: timetable_text(timetable),
      is_exception: timetable.scope is not :onward(_),
    })

  Listing { week: lines_of(tidied.week.map(hours => some(hours))), notices }
}

// The weekdays go without saying if every day has the same hours.
fn timetable_text(timetable: Timetable) -> Text {
  days = timetable.scope.days().map(day => timetable.hours_on(day))
  if days[0] is some(hours) and days.all(other => other == hours) { return hours_text(hours) }
  lines_of(timetable.week).map(line => line.text()).join("; ")
}
