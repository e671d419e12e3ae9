// The published hours of one store or counter: a week, and the changes that have been made to it.
import json { Json }
import ./calendar { Day, days_through, week_index }
import ./hours { Hours }

// A later layer outranks an earlier one. Seasons and single days are the dated exceptions.
pub type Layer = weekly | season | day

pub data Range { first: Day, last: Day } where first <= last

// The dates that a change or a report is about.
pub type Scope = once(Day) | range(Range) | onward(Day)

pub fn Scope.layer(self) -> Layer {
  match self {
    :once(_) => :day
    :range(_) => :season
    :onward(_) => :weekly
  }
}

pub fn Scope.first(self) -> Day {
  match self {
    :once(day) | :onward(day) => day
    :range(range) => range.first
  }
}

pub fn Scope.last(self) -> Day? {
  match self {
    :once(day) => day
    :range(range) => range.last
    :onward(_) => none
  }
}

pub fn Scope.has(self, day: Day) -> Bool {
  match self {
    :once(only) => day == only
    :range(range) => range.first <= day <= range.last
    :onward(first) => first <= day
  }
}

// A schedule that goes on for good is known by its first week.
pub fn Scope.days(self) -> List<Day> { days_through(@first(), @last() else (@first() + 6)) }

// `week` starts on Monday, and has none for each weekday that's left alone.
pub data Change { scope: Scope, week: [Hours?; 7] }

pub fn Change.hours_on(self, day: Day) -> Hours? {
  if @scope.has(day) { @week[week_index(day)] } else { none }
}

fn Change.applies(self, day: Day, top: Layer) -> Bool {
  Int(@scope.layer()) <= Int(top) and @hours_on(day) is not none
}

// Of two weekly schedules, the one that starts later wins, so that correcting the past doesn't undo
// a change that's planned for next month.
fn Change.outranks(self, other: Change) -> Bool {
  if @scope is :onward(first) and other.scope is :onward(other_first) { return first > other_first }
  Int(@scope.layer()) > Int(other.scope.layer())
}

// `changes` is in the order that they were made.
pub data Schedule { week: [Hours; 7], changes: List<Change> = [] }
pub Schedule is Json

// The position of the change that decides a day. That's the newest one that nothing outranks.
fn Schedule.ruling(self, day: Day, top: Layer) -> Size? {
  claim is_ruling(@changes, result, day, top)

  var best: Size? = none
  for at, change in @changes {
    invariant is_ruling(@changes[..at], best, day, top)

    if not change.applies(day, top) { continue }
    if best is some(found) and @changes[found].outranks(change) { continue }
    best = at
  }

  best
}

spec fn is_ruling(changes: [Change], position: Size?, day: Day, top: Layer) -> Bool {
  best = position else return every change in changes { not change.applies(day, top) }
  best < changes.size and changes[best].applies(day, top) and every at in 0..changes.size {
    if changes[at].applies(day, top) {
      if at > best {
        changes[best].outranks(changes[at])
      } else {
        not changes[at].outranks(changes[best])
      }
    }
  }
}

// With a lower `top`, this gives what the hours would be without the layers above it.
pub fn Schedule.hours_on(self, day: Day, top: Layer = :day) -> Hours {
  at = @ruling(day, top) else return @week[week_index(day)]
  @changes[at].hours_on(day) else panic("a change decides only the days that it covers")
}

// The layer that a day's hours come from.
pub fn Schedule.layer_on(self, day: Day) -> Layer {
  at = @ruling(day, :day) else return :weekly
  @changes[at].scope.layer()
}

// A dated exception always outranks the weekly schedule, whichever of them was made first.
pub proof fn exceptions_outrank_the_week(schedule: Schedule, day: Day, exception: Change) {
  require schedule.changes.has(exception)
  require exception.scope is not :onward(_) and exception.hours_on(day) is not none
  claim any change in schedule.changes {
    change.scope is not :onward(_) and change.hours_on(day) == schedule.hours_on(day)
  }
}

pub fn Schedule.add(edit self, take change: Change) {
  claim @week == old @week and @changes == old @changes + [change]

  // A one-day change sets its day, and never alters another.
  claim if change.scope is :once(only) {
    every day: Day {
      if day != only { @hours_on(day) == (old self).hours_on(day) }
    }
  }

  claim if change.scope is :once(only) and change.hours_on(only) is some(hours) {
    @hours_on(only) == hours
  }

  // No change reaches past its own dates and weekdays.
  claim every day: Day {
    if change.hours_on(day) is none { @hours_on(day) == (old self).hours_on(day) }
  }

  // A new weekly schedule leaves every dated exception standing, and a season every single day.
  claim every day: Day {
    if Int((old self).layer_on(day)) > Int(change.scope.layer()) {
      @hours_on(day) == (old self).hours_on(day)
    }
  }

  // Otherwise a season has its way.
  claim every day: Day {
    if change.scope is :range(_) and (old self).layer_on(day) != :day {
      @hours_on(day) == (change.hours_on(day) else (old self).hours_on(day))
    }
  }

  @changes.push(change)
}
