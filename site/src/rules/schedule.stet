// The published hours of one store or counter: a week, and the changes that have been made to it.
import json { Json }
import ./adjustment { Adjustment }
import ./calendar { Day, Weekday, days_through, week_index, weekday_of }
import ./hours { End, Hours, placed_if_small, placed_in_day }

// A later layer outranks an earlier one. Seasons and single days are the dated exceptions.
pub type Layer = weekly | season | day

pub data Range { first: Day, last: Day } where first <= last

// The dates that a change or a report is about.
pub type Scope = once(Day) | range(Range) | onward(Day)

pub fn Scope.layer(self) -> Layer {
  match self {
    :once(_) => :day
    :range(_) => :season
    :onward(_) => :weekly
  }
}

pub fn Scope.first(self) -> Day {
  match self {
    :once(day) | :onward(day) => day
    :range(range) => range.first
  }
}

pub fn Scope.last(self) -> Day? {
  match self {
    :once(day) => day
    :range(range) => range.last
    :onward(_) => none
  }
}

pub fn Scope.has(self, day: Day) -> Bool {
  match self {
    :once(only) => day == only
    :range(range) => range.first <= day <= range.last
    :onward(first) => first <= day
  }
}

// Whether both are ranges, and this one is shorter and lies wholly within the other's dates.
fn Scope.is_inside(self, other: Scope) -> Bool {
  (:range(inner), :range(outer)) = (self, other) else return false
  outer.first <= inner.first and inner.last <= outer.last and inner != outer
}

// A schedule that goes on for good is known by its first week.
pub fn Scope.days(self) -> List<Day> { days_through(@first(), @last() else (@first() + 6)) }

// Whole hours for some dates. `week` starts on Monday, and has none for each weekday that's left
// alone.
pub data Timetable { scope: Scope, week: [Hours?; 7] }

pub fn Timetable.hours_on(self, day: Day) -> Hours? {
  if @scope.has(day) { @week[week_index(day)] } else { none }
}

fn Timetable.applies(self, day: Day, top: Layer) -> Bool {
  Int(@scope.layer()) <= Int(top) and @hours_on(day) is not none
}

fn Timetable.outranks(self, other: Timetable) -> Bool {
  Int(@scope.layer()) > Int(other.scope.layer())
}

// A dated exception holds whole hours, so that a later change to the week can't show through it.
pub type Exception = Timetable where it.scope is not :onward(_)

// A permanent change holds only the times that it names, so that the others follow the week.
pub data PermanentChange { first: Day, weekdays: List<Weekday>, adjustment: Adjustment }

pub fn PermanentChange.covers(self, day: Day) -> Bool {
  @first <= day and @weekdays.has(weekday_of(day))
}

// It leaves a day alone if it makes no sense for that day's hours.
fn PermanentChange.applied_to(self, hours: Hours, day: Day, store_hours: Hours) -> Hours {
  if not @covers(day) { return hours }
  placed_in_day(@adjustment.applied_to(hours) else return hours, store_hours)
}

// `week` is the usual week. `permanent` is in the order of first days, and of those with the same
// day in the order that they were made. `exceptions` is in the order that they were made.
pub type Schedule {
  pub readonly week: [Hours; 7],
  pub readonly permanent: List<PermanentChange> = [],
  pub readonly exceptions: List<Exception> = [],
}
  claim @permanent.is_sorted_by(change => change.first)

pub Schedule is Json

pub fn Schedule.new(week: [Hours; 7]) -> Schedule { Schedule { week } }

// The days on which a permanent change begins or an exception ends. After them, each week repeats.
pub fn Schedule.turning_days(self) -> List<Day> {
  @permanent.map(change => change.first)
    + @exceptions.filter_map(exception => exception.scope.last())
}

fn weekly_hours(usual: Hours, changes: [PermanentChange], day: Day, store_hours: Hours) -> Hours {
  var hours = placed_if_small(usual, store_hours)
  for change in changes { hours = change.applied_to(hours, day, store_hours) }
  hours
}

// The position of the exception that decides a day. That's the newest one that nothing outranks.
fn Schedule.ruling(self, day: Day, top: Layer) -> Size? {
  claim is_ruling(@exceptions, result, day, top)

  var best: Size? = none
  for at, exception in @exceptions {
    if not exception.applies(day, top) { continue }
    if best is some(found) and @exceptions[found].outranks(exception) { continue }
    best = at
  }

  best
}

spec fn is_ruling(exceptions: [Exception], position: Size?, day: Day, top: Layer) -> Bool {
  best = position else return every exception in exceptions { not exception.applies(day, top) }
  best < exceptions.size and exceptions[best].applies(day, top) and every at in 0..exceptions.size {
    if exceptions[at].applies(day, top) {
      if at > best {
        exceptions[best].outranks(exceptions[at])
      } else {
        not exceptions[at].outranks(exceptions[best])
      }
    }
  }
}

fn Schedule.weekly_on(self, day: Day, store_hours: Hours) -> Hours {
  weekly_hours(@week[week_index(day)], @permanent, day, store_hours)
}

// With a lower `top`, this gives what the hours would be without the layers above it. A counter
// needs its `store_hours` for the day, which say at which end of it the small hours are.
pub fn Schedule.hours_on(self, day: Day, top: Layer = :day, store_hours: Hours = :closed) -> Hours {
  at = @ruling(day, top) else return @weekly_on(day, store_hours)
  hours =
    @exceptions[at].hours_on(day) else panic("an exception decides only the days that it covers")
  placed_if_small(hours, store_hours)
}

// A counter's hours in a store that has this schedule, and `store_hours` for the day. Its weekly
// hours are placed by the store's weekly hours, unless they end by 8 am and so follow its night.
pub fn Schedule.hours_inside(
  self,
  store: Schedule,
  store_hours: Hours,
  day: Day,
  top: Layer,
) -> Hours {
  if @ruling(day, top) is none {
    weekly = @weekly_on(day, store.weekly_on(day, :closed))
    if not weekly.are_small_at_either_end() { return weekly }
  }

  @hours_on(day, top: top, store_hours: store_hours)
}

// The layer that a day's hours come from.
pub fn Schedule.layer_on(self, day: Day) -> Layer {
  at = @ruling(day, :day) else return :weekly
  @exceptions[at].scope.layer()
}

// Whether a day is closed by a shorter range that lies wholly within these dates. A newer closure
// of that day doesn't take its place, but a range that reopens the day does.
pub fn Schedule.is_closed_inside(self, dates: Scope, day: Day) -> Bool {
  claim result == any at in 0..@exceptions.size {
    @exceptions[at].scope.is_inside(dates)
      and @exceptions[at].hours_on(day) == :closed
      and every later in at..@exceptions.size { not @exceptions[later].opens_for_season(day) }
  }

  // So only a one-day change can be showing it open.
  claim if result and @layer_on(day) != :day { @layer_on(day) == :season and @gives(:closed, day) }

  for exception in reverse @exceptions {
    if exception.opens_for_season(day) { return false }
    if exception.scope.is_inside(dates) and exception.hours_on(day) == :closed { return true }
  }

  false
}

pub fn Timetable.opens_for_season(self, day: Day) -> Bool {
  @scope is :range(_) and @hours_on(day) is some(:open(_))
}

// A dated exception always outranks the weekly schedule, whichever of them was made first.
pub proof fn exceptions_outrank_the_week(
  schedule: Schedule,
  day: Day,
  exception: Exception,
  store_hours: Hours,
) {
  require schedule.exceptions.has(exception) and exception.hours_on(day) is not none
  claim any deciding in schedule.exceptions {
    deciding.hours_on(day) is some(hours)
      and schedule.hours_on(day, store_hours: store_hours) == placed_if_small(hours, store_hours)
  }
}

// Leaving out the layers above a day's own makes no difference to it.
pub proof fn higher_layers_are_idle(schedule: Schedule, day: Day, top: Layer) {
  require Int(schedule.layer_on(day)) <= Int(top)
  claim every store_hours: Hours {
    schedule.hours_on(day, top: top, store_hours: store_hours)
      == schedule.hours_on(day, store_hours: store_hours)
  }
}

pub fn Schedule.add(edit self, take exception: Exception) {
  claim identical(self, Schedule { ..old self, exceptions: old @exceptions + [exception] })

  // A one-day change sets its day, and never alters another.
  claim if exception.scope is :once(only) {
    every day: Day {
      if day != only { @agrees_with(old self, day) }
    }
  }

  claim if exception.scope is :once(only) and exception.hours_on(only) is some(hours) {
    @gives(hours, only)
  }

  // No change reaches past its own dates and weekdays.
  claim every day: Day {
    if exception.hours_on(day) is none { @agrees_with(old self, day) }
  }

  // A season leaves every single day standing.
  claim every day: Day {
    if Int((old self).layer_on(day)) > Int(exception.scope.layer()) { @agrees_with(old self, day) }
  }

  // Otherwise a season has its way.
  claim every day: Day {
    if exception.scope is :range(_)
        and (old self).layer_on(day) != :day
        and exception.hours_on(day) is some(hours) {
      @gives(hours, day)
    }
  }

  @exceptions.push(exception)
}

pub fn Schedule.without_last_exception(self) -> Schedule {
  var earlier = copy self
  _ = earlier.exceptions.pop()
  earlier
}

// Whether this is `before` with these exceptions added.
pub spec fn Schedule.extends(self, before: Schedule, exceptions: [Timetable]) -> Bool {
  @week == before.week
    and @permanent == before.permanent
    and @exceptions == before.exceptions + exceptions
}

// Whether a day has the `wanted` hours, unless there are none or `before` outranks their layer.
// Then it has to be as it was.
pub spec fn Schedule.takes(self, wanted: Hours?, before: Schedule, layer: Layer, day: Day) -> Bool {
  if wanted is some(hours) and Int(before.layer_on(day)) <= Int(layer) {
    @gives(hours, day) and @layer_on(day) == layer
  } else {
    @agrees_with(before, day)
  }
}

// Several new exceptions that agree about a day have the effect of one.
pub proof fn new_exceptions_decide(
  before: Schedule,
  after: Schedule,
  exceptions: [Timetable],
  layer: Layer,
  day: Day,
  wanted: Hours?,
) {
  require after.extends(before, exceptions)
  require every exception in exceptions {
    exception.scope.layer() == layer
      and (exception.hours_on(day) is none or exception.hours_on(day) == wanted)
  }

  require wanted is none or any exception in exceptions { exception.hours_on(day) == wanted }

  claim after.takes(wanted, before, layer, day)
}

pub fn Schedule.add_permanent(edit self, take change: PermanentChange) {
  claim @extends_by_permanent(old self, change)

  // It leaves every dated exception standing, and doesn't reach past its own dates and weekdays.
  claim every day: Day {
    if (old self).layer_on(day) != :weekly or not change.covers(day) { @agrees_with(old self, day) }
  }

  claim every day: Day { change.covers(day) or @agrees_weekly_with(old self, day) }

  at = @permanent.partition_point(other => other.first <= change.first)
  @permanent.insert(at, change)
  prove every day: Day {
    every store_hours: Hours {
      @permanent[at].covers(day)
        or weekly_hours(@week[week_index(day)], @permanent, day, store_hours)
          == weekly_hours(@week[week_index(day)], old @permanent, day, store_hours)
    }
  } by {
    is_passed_over(@week[week_index(day)], old @permanent, @permanent, at, day, store_hours)
  }
}

// Whether this is `before` with the change added, after those that start by its first day and
// ahead of those that start later.
pub spec fn Schedule.extends_by_permanent(self, before: Schedule, change: PermanentChange) -> Bool {
  @week == before.week
    and @exceptions == before.exceptions
    and any at in 0..=before.permanent.size {
      (sooner, later) = (before.permanent[..at], before.permanent[at..])
      @permanent == sooner + [change] + later
        and sooner.all(other => other.first <= change.first)
        and later.all(other => other.first > change.first)
    }
}

// Whether a day has these hours, at whichever end of it the store's put them.
pub spec fn Schedule.gives(self, hours: Hours, day: Day) -> Bool {
  every store_hours: Hours {
    @hours_on(day, store_hours: store_hours) == placed_if_small(hours, store_hours)
  }
}

// Whether two schedules give a day the same hours from the same layer, in any store.
pub spec fn Schedule.agrees_with(self, other: Schedule, day: Day) -> Bool {
  @layer_on(day) == other.layer_on(day) and every store_hours: Hours {
    @hours_on(day, store_hours: store_hours) == other.hours_on(day, store_hours: store_hours)
  }
}

// Whether they'd give it the same hours without their exceptions.
pub spec fn Schedule.agrees_weekly_with(self, other: Schedule, day: Day) -> Bool {
  every store_hours: Hours {
    @weekly_on(day, store_hours) == other.weekly_on(day, store_hours)
  }
}

spec fn PermanentChange.sets(self, end: End, day: Day) -> Bool {
  @covers(day) and @adjustment.names(end)
}

// A time that no permanent change names is the usual week's, whatever else they've changed.
pub proof fn an_unnamed_time_stays(schedule: Schedule, day: Day, end: End, store_hours: Hours) {
  require every change in schedule.permanent { not change.sets(end, day) }
  claim schedule.hours_on(day, top: :weekly, store_hours: store_hours).time_of(end)
    == schedule.week[week_index(day)].time_of(end)

  time_is_kept(schedule.week[week_index(day)], schedule.permanent, 0, day, end, store_hours)
}

// A time that a permanent change has set stands until a later one names that same time.
pub proof fn a_named_time_stands(
  schedule: Schedule,
  at: Size,
  day: Day,
  end: End,
  store_hours: Hours,
) {
  require at < schedule.permanent.size and schedule.permanent[at].sets(end, day)

  spec change = schedule.permanent[at]
  spec before =
    weekly_hours(schedule.week[week_index(day)], schedule.permanent[..at], day, store_hours)

  require change.adjustment.applied_to(before) is not none
  require every later in schedule.permanent[at + 1..] { not later.sets(end, day) }

  claim schedule.hours_on(day, top: :weekly, store_hours: store_hours).time_of(end)
    == change.adjustment.time_of(end)

  time_is_kept(schedule.week[week_index(day)], schedule.permanent, at + 1, day, end, store_hours)
  last_step(schedule.week[week_index(day)], schedule.permanent[..at + 1], day, store_hours)
}

// A weekday keeps its weekly hours until another permanent change begins.
pub proof fn weekly_hours_repeat(schedule: Schedule, day: Day, later: Day) {
  require day <= later and week_index(day) == week_index(later)
  require every change in schedule.permanent { change.first <= day or change.first > later }
  claim every store_hours: Hours {
    schedule.hours_on(day, top: :weekly, store_hours: store_hours)
      == schedule.hours_on(later, top: :weekly, store_hours: store_hours)
  } by {
    same_changes_cover(schedule.week[week_index(day)], schedule.permanent, day, later, store_hours)
  }
}

proof fn same_changes_cover(
  usual: Hours,
  changes: [PermanentChange],
  day: Day,
  other: Day,
  store_hours: Hours,
) {
  require every change in changes { change.covers(day) == change.covers(other) }
  claim weekly_hours(usual, changes, day, store_hours)
    == weekly_hours(usual, changes, other, store_hours)

  if not changes.is_empty() {
    last_step(usual, changes, day, store_hours)
    same_changes_cover(usual, changes[..changes.size - 1], day, other, store_hours)
  }
}

proof fn last_step(usual: Hours, changes: [PermanentChange], day: Day, store_hours: Hours) {
  require not changes.is_empty()

  spec last = changes.size - 1
  claim weekly_hours(usual, changes, day, store_hours) == changes[last].applied_to(
    weekly_hours(usual, changes[..last], day, store_hours),
    day,
    store_hours,
  )
}

proof fn time_is_kept(
  usual: Hours,
  changes: [PermanentChange],
  from: Size,
  day: Day,
  end: End,
  store_hours: Hours,
) {
  require from <= changes.size and every at in from..changes.size { not changes[at].sets(end, day) }
  claim weekly_hours(usual, changes, day, store_hours).time_of(end)
    == weekly_hours(usual, changes[..from], day, store_hours).time_of(end)

  if from < changes.size {
    last_step(usual, changes, day, store_hours)
    time_is_kept(usual, changes[..changes.size - 1], from, day, end, store_hours)
  }
}

proof fn is_passed_over(
  usual: Hours,
  changes: [PermanentChange],
  longer: [PermanentChange],
  at: Int,
  day: Day,
  store_hours: Hours,
) {
  require 0 <= at < longer.size and changes == longer[..at] + longer[at + 1..]
  claim longer[at].covers(day)
    or weekly_hours(usual, longer, day, store_hours)
      == weekly_hours(usual, changes, day, store_hours)

  last_step(usual, longer, day, store_hours)
  if at < changes.size {
    is_passed_over(usual, changes[..changes.size - 1], longer[..changes.size], at, day, store_hours)
  }
}

pub proof fn either_order(
  start: Schedule,
  one: PermanentChange,
  other: PermanentChange,
  with_one: Schedule,
  with_other: Schedule,
  both: Schedule,
  swapped: Schedule,
) {
  require one.first < other.first
  require with_one.extends_by_permanent(start, one) and both.extends_by_permanent(with_one, other)
  require with_other.extends_by_permanent(start, other)
    and swapped.extends_by_permanent(with_other, one)
  claim identical(both, swapped)
}
