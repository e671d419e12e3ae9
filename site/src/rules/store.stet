// A store and the counters inside it, such as a pharmacy.
import json { Json }
import ./calendar { Day }
import ./hours { ClockTime, Hours, Minute, hour, whole_day }
import ./schedule {
  Exception, Layer, PermanentChange, Range, Schedule, Scope, Timetable, weekly_hours_repeat,
}

// A store, or one of its counters.
pub data Place { store: Text, counter: Text? = none }
pub Place is Json

pub fn Place.name(self) -> Text {
  if @counter is some(counter) { "{@store} · {counter}" } else { @store }
}

pub fn Place.whole_store(self) -> Place { Place { store: @store } }

pub fn Place.contains(self, other: Place) -> Bool { self == other or self == other.whole_store() }

// A counter keeps its own schedule, so it gets its full hours back when the store's do.
pub data Store { schedule: Schedule, counters: Map<Text, Schedule> = Map() }
pub Store is Json

pub fn Store.has(self, counter: Text?) -> Bool { @counters.has(counter else return true) }

// A place's own schedule. For a counter, that isn't yet cut to fit the store's.
pub fn Store.schedule_of(self, counter: Text?) -> read Schedule {
  name = counter else return @schedule
  @counters.get(name) else panic("the store has no such counter")
}

// A place's own hours on a day. For a counter, those aren't yet cut to fit the store's.
pub fn Store.own_hours(self, counter: Text?, day: Day, top: Layer = :day) -> Hours {
  store_hours = @schedule.hours_on(day, top: top)
  if counter is none { return store_hours }
  @schedule_of(counter).hours_inside(@schedule, store_hours, day, top)
}

// The hours that the store finder shows.
pub fn Store.shown(self, counter: Text?, day: Day, top: Layer = :day) -> Hours {
  // A counter is shown open just when its own schedule and the store's both say so.
  claim every minute: Int {
    result.covers(minute)
      == (@own_hours(counter, day, top: top).covers(minute)
        and @schedule.hours_on(day, top: top).covers(minute))
  }

  store_hours = @schedule.hours_on(day, top: top)
  if counter is none { return store_hours }
  @schedule_of(counter).hours_inside(@schedule, store_hours, day, top).within(store_hours)
}

// Whether a shorter range inside these dates closes a place on a day. A store's closes its
// counters.
pub fn Store.is_closed_inside(self, counter: Text?, dates: Scope, day: Day) -> Bool {
  @schedule.is_closed_inside(dates, day) or @schedule_of(counter).is_closed_inside(dates, day)
}

// Gives an end to dates that go on for good. Once the last permanent change has begun and the last
// exception has ended, a place's weeks repeat, so this ends after that many `weeks` of them.
pub fn Store.until_repeating(self, counter: Text?, dates: Scope, weeks: Size) -> Scope {
  :onward(first) = dates else return dates
  turns = @schedule.turning_days() + @schedule_of(counter).turning_days()
  :range(Range { first, last: max(turns.max() else first, first) + 7 * weeks })
}

// The trading day that's under way at a time on the calendar, or none while the place is shut.
pub fn Store.open_day(self, counter: Text?, date: Day, time: ClockTime) -> Day? {
  // Hours after midnight belong to the day that the store opened, whatever the next day's are.
  claim if @shown(counter, date - 1).covers(time + whole_day) { result == date - 1 }
  claim (result is not none)
    == (@shown(counter, date).covers(time) or @shown(counter, date - 1).covers(time + whole_day))

  if @shown(counter, date - 1).covers(time + whole_day) { return date - 1 }
  if @shown(counter, date).covers(time) { date } else { none }
}

// The same, for a time that's counted from the start of a trading day.
pub fn Store.open_at(self, counter: Text?, day: Day, minute: Minute) -> Day? {
  @open_day(counter, day + minute / whole_day, minute % whole_day)
}

pub proof fn no_counter_is_open_in_a_closed_store(
  store: Store,
  counter: Text,
  date: Day,
  time: ClockTime,
) {
  require store.counters.has(counter) and date > 0
  claim if store.open_day(counter, date, time) is not none {
    store.open_day(none, date, time) is not none
  }
}

// Whatever exceptions its store has, a counter's weekly hours that end after 8 am stay at the end
// of the day that the store's weekly hours put them, and are only cut to fit.
pub proof fn daytime_hours_stay_put(store: Store, counter: Text, day: Day, top: Layer) {
  require store.has(counter) and store.schedule_of(counter).layer_on(day) == :weekly

  spec weekly = store.own_hours(counter, day, top: :weekly)

  require if weekly is :open(span) { span.closes - span.opens / whole_day * whole_day > 8 * hour }

  claim store.shown(counter, day, top: top) == weekly.within(store.shown(none, day, top: top))
}

// What's shown for a weekday stays the same until a permanent change begins, on one of `starts`.
pub proof fn weeks_repeat(store: Store, counter: Text?, starts: [Day], day: Day, later: Day) {
  require store.has(counter) and day <= later and (later - day) % 7 == 0
  require every change in store.schedule.permanent + store.schedule_of(counter).permanent {
    starts.has(change.first)
  }

  require every start in starts { start <= day or start > later }
  claim store.shown(counter, day, top: :weekly) == store.shown(counter, later, top: :weekly)

  weekly_hours_repeat(store.schedule, day, later)
  weekly_hours_repeat(store.schedule_of(counter), day, later)
}

// Nearly every store is shut at 4 am, so that's where one trading day usually gives way to the
// next.
const usual_turnover = 4 * hour

// Says which trading day something that happened at the store belongs to, such as a sale. The store
// may not have kept to its hours, so this has an answer for any time.
pub fn Store.trading_time(self, date: Day, time: ClockTime) -> (Day, Minute) {
  spec is_last_night = @schedule.hours_on(date - 1).covers(time + whole_day)
  claim result == (date, time) or result == (date - 1, time + whole_day)
  claim if is_last_night { result.0 == date - 1 }
  claim if @schedule.hours_on(date).covers(time) and not is_last_night { result.0 == date }

  (last_night, today) = (@schedule.hours_on(date - 1), @schedule.hours_on(date))
  is_early = last_night.covers(time + whole_day)
    or (not today.covers(time) and time < turnover(last_night, today))
  if is_early { (date - 1, time + whole_day) } else { (date, time) }
}

// If the store is open near 4 am, the day turns over in the middle of the time that it's shut.
fn turnover(last_night: Hours, today: Hours) -> Int {
  closed_at = if last_night is :open(span) { max(span.closes - whole_day, 0) } else { 0 }
  opens_at = if today is :open(span) { span.opens } else { whole_day }
  if closed_at + hour <= usual_turnover <= opens_at - hour { return usual_turnover }
  (closed_at + opens_at) / 2
}

pub fn Store.add(edit self, counter: Text?, take exception: Exception) {
  // A one-day change never alters another day, for the store or for any of its counters.
  claim if exception.scope is :once(only) {
    every day: Day {
      every place: Text? {
        if day != only and (old self).has(place) {
          @shown(place, day) == (old self).shown(place, day)
        }
      }
    }
  }

  claim if counter is not none { @schedule == old @schedule }
  claim @extends(old self, counter, [exception])

  name = counter else return @schedule.add(exception)
  edit own = @counters.get(name) else panic("the store has no such counter")
  own.add(exception)
}

// Whether this has the same counters as `before`, and every schedule but one is untouched.
pub spec fn Store.differs_only_at(self, before: Store, counter: Text?) -> Bool {
  @has(counter) and every place: Text? {
    @has(place) == before.has(place)
      and if @has(place) and place != counter {
        identical(@schedule_of(place), before.schedule_of(place))
      }
  }
}

// Whether this is `before` with these exceptions added at one place.
pub spec fn Store.extends(self, before: Store, counter: Text?, exceptions: [Timetable]) -> Bool {
  @differs_only_at(before, counter)
    and @schedule_of(counter).extends(before.schedule_of(counter), exceptions)
}

pub spec fn Store.extends_by_one(self, before: Store, counter: Text?) -> Bool {
  @has(counter)
    and @schedule_of(counter).exceptions.last() is some(exception)
    and @extends(before, counter, [exception])
}

// Only tests call this, to give a store hours without making a plan.
pub fn Store.with_exception(self, counter: Text?, exception: Exception) -> Store {
  var changed = copy self
  changed.add(counter, exception)
  changed
}

pub fn Store.with_permanent(self, counter: Text?, change: PermanentChange) -> Store {
  claim result.extends_by_permanent(self, counter, change)
  claim every day: Day {
    (before, after) = (@schedule_of(counter), result.schedule_of(counter))
    change.covers(day) or (after.agrees_with(before, day) and after.agrees_weekly_with(before, day))
  }

  var changed = copy self
  if counter is some(name) {
    edit own = changed.counters.get(name) else panic("the store has no such counter")
    own.add_permanent(change)
  } else {
    changed.schedule.add_permanent(change)
  }

  changed
}

// Whether this is `before` with the change made at one place, and no other touched.
pub spec fn Store.extends_by_permanent(
  self,
  before: Store,
  counter: Text?,
  change: PermanentChange,
) -> Bool {
  @differs_only_at(before, counter)
    and @schedule_of(counter).extends_by_permanent(before.schedule_of(counter), change)
}

pub fn Store.without_last_exception(self, counter: Text?) -> Store {
  claim every before: Store {
    if @extends_by_one(before, counter) { result.has_schedules_of(before) }
  }

  var earlier = copy self
  schedule = @schedule_of(counter).without_last_exception()
  if counter is some(name) {
    earlier.counters[name] = schedule
  } else {
    earlier.schedule = schedule
  }

  earlier
}

pub spec fn Store.has_schedules_of(self, other: Store) -> Bool {
  every place: Text? {
    @has(place) == other.has(place)
      and if @has(place) { identical(@schedule_of(place), other.schedule_of(place)) }
  }
}

pub fn Store.without_changes(self) -> Store {
  claim every counter: Text? { result.has(counter) == @has(counter) }

  var plain = copy self
  plain.schedule = Schedule(@schedule.week)
  for _, edit own in plain.counters { own = Schedule(own.week) }
  plain
}

// The store itself, and then its counters.
pub fn Store.places(self, name: Str) -> List<Place> {
  [Place { store: name }] + @counters.keys().map(counter => Place { store: name, counter })
}
