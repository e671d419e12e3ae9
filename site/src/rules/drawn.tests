// The stores and changes that the generated tests draw.
import ./adjustment { Adjustment, Times }
import ./calendar { Day, Weekday, date_of, days_through, weekday_of }
import ./desk { Desk }
import ./fixtures { mill, open, pharmacy, timetable, today, with_hours }
import ./hours { ClockTime, Hours, hour }
import ./plan { Plan }
import ./schedule { Range, Scope }
import ./store { Place, Store }

// A whole hour on a clock.
pub type Hour = Int where 0 <= it < 24

// How long a change lasts. Each kind of test has its own Length, for the days after the first.
pub type Term<Length> = onward | once | range(Length)

pub fn Term.scope(self, first: Day, days_in: fn(Length) -> Int) -> Scope {
  match self {
    :onward => :onward(first)
    :once => :once(first)
    :range(length) => :range(Range { first, last: first + days_in(length) })
  }
}

// The times that a change names.
pub type Sets<Time> = closed | opens(Time) | closes(Time) | both(Time, Time)

pub fn Sets.adjustment(self, minutes: fn(Time) -> ClockTime) -> Adjustment {
  match self {
    :closed => :closed
    :opens(opens) => :times(Times { opens: minutes(opens) })
    :closes(closes) => :times(Times { closes: minutes(closes) })
    :both(opens, closes) => :times(Times { opens: minutes(opens), closes: minutes(closes) })
  }
}

pub fn place_at(is_counter: Bool) -> Place {
  if is_counter { pharmacy } else { mill }
}

// The hours that a store and its counter are added with, for every day of the week.
pub type Shop = daytime | late_night | all_day | dawn_to_dawn | other((Hour, Hour), (Hour, Hour))

pub table usual(shop: Shop) -> ((Hour, Hour), (Hour, Hour)) {
  :daytime               => ((8, 21), (9, 20))
  :late_night            => ((18, 3), (1, 2))
  :all_day               => ((0, 0), (1, 6))
  :dawn_to_dawn          => ((6, 6), (22, 2))
  :other(store, counter) => (store, counter)
}

pub fn Shop.desk(self) -> Desk {
  var desk = Desk()
  (store, counter) = usual(self)
  desk.add_place(mill, [open(store.0, store.1); 7])
  desk.add_place(pharmacy, [open(counter.0, counter.1); 7])
  desk
}

pub type Offset = Int where 0 <= it <= 20

// A change as an editor gives it. It begins within three weeks of today and has nearly every
// weekday, so that several of them often meet.
pub data Wish {
  is_counter: Bool,
  start: Offset,
  term: Term<Offset>,
  skipped: Weekday?,
  sets: Sets<Hour>,
}

pub fn Wish.plan(self) -> Plan {
  Plan {
    place: place_at(@is_counter),
    scope: @term.scope(today + @start, length => length),
    weekdays: Weekday.all.filter(weekday => weekday != @skipped),
    adjustment: @sets.adjustment(time => time * hour),
  }
}

// The models go by this, so it doesn't ask the plan.
pub fn Wish.covers(self, day: Day) -> Bool {
  since = day - today - @start
  match @term {
    :once => since == 0
    :range(length) => 0 <= since <= length and weekday_of(day) != @skipped
    :onward => 0 <= since and weekday_of(day) != @skipped
  }
}

pub fn Wish.is_same_as(self, other: Wish) -> Bool {
  self == Wish { ..other, skipped: @skipped }
    and days_through(today, today + 48).all(day => @covers(day) == other.covers(day))
}

// The form refuses a range that has none of its weekdays, so such a one is given them all.
pub fn Wish.accepted(self) -> Wish {
  has_no_days = @term == :range(0) and not @covers(today + @start)
  if has_no_days { Wish { ..self, skipped: none } } else { self }
}

// The wish as a row of a spreadsheet.
pub fn Wish.row(self) -> Text {
  first = date_of(today + @start)
  days = Weekday.all.filter(weekday => weekday != @skipped).map(weekday => weekday.short).join(" ")
  when = match @term {
    :once => "once,,{first},"
    :range(length) => "range,{days},{first},{date_of(today + @start + length)}"
    :onward => "permanent,{days},{first.month}/{first.day}/{first.year},"
  }

  times = match @sets {
    :closed => "closed,"
    :opens(opens) => "{opens}:00,"
    :closes(closes) => ",{closes}:00"
    :both(opens, closes) => "{opens}:00,{closes}:00"
  }

  "Mill,{if @is_counter { "Pharmacy" } else { "" }},{when},{times}"
}

// Every other one is a closure, so that they often lie inside one another.
pub fn as_ranges(wishes: [Wish]) -> List<Wish> {
  List.filled_by(wishes.size, at => {
    wish = wishes[at]
    length = if wish.term is :range(given) { given } else { 3 * at }
    Wish {
      ..wish,
      start: wish.start % 6,
      term: :range(length),
      sets: if at % 2 == 0 { :closed } else { wish.sets },
    }
  })
}

pub type Start = Int where -10 <= it <= 60
pub type Days = Int where 0 <= it <= 60

// Dates that are counted from a day of the test's choosing, and any weekdays.
pub data When { start: Start, term: Term<Days>, weekdays: List<Weekday> }

pub fn When.scope(self, from: Day) -> Scope { @term.scope(from + @start, length => length) }

// Whole hours that a place keeps, which are closed if there are no `times`. Unlike a Wish, they
// don't depend on the hours beneath them.
pub data Kept { is_counter: Bool, when: When, times: (Hour, Hour)? }

pub fn Kept.applied_to(self, store: Store, from: Day) -> Store {
  kept = timetable(@when.scope(from), hours_from(@times), weekdays: @when.weekdays)
  with_hours(store, place_at(@is_counter).counter, kept)
}

pub fn hours_from(times: (Hour, Hour)?) -> Hours {
  if times is some((opens, closes)) { open(opens, closes) } else { :closed }
}
