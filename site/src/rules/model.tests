// Checks the desk against a plain model of the hours, which shares no code with it.
import ./adjustment { Adjustment }
import ./calendar { Day, Weekday, date_of, weekday_of }
import ./desk { Desk }
import ./draft { Dates, Draft, HoursDraft }
import ./fixtures { closes_at, mill, mill_store, on, open, open_for, opens_at, pharmacy }
import ./hours { End, Hours }
import ./listing { tidy }
import ./plan { Plan }
import ./preview { outlook }
import ./schedule { Range, Scope }

const today = on("2027-03-01")

// Times are whole hours from the day's start. They overlap, so that some changes make no sense.
type Opening = Int where 5 <= it <= 14
type Closing = Int where 10 <= it <= 26
type Sets = closed | opens(Opening) | closes(Closing) | both(Opening, Closing)
type Offset = Int where 0 <= it <= 20
type Term = onward | once | range(Offset)

data Wish { is_counter: Bool, start: Offset, term: Term, skipped: Weekday?, sets: Sets }

fn Wish.plan(self) -> Plan {
  first = today + @start
  scope: Scope = match @term {
    :onward => :onward(first)
    :once => :once(first)
    :range(length) => :range(Range { first, last: first + length })
  }

  adjustment: Adjustment = match @sets {
    :closed => :closed
    :opens(opens) => opens_at(opens)
    :closes(closes) => closes_at(closes % 24)
    :both(opens, closes) => open_for(opens, max(closes, opens + 1) % 24)
  }

  weekdays = Weekday.all.filter(weekday => weekday != @skipped)
  Plan { place: if @is_counter { pharmacy } else { mill }, scope, weekdays, adjustment }
}

fn Wish.covers(self, day: Day) -> Bool {
  since = day - today - @start
  match @term {
    :once => since == 0
    :range(length) => 0 <= since <= length and weekday_of(day) != @skipped
    :onward => 0 <= since and weekday_of(day) != @skipped
  }
}

// A day that's closed has no Sign.
data Sign { opens: Int, closes: Int }

fn Sets.makes_sense(self, sign: Sign?) -> Bool {
  match self {
    :opens(opens) => sign is some(was) and opens < was.closes
    :closes(closes) => sign is some(was) and was.opens < closes
    else => true
  }
}

fn Sets.over(self, sign: Sign?) -> Sign? {
  if not @makes_sense(sign) { return sign }
  match self {
    :closed => none
    :opens(opens) => Sign { ..try sign, opens }
    :closes(closes) => Sign { ..try sign, closes }
    :both(opens, closes) => Sign { opens, closes: max(closes, opens + 1) }
  }
}

// `applied` has one place's changes, in the order that they were applied.
fn weekly(usual: Sign, applied: [Wish], day: Day) -> Sign? {
  var sign: Sign? = usual
  for wish in applied.filter(wish => wish.term == :onward).sorted_by(wish => wish.start) {
    if wish.covers(day) { sign = wish.sets.over(sign) }
  }

  sign
}

// An exception keeps the hours that it came to when it was applied.
fn modeled(usual: Sign, applied: [Wish], day: Day) -> Sign? {
  var sign = weekly(usual, applied, day), is_single_day = false
  for at, wish in applied {
    if wish.term == :onward or not wish.covers(day) { continue }
    if is_single_day and wish.term != :once { continue }
    then = modeled(usual, applied[..at], day)
    if not wish.sets.makes_sense(then) { continue }
    sign = wish.sets.over(then)
    is_single_day = wish.term == :once
  }

  sign
}

fn as_hours(sign: Sign?) -> Hours {
  Sign { opens, closes } = sign else return :closed
  if opens < closes { open(opens, closes % 24) } else { :closed }
}

fn overlap(one: Sign?, other: Sign?) -> Sign? {
  (a, b) = (try one, try other)
  Sign { opens: max(a.opens, b.opens), closes: min(a.closes, b.closes) }
}

fn expect_hours(desk: Desk, applied: [Wish]) {
  store = desk.store_at(mill) else panic("the store is there")
  (whole, counter) = (tidy(store, none, today), tidy(store, "Pharmacy", today))
  for day in today..today + 49 {
    outer = modeled(Sign { opens: 8, closes: 21 }, applied.filter(it => not it.is_counter), day)
    inner = modeled(Sign { opens: 9, closes: 20 }, applied.filter(it => it.is_counter), day)
    expect store.shown(none, day) == whole.hours_on(day) == as_hours(outer)
    expect store.shown("Pharmacy", day) == counter.hours_on(day) == as_hours(overlap(outer, inner))
  }
}

// Publishes those that the desk accepts, and then withdraws one of them.
fn expect_as_modeled(wishes: [Wish], withdrawn: Int) {
  var desk = Desk(stores: Map.of(["Mill"], name => (Text(name), mill_store())))
  var applied = List<Wish>()
  for wish in wishes {
    if desk.objection(wish.plan(), none) is not none { continue }
    _ = desk.publish(wish.plan(), none, today)
    applied.push(wish)
  }

  expect_hours(desk, applied)
  desk.withdraw(desk.amendments.keys().get(withdrawn) else return)
  _ = applied.remove(withdrawn)
  expect_hours(desk, applied)
}

type Position = Int where 0 <= it < 4

test "permanent changes are taken by their first days, and set only the times that they name" (
  wishes: [Wish; 6],
  withdrawn: Position,
) {
  expect_as_modeled(wishes.map(wish => Wish { ..wish, term: :onward }), withdrawn)
}

test "dated exceptions keep their hours among permanent changes" (
  wishes: [Wish; 8],
  withdrawn: Position,
) {
  expect_as_modeled(wishes, withdrawn)
}

test "no permanent change loses a time, or moves another, without the editor being told" (
  earlier: [Wish; 4],
  drafted: Wish,
) {
  var store = mill_store()
  for wish in earlier {
    store = Wish { ..wish, term: :onward, is_counter: drafted.is_counter }.plan().applied_to(store)
  }

  plan = Wish { ..drafted, term: :onward }.plan()
  (wanted, counter, first) = (plan.adjustment, plan.place.counter, plan.scope.first())
  draft = Draft {
    place: plan.place,
    dates: Dates { extent: :onward, day: none, first: date_of(first), weekdays: plan.weekdays },
    hours: HoursDraft {
      is_closed: wanted is :closed,
      opens: wanted.time_of(:opening),
      closes: wanted.time_of(:closing),
    },
  }

  desk = Desk(stores: Map.of(["Mill"], name => (Text(name), store)))
  :ready(preview) = outlook(desk, Map(), draft, none, today) else return
  for day in first..today + 42 {
    (before, after) = (store.own_hours(counter, day), preview.changed.own_hours(counter, day))
    if wanted.matches(after) and not wanted.matches(preview.changed.own_hours(counter, day + 7)) {
      expect weekday_of(day) == drafted.skipped
        or (preview.takeover is some(date) and date <= day + 7)
    }

    for end in End.all {
      if not wanted.names(end) and before.time_of(end) != after.time_of(end) {
        expect preview.notes.any(note => note.starts_with("The {end.name} time also changes"))
      }
    }
  }
}
