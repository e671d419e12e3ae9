// Checks the desk against a plain model of the hours, which shares no code with it.
import ./calendar { Day, days_through, weekday_of }
import ./desk { Desk }
import ./drawn { Hour, Offset, Sets, Shop, Term, Wish, as_ranges, usual }
import ./fixtures { desk_of, draft_of, mill, today }
import ./hours { End, Hours, Span }
import ./listing { tidy }
import ./preview { outlook }
import ./words { dates_text }

// Whether both are ranges, and this one is shorter and lies wholly within the other's dates.
fn Wish.is_inside(self, other: Wish) -> Bool {
  (:range(length), :range(longer)) = (@term, other.term) else return false
  length < longer and other.start <= @start and @start + length <= other.start + longer
}

table rank(term: Term<Offset>) -> Int {
  :onward   => 0
  :range(_) => 1
  :once     => 2
}

// Its hours are counted from the day's start, and go on past 24. A day that's closed has no Sign.
pub data Sign { opens: Int, closes: Int }

// The first time after `start` that a clock shows this hour.
fn next(hour: Int, start: Int) -> Int {
  var time = hour
  while time <= start { time += 24 }
  time
}

// An opening time alone stays on the date that the place opened. A closing time alone is later on
// that date, or by 8 am after the day's own midnight.
pub fn makes_sense(sets: Sets<Hour>, sign: Sign?) -> Bool {
  match sets {
    :opens(hour) => sign is some(was) and 0 < was.closes - (was.opens / 24 * 24 + hour) <= 24
    :closes(hour) => sign is some(was)
      and next(hour, was.opens) <= if was.opens < 24 { 32 } else { 47 }
    else => true
  }
}

fn over(sets: Sets<Hour>, sign: Sign?) -> Sign? {
  if not makes_sense(sets, sign) { return sign }
  match sets {
    :closed => none
    :opens(hour) => Sign { ..try sign, opens: (try sign).opens / 24 * 24 + hour }
    :closes(hour) => Sign { ..try sign, closes: next(hour, (try sign).opens) }
    :both(opens, closes) => Sign { opens, closes: next(closes, opens) }
  }
}

fn overlap(one: Sign?, other: Sign?) -> Sign? {
  (a, b) = (try one, try other)
  shared = Sign { opens: max(a.opens, b.opens), closes: min(a.closes, b.closes) }
  if shared.opens < shared.closes { shared } else { none }
}

// A counter's hours are that night's if they'd miss the store's by day, and meet them by night.
fn placed(counter: Sign?, store: Sign?) -> Sign? {
  by_day = try counter
  by_night = Sign { opens: by_day.opens + 24, closes: by_day.closes + 24 }
  is_night = overlap(by_day, store) is none and overlap(by_night, store) is not none
  if is_night { by_night } else { by_day }
}

// Only hours that end by 8 am are placed again whenever the store's change.
fn followed(counter: Sign?, store: Sign?) -> Sign? {
  if (try counter).closes <= 8 { placed(counter, store) } else { counter }
}

fn Shop.added_with(self, is_counter: Bool) -> Sign? {
  (outer, inner) = usual(self)
  store = over(:both(outer.0, outer.1), none)
  counter = try over(:both(inner.0, inner.1), none)
  if not is_counter {
    store
  } else if counter.closes <= 8 {
    counter
  } else {
    placed(counter, store)
  }
}

// `applied` is in the order that the changes were applied.
pub data Model { shop: Shop, applied: List<Wish> = [] }

// As it would be without the changes that outrank this kind.
pub fn Model.up_to(self, term: Term<Offset>) -> Model {
  Model { ..self, applied: @applied.filter(wish => rank(wish.term) <= rank(term)) }
}

// Whether a place has a closure of that day inside the range, which no other range has reopened.
fn Model.has_closure_inside(self, range: Wish, is_counter: Bool, day: Day) -> Bool {
  var closures = List<Wish>()
  for wish in @applied {
    if wish.is_counter != is_counter or wish.term is not :range(_) or not wish.covers(day) {
      continue
    }

    if wish.sets == :closed {
      closures.push(wish)
    } else if makes_sense(wish.sets, none)
        and not closures.any(closure => closure.is_inside(wish)) {
      closures.clear()
    }
  }

  closures.any(closure => closure.is_inside(range))
}

// A place's weekly hours, in a store that has these hours.
fn Model.weekly(self, is_counter: Bool, day: Day, store: Sign?) -> Sign? {
  var sign = followed(@shop.added_with(is_counter), store)
  for wish in @up_to(:onward).applied.sorted_by(wish => wish.start) {
    if wish.is_counter == is_counter and wish.covers(day) and makes_sense(wish.sets, sign) {
      sign = placed(over(wish.sets, sign), store)
    }
  }

  sign
}

// A counter's own hours aren't yet cut to fit the store's.
fn Model.own(self, is_counter: Bool, day: Day) -> Sign? {
  store = if is_counter { @own(false, day) } else { none }

  // Weekly hours are placed by the store's weekly hours, unless they end by 8 am.
  var sign = @weekly(is_counter, day, if is_counter { @weekly(false, day, none) } else { none })
  if sign is some(hours) and (hours.closes <= 8 or (24 <= hours.opens and hours.closes <= 32)) {
    sign = @weekly(is_counter, day, store)
  }

  // An exception keeps the hours that it came to when it was applied.
  var top = 1
  for at, wish in @applied {
    if wish.is_counter != is_counter or rank(wish.term) < top or not wish.covers(day) { continue }
    then = Model { ..self, applied: @applied[..at] }.up_to(wish.term)
    if then.has_closure_inside(wish, is_counter, day) { continue }
    was = then.own(is_counter, day)
    store_was = if is_counter { then.own(false, day) } else { none }
    if not makes_sense(wish.sets, was) { continue }
    sign = followed(placed(over(wish.sets, was), store_was), store)
    top = rank(wish.term)
  }

  sign
}

pub fn Model.shown(self, is_counter: Bool, day: Day) -> Sign? {
  overlap(@own(false, day), @own(is_counter, day))
}

// Whether a range's place is shown closed because of a closure inside it, its own or its store's.
pub fn Model.is_shut_inside(self, range: Wish, day: Day) -> Bool {
  @shown(range.is_counter, day) is none
    and [false, range.is_counter].any(is_counter => @has_closure_inside(range, is_counter, day))
}

fn as_hours(sign: Sign?) -> Hours {
  Sign { opens, closes } = sign else return :closed
  :open(Span { opens: opens * 60, closes: closes * 60 })
}

pub fn expect_hours(desk: Desk, model: Model) {
  store = desk.store_at(mill) else panic("the store is there")
  (whole, counter) = (tidy(store, none, today), tidy(store, "Pharmacy", today))
  for day in today..today + 49 {
    expect store.shown(none, day) == whole.hours_on(day) == as_hours(model.shown(false, day))
    expect store.shown("Pharmacy", day) == counter.hours_on(day) == as_hours(model.shown(true, day))
  }
}

// Whether the change would ever be seen, or would be but for the exceptions that outrank it.
pub fn Model.is_altered_by(self, wish: Wish) -> Bool {
  after = Model { ..self, applied: @applied + [wish] }
  [wish.term, :once].any(term => {
    (one, other) = (@up_to(term), after.up_to(term))
    days_through(today, today + 48)
      .any(day => one.shown(wish.is_counter, day) != other.shown(wish.is_counter, day))
  })
}

// Publishes those that would change something, and then withdraws one of them.
fn expect_as_modeled(shop: Shop, wishes: [Wish], withdrawn: Int) {
  var desk = shop.desk(), model = Model { shop }
  for wish in wishes {
    if not model.is_altered_by(wish) {
      expect desk.objection(wish.plan(), none) == :alters_nothing
      continue
    }

    expect desk.objection(wish.plan(), none) is none
    _ = desk.publish(wish.plan(), none, today)
    model.applied.push(wish)
  }

  expect_hours(desk, model)
  desk.withdraw(desk.amendments.keys().get(withdrawn) else return)
  _ = model.applied.remove(withdrawn)
  expect_hours(desk, model)
}

type Position = Int where 0 <= it < 4

test "permanent changes are taken by their first days, and set only the times that they name" (
  shop: Shop,
  wishes: [Wish; 6],
  withdrawn: Position,
) {
  expect_as_modeled(shop, wishes.map(wish => Wish { ..wish, term: :onward }), withdrawn)
}

test "dated exceptions keep their hours among permanent changes" (
  shop: Shop,
  wishes: [Wish; 8],
  withdrawn: Position,
) {
  expect_as_modeled(shop, wishes, withdrawn)
}

test "a counter's permanent hours meet any exceptions of its store" (
  shop: Shop,
  permanent: [Wish; 3],
  dated: [(Wish, Hour, Hour); 3],
  withdrawn: Position,
) {
  counters = permanent.map(wish => Wish { ..wish, is_counter: true, term: :onward })
  stores = dated.map(((wish, opens, closes)) => {
    Wish { ..wish, is_counter: false, term: :range(wish.start), sets: :both(opens, closes) }
  })

  expect_as_modeled(shop, counters[..] + stores[..], withdrawn)
}

test "a closure stands inside a longer range, and otherwise the newer range wins" (
  shop: Shop,
  wishes: [Wish; 6],
  withdrawn: Position,
) {
  expect_as_modeled(shop, as_ranges(wishes), withdrawn)
}

test "no range alters another's hours, or leaves a closure standing, without the editor being told" (
  shop: Shop,
  earlier: [Wish; 5],
  drafted: Wish,
  length: Offset,
) {
  var desk = shop.desk(), model = Model { shop }
  for wish in as_ranges(earlier[1..]) + [earlier[0]] {
    if not model.is_altered_by(wish) { continue }
    _ = desk.publish(wish.plan(), none, today)
    model.applied.push(wish)
  }

  wish = Wish { ..drafted, start: drafted.start % 6, term: :range(length) }
  :ready(preview) = outlook(desk, Map(), draft_of(wish.plan()), none, today) else return
  (after, is_counter) = (Model { ..model, applied: model.applied + [wish] }, wish.is_counter)
  days = days_through(today, today + 48).filter(day => wish.covers(day))
  expect preview.warnings.replaces == days.first_where(day => {
    model.own(is_counter, day) != after.own(is_counter, day)
      and model.is_set_by_range(is_counter, day)
  })

  closed = days.filter(day => model.is_shut_inside(wish, day))
  expect preview.warnings.notes.filter_map(note => note.strip_suffix(" closed.")?.cut_last(' ').0)
    == if closed.is_empty() { [] } else { [dates_text(closed, today)] }
}

// Whether any range of that place made sense on a day, when it was applied.
fn Model.is_set_by_range(self, is_counter: Bool, day: Day) -> Bool {
  for at, wish in @applied {
    if wish.is_counter != is_counter or wish.term is not :range(_) or not wish.covers(day) {
      continue
    }

    then = Model { ..self, applied: @applied[..at] }.up_to(wish.term)
    if makes_sense(wish.sets, then.own(is_counter, day)) { return true }
  }

  false
}

test "no permanent change loses a time, or moves another, without the editor being told" (
  shop: Shop,
  earlier: [Wish; 4],
  drafted: Wish,
) {
  var store = copy shop.desk().store_at(mill) else panic("the store is there")
  for wish in earlier {
    store = Wish { ..wish, term: :onward, is_counter: drafted.is_counter }.plan().applied_to(store)
  }

  plan = Wish { ..drafted, term: :onward }.plan()
  (wanted, counter, first) = (plan.adjustment, plan.place.counter, plan.scope.first())
  desk = desk_of(store)
  :ready(preview) = outlook(desk, Map(), draft_of(plan), none, today) else return
  for day in first..today + 42 {
    (before, after) = (store.own_hours(counter, day), preview.changed.own_hours(counter, day))
    if wanted.matches(after) and not wanted.matches(preview.changed.own_hours(counter, day + 7)) {
      expect weekday_of(day) == drafted.skipped
        or (preview.warnings.takeover is some(date) and date <= day + 7)
    }

    for end in End.all {
      if not wanted.names(end) and before.time_of(end) != after.time_of(end) {
        expect preview.warnings.notes.any(
          note => note.starts_with("The {end.name} time also changes")
        )
      }
    }
  }
}
