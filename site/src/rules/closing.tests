import json
import ./calendar { Weekday }
import ./desk { Desk }
import ./drawn { Shop, Wish, place_at }
import ./fixtures {
  closes_at, mill, mill_store, open, open_between, opens_at, pharmacy, store_with, timetable, today,
}
import ./hours { hour }
import ./schedule { PermanentChange }
import ./words { hours_text, plan_text }

const tomorrow = today + 1

// The change, the hours that are then shown on its day, and the question.
fn press(store: Store, place: Place, date: Day, hours: Int, minutes: Int) -> List<Text> {
  time: ClockTime = hours * hour + minutes
  plan = closing_plan(store, place, date, time) else return []
  [
    plan_text(plan, date),
    hours_text(plan.applied_to(store).shown(place.counter, plan.scope.first())),
    closing_text(plan, store, date, time),
  ]
}

test "a place closes at the last quarter hour, and can be closed only while it's open" {
  expect press(mill_store(), mill, today, 14, each(15, 29)) == [
    "Closes at 2:15 pm · Mon, Mar 1",
    "8 am–2:15 pm",
    "It will close at 2:15 pm. Opens tomorrow at 8 am.",
  ]
  expect press(mill_store(), mill, today, 20, 59)[1] == "8 am–8:45 pm"
  expect press(mill_store(), mill, today, 21, 0) == []
  expect press(mill_store(), pharmacy, today, 8, 59) == []
}

test "a place is closed all day in its first quarter hour, and isn't opened for 24 hours" {
  expect press(mill_store(), mill, today, 8, each(0, 14)) == [
    "Closed all day · Mon, Mar 1",
    "Closed",
    "It will be closed all day on Mon, Mar 1. Opens tomorrow at 8 am.",
  ]
  expect press(store_with(open(0, 0)), mill, today, 0, 5)[..2]
    == ["Closed all day · Mon, Mar 1", "Closed"]
}

test "a counter that would open before its store goes by what's shown, and keeps its own opening" {
  store = store_with(open(9, 21), counter: open(8, 18))
  expect press(store, pharmacy, today, 9, 10)[0] == "Closed all day · Mon, Mar 1"
  plan = closing_plan(store, pharmacy, today, 12 * hour) else panic("it's open")
  expect plan.applied_to(store).own_hours("Pharmacy", today) == open(8, 12)
}

test "after midnight, it's the day that the store opened that's cut short" {
  store = store_with(open(18, 3), counter: open(1, 2))
  expect press(store, mill, tomorrow, 0, 5) == [
    "Closes at midnight · Mon, Mar 1",
    "6 pm–midnight",
    "It will close at midnight. Opens at 6 pm.",
  ]
  expect press(store, pharmacy, tomorrow, 1, 40) == [
    "Closes at 1:30 am · Mon, Mar 1",
    "1 am–1:30 am that night",
    "It will close at 1:30 am. Opens tomorrow at 1 am.",
  ]
  expect press(store, pharmacy, tomorrow, 1, 10)[0] == "Closed all day · Mon, Mar 1"
}

test "a closing after 8 am on the next day names both times" {
  store = store_with(open(12, 12))
  expect press(store, mill, tomorrow, 8, 10)[..2] == ["Closes at 8 am · Mon, Mar 1", "noon–8 am"]
  expect press(store, mill, tomorrow, 8, 20) == [
    "Open noon–8:15 am · Mon, Mar 1",
    "noon–8:15 am",
    "It will close at 8:15 am. Opens at noon.",
  ]
}

test "the question gives the next opening, however far off, or says that there's none" {
  store = mill_store().with_exception(none, timetable(:once(tomorrow), :closed))
  expect press(store, mill, today, 12, 0)[2] == "It will close at noon. Opens Wed, Mar 3 at 8 am."
  last_day = store_with(:closed).with_exception(none, timetable(:once(today), open(8, 21)))
  expect press(last_day, mill, today, 12, 0)[2]
    == "It will close at noon. Closed until further notice."
}

test "where last night's hours run into today's, the question says that it takes a second press" {
  store = mill_store().with_exception(none, timetable(:once(today), open(20, 10)))
  expect press(store, mill, tomorrow, 9, 20) == [
    "Open 8 pm–9:15 am · Mon, Mar 1",
    "8 pm–9:15 am",
    "It will close at 9:15 am. But its hours for Tue, Mar 2 began at 8 am, so it will still be shown open. Close it again to end those too.",
  ]
  first = closing_plan(store, mill, tomorrow, 9 * hour + 20) else panic("it's open")
  expect press(first.applied_to(store), mill, tomorrow, 9, 21)[1..]
    == ["8 am–9:15 am", "It will close at 9:15 am. Opens tomorrow at 8 am."]
}

test "a store is closed all day if closing it early would show a counter open for longer" {
  // This makes no sense for 2 am to 3 am that night, but in the morning it's 2 am to 1 am.
  passed_over = PermanentChange { first: today, weekdays: Weekday.all, adjustment: closes_at(1) }
  store = store_with(open(18, 4), counter: open(2, 3)).with_permanent("Pharmacy", passed_over)
  expect hours_text(store.shown("Pharmacy", today)) == "2 am–3 am that night"
  by_hand = Plan { place: mill, scope: :once(today), adjustment: closes_at(22) }
  expect by_hand.applied_to(store).shown("Pharmacy", today) == open(18, 22)

  expect press(store, mill, today, 22, 0)[..2] == ["Closed all day · Mon, Mar 1", "Closed"]
  expect press(store, mill, tomorrow, 2, 30)[1] == "6 pm–2:30 am"
}

test "hours can be cut at any moment, even one that's outside them" {
  (hours, closes, change) = each(
    (Hours.closed, 12, "Closed all day"),
    (open(9, 21), 7, "Closed all day"),
    (open(9, 21), 22, "Closes at 9 pm"),
    (open(9, 21), 31, "Closes at 9 pm"),
    (open(0, 0), 25, "Closes at midnight"),
    (open(12, 9), 34, "Open noon–9 am"),
  )
  expect plan_text(cutting_plan(store_with(hours), mill, today, closes * hour), today)
    == "{change} · Mon, Mar 1"
}

// The quarter hours in which a day's hours are open, counted from the start of that day.
fn quarters(hours: Hours) -> List<Int> {
  List.filled_by(2 * 96, at => at * 15).filter(minute => hours.covers(minute))
}

// Only a counter's permanent change of one time can call for closing the store all day instead.
fn may_close_all_day(store: Store, place: Place) -> Bool {
  place == mill and store.schedule_of("Pharmacy").permanent.any(made => {
    made.adjustment.names(:opening) != made.adjustment.names(:closing)
  })
}

type Past = Int where 0 <= it < 60

test "in any store, a press takes away the rest of one day, and adds nothing anywhere" (
  kind: Shop,
  wishes: [Wish; 5],
  is_counter: Bool,
  past: Past,
) {
  var store = copy kind.desk().store_at(mill) else panic("the store is there")
  for wish in wishes {
    store = Wish { ..wish, start: wish.start % 2 }.plan().applied_to(store)
  }

  place = place_at(is_counter)
  for hours in 0..24 {
    time: ClockTime = hours * hour + past
    is_last_night = store.shown(place.counter, today).covers(time + whole_day)
    found = closing_plan(store, place, tomorrow, time)
    expect (found is not none)
      == (is_last_night or store.shown(place.counter, tomorrow).covers(time))
    changed = (found else continue).applied_to(store)
    (day, pressed) = if is_last_night { (today, time + whole_day) } else { (tomorrow, time) }
    for counter in [mill.counter, pharmacy.counter] {
      for other in today - 1..=today + 2 {
        (before, after) =
          (quarters(store.shown(counter, other)), quarters(changed.shown(counter, other)))
        if other != day or (is_counter and counter is none) {
          expect after == before
        } else {
          expect after == before.filter(start => start + 15 <= pressed)
            or (may_close_all_day(store, place) and after == [])
        }
      }
    }
  }
}

fn mill_of(desk: Desk) -> read Store { desk.store_at(mill) else panic("the store is there") }

// Each plan is a load of its own, so it's kept even if it alters nothing.
fn desk_with(kind: Shop, plans: [Plan]) -> Desk {
  var desk = kind.desk()
  for plan in plans { desk.publish_all([plan], "hours.csv", today) }
  desk
}

// As a release that kept no cutoff would have saved it.
fn without_cutoffs(desk: Desk) -> Desk {
  json.decode<Desk>(json.encode(desk).replace(`"cutoff"`, `"unknown"`)) catch _ {
    panic("it's a desk")
  }
}

fn once(adjustment: Adjustment) -> Plan { Plan { place: mill, scope: :once(today), adjustment } }

fn shown_today(desk: Desk) -> Text { hours_text(mill_of(desk).shown(none, today)) }

fn withdraw_oldest(edit desk: Desk) { desk.withdraw(desk.amendments.keys()[0]) }

test "a closing keeps its side of midnight, whenever the yes came and whichever release saved it" {
  (kind, hours, date, time, left) = each(
    (Shop.late_night, open_between(16, 5), today, 23 * hour + 58, "6 pm–11:45 pm"),
    (Shop.late_night, open_between(16, 5), tomorrow, 1 * hour + 10, "6 pm–1 am"),
    (Shop.all_day, open_between(18, 3), tomorrow, 1 * hour + 10, "Open 24 hours"),
    (Shop.dawn_to_dawn, open_between(12, 12), tomorrow, 9 * hour + 20, "6 am–6 am"),
    (Shop.daytime, open_between(23, 3), today, 23 * hour + 5, "8 am–9 pm"),
  )
  var desk = desk_with(kind, [once(hours)])
  _ = desk.close_now(mill, date, time, tomorrow)
  if each(false, true) { desk = without_cutoffs(desk) }
  withdraw_oldest(edit desk)
  expect shown_today(desk) == left
}

test "a counter's saved closing of its whole day, late on the next morning, stays on that morning" {
  late = Plan { ..once(opens_at(9)), place: pharmacy }
  var desk = desk_with(:other((10, 10), (7, 10)), [late])
  _ = desk.close_now(pharmacy, tomorrow, 9 * hour, tomorrow)
  desk = without_cutoffs(desk)
  withdraw_oldest(edit desk)
  expect hours_text(mill_of(desk).shown("Pharmacy", today)) == "7 am–9 am on the next day"
}

test "a closing of the whole day gives back the time before the press, if hours are left then" {
  var desk = desk_with(:daytime, [once(opens_at(11))])
  _ = desk.close_now(mill, today, 11 * hour + 5, today)
  expect shown_today(desk) == "Closed"
  withdraw_oldest(edit desk)
  expect shown_today(desk) == "8 am–11 am"
}

test "a newer closing time holds if it reopened the day, and doesn't reopen it otherwise" {
  (closes, left) = each((20, "8 am–8 pm"), (2, "8 am–2 am"), (6, "Closed"), (8, "Closed"))
  var desk = desk_with(:daytime, [once(opens_at(5))])
  _ = desk.close_now(mill, today, 7 * hour + 20, today)
  _ = desk.publish(once(closes_at(closes)), none, today)
  withdraw_oldest(edit desk)
  expect shown_today(desk) == left
}

type Pick = Int where 0 <= it < 4

test "whichever earlier changes are withdrawn, a closing cuts what's left at the same moment" (
  kind: Shop,
  earlier: [Wish; 4],
  newer: Wish?,
  is_counter: Bool,
  past: Past,
  was_saved_earlier: Bool,
  withdrawals: [(Pick, Bool); 3],
) {
  place = place_at(is_counter)
  start = desk_with(kind, earlier.map(wish => Wish { ..wish, start: wish.start % 2 }.plan()))
  for hours in 0..24 {
    time: ClockTime = hours * hour + past
    day = mill_of(start).open_day(place.counter, tomorrow, time) else continue
    pressed = (tomorrow - day) * whole_day + time
    var desk = copy start, remaining = start.amendments.keys()
    _ = desk.close_now(place, tomorrow, time, tomorrow)
    if was_saved_earlier { desk = without_cutoffs(desk) }

    // Only a one-day change can reopen the day.
    if newer is some(wish) and wish.term != :once {
      desk.publish_all([Wish { ..wish, is_counter, start: 0 }.plan()], "newer.csv", today)
    }

    for (pick, is_by_load) in withdrawals {
      if remaining.is_empty() { break }
      id = remaining.remove(pick % remaining.size)
      load = desk.amendments.get(id)?.load else panic("it came in a load")
      if is_by_load { desk.withdraw_load(load) } else { desk.withdraw(id) }

      plans = remaining.filter_map(other => start.amendments.get(other)?.plan)
      uncut = copy mill_of(desk_with(kind, plans))
      for counter in [place.counter, if newer is none { pharmacy.counter } else { place.counter }] {
        after = quarters(mill_of(desk).shown(counter, day))
        expect after == quarters(uncut.shown(counter, day)).filter(from => from + 15 <= pressed)
          or (may_close_all_day(uncut, place) and after == [])
      }
    }
  }
}
