import ./adjustment { Times }
import ./calendar { Day, Weekday, days_through }
import ./draft { Draft }
import ./drawn { Hour, Kept, Shop, When, place_at }
import ./fixtures {
  closes_at, daily, desk_of, for_good, mill, mill_store, on, open, open_between, opens_at, pharmacy,
  range, report, store_with, takings, till_of, timetable, with_hours, workdays,
}
import ./hours { Hours, Span, hour }
import ./reasons { reason_for }
import ./report as reports
import ./sales { Sales }
import ./schedule { Timetable }
import ./store { Store }

// What's proposed for a report, at a store that has really kept its hours with these changes.
fn proposed(filed: Report, truth: [Timetable], published: Store = mill_store()) -> Proposal {
  var real = published
  for made in truth { real = with_hours(real, none, made) }
  proposed_at(filed, published, real)
}

fn proposed_at(filed: Report, published: Store, real: Store) -> Proposal {
  var desk = desk_of(published)
  _ = desk.file(filed)
  propose(
    desk,
    Map.of([mill, pharmacy], place => (place, till_of(real, counter: place.counter))),
    filed,
  )
}

fn early(scope: Scope) -> Timetable { timetable(scope, open(8, 19), weekdays: workdays) }

fn outcome(proposal: Proposal) -> (Finding, Scope?) { (proposal.finding, proposal.plan?.scope) }

const locked_out = report(mill, "2027-01-05", :shut_at(20 * hour))

test "one early night is one day, at the time that the sales give" {
  proposal = proposed(locked_out, [early(locked_out.scope)])
  expect outcome(proposal) == (:alone, locked_out.scope)
  expect proposal.plan?.adjustment == closes_at(19)
}

test "early nights that have stopped are a season" {
  season = range("2026-12-01", "2027-01-06")
  expect outcome(proposed(locked_out, [early(season)])) == (:ended, season)
}

test "a season that's over isn't joined to one early night, or to a new schedule, weeks later" {
  (season, friday) = (early(range("2026-08-03", "2026-12-11")), "2027-01-08")
  filed = report(mill, friday, :shut_at(20 * hour))
  expect outcome(proposed(filed, [season, early(filed.scope)])) == (:alone, filed.scope)
  future = Scope.onward(on("2027-01-11"))
  expect outcome(proposed(stated_early(future), [season])) == (:as_stated, future)
}

test "the latest sales say whether early nights have stopped, even for an old report" {
  (spring, season) =
    (report(mill, "2026-04-07", :shut_at(20 * hour)), range("2026-04-01", "2026-10-30"))
  expect outcome(proposed(spring, [early(season)])) == (:ended, season)

  since = Scope.onward(on("2026-04-01"))
  expect outcome(proposed(locked_out, [early(since), usual_day(on("2027-01-06"))])).0 == :settled
}

fn usual_day(day: Day) -> Timetable { timetable(:once(day), open(8, 21)) }

test "early nights become a weekly schedule in their third week" {
  expect outcome(proposed(locked_out, [early(:onward(on("2026-12-28")))]))
    == (:too_early, range("2026-12-28", "2027-01-08"))
  settled = Scope.onward(on("2026-12-25"))
  expect outcome(proposed(locked_out, [early(settled)])) == (:settled, settled)
}

test "early nights that came and went last year will end 52 weeks after those did" {
  proposal = proposed(locked_out, [
    early(range("2026-01-02", "2026-03-06")), early(:onward(on("2026-11-02"))),
  ])
  expect proposal.finding
    == :as_last_year(Range { first: on("2026-01-02"), last: on("2026-03-06") })
  expect proposal.plan?.scope == range("2026-11-02", "2027-03-05")
}

test "last year's season is given its own dates, though it ended sooner or began later" {
  (first, last, end) =
    each(("2026-01-19", "2026-04-03", "2027-04-02"), ("2026-01-01", "2026-01-07", "2027-01-08"))
  proposal = proposed(locked_out, [early(range(first, last)), early(:onward(on("2026-11-02")))])
  expect outcome(proposal)
    == (:as_last_year(Range { first: on(first), last: on(last) }), range("2026-11-02", end))
}

test "a season of nine months is known from last year's, near its start or its end" {
  today = on(each("2026-03-28", "2026-11-14"))
  (then, now) = (range("2025-03-03", "2025-11-28"), range("2026-03-02", "2026-11-27"))
  real = mill_store().with_exception(none, early(then)).with_exception(none, early(now))
  filed = Report { ..locked_out, scope: :once(today - 1) }
  expect proposed_on(today, filed, real).plan?.scope.last() == now.last()
}

// What's proposed on that day, from two years of sales.
fn proposed_on(today: Day, filed: Report, real: Store) -> Proposal {
  till = Map.of(days_through(today - 730, today - 1), day => (day, takings(real.shown(none, day))))
  desk = desk_of(mill_store())
  propose(desk, Map.of([mill], place => (place, till)), filed)
}

test "hours that have been wrong for over a year aren't taken for a season" {
  expect proposed(locked_out, [early(:onward(on("2026-01-01")))]).finding == :settled
}

test "last year's season counts even if it was published then" {
  published = mill_store().with_exception(none, early(range("2026-01-02", "2026-03-06")))
  proposal = proposed(locked_out, [early(:onward(on("2026-11-02")))], published: published)
  expect proposal.plan?.scope == range("2026-11-02", "2027-03-05")
}

test "a weekly schedule isn't proposed for a day that an exception would hide it on" {
  season = timetable(range("2026-12-01", "2027-01-31"), open(8, 23))
  truth = [early(range("2026-12-01", "2027-01-31"))]
  expect outcome(proposed(locked_out, truth, published: mill_store().with_exception(none, season)))
    == (:under_exception, range("2026-12-01", "2027-01-08"))
  holiday = timetable(locked_out.scope, open(8, 23))
  expect outcome(
    proposed(
      locked_out,
      truth + [early(locked_out.scope)],
      published: mill_store().with_exception(none, holiday),
    )
  ) == (:alone, locked_out.scope)
}

test "a report that the sales contradict, or that the hours already agree with, gets no plan" {
  expect outcome(proposed(locked_out, [])) == (:contradicted, none)
  expect outcome(proposed(report(mill, "2027-01-05", :hours(:closed)), [])) == (:contradicted, none)
  expect outcome(proposed(report(mill, "2027-01-05", :open_at(22 * hour)), []))
    == (:contradicted, none)
  expect outcome(proposed(report(mill, "2027-01-05", :shut_at(21 * hour)), []))
    == (:already_right, none)
}

test "a report isn't followed if the tills were ringing long after the time that it gives" {
  late = timetable(locked_out.scope, open(8, 23))
  expect outcome(proposed(report(mill, "2027-01-05", :hours(closes_at(19))), [late]))
    == (:contradicted, none)

  shut = mill_store().with_exception(none, timetable(locked_out.scope, :closed))
  brief = report(mill, "2027-01-05", :hours(open_between(11, 12)))
  expect outcome(proposed(brief, [late], published: shut)) == (:contradicted, none)
}

test "a day with no sales yet rests on the report, and not on a snow day the week before" {
  tonight = report(mill, "2027-01-09", :shut_at(20 * hour + 10))
  proposal = proposed(tonight, [timetable(:once(on("2027-01-02")), :closed)])
  expect outcome(proposal) == (:unchecked, tonight.scope)
  expect proposal.plan?.adjustment == closes_at(20)
}

test "a closed day that's said to be open needs sales to say for how long" {
  published =
    mill_store().with_permanent(none, for_good(on("2026-01-01"), :closed, weekdays: [:sunday]))
  truth = [timetable(:once(on("2027-01-03")), open(10, 16))]
  expect proposed(
    report(mill, "2027-01-03", :open_at(12 * hour)),
    truth,
    published: published,
  ).plan?.adjustment == open_between(10, 16)
  expect proposed(
    report(mill, "2027-01-17", :open_at(12 * hour)),
    truth,
    published: published,
  ).finding == :needs_times
}

test "a counter that was shut with its store is explained by a change to the store" {
  proposal =
    proposed(report(pharmacy, "2027-01-05", :shut_at(19 * hour + 30)), [early(locked_out.scope)])
  expect proposal.plan?.place == mill
}

test "a report that the day's sales fit isn't turned down because they fit other times too" {
  shut = store_of(none)
  sales = Sales { first: 10 * hour + 22, last: 15 * hour + 48 }
  expect proposed_from(sales, :hours(opens_at(10)), shut).plan?.adjustment == open_between(10, 16)
}

test "a counter's late sales don't count against it because its store's hours are wrong too" {
  day = locked_out.scope
  real = mill_store()
    .with_exception(none, timetable(day, open(8, 23)))
    .with_exception("Pharmacy", timetable(day, open(9, 23)))
  filed = report(pharmacy, "2027-01-05", :open_at(20 * hour + 30))
  expect proposed_at(filed, mill_store(), real).plan?.place == pharmacy
}

test "a store that's found shut when two days' hours cover it needs a look" {
  published = Store { schedule: daily(open(8, 2)) }.with_exception(
    none,
    timetable(:once(on("2027-01-16")), open(0, 0)),
  )
  filed = report(mill, "2027-01-15", :shut_at(25 * hour))
  desk = desk_of(published)
  expect outcome(propose(desk, Map(), filed)) == (:overlapping, none)
}

test "a counter can't be open after its store has closed" {
  expect proposed(report(pharmacy, "2027-01-05", :hours(closes_at(22))), []).finding
    == :outside_store
}

test "a manager's dates are taken as given, until the sales show otherwise" {
  stated = Report { ..report(mill, "2027-01-05", :hours(closes_at(19))), weekdays: workdays }
  (future, past) = (Scope.onward(on("2027-02-01")), Scope.onward(on("2026-12-01")))
  expect outcome(proposed(Report { ..stated, scope: future }, [])) == (:as_stated, future)
  expect outcome(proposed(Report { ..stated, scope: past }, [])) == (:contradicted, none)
  sooner = Scope.onward(on("2026-11-16"))
  expect outcome(proposed(Report { ..stated, scope: past }, [early(sooner)]))
    == (:as_stated, sooner)
  season = range("2026-12-01", "2026-12-18")
  expect outcome(proposed(Report { ..stated, scope: past }, [early(season)])) == (:ended, season)
}

fn stated_early(scope: Scope) -> Report {
  Report { ..report(mill, "2027-01-05", :hours(closes_at(19))), scope, weekdays: workdays }
}

test "a manager's new schedule that began two weeks late isn't turned down" {
  scope = Scope.onward(on("2026-12-07"))
  expect outcome(proposed(stated_early(scope), [early(:onward(on("2026-12-21")))]))
    == (:as_stated, scope)
}

test "the sales of a closure don't count against a report of a longer range, wherever it falls" (
  start: Offset,
  length: Few,
) {
  season = Range { first: on("2026-10-01"), last: on("2026-12-14") }
  first = season.first + start
  closure = timetable(:range(Range { first, last: first + length }), :closed)
  stated = Report {
    ..report(mill, "2027-01-05", :hours(open_between(7, 19))),
    scope: :range(season),
    weekdays: Weekday.all,
  }

  published = mill_store().with_exception(none, closure)
  proposal = proposed(stated, [timetable(stated.scope, open(7, 19)), closure], published: published)
  expect outcome(proposal) == (:as_stated, stated.scope)
  expect proposal.run?.agreeing.size == 75 - (length + 1)
}

test "a report that a closure was called off isn't given earlier dates that would leave it standing" {
  dates = range("2026-12-10", "2026-12-20")
  stated = Report {
    ..report(mill, "2027-01-05", :hours(open_between(7, 19))),
    scope: dates,
    weekdays: Weekday.all,
  }

  published = mill_store().with_exception(none, timetable(dates, :closed))
  truth = [timetable(range("2026-12-01", "2026-12-20"), open(7, 19))]
  expect outcome(proposed(stated, truth, published: published)) == (:as_stated, dates)
}

test "a quiet store's early closing is seen, though its last sale is never near the end" {
  var till = till_of(mill_store())
  for day in on("2026-12-01")..=on("2027-01-08") {
    till[day] = :sold(Sales { first: 8 * hour, last: 18 * hour + 15 })
  }

  desk = desk_of(mill_store())
  filed = report(mill, "2027-01-05", :hours(closes_at(19)))
  expect outcome(propose(desk, Map.of([mill], place => (place, till)), filed))
    == (:settled, Scope.onward(on("2026-12-01")))
}

test "a counter's new week is proposed whole, though the store cuts one day of it short" {
  published =
    mill_store().with_permanent(none, for_good(on("2026-01-01"), open(10, 17), weekdays: [:sunday]))
  scope = Scope.onward(on("2027-02-01"))
  stated = Report {
    ..report(pharmacy, "2027-01-05", :hours(closes_at(21))),
    scope,
    weekdays: Weekday.all,
  }

  expect outcome(proposed(stated, [], published: published)) == (:as_stated, scope)
}

test "a counter's report isn't put down to a store change that it's no better off for" {
  day = Scope.once(on("2026-12-01"))
  published = mill_store().with_exception(none, timetable(day, open(0, 1)))
  stated = Report {
    ..report(pharmacy, "2026-12-01", :hours(:closed)),
    scope: :onward(day.first()),
    weekdays: [:tuesday],
  }

  expect outcome(proposed(stated, [timetable(day, :closed)], published: published))
    == (:contradicted, none)
}

test "a counter's range isn't proposed if the store's own day would hide it" {
  day = Scope.once(on("2026-12-01"))
  usual = mill_store().with_exception(none, timetable(:once(on("2026-12-02")), :closed))
  truth = [
    timetable(range("2026-12-01", "2026-12-03"), :closed, weekdays: [:tuesday, :thursday]),
    timetable(day, :closed),
  ]
  filed = report(pharmacy, "2026-12-01", :hours(open_between(0, 1)))

  // A range would put the counter at the end of Tuesday night, and this Tuesday ends at midnight.
  hiding = usual.with_permanent(none, for_good(day.first(), open(8, 1), weekdays: [:tuesday]))
    .with_exception(none, timetable(day, open(0, 0)))
  expect outcome(proposed(filed, truth, published: hiding)) == (:under_exception, day)

  // A day that runs past midnight doesn't hide it.
  expect outcome(
    proposed(filed, truth, published: usual.with_exception(none, timetable(day, open(1, 1))))
  ) == (:ended, range("2026-12-01", "2026-12-03"))
}

test "a counter that has begun to open after midnight gets the times that its sales give" {
  published = store_with(open(18, 4), counter: open(22, 3))
  since = on("2026-12-01")
  real = published.with_permanent("Pharmacy", for_good(since, open(1, 3)))
  proposal = proposed_at(report(pharmacy, "2027-01-05", :shut_at(23 * hour)), published, real)
  expect outcome(proposal) == (:settled, Scope.onward(since))
  expect proposal.plan?.adjustment == open_between(1, 3)
}

type Says = closed | opens(Hour) | closes(Hour) | both(Hour, Hour) | shut(Hour) | open(Hour)

// Drawn dates are counted from here, so that the sales end among them.
const december = on("2026-12-01")

// A drawn change or report has the weekday of its first day too, so that it's about some day.
fn When.with_first_day(self) -> When {
  When { ..self, weekdays: @weekdays + [weekday_of(december + @start)] }
}

fn Kept.at(self, store: Store) -> Store {
  Kept { ..self, when: @when.with_first_day() }.applied_to(store, december)
}

table statement(says: Says) -> reports.Statement {
  :closed              => :hours(:closed)
  :opens(time)         => :hours(opens_at(time))
  :closes(time)        => :hours(closes_at(time))
  :both(opens, closes) => :hours(open_between(opens, closes))
  :shut(time)          => :shut_at((time + 4) * hour)
  :open(time)          => :open_at((time + 4) * hour)
}

fn When.report(self, says: Says, is_counter: Bool) -> Report {
  first = december + @start
  Report {
    place: place_at(is_counter),
    scope: if says is :shut(_) | :open(_) { :once(first) } else { @scope(december) },
    weekdays: @with_first_day().weekdays,
    says: statement(says),
    received: first,
  }
}

test "whatever is proposed can be applied, and opens in the editor as it was proposed" (
  shop: Shop,
  known: [Kept; 3],
  unknown: [Kept; 3],
  when: When,
  says: Says,
  is_counter: Bool,
) {
  var published = copy shop.desk().store_at(mill) else panic("the store is there")
  for made in known { published = made.at(published) }
  var real = published
  for made in unknown { real = made.at(real) }
  (filed, first) = (when.report(says, is_counter), december + when.start)
  proposal = proposed_at(filed, published, real)
  plan = proposal.plan else return
  var desk = desk_of(published)
  id = desk.file(filed)
  expect desk.objection(plan, id) is none
  drafted = Draft.answering(filed.refiled(published), proposal, published).plan(first)
  expect drafted.applied_to(published) == plan.applied_to(published)
  if filed.scope is :once(_) { expect filed.is_met_by(plan.applied_to(published)) }
}

test "no day's sales are said to fit a longer day that they fall over 90 minutes short of" (
  shop: Shop,
  known: Kept,
  unknown: [Kept; 3],
  when: When,
  says: [Says; 3],
  is_counter: Bool,
) {
  published = known.at(shop.desk().store_at(mill) else panic("the store is there"))
  var real = published
  for made in unknown { real = made.at(real) }
  for said in says {
    filed = when.report(said, is_counter)
    proposal = proposed_at(filed, published, real)
    reason = reason_for(proposal, filed, published, none, filed.received)
    (some(plan), some(run)) = (proposal.plan, proposal.run) else continue
    (counter, changed) = (plan.place.counter, plan.applied_to(published))
    for day in run.agreeing {
      (before, after) = (published.shown(counter, day), changed.shown(counter, day))
      (:open(now), :sold(sales)) = (after, takings(real.shown(counter, day))) else continue
      expect sales.first <= now.opens + 90 or (before is :open(was) and was.opens <= now.opens)
      expect sales.last >= now.closes - 90 or (before is :open(was) and was.closes >= now.closes)
      if after.within(before) != after and reason.contains(" fit ") {
        expect sales.first <= now.opens + 90 and sales.last >= now.closes - 90
      }
    }
  }
}

test "a day's sales aren't said to fit a counter's range that comes out at the other end of it" {
  wednesday = Scope.once(on("2026-12-02"))
  published = store_with(open(2, 1), counter: open(0, 0))
    .with_exception(none, timetable(wednesday, open(1, 1)))
  kept = timetable(range("2026-12-01", "2026-12-05"), open(0, 2), weekdays: [
    :tuesday, :wednesday, :saturday,
  ])
  filed = report(pharmacy, "2026-12-02", :shut_at(4 * hour))
  proposal = proposed_at(filed, published, published.with_exception("Pharmacy", kept))
  changed = (proposal.plan else panic("there's no plan")).applied_to(published)
  expect changed.shown("Pharmacy", wednesday.first()) == Hours.spanning(24 * hour, 25 * hour)
  expect proposal.run?.agreeing.has(wednesday.first()) == false
}

type Offset = Int where 0 <= it <= 60
type ClosingHour = Int where 10 <= it <= 26 and it != 21

test "any change that a store has made and undone is found exactly, from one day of it" (
  start: Offset,
  length: Offset,
  pick: Offset,
  closing: ClosingHour,
  weekdays: List<Weekday>,
) {
  (first, day) = (on("2026-08-01") + start, on("2026-08-01") + start + min(pick, length))
  made = timetable(
    :range(Range { first, last: first + length }),
    open(8, closing % 24),
    weekdays: weekdays + [weekday_of(day)],
  )
  filed = Report {
    ..locked_out,
    scope: :once(day),
    says: if closing < 21 { :shut_at(20 * hour + 30) } else { :open_at(21 * hour + 30) },
  }

  plan = proposed(filed, [made]).plan else panic("there's no plan")
  (found, real) = (plan.applied_to(mill_store()), mill_store().with_exception(none, made))
  for other in first - 14..first + 200 {
    expect found.shown(none, other) == real.shown(none, other)
  }
}

test "stated dates are proposed if the latest week of sales in them agrees, and only then" (
  start: Offset,
  delay: Offset,
  is_range: Bool,
  is_over: Bool,
) {
  first = on("2026-08-01") + start
  last = if is_range { on("2026-12-18") } else { on("2027-01-08") }
  scope: Scope = if is_range { :range(Range { first, last }) } else { :onward(first) }
  kept = Range { first: first + delay, last: if is_over { last - 7 } else { last } }
  proposal = proposed(stated_early(scope), [early(:range(kept))])
  if is_over {
    expect proposal.finding != :as_stated
  } else {
    expect outcome(proposal) == (:as_stated, scope)
  }
}

// The sales end on Jan 8, and the report begins from Nov 21 to Jan 30. So it may be still to come,
// under way, or outlived by a change that has ended.
test "a report's dates are moved sooner only from a day whose sales bear it out" (
  when: When,
  is_closure: Bool,
  is_counter: Bool,
  lasted: Offset,
  kept_on: List<Weekday>?,
  odd: Few,
  known: Kept?,
) {
  if when.term == :once { return }
  filed = when.report(if is_closure { :closed } else { :closes(19) }, is_counter)
  first = filed.scope.first()
  published = known?.at(mill_store()) else mill_store()
  kept = timetable(
    :range(Range { first: on("2026-11-16"), last: on("2026-12-01") + lasted }),
    if is_closure { :closed } else { open(8, 19) },
    weekdays: kept_on else Weekday.all,
  )

  real = published.with_exception(none, kept).with_exception(none, usual_day(first - 1 - odd))
  Proposal { plan: some(plan), run: some(run), .. } =
    proposed_at(filed, published, real) else return
  if plan.scope.first() >= first {
    expect run.agreeing.all(day => day >= first)
    return
  }

  (counter, changed) = (plan.place.counter, plan.applied_to(published))
  day = days_through(plan.scope.first(), first - 1)
      .last_where(day => changed.shown(counter, day) != published.shown(counter, day))
    else panic("it starts sooner for nothing")
  sales = till_of(real, counter: counter).get(day) else panic("that day's sales are unknown")
  expect sales.misfit(changed.shown(counter, day)) < sales.misfit(published.shown(counter, day))
}

test "a report starts when the sales did, if they've kept to it up to its dates" (
  ahead: Few,
  is_range: Bool,
) {
  // Jan 8, the last day with sales, is a Friday. Monday is the next day that the change alters.
  (since, first) = (on("2026-12-14"), on("2027-01-04") + ahead)
  scope: Scope = if is_range { :range(Range { first, last: first + 7 }) } else { :onward(first) }
  expect proposed(stated_early(scope), [early(:onward(since))]).plan?.scope.first()
    == if first <= on("2027-01-11") { since } else { first }
}

test "a day that the change would leave alone doesn't stop it from starting sooner" {
  (since, first) = (on("2026-12-14"), on("2027-01-18"))
  week = range("2027-01-11", "2027-01-15")
  (scope, other) = each(
    (Scope.onward(first), timetable(week, open(8, 23))),
    (range("2027-01-18", "2027-01-29"), timetable(week, :closed)),
  )
  stated = Report { ..stated_early(scope), says: :hours(open_between(8, 19)) }
  published = mill_store().with_exception(none, other)
  expect proposed(stated, [early(:onward(since)), other], published: published).plan?.scope.first()
    == since
}

test "a report that the sales have outlived isn't started sooner across a usual day" {
  truth = [early(range("2026-11-02", "2026-12-11")), usual_day(on("2026-12-04"))]
  proposal = proposed(stated_early(:onward(on("2026-12-07"))), truth)
  expect outcome(proposal) == (:ended, range("2026-12-07", "2026-12-11"))
  expect proposal.run?.agreeing.size == 5
}

type Quarter = Int where 0 <= it < 16
type Inside = Int where -10 <= it <= 30

// A day that opens from 6 am to 9:45 am, and closes from 7 pm to 10:45 pm.
data Daytime { opens: Quarter, closes: Quarter }

fn Daytime.span(self) -> Span {
  Span { opens: 6 * hour + 15 * @opens, closes: 19 * hour + 15 * @closes }
}

// Its sales fit these hours, as README.md puts it.
fn Daytime.sales(self, inside: (Inside, Inside)) -> Sales {
  Sales { first: @span().opens + inside.0, last: @span().closes - inside.1 }
}

// The times that a report could give, and the visits that it could tell of, if it had these hours.
fn Daytime.statements(self, distance: Offset) -> List<reports.Statement> {
  Span { opens, closes } = @span()
  [
    :hours(:times(Times { opens })),
    :hours(:times(Times { closes })),
    :hours(:times(Times { opens, closes })),
    :open_at(opens + distance),
    :open_at(closes - 1 - distance),
    :shut_at(opens - 1 - distance),
    :shut_at(closes + distance),
  ]
}

// What's proposed at a store that has only the sales of the report's day.
fn proposed_from(sales: Sales, says: reports.Statement, published: Store) -> Proposal {
  var desk = desk_of(published), till = Till()
  filed = Report { ..locked_out, says }
  _ = desk.file(filed)
  till[filed.day()] = :sold(sales)
  propose(desk, Map.of([mill], place => (place, till)), filed)
}

fn store_of(published: Daytime?) -> Store {
  Store { schedule: daily(published.map(day => Hours.open(day.span())) else :closed) }
}

test "no proposal moves a time so that over half an hour of that day's sales is shut out" (
  published: Daytime?,
  kept: Daytime,
  inside: (Inside, Inside),
  told: Daytime,
  distance: Offset,
) {
  (store, sales) = (store_of(published), kept.sales(inside))
  for says in told.statements(distance) {
    plan = proposed_from(sales, says, store).plan else continue
    :open(span) = plan.applied_to(store).shown(none, locked_out.day()) else panic("it's shut")
    expect span.opens == published?.span().opens or span.opens <= sales.first + 30
    expect span.closes == published?.span().closes or span.closes >= sales.last - 30
  }
}

test "a true report is met already or by its proposal, whatever was published" (
  published: Daytime?,
  kept: Daytime,
  inside: (Inside, Inside),
  distance: Offset,
) {
  store = store_of(published)
  for says in kept.statements(distance) {
    plan = proposed_from(kept.sales(inside), says, store).plan
    expect says.fits((plan?.applied_to(store) else store).shown(none, locked_out.day()))
  }
}

type Weeks = Int where 1 <= it <= 12
type Shift = Int where -4 <= it <= 4

test "a season that came within four weeks of this date last year is found, as it was" (
  length: Weeks,
  shift: Shift,
) {
  // It ends that many weeks before the week that's a year before the latest sales, or begins after.
  (today, monday) = (on("2026-07-04"), on("2025-06-30") + 7 * shift)
  first = if shift < 0 { monday - 7 * (length - 1) } else { monday }
  then = Range { first, last: first + 7 * length - 3 }
  real = mill_store()
    .with_exception(none, early(:range(then)))
    .with_exception(none, early(range("2026-05-04", "2026-12-31")))
  filed = report(mill, "2026-06-02", :shut_at(20 * hour))
  proposal = proposed_on(today, filed, real)
  expect proposal.finding == :as_last_year(then)
  expect proposal.plan?.scope.last() == max(then.last + 364, today - 1)
  reason = reason_for(proposal, filed, mill_store(), none, today)
  expect reason.contains("it should end in the same week") == (shift >= 0)
}

type Few = Int where 0 <= it <= 13

test "a short change gets the same proposal with or without a long one that's well apart from it" (
  length: Few,
  pick: Few,
  apart: Offset,
  is_long_one_first: Bool,
  weekdays: List<Weekday>,
) {
  first = if is_long_one_first { on("2027-01-08") - length } else { on("2026-06-01") }
  (last, day, gap) = (first + length, first + min(pick, length), 22 + apart)
  long_one = if is_long_one_first {
    Range { first: first - gap - 150, last: first - gap }
  } else {
    Range { first: last + gap, last: last + gap + 150 }
  }

  [short, long] = [Range { first, last }, long_one].map(
    dates => timetable(:range(dates), open(8, 19), weekdays: weekdays + [weekday_of(day)])
  ) else panic("there are two")
  filed = Report { ..locked_out, scope: :once(day) }
  expect proposed(filed, [short, long]) == proposed(filed, [short])
}

type Months = Int where 21 <= it <= 300

test "a change of any length is permanent just if the latest sales keep to it, despite an odd day" (
  length: Months,
  days_over: Few?,
  odd: Few,
) {
  last = on("2027-01-08") - (days_over.map(days => days + 3) else 0)
  dates = Range { first: last - length, last }
  odd_day = last - if days_over is none { 1 + odd } else { 3 + odd }
  filed = Report { ..locked_out, scope: :once(dates.first + 1) }
  expect outcome(proposed(filed, [timetable(:range(dates), open(8, 19)), usual_day(odd_day)]))
    == if days_over is none {
      (Finding.settled, Scope.onward(dates.first))
    } else {
      (Finding.ended, Scope.range(dates))
    }
}
