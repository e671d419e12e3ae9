// Works out whether a report describes one day, a season or a new weekly schedule.
//
// That takes three steps. A candidate says what's different about the hours, and on which run of
// days. It's given dates, by the report or by the sales. Then `proposal_for` makes sure that those
// don't start too soon, and asks which days' sales are for the finished plan.
import ./calendar { Day, days_through, weekday_of }
import ./candidates { Candidate }
import ./desk { Desk }
import ./evidence { Evidence, Run }
import ./hours { whole_day }
import ./plan { Plan, adjusted }
import ./report { Report }
import ./sales { Till }
import ./schedule { Range, Scope }
import ./store { Place }

pub type Finding =
  | alone                // That day's sales agree, and those of comparable days don't.
  | unchecked            // There are no sales that could say.
  | ended                // It went on for a while, and the old hours have come back.
  | as_last_year(Range)  // It's still going on, and did the same between these dates a year ago.
  | too_early            // It's still going on, but hasn't yet for long.
  | under_exception      // A longer change would be hidden by an exception on the report's day.
  | settled              // It has lasted, and shows no sign of ending.
  | as_stated            // The report gives its own dates, and the sales don't contradict them.
  | already_right
  | overridden(Day)  // It's published, but another change decides this day.
  | contradicted
  | outside_store  // A counter is said to be open while its store is closed.
  | overlapping    // It was found shut at a time that two days' hours cover.
  | needs_times    // Neither the report nor the sales give enough to make a day's hours.

// The smallest change that explains the report and the sales. It has no plan if there's none to
// make. It `is_partial` if it lengthens days whose sales miss their other end.
pub data Proposal {
  finding: Finding,
  plan: Plan? = none,
  run: Run? = none,
  is_partial: Bool = false,
}

// Fifty-two weeks, so that a year ago was the same weekday.
pub const year = 52 * 7

// A pattern has lasted once it's been seen this often, from one week into a third.
const days_to_settle = 3
const span_to_settle = 14

pub fn propose(desk: Desk, tills: Map<Place, Till>, filed: Report) -> Proposal {
  store = desk.store_at(filed.place) else panic("a report's place is always on the desk")
  report = filed.refiled(store)
  if report.is_met_by(store) {
    day = report.first_overridden(store) else return Proposal { finding: :already_right }
    return Proposal { finding: :overridden(day) }
  }

  no_sales = Till()
  at_store = Evidence {
    place: report.place.whole_store(),
    store,
    till: tills.get(report.place.whole_store()) else no_sales,
    reports: desk.waiting_at(report.place.whole_store()),
  }

  here = Evidence {
    ..at_store,
    place: report.place,
    till: tills.get(report.place) else no_sales,
    reports: desk.waiting_at(report.place),
  }

  if at_its_word(here, report) is some(proposal) { return proposal }

  // A counter that was shut because its whole store was needs no change of its own.
  if report.place.counter is not none and candidates.from_sales(at_store, report) is some(found) {
    return proposal_for(at_store, report, found, dated_by_sales)
  }

  best = candidates.best(here, report) else return why_not(here, report)
  proposal_for(here, report, best, dated_by_sales)
}

// Takes a report's word for its hours and dates. Returns none if it gives no dates, if the latest
// sales in them say otherwise, or if that would do nothing about it.
fn at_its_word(evidence: Evidence, report: Report) -> Proposal? {
  stated = try candidates.stated(evidence, report)
  if is_outlived(evidence, report, stated) { return none }
  proposal = proposal_for(evidence, report, stated, dated_by_report)
  changed = (try proposal.plan).applied_to(evidence.store)
  if report.is_touched(evidence.store, changed) { proposal } else { none }
}

// A candidate that has been given its dates, and the reason for them.
data Dated { finding: Finding, plan: Plan, run: Run }

// Every proposal that has a plan is made here. If a report gives its own dates and the sales don't
// lead up to them, the candidate is dated again without the days before.
fn proposal_for(
  evidence: Evidence,
  report: Report,
  candidate: Candidate,
  give_dates: fn(Evidence, Report, Candidate) -> Dated,
) -> Proposal {
  first = report.scope.first()
  var dated = give_dates(evidence, report, candidate)
  if report.scope is not :once(_) and not leads_up_to(evidence, dated.plan, first) {
    dated = give_dates(evidence, report, Candidate { ..candidate, run: candidate.run.since(first) })
  }

  support = evidence.support_for(dated.plan, dated.run)
  Proposal {
    finding: dated.finding,
    plan: dated.plan,
    run: Run { ..dated.run, agreeing: support.days },
    is_partial: support.is_partial,
  }
}

// Whether the sales bear a plan out on the last day before `first` that it alters. Only then may it
// start sooner than a report that gives its own dates.
fn leads_up_to(evidence: Evidence, plan: Plan, first: Day) -> Bool {
  changed = plan.applied_to(evidence.store)
  eve = days_through(plan.scope.first(), first - 1)
    .last_where(day => changed.shown(plan.place.counter, day) != evidence.shown(day))
  eve is some(day) and evidence.lean(plan.adjustment, day) == :agrees
}

// The report's own dates, moved back to where the run began if that's sooner.
fn dated_by_report(evidence: Evidence, report: Report, stated: Candidate) -> Dated {
  scope = starting_sooner(evidence, report, stated.run.first)
  Dated { finding: :as_stated, plan: stated.plan(scope), run: stated.run }
}

// A report keeps its own dates if longer ones would take in a closure that it's meant to replace.
fn starting_sooner(evidence: Evidence, report: Report, first: Day) -> Scope {
  if first >= report.scope.first() { return report.scope }
  last = report.scope.last() else return :onward(first)
  longer = Scope.range(Range { first, last })
  takes_in_closure = report.days().any(day => {
    evidence.is_closed_inside(longer, day) and not evidence.is_closed_inside(report.scope, day)
  })

  if takes_in_closure { report.scope } else { longer }
}

// Whether the latest sales in a report's dates are against it. A change that began late isn't
// outlived, once enough days in a row have borne it out.
fn is_outlived(evidence: Evidence, report: Report, stated: Candidate) -> Bool {
  days = evidence.till.keys().sorted().filter(day => {
    day >= stated.run.last
      and report.scope.has(day)
      and report.weekdays.has(weekday_of(day))
      and not evidence.has_own_hours(day)
      and not evidence.is_closed_inside(report.scope, day)
  })

  leans = days.map(day => evidence.lean(stated.adjustment, day))
  against = leans.find_last_where(lean => lean == :disagrees) else return false
  leans[against..].count(lean => lean == :agrees) < days_to_settle
}

// The dates that the run's sales point to, or fewer if an exception would hide those on the
// report's day. A candidate is sure to explain the report as a one-day change, which nothing
// outranks.
fn dated_by_sales(evidence: Evidence, report: Report, found: Candidate) -> Dated {
  (run, day) = (found.run, report.day())
  (finding, scope) = extent(evidence, found)
  on_its_day = Report { ..report, scope: :once(day) }
  for shorter in [scope, :range(Range { first: run.first, last: run.last }), :once(day)] {
    plan = found.plan(shorter)
    if on_its_day.is_met_by(plan.applied_to(evidence.store)) {
      return Dated { finding: if shorter == scope { finding } else { :under_exception }, plan, run }
    }
  }

  panic("the candidate doesn't explain the report")
}

// Whether a run is one day, a season or a new week, going by the sales alone.
fn extent(evidence: Evidence, found: Candidate) -> (Finding, Scope) {
  run = found.run
  if run.first == run.last {
    return (if run.agreeing.is_empty() { :unchecked } else { :alone }, :once(run.first))
  }

  so_far = Scope.range(Range { first: run.first, last: run.last })
  if run.has_ended { return (:ended, so_far) }
  if last_year(evidence, found) is some(then) {
    last = max(then.last + year, run.last)
    return (:as_last_year(then), :range(Range { first: run.first, last }))
  }

  if has_lasted(run) { (:settled, :onward(run.first)) } else { (:too_early, so_far) }
}

fn has_lasted(run: Run) -> Bool {
  run.agreeing.size >= days_to_settle
    and run.agreeing[run.agreeing.size - 1] - run.agreeing[0] >= span_to_settle
}

// A season doesn't keep to the same week each year, so it's looked for in these, the nearest first.
const weeks_adrift = [0, 1, -1, 2, -2, 3, -3, 4, -4]

// The same run a year ago, if there was one and it came to an end. It's set against the weekly
// schedule, since it may have been published at the time.
fn last_year(evidence: Evidence, found: Candidate) -> Range? {
  for weeks in weeks_adrift {
    day = found.run.last - year + 7 * weeks
    if evidence.lean(found.adjustment, day, top: :weekly) != :agrees { continue }
    then = evidence.best_run(
      found.adjustment,
      day,
      weekdays: found.run.weekdays,
      top: :weekly,
      until: found.run.first,
    )
    if then.has_ended and then.agreeing.size >= days_to_settle {
      return Range { first: then.first, last: then.last }
    }
  }

  none
}

fn why_not(evidence: Evidence, report: Report) -> Proposal {
  (counter, day) = (report.place.counter, report.day())
  if report.says is :shut_at(minute) and evidence.shown(day + 1).covers(minute - whole_day) {
    return Proposal { finding: :overlapping }
  }

  own_hours = evidence.store.own_hours(counter, day)
  face_value = candidates.at_face_value(report, own_hours)
  wanted = if face_value is some(adjustment) {
    adjusted(evidence.store, counter, day, adjustment, :day) else own_hours
  } else {
    own_hours
  }

  store_hours = evidence.store.shown(none, day)
  if counter is not none
      and report.says.fits(wanted)
      and not report.says.fits(wanted.within(store_hours)) {
    return Proposal { finding: :outside_store }
  }

  is_contradicted = if candidates.stated(evidence, report) is some(stated) {
    is_outlived(evidence, report, stated)
  } else {
    evidence.till.has(day)
  }

  Proposal { finding: if is_contradicted { :contradicted } else { :needs_times } }
}
