// The adjustments that might lie behind a report, and which of them the sales support best.
import ./adjustment { Adjustment }
import ./calendar { Day }
import ./evidence { Evidence, Run }
import ./hours { Hours }
import ./plan { Plan }
import ./report { Report, Statement }
import ./schedule { Scope }
import ./store { Place }

pub data Candidate { place: Place, adjustment: Adjustment, run: Run }

pub fn Candidate.plan(self, scope: Scope) -> Plan {
  Plan { place: @place, scope, weekdays: @run.weekdays, adjustment: @adjustment }
}

// The report's own hours and weekdays. Returns none unless it gives hours for more than one day.
pub fn stated(evidence: Evidence, report: Report) -> Candidate? {
  :hours(adjustment) = report.says else return none
  if report.scope is :once(_) { return none }
  run = evidence.best_run(adjustment, report.day(), weekdays: report.weekdays, stated: report.scope)
  Candidate { place: report.place, adjustment, run }
}

// The days whose sales may suggest an adjustment, as distances from the report's.
const neighbors = [0, -7, 7, -1, 1, -14, 14]

// What the report asks for when it's taken by itself. A time at which the door was locked, or open,
// moves the nearer end of the day just past it.
pub fn at_face_value(report: Report, own_hours: Hours) -> Adjustment? {
  Adjustment.between(own_hours, try moved_for(report.says, own_hours, 30))
}

// A visit's time is rounded to a multiple of `step` minutes.
fn moved_for(says: Statement, hours: Hours, step: Int) -> Hours? {
  match says {
    :hours(adjustment) => adjustment.applied_to(hours)
    :shut_at(minute) => moved_to_miss(minute / step * step, step, hours)
    :open_at(minute) => moved_to_cover(minute / step * step, step, hours)
  }
}

fn moved_to_miss(start: Int, length: Int, hours: Hours) -> Hours? {
  :open(span) = hours else return none
  is_morning = start - span.opens < span.closes - start
  if is_morning {
    Hours.spanning(start + length, span.closes) else :closed
  } else {
    Hours.spanning(span.opens, start)
  }
}

fn moved_to_cover(start: Int, length: Int, hours: Hours) -> Hours? {
  :open(span) = hours else return none
  Hours.spanning(min(span.opens, start), max(span.closes, start + length))
}

// Each adjustment that the sales suggest on or near `day`.
fn suggestions(evidence: Evidence, day: Day) -> List<Adjustment> {
  var found = List<Adjustment>()
  for distance in neighbors {
    takings = evidence.till.get(day + distance) else continue
    shown = evidence.shown(day + distance)
    kept = takings.suggest(shown) else continue
    adjustment = Adjustment.between(shown, kept) else continue
    if not found.has(adjustment) { found.push(adjustment) }
  }

  found
}

// Returns none unless it makes the report true on its day, without going against that day's sales.
fn weigh(evidence: Evidence, report: Report, adjustment: Adjustment) -> Candidate? {
  (place, day) = (evidence.place, report.day())
  changed = Plan { place, scope: :once(day), adjustment }.applied_to(evidence.store)
  on_its_day = Report { ..report, scope: :once(day) }
  if not on_its_day.is_explained(evidence.store, changed) { return none }
  if evidence.lean(adjustment, day) is :disagrees | :untouched { return none }
  run = if evidence.has_own_hours(day) {
    evidence.lone_day(adjustment, day)
  } else {
    evidence.best_run(adjustment, day)
  }

  Candidate { place, adjustment, run }
}

// The best of what the sales suggest. One odd day nearby isn't enough to say what happened on this.
pub fn from_sales(evidence: Evidence, report: Report) -> Candidate? {
  suggestions(evidence, report.day())
    .filter_map(adjustment => weigh(evidence, report, adjustment))
    .filter(found => found.run.agreeing.has(report.day()) or found.run.agreeing.size >= 2)
    .min_by(found => -found.run.score)
}

// Sales fit a range of times, and the one that they suggest may not be the report's. So this moves
// it as far as the report needs, if the day's sales still fit.
fn reconciled(evidence: Evidence, report: Report) -> Candidate? {
  (takings, shown) = (try evidence.till.get(report.day()), evidence.shown(report.day()))
  kept = try takings.suggest(shown)
  wanted = if report.says.fits(kept) { kept } else { try moved_for(report.says, kept, 15) }
  if takings.misfit(wanted) > 0 { return none }
  weigh(evidence, report, try Adjustment.between(shown, wanted))
}

// A time that the report gives exactly is used as it's given. Otherwise the sales come first.
pub fn best(evidence: Evidence, report: Report) -> Candidate? {
  own_hours = evidence.store.own_hours(report.place.counter, report.day())
  plain = if at_face_value(report, own_hours) is some(adjustment) {
    weigh(evidence, report, adjustment)
  } else {
    none
  }

  if report.says is :hours(_) and plain is not none { return plain }
  if from_sales(evidence, report) is some(found) { return found }
  if plain is none { reconciled(evidence, report) } else { plain }
}
