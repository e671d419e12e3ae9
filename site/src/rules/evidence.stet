// Weighs an adjustment against the sales, and finds the run of days that it fits best.
import ./adjustment { Adjustment }
import ./calendar { Day, Weekday, days_through, last_day, week_index, weekday_of }
import ./hours { Hours }
import ./plan { Plan, adjusted }
import ./report { Report }
import ./sales { Takings, Till }
import ./schedule { Layer, Scope }
import ./store { Place, Store }

// What one day says about an adjustment. The weights make a run pay for each day that it would
// change without a reason, and take three good days to carry it past one that's plainly against it.
pub table Lean | weight: Int {
  agrees       | 2
  reported     | 2
  untouched    | 0
  unknown      | -1
  disagrees    | -4
}

// A counter's own hours are kept apart, since its store's may be what leaves a sale outside.
data DayHours { own: Hours, shown: Hours }

fn hours_at(store: Store, counter: Text?, day: Day, top: Layer = :day) -> DayHours {
  own = store.own_hours(counter, day, top: top)
  DayHours { own, shown: if counter is none { own } else { store.shown(counter, day, top: top) } }
}

fn compare(takings: Takings?, before: DayHours, after: DayHours) -> Lean {
  // Sales count against a later closing or an earlier opening that's over 90 minutes beyond them.
  claim if takings is some(:sold(sales)) and after.shown is :open(now) {
    (is_earlier, is_later) = match before.shown {
      :open(was) => (now.opens < was.opens, now.closes > was.closes)
      :closed => (true, true)
    }

    if (is_earlier and sales.first > now.opens + 90)
        or (is_later and sales.last < now.closes - 90) {
      result == :disagrees
    }
  }

  if before.shown == after.shown { return :untouched }
  known = takings else return :unknown
  if known.rule_out(before.own, after.own) { return :disagrees }
  if known.fall_short(before.shown, after.shown) { return :disagrees }
  (misfit_before, misfit_after) = (known.misfit(before.shown), known.misfit(after.shown))
  if misfit_after < misfit_before { return :agrees }
  if misfit_after > misfit_before { :disagrees } else { :unknown }
}

// All that's known about one place. `reports` are those that are waiting there.
pub data Evidence { place: Place, store: read Store, till: read Till, reports: List<Report> }

pub fn Evidence.shown(self, day: Day) -> Hours { @store.shown(@place.counter, day) }

pub fn Evidence.has_own_hours(self, day: Day) -> Bool {
  @store.schedule_of(@place.counter).layer_on(day) == :day
}

// Whether a change with these dates would leave a day alone, because of a closure inside them.
pub fn Evidence.is_closed_inside(self, dates: Scope, day: Day) -> Bool {
  @store.schedule_of(@place.counter).is_closed_inside(dates, day)
}

// Where the sales can't tell, a report of that day counts in their place.
pub fn Evidence.lean(self, adjustment: Adjustment, day: Day, top: Layer = :day) -> Lean {
  own = adjusted(@store, @place.counter, day, adjustment, top) else return :untouched
  after = if @place.counter is none { own } else { own.within(@store.shown(none, day, top: top)) }
  before = hours_at(@store, @place.counter, day, top: top)
  lean = compare(@till.get(day), before, DayHours { own, shown: after })
  if lean != :unknown { return lean }
  is_reported = @reports.any(report => {
    report.scope == :once(day) and report.says.fits(after) and not report.says.fits(before.shown)
  })

  if is_reported { :reported } else { :unknown }
}

// `agreeing` has the days in it whose sales agree. It `has_ended` if a later one's disagree.
pub data Run {
  first: Day,
  last: Day,
  weekdays: List<Weekday>,
  score: Int,
  agreeing: List<Day> = [],
  has_ended: Bool = false,
}

// The run without its days before `first`.
pub fn Run.since(self, first: Day) -> Run {
  Run { ..self, first: max(@first, first), agreeing: @agreeing.filter(day => day >= first) }
}

// How far to look on each side of a report. Any later sales are read too, to see whether it ended.
const reach = 26 * 7

// The run through `day` with the best score, and of those the one with the fewest days. If it isn't
// given `weekdays`, it tries every choice of them. Sales beyond its reach are read up to `until`.
// It passes over any closure inside the `stated` dates.
pub fn Evidence.best_run(
  self,
  adjustment: Adjustment,
  day: Day,
  weekdays: [Weekday]? = none,
  top: Layer = :day,
  until: Day = last_day,
  stated: Scope? = none,
) -> Run {
  latest = max(day + reach, min(@till.keys().max() else day, until))

  // No range or weekly schedule can change a day that has hours of its own.
  leans = days_through(day - reach, latest).map(other => {
    is_in_closure = stated is some(dates) and @is_closed_inside(dates, other)
    if is_in_closure or (other != day and @has_own_hours(other)) {
      Lean.untouched
    } else {
      @lean(adjustment, other, top: top)
    }
  })

  choices: List<List<Weekday>> = if weekdays is some(given) {
    [given]
  } else {
    weekday_choices(leans, day)
  }

  var run = choices
      .map(choice => stretch(leans, day, choice))
      .min_by(run => (-run.score, run.weekdays.size, run.last - run.first))
    else panic("there's always a choice")

  days = days_through(run.first, latest).filter(other => run.weekdays.has(weekday_of(other)))
  agreeing = days.filter(other => leans[other - day + reach] == :agrees)
  against = days.filter(other => other > run.last and leans[other - day + reach] == :disagrees)

  // One odd day doesn't end a run that outweighs it, if the sales have agreed again ever since.
  if against is [odd] and agreeing.last() is some(last) and last > odd {
    if run.score + Lean.disagrees.weight > 0 { run.last = last }
  }

  run.agreeing = agreeing.filter(other => other <= run.last)
  run.has_ended = against.any(other => other > run.last)
  run
}

pub fn Evidence.lone_day(self, adjustment: Adjustment, day: Day) -> Run {
  lean = @lean(adjustment, day)
  agreeing: List<Day> = if lean == :agrees { [day] } else { [] }
  Run { first: day, last: day, weekdays: [weekday_of(day)], score: lean.weight, agreeing }
}

// The day's own weekday, with each selection of the others that have anything in their favor.
fn weekday_choices(leans: [Lean], day: Day) -> List<List<Weekday>> {
  var is_favored = [false; 7]
  for at, lean in leans {
    if lean.weight > 0 { is_favored[week_index(day - reach + at)] = true }
  }

  var choices: List<List<Weekday>> = [[]]
  for weekday in Weekday.all {
    with_it = choices.map(choice => choice + [weekday])
    if weekday == weekday_of(day) {
      choices = with_it
    } else if is_favored[Int(weekday)] {
      choices.append(with_it)
    }
  }

  choices
}

// Goes as far each way from `day` as adds to the score. What it gains on one side may pay for going
// further on the other.
fn stretch(leans: [Lean], day: Day, weekdays: [Weekday]) -> Run {
  var run = Run { first: day, last: day, weekdays, score: leans[reach].weight }
  loop {
    score = run.score
    for direction in [-1, 1] { run.extend(leans, day - reach, direction) }
    if run.score == score { return run }
  }
}

// A run can always pass over one day that's against it, and has to pay for any more with the days
// that it already has. Otherwise one odd night would be joined to a season that ended weeks before.
fn Run.extend(edit self, leans: [Lean], first_lean: Day, direction: Int) {
  var day = if direction < 0 { @first } else { @last }
  var score = @score, credit = max(@score, 0) - Lean.disagrees.weight
  while credit >= 0 {
    day += direction
    lean = leans.get(day - first_lean) else return
    if not @weekdays.has(weekday_of(day)) { continue }
    score += lean.weight
    if lean != :unknown { credit += lean.weight }
    if score <= @score { continue }
    @score = score
    if direction < 0 { @first = day } else { @last = day }
  }
}

// The days whose sales are for a plan. It `is_partial` if the plan lengthens one of them, whose
// sales miss its other end.
pub data Support { days: List<Day> = [], is_partial: Bool = false }

fn Support.add(edit self, day: Day, takings: Takings, before: Hours, after: Hours) {
  @days.push(day)
  if takings.miss_an_end(before, after) { @is_partial = true }
}

// A run is weighed as single days, before it has a plan, and a longer plan can put a counter at the
// other end of one. So this keeps those of its agreeing days that the plan doesn't move far beyond
// their sales.
pub fn Evidence.support_for(self, plan: Plan, run: Run) -> Support {
  changed = plan.applied_to(@store)
  var support = Support {}
  for day in run.agreeing {
    takings = @till.get(day) else panic("a day agrees only by its sales")
    (before, after) = (@shown(day), changed.shown(plan.place.counter, day))
    if not takings.fall_short(before, after) { support.add(day, takings, before, after) }
  }

  support
}

// How many days' sales a plan fits better than the published hours do, and how many worse.
// `is_partial` is that of the better days' Support.
pub data Tally { better: Int = 0, worse: Int = 0, is_partial: Bool = false }

// Any plan can be tallied, such as an editor's own, so this weighs every day in its dates.
pub fn tally(plan: Plan, store: Store, till: Till) -> Tally {
  (counter, changed) = (plan.place.counter, plan.applied_to(store))
  var support = Support {}, worse = 0
  for day, takings in till {
    if not plan.scope.has(day) { continue }
    (before, after) = (hours_at(store, counter, day), hours_at(changed, counter, day))
    match compare(takings, before, after) {
      :agrees => support.add(day, takings, before.shown, after.shown)
      :disagrees => worse += 1
      else => {}
    }
  }

  Tally { better: support.days.size, worse, is_partial: support.is_partial }
}
