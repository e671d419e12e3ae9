// A made-up chain to try the page on. Its story is told in days from a Monday, which is that of the
// week of the first visit, so it's never out of date.
import random
import ./rules/adjustment { Adjustment, Times }
import ./rules/calendar { Day, Weekday }
import ./rules/desk { Desk }
import ./rules/hours { Hours, hour }
import ./rules/plan { Plan }
import ./rules/report { Report, Source, Statement }
import ./rules/sales { Sales, Takings, Till }
import ./rules/schedule { Range, Schedule, Scope }
import ./rules/store { Place, Store }

const harbor = Place { store: "Harbor Street" }
const maple = Place { store: "Maple Crossing" }
const northgate = Place { store: "Northgate" }
const riverside = Place { store: "Riverside" }
const station = Place { store: "Station Square" }
const university = Place { store: "University Row" }

const workdays: List<Weekday> = [:monday, :tuesday, :wednesday, :thursday, :friday]

fn at(store: Place, counter: Str) -> Place { Place { ..store, counter } }

fn open(opens: Int, closes: Int) -> Hours { Hours.between(opens * hour, closes * hour) }

fn opens_at(time: Int) -> Adjustment { :times(Times { opens: time * hour }) }

fn closes_at(time: Int) -> Adjustment { :times(Times { closes: time * hour }) }

fn range(first: Day, last: Day) -> Scope { :range(Range { first, last }) }

fn week(workday: Hours, saturday: Hours, sunday: Hours) -> Schedule {
  Schedule([workday, workday, workday, workday, workday, saturday, sunday])
}

fn stores() -> Map<Text, Store> {
  var all = Map<Text, Store>()
  for (place, schedule) in [
    (harbor, week(open(8, 21), open(8, 21), open(10, 18))),
    (at(harbor, "Pharmacy"), week(open(9, 20), open(9, 17), :closed)),
    (maple, week(open(8, 20), open(8, 20), open(11, 17))),
    (at(maple, "Pharmacy"), week(open(9, 19), open(9, 14), :closed)),
    (northgate, week(open(7, 22), open(7, 22), open(9, 19))),
    (at(northgate, "Pharmacy"), week(open(9, 21), open(9, 18), open(10, 16))),
    (at(northgate, "Deli"), week(open(8, 19), open(8, 19), open(9, 15))),
    (riverside, week(open(8, 21), open(9, 21), open(10, 17))),
    (station, week(open(7, 20), open(9, 18), :closed)),
    (at(station, "Café"), week(open(7, 20), open(9, 16), :closed)),
    (university, week(open(9, 23), open(9, 23), open(10, 22))),
  ] {
    edit store = all.get_or_insert(place.store, Store { schedule })
    if place.counter is some(name) { store.counters[name] = schedule }
  }

  all
}

// What the store finder already knows.
fn published(monday: Day) -> List<Plan> {
  [
    Plan { place: harbor, scope: :once(monday - 25), adjustment: :closed },
    Plan { place: harbor, scope: :once(monday + 14), adjustment: closes_at(16) },
    Plan {
      place: northgate,
      scope: range(monday + 8, monday + 10),
      weekdays: workdays,
      adjustment: closes_at(18),
    },
  ]
}

// What the stores have really been doing besides, which only their sales give away.
fn unpublished(monday: Day) -> List<Plan> {
  [
    Plan {
      place: harbor,
      scope: range(monday - 399, monday - 325),
      weekdays: workdays,
      adjustment: closes_at(19),
    },
    Plan {
      place: harbor,
      scope: range(monday - 35, monday + 39),
      weekdays: workdays,
      adjustment: closes_at(19),
    },
    Plan {
      place: maple,
      scope: :onward(monday - 43),
      weekdays: [:sunday],
      adjustment: opens_at(9),
    },
    Plan {
      place: at(maple, "Pharmacy"),
      scope: range(monday - 28, monday - 17),
      weekdays: workdays,
      adjustment: opens_at(12),
    },
    Plan { place: northgate, scope: :once(monday - 5), adjustment: :closed },
    Plan {
      place: riverside,
      scope: :onward(monday + 21),
      weekdays: workdays,
      adjustment: opens_at(7),
    },
    Plan {
      place: station,
      scope: :onward(monday - 7),
      weekdays: workdays,
      adjustment: opens_at(6),
    },
    Plan {
      place: university,
      scope: :onward(monday - 38),
      weekdays: [:friday, :saturday],
      adjustment: closes_at(1),
    },
  ]
}

fn visit(place: Place, day: Day, says: Statement, from: Str, note: Str) -> Report {
  Report { place, scope: :once(day), says, from, note, received: day + 1 }
}

fn reports(monday: Day) -> List<Report> {
  [
    visit(
      harbor,
      monday - 6,
      :shut_at(19 * hour + 40),
      "Dana W.",
      "Your site says 9 pm. I drove over and the lights were off.",
    ),
    visit(
      harbor,
      monday - 18,
      :hours(closes_at(19)),
      "Omar K.",
      "They were pulling the shutters down at seven.",
    ),
    visit(
      at(harbor, "Pharmacy"),
      monday - 12,
      :shut_at(19 * hour + 15),
      "Mrs. Adeyemi",
      "Came for a prescription and couldn't get in.",
    ),
    visit(
      maple,
      monday - 8,
      :open_at(9 * hour + 30),
      "Lucia F.",
      "Walked past and you were open! I'd have come sooner if I'd known.",
    ),
    Report {
      ..visit(
        maple,
        monday - 22,
        :hours(opens_at(9)),
        "Ben Ostrowski",
        "We opened at nine and hardly anyone knew.",
      ),
      source: :manager,
    },
    visit(
      at(maple, "Pharmacy"),
      monday - 20,
      :shut_at(10 * hour),
      "Harold T.",
      "Dust sheets all over the pharmacy. The rest of the store was open.",
    ),
    visit(
      northgate,
      monday - 5,
      :hours(:closed),
      "Priya S.",
      "A note on the door said that the power was out.",
    ),
    visit(
      at(northgate, "Pharmacy"),
      monday - 5,
      :shut_at(14 * hour),
      "Joan M.",
      "Is the pharmacy not open on Wednesdays any more?",
    ),
    Report {
      place: riverside,
      scope: :onward(monday + 21),
      weekdays: workdays,
      says: :hours(opens_at(7)),
      source: :manager,
      from: "Carmen Ruiz",
      note: "We'll be opening an hour earlier on weekdays, for the commuters.",
      received: monday - 3,
    },
    visit(riverside, monday - 4, :hours(:closed), "", "CLOSED!!! One star."),
    visit(
      station,
      monday - 4,
      :open_at(6 * hour + 20),
      "Felix N.",
      "Got milk before my train. Is that a regular thing now?",
    ),
    visit(
      at(station, "Café"),
      monday - 10,
      :hours(closes_at(22)),
      "Ivy L.",
      "I'm sure that I've had coffee here at nearly ten.",
    ),
    visit(
      station,
      monday - 8,
      :shut_at(11 * hour),
      "Greg P.",
      "Shut on a Sunday morning. Please fix your website.",
    ),
    visit(
      university,
      monday - 2,
      :open_at(24 * hour + 30),
      "Sam O.",
      "Half past midnight and still open. Lifesaver.",
    ),
    visit(
      university,
      monday - 17,
      :hours(closes_at(1)),
      "Mei C.",
      "The guy on the till said that they close at one.",
    ),
  ]
}

pub fn desk(monday: Day) -> Desk {
  var filled = Desk(stores: stores())
  {
    for plan in published(monday) { _ = filled.publish(plan, none, monday - 30) }
    for report in reports(monday) { _ = filled.file(report) }
  } catch _ {
    panic("the sample is refused")
  }

  filled
}

// The sales up to yesterday. Each day's stay the same as later days are added.
pub fn tills(monday: Day, today: Day) -> Map<Place, Till> {
  var all = Map<Place, Till>()
  for name, store in stores() {
    var real = store
    for plan in published(monday) + unpublished(monday) {
      if plan.place.store == name { real = plan.applied_to(real) }
    }

    for place in real.places(name) {
      var dice = random.new(u64(all.size)), till = Till()
      for day in monday - 70 * 7..today {
        till[day] = takings(real.shown(place.counter, day), edit dice)
      }

      all[place] = till
    }
  }

  all
}

// Now and then an evening is so quiet that it looks like an early closing.
fn takings(kept: Hours, edit dice: random.Rng) -> Takings {
  :open(span) = kept else return :nothing
  quiet = if dice.below(30) == 0 { 30 } else { 0 }
  :sold(Sales {
    first: span.opens + dice.below(19),
    last: span.closes + 5 - dice.below(24) - quiet,
  })
}
