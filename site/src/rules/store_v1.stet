// A store as version 1 of the desk saved it, where permanent changes held whole hours.
import json { Json }
import ./hours { Hours }
import ./plan { Plan }
import ./schedule { Exception, Schedule, Timetable }
import ./store { Place, Store }

data ScheduleV1 { week: [Hours; 7], changes: List<Timetable> = [] }
pub ScheduleV1 is Json

pub type StoreV1 { schedule: ScheduleV1, counters: Map<Text, ScheduleV1> = Map() }
pub StoreV1 is Json

// Whole hours don't say which times a permanent change named, so those are taken from the `plans`
// that were published. Dated exceptions keep the hours that they had.
fn ScheduleV1.upgraded(self, place: Place, plans: [Plan]) -> Schedule {
  var schedule = Schedule(@week)
  for change in @changes { schedule.add(Exception.of(change) else continue) }
  for plan in plans {
    if plan.place == place and plan.permanent() is some(change) { schedule.add_permanent(change) }
  }

  schedule
}

pub fn StoreV1.upgraded(self, name: Str, plans: [Plan]) -> Store {
  var store = Store { schedule: @schedule.upgraded(Place { store: name }, plans) }
  for counter, own in @counters {
    store.counters[counter] = own.upgraded(Place { store: name, counter }, plans)
  }

  store
}
