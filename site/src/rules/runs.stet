// Turns hours that are given day by day into a few timetables that repeat by the week.
import ./calendar { Day, last_day, week_index }
import ./hours { Hours }
import ./schedule { Range, Timetable }

// `wanted` has an item for each day from `first` on, which is none for a day to leave alone.
pub fn as_ranges(first: Day, wanted: [Hours?]) -> List<Timetable> {
  require first + wanted.size <= last_day

  claim every timetable in result { timetable.scope is :range(_) }

  // A day is in some range if it has hours, and no range gives it any others.
  claim every at in 0..wanted.size {
    wanted[at] is none or any timetable in result { timetable.hours_on(first + at) == wanted[at] }
  }

  claim every timetable in result { gives_only(timetable, first, wanted) }

  var ranges = List<Timetable>(), start = 0
  while start < wanted.size {
    if wanted[start] is none {
      start += 1
      continue
    }

    size = run_size(wanted[start..])
    ranges.push(as_range(first + start, wanted[start..start + size]))
    start += size
  }

  ranges
}

// Whether every day that the timetable covers is a wanted one, and gets the hours that it wants.
pub spec fn gives_only(timetable: Timetable, first: Day, wanted: [Hours?]) -> Bool {
  every day: Day {
    timetable.hours_on(day) is none
      or (0 <= day - first < wanted.size and timetable.hours_on(day) == wanted[day - first])
  }
}

spec fn repeats_weekly(days: [Hours?]) -> Bool {
  every at in 7..days.size { days[at] == days[at - 7] }
}

fn as_range(first: Day, run: [Hours?]) -> Timetable {
  proved require not run.is_empty() and first + run.size <= last_day and repeats_weekly(run)
  claim result.scope == :range(Range { first, last: first + run.size - 1 })
  claim every at in 0..run.size { result.hours_on(first + at) == run[at] }

  var week: [Hours?; 7] = [none; 7]
  for at in 0..min(run.size, 7) { week[week_index(first + at)] = run[at] }
  Timetable { scope: :range(Range { first, last: first + run.size - 1 }), week }
}

// How long each day goes on being like the one a week before, up to the last that has hours.
fn run_size(wanted: [Hours?]) -> Size {
  proved require not wanted.is_empty()
  claim 1 <= result <= wanted.size and repeats_weekly(wanted[..result])

  var size = 1
  for at in 1..wanted.size {
    if at >= 7 and wanted[at] != wanted[at - 7] { break }
    if wanted[at] is not none { size = at + 1 }
  }

  size
}

test "ten closed Sundays are one range, from the first to the last" {
  wanted = List.filled_by(70, at => if week_index(at) == 6 { some(Hours.closed) } else { none })
  expect as_ranges(0, wanted).map(timetable => timetable.scope)
    == [:range(Range { first: 3, last: 66 })]
}

test "any mix of days comes back from its ranges" (kinds: List<Bool?>) {
  wanted =
    kinds.map(kind => kind.map(is_open => if is_open { Hours.between(0, 60) } else { :closed }))
  ranges = as_ranges(100, wanted)
  for at, hours in wanted {
    expect ranges.filter_map(range => range.hours_on(100 + at)).first() == hours
  }
}
