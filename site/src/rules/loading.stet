// Sets a spreadsheet of hours against the desk's places, and loads it.
import ./calendar { Day, Weekday }
import ./desk { Desk, name_key }
import ./draft { Mistake, farthest }
import ./hours { End, Hours }
import ./plan { Plan }
import ./sheet { ChangeRow, Problem, UsualRow, read_sheet }
import ./store { Place }

// A row of changes, with its plan for each place that it names.
pub data Entry { row: ChangeRow, plans: List<Plan> }

// A file that has no mistakes. `desk` has the places that it `added`, but not yet its changes.
pub data Batch {
  desk: Desk,
  added: List<Place> = [],
  skipped: List<Place> = [],
  entries: List<Entry> = [],
}

// They're in the order of their lines, with one for each.
pub data Refused { problems: List<Problem> }

// Returns the desk with the file loaded.
pub fn loaded(desk: Desk, text: Str, file: Str, today: Day) -> Desk {
  batch_for(desk, text, today).published(file, today)
}

pub fn Batch.published(self, file: Str, today: Day) -> Desk {
  var desk = copy @desk
  desk.publish_all(@entries.flat_map(entry => entry.plans), file, today)
  desk
}

pub fn batch_for(desk: Desk, text: Str, today: Day) -> Batch {
  sheet = read_sheet(text, today)
  var batch = Batch { desk }, problems = sheet.problems
  var places: Places = Map.of(desk.places(), place => (name_key(place), place))
  for rows in by_place(sheet.usual) { batch.take_week(rows, edit places, edit problems) }

  known = desk.published()
  for row in sheet.changes {
    plans = places_for(row, places).map(place => row.plan_for(place))
    if plans.is_empty() { problems.push(unknown(row.line, row.store, row.counter)) }

    // A page with no stores has to take any download, however old its changes are.
    is_too_old = row.scope.first() < today - farthest and not desk.stores.is_empty()
    if is_too_old and plans.any(plan => not known.has(plan.plain())) {
      problems.push(Problem { line: row.line, why: Mistake.far_date.message })
    }

    batch.entries.push(Entry { row, plans })
  }

  if not problems.is_empty() { fail Refused { problems: problems.sorted_by(it => it.line) } }
  batch
}

// Each place, by the key of its name.
type Places = Map<(Text, Text), Place>

// The stores come first, so that a counter's rows may be above its store's.
fn by_place(rows: [UsualRow]) -> List<List<UsualRow>> {
  var found = Map<(Text, Text), List<UsualRow>>()
  for row in rows { found.get_or_insert(name_key(row.place), []).push(row) }
  found.values().sorted_by(own => own[0].place.counter is not none)
}

// `rows` are all the usual rows of one place.
fn Batch.take_week(edit self, rows: [UsualRow], edit places: Places, edit problems: List<Problem>) {
  (named, sound) = (rows[0].place, rows.filter(row => not row.days.is_empty()))
  var place = named
  if named.counter is not none {
    whole = places.get(name_key(named.whole_store())) else {
      for row in sound { problems.push(unknown(row.line, named.store, none)) }
      return
    }

    place.store = whole.store
  }

  mistakes = problems.size
  week = week_of(sound, edit problems)
  existing = places.get(name_key(place)) else {
    @desk.add_place(place, week) catch _ { panic("the place has a name that's free, and a store") }
    places[name_key(place)] = place
    return @added.push(place)
  }

  @skipped.push(existing)

  // A week that has a mistake in it can't be compared.
  if sound.size < rows.size or problems.size > mistakes { return }
  store = @desk.store_at(existing) else panic("the place came from the desk")
  usual = store.schedule_of(existing.counter).week
  differing = Weekday.all.filter(day => not same_times(week[Int(day)], usual[Int(day)]))
  if differing.is_empty() { return }
  row = rows.first_where(row => row.days.any(((day, _)) => differing.has(day))) else rows[0]
  problems.push(Problem {
    line: row.line,
    why: "{existing.name()} already has a different usual week. To change its hours, use a permanent row.",
  })
}

fn week_of(rows: [UsualRow], edit problems: List<Problem>) -> [Hours; 7] {
  var week = [Hours.closed; 7], given = Set<Weekday>()
  for row in rows {
    var repeated: Weekday? = none
    for (weekday, hours) in row.days {
      if not given.add(weekday) and repeated is none { repeated = weekday }
      week[Int(weekday)] = hours
    }

    if repeated is some(weekday) {
      why = "{weekday.long} is given twice in the usual week of {row.place.name()}."
      problems.push(Problem { line: row.line, why })
    }
  }

  week
}

// A counter's hours may have been moved to the end of its store's day, which a file doesn't say.
fn same_times(one: Hours, other: Hours) -> Bool {
  End.all.all(end => one.time_of(end) == other.time_of(end))
}

fn places_for(row: ChangeRow, places: Places) -> List<Place> {
  wanted = name_key(Place { store: row.store else "", counter: row.counter })
  if row.store is not none { return [places.get(wanted) else return []] }
  var found = List<Place>()
  for key, place in places {
    if key.1 == wanted.1 { found.push(place) }
  }

  found
}

fn unknown(line: Int, store: Text?, counter: Text?) -> Problem {
  why = match (store, counter) {
    (some(name), _) =>
      "{Place { store: name, counter }.name()} isn't under Stores, and no usual row adds it."
    (none, some(name)) => "No store has a counter called {name}."
    (none, none) => "There are no stores, and no usual row adds one."
  }

  Problem { line, why }
}
