// Adding and removing stores and counters.
part of desk

pub fn Desk.places(self) -> List<Place> {
  claim every name, _ in @stores { result.has(Place { store: name }) }

  var places = List<Place>()
  for name, store in @stores { places.append(store.places(name)) }
  places
}

// Names are compared as a person would, since that's how a file of sales is matched to them.
pub fn name_key(place: Place) -> (Text, Text) {
  (unicode.name_key(place.store), unicode.name_key(place.counter else ""))
}

pub fn Desk.add_place(edit self, place: Place, week: [Hours; 7]) {
  claim if (old self).is_sound() { @is_sound() }

  if (place.counter else place.store).is_blank() { fail Refusal.no_name }
  if @places().any(other => name_key(other) == name_key(place)) { fail Refusal.name_taken }
  name = place.counter else {
    @stores[place.store] = Store { schedule: Schedule(week) }
    return
  }

  edit store = @stores.get(place.store) else fail Refusal.gone
  var own = week
  for at in 0..7 {
    // Small hours are placed afresh for each day, so they're kept as they were given.
    if not week[at].are_small_hours() { own[at] = placed_in_day(week[at], store.schedule.week[at]) }
  }

  store.counters[name] = Schedule(own)
}

// Its reports and amendments go with it, and a store's counters do too.
pub fn Desk.remove_place(edit self, place: Place) {
  claim if (old self).is_sound() { @is_sound() }

  // Other places keep their reports.
  claim every id, filed in old @reports {
    @reports.get(id) == if place.contains(filed.report.place) { none } else { some(filed) }
  }

  claim every other: Place {
    @has(other) == ((old self).has(other) and not place.contains(other))
  }

  @reports.retain((_, filed) => not place.contains(filed.report.place))
  @amendments.retain((_, amendment) => not place.contains(amendment.plan.place))
  if place.counter is none {
    @stores.retain((name, _) => name != place.store)
  } else if edit @stores.get(place.store) is some(store) {
    store.counters.retain((name, _) => name != place.counter)
  }

  proof removing_is_sound(old self, self, place)
}
