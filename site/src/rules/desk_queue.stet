// The queue of reports: its order, and filing, rejecting and reopening them.
part of desk

// A store's reports are kept together, since one change often answers several of them.
fn Desk.in_order(self) -> List<Int> {
  @stores.keys()
    .flat_map(name => @reports.keys().filter(id => @reports.get(id)?.report.place.store == name))
}

fn Desk.is_waiting(self, id: Int) -> Bool { @reports.get(id)?.status == :waiting }

pub fn Desk.waiting(self) -> List<Int> { @in_order().filter(id => @is_waiting(id)) }

// Those of a store and of its counters.
pub fn Desk.waiting_for(self, store: Str) -> List<Int> {
  @reports.keys().filter(id => @is_waiting(id) and @reports.get(id)?.report.place.store == store)
}

pub fn Desk.closed(self) -> List<Int> { @in_order().filter(id => not @is_waiting(id)) }

// The other reports that were closed by the same amendment as this one.
pub fn Desk.closed_with(self, id: Int) -> List<Int> {
  amendment = @reports.get(id)?.amendment() else return []
  @reports.keys().filter(other => other != id and @reports.get(other)?.amendment() == amendment)
}

// The next report that's waiting, going round at the end of the queue.
pub fn Desk.next_after(self, id: Int) -> Int? {
  ids = @in_order()
  at = try ids.find(id)
  (ids[at + 1..] + ids[..at]).first_where(other => @is_waiting(other))
}

pub fn Desk.waiting_at(self, place: Place) -> List<Report> {
  store = @store_at(place) else return []
  @reports.values()
    .filter(filed => filed.status is :waiting and filed.report.place == place)
    .map(filed => filed.report.refiled(store))
}

pub fn Desk.file(edit self, take report: Report) -> Int {
  claim if (old self).is_sound() { @is_sound() }
  claim succeeds == (old self).has(report.place)
  claim if succeeds { @reports.get(result) == Filed { report } }
  claim every id, filed in old @reports { @reports.get(id) == filed }

  if @store_at(report.place) is none { fail Refusal.gone }
  @reports[@next_id] = Filed { report }
  @next_id += 1
  @next_id - 1
}

pub fn Desk.reject(edit self, id: Int, reason: Str) {
  claim if (old self).is_sound() { @is_sound() }
  claim identical(@stores, old @stores)
  claim succeeds == ((old @reports).get(id)?.status == :waiting)
  claim every other, filed in old @reports {
    is_rejected = other == id and filed.status is :waiting
    @reports.get(other)
      == if is_rejected { Filed { ..filed, status: :rejected(reason) } } else { filed }
  }

  edit filed = @reports.get(id) else fail Refusal.gone
  if filed.status is not :waiting { fail Refusal.already_decided }
  filed.status = :rejected(reason)
}

// Puts a rejected report back in the queue.
pub fn Desk.reopen(edit self, id: Int) {
  claim if (old self).is_sound() { @is_sound() }
  claim identical(@stores, old @stores)
  claim every other, filed in old @reports {
    is_reopened = other == id and filed.status is :rejected(_)
    @reports.get(other) == if is_reopened { Filed { ..filed, status: :waiting } } else { filed }
  }

  edit filed = @reports.get(id) else return
  if filed.status is :rejected(_) { filed.status = :waiting }
}
