// How a desk is saved, and how those that earlier releases saved are brought up to date.
part of desk

pub Desk is Json {
  version = 3
  fn upgrade(take old: DeskV2) -> Desk {
    var stores = Map<Text, Store>()
    for name, store in old.stores {
      stores[name] = with_closure_dates(store, name, old.amendments.values().map(made => made.plan))
    }

    Desk { stores, reports: old.reports, amendments: old.amendments, next_id: old.next_id }
  }
}

type DeskV2 {
  stores: Map<Text, Store> = Map(),
  reports: Map<Int, Filed> = Map(),
  amendments: Map<Int, Amendment> = Map(),
  next_id: Int = 1,
}
  claim every id, _ in @reports { id < @next_id }

pub DeskV2 is Json {
  version = 2
  fn upgrade(take old: DeskV1) -> DeskV2 {
    var stores = Map<Text, Store>()
    for name, store in old.stores {
      stores[name] = store.upgraded(name, old.amendments.values().map(made => made.plan))
    }

    DeskV2 { stores, reports: old.reports, amendments: old.amendments, next_id: old.next_id }
  }
}

type DeskV1 {
  stores: Map<Text, StoreV1> = Map(),
  reports: Map<Int, Filed> = Map(),
  amendments: Map<Int, Amendment> = Map(),
  next_id: Int = 1,
}
  claim every id, _ in @reports { id < @next_id }

pub DeskV1 is Json
