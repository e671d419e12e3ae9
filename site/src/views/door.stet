// A store's tidy hours, as they'd hang on its door.
import ../chain
import ../now
import ../rules/finder { status_text }
import ../rules/listing { listing }
import ../rules/store { Store }
import ../rules/words { hours_text, weekdays_text }

pub view Door(name: Str, store: Store, children: view()) {
  live is_open = store.open_day(none, now.today, now.clock) is not none
  live doubts = chain.desk.waiting_for(name)

  <section class="door panel" aria-label={name}>
    <header>
      <div>
        <h2>{name}</h2>
        <p class="now muted">{status_text(store, none, now.today, now.clock)}</p>
      </div>
      <p class="sign" data-verdict={if @is_open { "done" } else { "no_change" }}>
        if @is_open { "Open" } else { "Closed" }
      </p>
    </header>
    <TidyHours store={store} counter={none}/>
    for counter in store.counters.keys() {
      <div class="counter">
        <h3>
          {counter} " "
          <small class="muted">{status_text(store, counter, now.today, now.clock)}</small>
        </h3>
        <TidyHours store={store} counter={counter}/>
      </div>
    }
    <footer>
      children()
      if @doubts.first() is some(id) {
        <a class="doubts" href="?report={id}">
          "{@doubts.size.with_noun("report", "reports")} waiting"
        </a>
      }
    </footer>
  </section>
}

view TidyHours(store: Store, counter: Text?) {
  live listed = listing(store, counter, now.today)

  <dl>
    for at, line in @listed.week key at {
      <div class="line">
        <dt>{weekdays_text(line.weekdays)}</dt><dd>{hours_text(line.hours)}</dd>
      </div>
    }
    for at, notice in @listed.notices key at {
      <div class="notice" class.weekly={not notice.is_exception}>
        <dt>{notice.dates}</dt><dd>{notice.hours}</dd>
      </div>
    }
  </dl>
}
