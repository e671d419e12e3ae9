// One store, whose hours can be changed here without waiting for a report.
import icons { Icon }
import widgets/dialog
import widgets/toasts
import ../chain
import ../now
import ../rules/desk { refusal_text }
import ../rules/draft { Dates, Draft, HoursDraft }
import ../rules/store { Place, Store }
import ../rules/words { date_text, plan_text }
import ./close_now { CloseNow }
import ./door { Door }
import ./fields { CounterField }
import ./new_place { NewPlace }
import ./plan_editor { PlanEditor, Summary, outlook_for }

action remove(place: Place) {
  skip if running

  detail = "Its hours, reports and sales go with it. This can't be undone."
  if await dialog.confirm(
    "Remove {place.name()}?",
    detail: detail,
    accept: "Remove it",
    is_destructive: true,
  ) {
    chain.remove_place(place)
  }
}

pub view StorePage(name: Str, store: Store) {
  var is_adding = false

  <main class="sheet">
    <header>
      <hgroup>
        <p><a href="?screen=stores">"← All stores"</a></p>
        <h1>{name}</h1>
      </hgroup>
      <button on.click={@is_adding = true}><Icon name={icons.plus}/>"Add a counter"</button>
    </header>
    <div class="sides">
      <div class="work" tabindex="-1">
        <CloseNow name={name} store={store}/>
        <Door name={name} store={store}></Door>
        <div class="removals">
          for place in store.places(name) key place.name() {
            <button class="ghost small" on.click={remove(place)}>
              "Remove {place.counter else name}"
            </button>
          }
        </div>
      </div>
      <div class="work">
        <ChangeHours key={store.counters.size} store={name}/>
        <History store={name}/>
      </div>
    </div>
    if @is_adding { <NewPlace inside={name} on.close={@is_adding = false}/> }
  </main>
}

view ChangeHours(store: Str) {
  var draft = Draft { place: Place { store }, dates: Dates.starting(now.today) }
  live outlook = outlook_for(@draft, none)

  fn publish() {
    :ready(preview) = @outlook else return
    is_saved = chain.publish(preview.plan, none) catch refusal {
      return toasts.show(refusal_text(refusal), kind: :error)
    }

    @draft.hours = HoursDraft {}
    if is_saved { toasts.show("The change was published.", kind: :success) }
  }

  <section class="panel">
    <h2>"Change the hours"</h2>
    <div class="pair"><CounterField place={edit @draft.place}/></div>
    <PlanEditor draft={edit @draft} answering={none}/>
    <footer>
      if @draft.hours == HoursDraft {} {
        <p class="muted">"Choose a new time, or close for the day."</p>
      } else {
        <Summary outlook={@outlook}/>
      }
      <button class="primary" disabled={@outlook is :blocked(_)} on.click={publish()}>
        {@draft.dates.extent.verb}
      </button>
    </footer>
  </section>
}

action withdraw(id: Int) {
  skip if running

  detail = "Any reports that it closed go back in the queue."
  if await dialog.confirm("Withdraw this change?", detail: detail, accept: "Withdraw it") {
    chain.withdraw(id)
  }
}

view History(store: Str) {
  live ids = chain.desk.amendments_at(store)

  <section class="panel history" tabindex="-1">
    <h2>"Published changes"</h2>
    if @ids.is_empty() { <p class="muted">"Nothing has been changed here yet."</p> }
    <ul class="list">
      for id in @ids {
        amendment = chain.desk.amendments.get(id) else continue
        text = plan_text(amendment.plan, now.today)
        <li>
          <div>
            {text}
            <small>
              "{amendment.plan.place.name()}, published {date_text(amendment.made, now.today)}"
            </small>
          </div>
          <button class="ghost small" aria-label="Withdraw {text}" on.click={withdraw(id)}>
            "Withdraw"
          </button>
        </li>
      }
    </ul>
  </section>
}
