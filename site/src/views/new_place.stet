// The form in which a store, or a counter inside one, is added with its usual week.
import unicode
import widgets/dialog
import ../chain
import ../rules/calendar { Weekday }
import ../rules/desk { refusal_text }
import ../rules/draft { HoursDraft }
import ../rules/store { Place }
import ../rules/week_draft { week_from }
import ./fields { TimeSelect }

// It adds a counter if it's given the store that it's `inside`.
pub view NewPlace(inside: Text?, on.close) {
  var name = ""
  var days = [HoursDraft {}; 7]
  var problem = ""
  live title = if inside is none { "Add a store" } else { "Add a counter" }

  fn submit() {
    typed = unicode.trim(@name)
    place = if inside is some(store) {
      Place { store, counter: typed }
    } else {
      Place { store: typed }
    }

    week = week_from(@days) catch mistake { return complain(mistake.message) }
    chain.add_place(place, week) catch refusal { return complain(refusal_text(refusal)) }
    on.close()
  }

  fn complain(message: Str) { @problem = message }

  <dialog.AlertDialog aria-label={@title} on.close={on.close()}>
    <form on.submit={submit()} on.input={@problem = ""}>
      <h2>{@title}</h2>
      <label>"Name" <input value={edit @name}/></label>
      <div class="week">
        for at, weekday in Weekday.all key at {
          is_closed = @days[at].is_closed
          <span>{weekday.short}</span>
          <TimeSelect
            aria-label="{weekday.long} opens"
            time={edit @days[at].opens}
            blank={if at == 0 { "Opens" } else { "As above" }}
            disabled={is_closed}
          />
          <TimeSelect
            aria-label="{weekday.long} closes"
            time={edit @days[at].closes}
            blank={if at == 0 { "Closes" } else { "As above" }}
            disabled={is_closed}
          />
          <label>
            <input
              type="checkbox"
              aria-label="Closed on {weekday.long}"
              checked={edit @days[at].is_closed}
            />
            "Closed"
          </label>
        }
      </div>
      if not @problem.is_empty() { <p class="danger" role="alert">{@problem}</p> }
      <footer>
        <button type="button" on.click={on.close()}>"Cancel"</button>
        <button class="primary">"Add it"</button>
      </footer>
    </form>
  </dialog.AlertDialog>
}
