// The form in which a new report is logged.
import router
import widgets/dialog
import ../chain
import ../now
import ../rules/desk { refusal_text }
import ../rules/draft { Dates, Extent }
import ../rules/report { Source }
import ../rules/report_draft { Kind, ReportDraft }
import ../rules/store { Place }
import ./fields { CounterField, DateFields, HoursFields }

table extent_label(extent: Extent) -> Str {
  :once   => "One day, or they don't say"
  :range  => "A date range"
  :onward => "From a date on"
}

// It's an AlertDialog so that a stray click outside doesn't lose what's been typed.
pub view NewReport(store: Str, on.close) {
  var draft = ReportDraft { place: Place { store }, dates: Dates.starting(now.today) }
  var problem = ""

  fn submit() {
    found = chain.desk.store_at(@draft.place) else return complain(refusal_text(:gone))
    report = @draft.report(found, now.today) catch mistake { return complain(mistake.message) }
    id = chain.file(report) catch refusal { return complain(refusal_text(refusal)) }
    router.push("?report={id}")
    on.close()
  }

  fn complain(message: Str) { @problem = message }

  <dialog.AlertDialog class="wide" aria-label="Log a report" on.close={on.close()}>
    <form on.submit={submit()} on.input={@problem = ""}>
      <h2>"Log a report"</h2>
      <div class="pair">
        <label>
          "Store"
          <select value={edit @draft.place.store} on.change={@draft.place.counter = none}>
            for name in chain.desk.stores.keys() { <option value={name}>{name}</option> }
          </select>
        </label>
        <CounterField place={edit @draft.place}/>
      </div>
      <Account draft={edit @draft}/>
      <div class="pair">
        <label>
          "Reported by"
          <select value={edit @draft.source}>
            for source in Source.all { <option value={source.name}>{source.label}</option> }
          </select>
        </label>
        <label>"Name" <input value={edit @draft.from}/></label>
      </div>
      <label>"In their words" <textarea value={edit @draft.note}></textarea></label>
      if not @problem.is_empty() { <p class="danger" role="alert">{@problem}</p> }
      <footer>
        <button type="button" on.click={on.close()}>"Cancel"</button>
        <button class="primary">"Add to the queue"</button>
      </footer>
    </form>
  </dialog.AlertDialog>
}

view Account(edit draft: ReportDraft) {
  <div class="pair">
    <label>
      "What they say"
      <select value={edit @draft.kind}>
        for kind in Kind.all { <option value={kind.name}>{kind.label}</option> }
      </select>
    </label>
    if @draft.kind == :hours {
      <label>
        "For how long"
        <select value={edit @draft.dates.extent}>
          for extent in Extent.all {
            <option value={extent.name}>{extent_label(extent)}</option>
          }
        </select>
      </label>
    }
  </div>
  if @draft.kind == :hours {
    <HoursFields hours={edit @draft.hours} blank="They don't say"/>
    <DateFields dates={edit @draft.dates}/>
  } else {
    <div class="pair">
      <label>"Date of the visit" <input type="date" value={edit @draft.dates.day}/></label>
      <label>"Time of the visit" <input type="time" value={edit @draft.visit_time}/></label>
    </div>
    <small class="muted">
      "A visit after midnight is filed under the day that the store opened."
    </small>
  }
}
