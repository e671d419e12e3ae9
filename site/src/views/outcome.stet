// What became of a report that's been closed, and the way to undo it.
import ../chain
import ../now
import ../rules/desk { Filed, Status }
import ../rules/store { Store }
import ../rules/words { date_text, plan_text, report_text }
import ./door { Door }
import ./evidence_chart { EvidenceChart }

pub table status_label(status: Status) -> Str {
  :waiting      => "Waiting"
  :applied(_)   => "Applied"
  :explained(_) => "Explained"
  :rejected(_)  => "Rejected"
}

pub view Outcome(id: Int, filed: Filed, store: Store) {
  live amendment = if filed.amendment() is some(number) {
    chain.desk.amendments.get(number)
  } else {
    none
  }

  live others = chain.desk.closed_with(id)

  fn undo() {
    if filed.amendment() is some(number) { chain.withdraw(number) } else { chain.reopen(id) }
  }

  <section
    class="finding"
    data-verdict={if filed.status is :rejected(_) { "no_change" } else { "done" }}
    aria-label="Outcome"
  >
    <p class="sign">{status_label(filed.status)}</p>
    <div role="status">
      if @amendment is some(made) {
        <h2>{plan_text(made.plan, now.today)}</h2>
        <p class="reason">
          "Published for {made.plan.place.name()} on {date_text(made.made, now.today)}."
        </p>
      } else {
        <h2>"The hours were left as they were"</h2>
        if filed.status is :rejected(reason) { <p class="reason">{reason}</p> }
      }
    </div>
  </section>
  <EvidenceChart
    report={filed.report}
    place={@amendment?.plan.place else filed.report.place}
    scope={@amendment?.plan.scope else filed.report.scope}
    store={store}
    changed={store}
  />
  <div class="results">
    <Door name={filed.report.place.store} store={store}></Door>
    if not @others.is_empty() {
      <section class="panel others">
        <h3>"Closed by the same change"</h3>
        <ul>
          for other in @others {
            report = (chain.desk.reports.get(other) else continue).report
            <li>
              <a href="?report={other}">
                "{report.place.name()}: {report_text(report, now.today)}"
              </a>
            </li>
          }
        </ul>
      </section>
    }
  </div>
  <footer class="action-bar">
    <button on.click={undo()}>
      if @amendment is none { "Reopen" } else { "Undo this change" }
    </button>
    <p></p>
    if chain.desk.next_after(id) is some(next) {
      <a class="button primary" href="?report={next}">"Next report"</a>
    } else {
      <a class="button primary" href="?">"Done"</a>
    }
  </footer>
}
