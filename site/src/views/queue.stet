// The list of reports, beside the one that's open.
import ../chain
import ../now
import ../rules/desk { Filed }
import ../rules/proposal { propose }
import ../rules/reasons { verdict_of }
import ../rules/words { statement_text, when_text }
import ./review { Review, VerdictBadge }

// A store's reports are kept together, since one change often answers several of them.
pub live waiting = chain.desk.stores.keys().flat_map(name => {
  chain.desk.reports.keys().filter(id => {
    chain.desk.reports.get(id) is some(filed)
      and filed.status is :waiting
      and filed.report.place.store == name
  })
})

pub view Queue(chosen: Int?) {
  live open_id = if chosen is some(id) { some(id) } else { @waiting.first() }

  <main class="queue" class.has-chosen={chosen is not none}>
    <section class="reports" aria-label="Reports">
      <ul>
        for id in @waiting {
          filed = chain.desk.reports.get(id) else continue
          <Row id={id} filed={filed} is_open={id == @open_id}/>
        }
      </ul>
    </section>
    if @open_id is some(id) and chain.desk.reports.get(id) is some(filed) {
      <Review key={id} filed={filed}/>
    }
  </main>
}

view Row(id: Int, filed: Filed, is_open: Bool) {
  live report = filed.report

  <li>
    <a href="?report={id}" aria-current={if is_open { "true" }}>
      <strong class="place">{@report.place.name()}</strong>
      <span class="says">{statement_text(@report.says)}</span>
      <small class="when">{when_text(@report.scope, @report.weekdays, now.today)}</small>
      <VerdictBadge verdict={verdict_of(propose(chain.desk, chain.tills, @report))}/>
    </a>
  </li>
}
