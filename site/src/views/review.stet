// One report, with what the page makes of it.
import ../chain
import ../now
import ../rules/desk { Filed }
import ../rules/proposal { Proposal, propose }
import ../rules/reasons { Verdict, reason_for, verdict_of }
import ../rules/report { Report }
import ../rules/store { Store }
import ../rules/words { date_text, hours_text, plan_text, report_text }
import ./decision { Decision }
import ./outcome { Outcome }

pub view Review(id: Int, filed: Filed) {
  <article class="review" id="review" tabindex="-1">
    store = chain.desk.store_at(filed.report.place) else return
    <Heading report={filed.report}/>
    if filed.status is :waiting {
      report = filed.report.refiled(store)
      proposal = propose(chain.desk, chain.tills, report)
      <Finding report={report} store={store} proposal={proposal}/>
      <Decision id={id} report={report} store={store} proposal={proposal}/>
    } else {
      <Outcome id={id} filed={filed} store={store}/>
    }
  </article>
}

view Heading(report: Report) {
  <header>
    <a class="back" href="?">"← All reports"</a>
    <p class="eyebrow">{report.place.name()}</p>
    <h1>{report_text(report, now.today)}</h1>
    <p class="quote">
      if not report.note.is_empty() { <q>{report.note}</q> " " }
      <small>
        if not report.from.is_empty() { "{report.from} · " }
        "{report.source.label} · received {date_text(report.received, now.today)}"
      </small>
    </p>
  </header>
}

view Finding(report: Report, store: Store, proposal: Proposal) {
  live verdict = verdict_of(proposal)

  <section class="finding" data-verdict={@verdict} aria-label="Proposal">
    <p class="sign">{@verdict.label}</p>
    <div>
      if proposal.plan is not none { <p class="lead">"The smallest change that explains it"</p> }
      <h2>
        if proposal.plan is some(plan) {
          {plan_text(plan, now.today)}
        } else {
          "Published: {hours_text(store.shown(report.place.counter, report.day()))}"
        }
      </h2>
      <p class="reason">
        {reason_for(proposal, report, store, chain.takings(report.place, report.day()), now.today)}
      </p>
    </div>
  </section>
}

pub view VerdictBadge(verdict: Verdict) {
  <span class="badge verdict" data-verdict={verdict}>{verdict.label}</span>
}
