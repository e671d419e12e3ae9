// The list of reports, beside the one that's open.
import icons { Icon }
import widgets/tabs
import ../chain
import ../now
import ../rules/desk { Filed }
import ../rules/proposal { propose }
import ../rules/reasons { verdict_of }
import ../rules/words { statement_text, when_text }
import ./new_report { NewReport }
import ./outcome { status_label }
import ./review { Review, VerdictBadge }

type Tray = waiting | closed

pub view Queue(chosen: Int?) {
  var tray = Tray.waiting
  var is_logging = false
  live closed = chain.desk.closed()
  live listed = if @tray == :waiting { chain.waiting } else { @closed }
  live open_id = if chosen is some(id) and chain.desk.reports.has(id) {
    some(id)
  } else {
    chain.waiting.first()
  }

  <main class="queue" class.has-chosen={chosen is not none and chosen == @open_id}>
    <section class="reports" aria-label="Reports">
      <header>
        <tabs.Tabs
          id="tray"
          aria-label="Reports"
          items={Tray.all}
          selected={@tray}
          on.select={@tray = value}
        >
          view label(tray) {
            if tray == :waiting {
              "Waiting ({chain.waiting.size})"
            } else {
              "Closed ({@closed.size})"
            }
          }
        </tabs.Tabs>
        <button
          class="small"
          aria-label="Log a report"
          disabled={chain.desk.stores.is_empty()}
          on.click={@is_logging = true}
        >
          <Icon name={icons.plus}/>"Log"
        </button>
      </header>
      <tabs.Panel id="tray">
        <ul>
          for id in @listed {
            filed = chain.desk.reports.get(id) else continue
            <Row id={id} filed={filed} is_open={id == @open_id}/>
          }
        </ul>
        if @listed.is_empty() {
          <p class="none">
            if @tray == :waiting {
              "No reports are waiting."
            } else {
              "No reports have been closed yet."
            }
          </p>
        }
      </tabs.Panel>
    </section>
    if @open_id is some(id) and chain.desk.reports.get(id) is some(filed) {
      <Review key={id} id={id} filed={filed}/>
    } else {
      <article class="all-done">
        <p class="sign" data-verdict="done">"All clear"</p>
        if chain.desk.stores.is_empty() {
          <p>"There are no stores yet. " <a href="?screen=stores">"Add the first one."</a></p>
        } else {
          <p>"No reports are waiting. " <a href="?screen=stores">"See every store's hours."</a></p>
        }
      </article>
    }
    if @is_logging and chain.desk.stores.keys().first() is some(store) {
      <NewReport store={store} on.close={@is_logging = false}/>
    }
  </main>
}

view Row(id: Int, filed: Filed, is_open: Bool) {
  live report = filed.report

  <li>
    <a href="?report={id}" aria-current={if is_open { "true" }}>
      <strong class="place">{@report.place.name()}</strong>
      <span class="says">{statement_text(@report.says)}</span>
      <small class="when">{when_text(@report.scope, @report.weekdays, now.today)}</small>
      if filed.status is :waiting {
        <VerdictBadge verdict={verdict_of(propose(chain.desk, chain.tills, @report))}/>
      } else {
        <span class="badge">{status_label(filed.status)}</span>
      }
    </a>
  </li>
}
