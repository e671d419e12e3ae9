// Where the editor applies a waiting report, as proposed or otherwise, or rejects it.
import router
import widgets/dialog
import widgets/toasts
import ../chain
import ../rules/desk { refusal_text }
import ../rules/draft { Draft, extent_of }
import ../rules/proposal { Finding, Proposal }
import ../rules/report { Report }
import ../rules/store { Store }
import ./comparable_days { ComparableDays }
import ./evidence_chart { EvidenceChart }
import ./plan_editor { PlanEditor, Summary, outlook_for }

pub view Decision(id: Int, report: Report, store: Store, proposal: Proposal) {
  var draft = Draft.answering(report, proposal, store)
  var is_editing = proposal.plan is not none or proposal.finding == :needs_times
  var is_rejecting = false
  live outlook = outlook_for(@draft, id)
  live changed = if @is_editing and @outlook is :ready(preview) { preview.changed } else { store }

  // The address keeps the report open, so that a second click can't land on the next one's button.
  fn apply() {
    :ready(preview) = @outlook else return
    router.replace("?report={id}")
    _ = chain.publish(preview.plan, id) catch refusal {
      toasts.show(refusal_text(refusal), kind: :error)
    }
  }

  fn reject(reason: Str) {
    router.replace("?report={id}")
    chain.reject(id, reason) catch refusal { toasts.show(refusal_text(refusal), kind: :error) }
  }

  <EvidenceChart
    report={report}
    place={@draft.place}
    scope={proposal.plan?.scope else report.scope}
    store={store}
    changed={@changed}
  />
  if @is_editing {
    <section class="panel" aria-label="The change">
      <PlanEditor
        draft={edit @draft}
        answering={id}
        proposed={proposal.plan.map(plan => extent_of(plan.scope))}
      />
    </section>
  }
  <ComparableDays day={report.day()} place={@draft.place} store={store} changed={@changed}/>
  <footer class="action-bar">
    if @is_editing {
      <Summary outlook={@outlook}/>
      <button on.click={@is_rejecting = true}>"Reject…"</button>
      <button class="primary" disabled={@outlook is :blocked(_)} on.click={apply()}>
        {@draft.dates.extent.verb}
      </button>
    } else {
      <p class="muted">"No change is proposed."</p>
      <button on.click={@is_editing = true}>"Change the hours anyway"</button>
      <button class="primary" on.click={@is_rejecting = true}>"Reject…"</button>
    }
  </footer>
  if @is_rejecting {
    <RejectDialog
      suggested={usual_reason(proposal.finding)}
      on.reject={reject(value)}
      on.close={@is_rejecting = false}
    />
  }
}

table usual_reason(finding: Finding) -> Str {
  :already_right => "The published hours already agree."
  :contradicted  => "The sales don't bear it out."
  :outside_store => "The store itself was closed then."
  else           => ""
}

view RejectDialog(suggested: Str, on.reject: Text, on.close) {
  var reason: Text = suggested

  <dialog.Dialog aria-label="Reject this report" on.close={on.close()}>
    <form on.submit={on.reject(@reason.trim())}>
      <h2>"Reject this report?"</h2>
      <label>"Reason" <input value={edit @reason} autofocus/></label>
      <footer>
        <button type="button" on.click={on.close()}>"Cancel"</button>
        <button class="primary">"Reject report"</button>
      </footer>
    </form>
  </dialog.Dialog>
}
