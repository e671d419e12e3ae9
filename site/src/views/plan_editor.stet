// Edits a draft, and shows how it would do once, over a date range and permanently.
import ../chain
import ../now
import ../rules/draft { Dates, Draft, Extent }
import ../rules/preview { Outlook, Preview, outlook }
import ../rules/warnings { replacing_text }
import ../rules/words { date_text, plan_text, report_text, when_text }
import ./fields { DateFields, HoursFields }

pub fn outlook_for(draft: Draft, answering: Int?) -> Outlook {
  outlook(chain.desk, chain.tills, draft, answering, now.today)
}

pub view PlanEditor(edit draft: Draft, answering: Int?, proposed: Extent? = none) {
  <div class="editor">
    <div class="extents" role="radiogroup" aria-label="How long it lasts">
      for extent in Extent.all {
        <label class="extent">
          <input
            type="radio"
            name="extent"
            aria-label={extent.label}
            checked={@draft.dates.extent == extent}
            on.change={@draft.dates.extent = extent}
          />
          <strong>
            {extent.label} if extent == proposed {
              " " <span class="badge primary">"Proposed"</span>
            }
          </strong>
          <Prospect
            hint={extent.hint}
            outlook={outlook_for(
              Draft { ..@draft, dates: Dates { ..@draft.dates, extent } },
              answering,
            )}
          />
        </label>
      }
    </div>
    <HoursFields hours={edit @draft.hours} blank="As published"/>
    <DateFields dates={edit @draft.dates}/>
    if outlook_for(@draft, answering) is :ready(preview) { <Consequences preview={preview}/> }
  </div>
}

view Prospect(hint: Str, outlook: Outlook) {
  <span class="prospect">
    if outlook is :ready(preview) {
      (better, worse) = (preview.tally.better, preview.tally.worse)
      <span>{when_text(preview.plan.scope, preview.plan.weekdays, now.today)}</span>
      <span>
        if better + worse == 0 {
          "No sales to go by"
        } else {
          "{if preview.tally.is_partial { "Partly fits" } else { "Fits" }} {better.with_noun("day", "days")} of sales"
        }
        if worse > 0 { ", " <b class="danger">"goes against {worse}"</b> }
      </span>
    } else {
      {hint}
    }
  </span>
}

view Consequences(preview: Preview) {
  if not preview.warnings.notes.is_empty() or not preview.closes.is_empty() {
    <ul class="consequences">
      for id in preview.closes {
        report = (chain.desk.reports.get(id) else continue).report
        <li>"Closes the report “{report_text(report, now.today)}” at {report.place.name()}."</li>
      }
      for note in preview.warnings.notes { <li>{note}</li> }
    </ul>
  }
}

// The draft in a line, or else what's wrong with it.
pub view Summary(outlook: Outlook) {
  <p class="summary" role="status">
    match outlook {
      :ready(preview) => {
        <strong>"{preview.plan.place.name()}: {plan_text(preview.plan, now.today)}"</strong>
        if preview.warnings.takeover is some(day) {
          " "
          <small class="danger">"Another change takes over on {date_text(day, now.today)}."</small>
        }
        if preview.warnings.replaces is some(day) {
          " "
          <small class="danger">{replacing_text(day, now.today)}</small>
        }
        if not preview.closes.is_empty() {
          " "
          <small class="muted">
            "Also closes {preview.closes.size.with_noun("report", "reports")}."
          </small>
        }
      }
      :blocked(why) => <span class="danger">{why}</span>
    }
  </p>
}
