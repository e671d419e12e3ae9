// Edits a draft, and shows how it would do once, over a date range and permanently.
import ../chain
import ../now
import ../rules/draft { Dates, Draft, Extent }
import ../rules/preview { Outlook, Preview, outlook }
import ../rules/words { report_text, scope_text }
import ./fields { DateFields, HoursFields }

pub fn outlook_for(draft: Draft, answering: Int?) -> Outlook {
  outlook(chain.desk, chain.tills, draft, answering, now.today)
}

pub view PlanEditor(edit draft: Draft, answering: Int?, proposed: Extent? = none) {
  <div class="editor">
    <div class="extents" role="radiogroup" aria-label="How long it lasts">
      for extent in Extent.all {
        <label class="extent">
          <input
            type="radio"
            name="extent"
            aria-label={extent.label}
            checked={@draft.dates.extent == extent}
            on.change={@draft.dates.extent = extent}
          />
          <strong>
            {extent.label} if extent == proposed {
              " " <span class="badge primary">"Proposed"</span>
            }
          </strong>
          <Prospect
            outlook={outlook_for(
              Draft { ..@draft, dates: Dates { ..@draft.dates, extent } },
              answering,
            )}
          />
        </label>
      }
    </div>
    <HoursFields hours={edit @draft.hours} blank="As published"/>
    <DateFields dates={edit @draft.dates}/>
    if outlook_for(@draft, answering) is :ready(preview) { <Consequences preview={preview}/> }
  </div>
}

view Prospect(outlook: Outlook) {
  <span class="prospect">
    if outlook is :ready(preview) {
      (better, worse) = (preview.tally.better, preview.tally.worse)
      <span>{scope_text(preview.plan.scope, now.today)}</span>
      <span>
        if better + worse == 0 {
          "No sales to go by"
        } else {
          "Fits {better.with_noun("day", "days")} of sales"
        }
        if worse > 0 { ", " <b class="danger">"goes against {worse}"</b> }
      </span>
    } else {
      "Not as it stands"
    }
  </span>
}

view Consequences(preview: Preview) {
  if not preview.notes.is_empty() or not preview.closes.is_empty() {
    <ul class="consequences">
      for id in preview.closes {
        report = (chain.desk.reports.get(id) else continue).report
        <li>"Closes the report “{report_text(report, now.today)}” at {report.place.name()}."</li>
      }
      for note in preview.notes { <li>{note}</li> }
    </ul>
  }
}
