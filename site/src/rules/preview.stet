// What publishing a draft would do, worked out before the editor commits to it.
import ./calendar { Day }
import ./desk { Desk, is_closed_by, refusal_text }
import ./draft { Draft }
import ./evidence { Tally, tally }
import ./plan { Plan }
import ./sales { Till }
import ./store { Place, Store }
import ./warnings { Warnings, limits, warnings_for }

// `closes` has the other reports that it explains.
pub data Preview { plan: Plan, changed: Store, tally: Tally, closes: List<Int>, warnings: Warnings }

pub type Outlook = ready(Preview) | blocked(Text)

pub fn outlook(
  desk: Desk,
  tills: Map<Place, Till>,
  draft: Draft,
  answering: Int?,
  today: Day,
) -> Outlook {
  plan = draft.plan(today) catch mistake { return :blocked(mistake.message) }
  store = desk.store_at(plan.place) else return :blocked(refusal_text(:gone))
  if desk.objection(plan, answering) is some(refusal) {
    return :blocked(([Text(refusal_text(refusal))] + limits(plan, store, today).notes).join(" "))
  }

  changed = plan.applied_to(store)
  closes = desk.reports.keys().filter(id => {
    id != answering
      and desk.reports.get(id) is some(filed)
      and is_closed_by(filed, plan, store, changed)
  })

  var warnings = warnings_for(plan, store, changed, today)
  if answering is some(id)
      and desk.reports.get(id) is some(filed)
      and not filed.report.is_met_by(changed) {
    warnings.notes.push("The hours still won't agree with all that this report says.")
  }

  counts = if tills.get(plan.place) is some(till) { tally(plan, store, till) } else { Tally {} }
  :ready(Preview { plan, changed, tally: counts, closes, warnings })
}
