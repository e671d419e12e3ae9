import ./rules/fixtures { on }
import ./rules/proposal { Finding, propose }

test "each report is read as the story has it, on whichever weekday the page is opened" {
  monday = on("2027-01-04")
  (filled, sold) = (desk(monday), tills(monday, monday + each(0..7)))
  proposals = filled.reports.values().map(filed => propose(filled, sold, filed.report))
  season = Finding.as_last_year(Range { first: monday - 399, last: monday - 325 })
  expect proposals.map(proposal => proposal.finding) == [
    season, season, season, :settled, :settled, :ended, :alone, :alone, :as_stated, :contradicted,
    :too_early, :outside_store, :already_right, :settled, :settled,
  ]
  for proposal in proposals {
    if proposal.plan is some(plan) and proposal.finding != :too_early {
      expect unpublished(monday).any(
        real => (real.place, real.scope, real.adjustment)
          == (plan.place, plan.scope, plan.adjustment)
      )
    }
  }
}
