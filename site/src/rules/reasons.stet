// Why a proposal is what it is, in words for the editor.
import ./calendar { Day }
import ./hours { Hours }
import ./plan { closed_days_in }
import ./proposal { Proposal, year }
import ./report { Report }
import ./sales { Takings }
import ./store { Store }
import ./words { date_text, dates_text, day_text, hours_text, time_text }

pub table Verdict | label: Str {
  one_day         | "One day"
  season          | "A season"
  so_far          | "Too soon to say"
  weekly          | "New weekly hours"
  no_change       | "No change"
  needs_editor    | "Needs a look"
}

pub fn verdict_of(proposal: Proposal) -> Verdict {
  match (proposal.finding, proposal.plan?.scope) {
    (:too_early, _) => :so_far
    (:overridden(_) | :outside_store | :overlapping | :needs_times, _) => :needs_editor
    (_, some(:once(_))) => :one_day
    (_, some(:range(_))) => :season
    (_, some(:onward(_))) => :weekly
    (_, none) => :no_change
  }
}

// `takings` are those of the report's place and day.
pub fn reason_for(
  proposal: Proposal,
  report: Report,
  store: Store,
  takings: Takings?,
  today: Day,
) -> Text {
  date = day_text(report.day(), today)
  shown = store.shown(report.place.counter, report.day())
  agreeing = agreeing_text(proposal, today)
  reason: Text = match proposal.finding {
    :alone => "The sales of {date} bear this out, and no run of comparable days does."
    :unchecked => "No sales can confirm this or rule it out, so it rests on the report alone."
    :ended => "{agreeing} Then they stop doing so."
    :as_last_year(then) => {
      (first, last) = (date_text(then.first, today), date_text(then.last, today))
      outlook = if proposal.plan?.scope.last() == then.last + year {
        "it should end in the same week this time"
      } else {
        "it's due to end, and only the days so far change"
      }

      "{agreeing} The same happened from {first} to {last}, so {outlook}."
    }
    :too_early =>
      "{agreeing} That's not long enough to call it the new week, so only those days change."
    :under_exception =>
      "{agreeing} But what's already published for {date} would outrank any longer change."
    :settled =>
      "{agreeing} It hasn't let up since, and nothing from a year ago shows it to be a season."
    :as_stated => "The report gives its own dates. {agreeing}"
    :already_right => if report.scope is :once(_) {
      "The store finder shows “{hours_text(shown)}” for {date}, which agrees with the report."
    } else {
      already_shown_text(report, store, today)
    }
    :overridden(day) => {
      hours = hours_text(store.shown(report.place.counter, day))
      "This is published, but another change overrides it. The store finder shows “{hours}” for {day_text(day, today)}. If that's wrong, change or withdraw it under Stores."
    }
    :contradicted => if report.scope is :once(_) and takings is some(known) {
      contradiction_text(date, shown, known)
    } else {
      "The latest sales within these dates don't bear it out."
    }
    :outside_store => {
      store_hours = hours_text(store.shown(none, report.day()))
      "A counter is never shown open while its store is closed, and the store shows “{store_hours}” for {date}. If that's wrong, change the store's hours first."
    }
    :overlapping => "The store's hours for {date} run into the next day's, so no change to that day alone explains this."
    :needs_times => "The store finder shows “{hours_text(shown)}” for {date}, and no sales say what the hours really were. Fill in both times to apply this."
  }

  if proposal.plan is some(plan) and plan.place != report.place {
    return "It wasn't just the counter, but the whole store. {reason}"
  }

  reason
}

fn already_shown_text(report: Report, store: Store, today: Day) -> Text {
  closed = closed_days_in(store, report.place.counter, report.scope, report.weekdays)
  if closed.is_empty() or report.says.fits(:closed) {
    return "The store finder already shows this for all of these days."
  }

  "The store finder already shows this, except that it's closed on {dates_text(closed, today)}."
}

fn agreeing_text(proposal: Proposal, today: Day) -> Text {
  found = proposal.run else return ""
  first = found.agreeing.first() else return "No sales can confirm it yet."
  last = found.agreeing[found.agreeing.size - 1]
  verdict = if proposal.is_partial {
    "point to this, though the other end of the day may be wrong too"
  } else {
    "fit these hours"
  }

  if first == last { return "The sales of {day_text(first, today)} {verdict}." }

  noun = if found.weekdays is [only] { only.long } else { "day" }
  "The sales of {found.agreeing.size} {noun}s from {date_text(first, today)} to {date_text(last, today)} {verdict}."
}

fn contradiction_text(date: Str, shown: Hours, known: Takings) -> Text {
  facts = match known {
    :nothing => "Nothing was sold on {date}."
    :sold(sales) => "On {date}, sales ran from {time_text(sales.first)} to {time_text(sales.last)}."
  }

  if known.misfit(shown) == 0 {
    return "{facts} That fits the published hours, and not the report."
  }

  "{facts} That doesn't bear out the report, though it doesn't fit the published hours either."
}
