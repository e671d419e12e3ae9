// The fields that say what the hours are, and on which days.
import ../chain
import ../rules/calendar { Weekday }
import ../rules/draft { Dates, HoursDraft }
import ../rules/hours { ClockTime, hour, whole_day }
import ../rules/store { Place }
import ../rules/words { time_text }

// Every quarter of an hour from 4 am, so that the small hours follow the evening.
const quarters: List<ClockTime> = List.filled_by(96, at => (4 * hour + 15 * at) % whole_day)

// `blank` is what it's called when no time is chosen.
pub view TimeSelect(edit time: ClockTime?, blank: Str, ...select) {
  <select ... value={edit @time}>
    <option value="">{blank}</option>
    for quarter in quarters { <option value="{quarter}">{time_text(quarter)}</option> }
  </select>
}

pub view HoursFields(edit hours: HoursDraft, blank: Str) {
  <div class="fields">
    <label>
      "Opens" <TimeSelect time={edit @hours.opens} blank={blank} disabled={@hours.is_closed}/>
    </label>
    <label>
      "Closes" <TimeSelect time={edit @hours.closes} blank={blank} disabled={@hours.is_closed}/>
    </label>
    <label class="closed">
      <input type="checkbox" checked={edit @hours.is_closed}/>"Closed all day"
    </label>
  </div>
}

pub view DateFields(edit dates: Dates) {
  <div class="fields">
    if @dates.extent == :once {
      <label>"Day" <input type="date" value={edit @dates.day}/></label>
    } else {
      <label>"First day" <input type="date" value={edit @dates.first}/></label>
      if @dates.extent == :range {
        <label>"Last day" <input type="date" value={edit @dates.last}/></label>
      }
      <div class="weekdays" role="group" aria-label="Days of the week">
        for weekday in Weekday.all {
          <button
            type="button"
            aria-label={weekday.long}
            aria-pressed={@dates.weekdays.has(weekday)}
            on.click={@dates.toggle(weekday)}
          >
            {weekday.short}
          </button>
        }
      </div>
    }
  </div>
}

// Chooses between a store and its counters, if it has any.
pub view CounterField(edit place: Place) {
  live counters = chain.desk.stores.get(@place.store)?.counters.keys() else []

  if not @counters.is_empty() {
    <label>
      "Counter"
      <select value={edit @place.counter}>
        <option value="">"The whole store"</option>
        for name in @counters { <option value={name}>{name}</option> }
      </select>
    </label>
  }
}
