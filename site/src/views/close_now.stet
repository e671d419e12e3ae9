// The buttons that close a store, or one of its counters, for the rest of the day.
import icons { Icon }
import widgets/dialog
import widgets/toasts
import ../chain
import ../now
import ../rules/closing { closing_text }
import ../rules/desk { Refusal, refusal_text }
import ../rules/store { Place, Store }

action close(place: Place, store: Store) {
  skip if running

  (date, time) = now.refresh()
  plan = chain.desk.closing_at(place, date, time) catch refusal { return refuse(place, refusal) }
  detail = closing_text(plan, store, date, time)
  if not await dialog.confirm("Close {place.name()} now?", detail: detail, accept: "Close it") {
    return
  }

  is_saved = chain.close_now(place, date, time) catch refusal { return refuse(place, refusal) }
  if is_saved { toasts.show("The change was published.", kind: :success) }
}

// It stays until it's dismissed, since the editor may have looked away after the yes.
fn refuse(place: Place, refusal: Refusal) {
  text = "Nothing was published for {place.name()}. {refusal_text(refusal)}"
  toasts.show(text, kind: :error, duration: 0s)
}

pub view CloseNow(name: Str, store: Store) {
  <div class="row closings">
    for place in store.places(name) key place.name() {
      if store.open_day(place.counter, now.today, now.clock) is none { continue }
      <button on.click={close(place, store)}>
        <Icon name={icons.door_closed}/>
        if place.counter is some(counter) { "Close {counter} now" } else { "Close now" }
      </button>
    }
  </div>
}
