// Every store's tidy hours.
import browser
import icons { Icon }
import widgets/toasts
import ../chain
import ../now
import ../rules/calendar { date_of }
import ../rules/finder
import ./door { Door }
import ./new_place { NewPlace }
import ./spreadsheet { Spreadsheet }

action copy_text() {
  skip if running

  if await Clipboard.write(finder.as_text(chain.desk.stores, now.today)) {
    toasts.show("Every store's hours were copied.", kind: :success)
  } else {
    toasts.show("This browser wouldn't copy them.", kind: :error)
  }
}

fn download_csv() {
  // Excel needs the byte-order mark to read the file as UTF-8.
  text = "\u{feff}{finder.as_csv(chain.desk.stores, now.today)}"
  Files.download(File([text], "hours-{date_of(now.today)}.csv"))
}

pub view Stores() {
  var is_adding = false

  <main class="sheet">
    <header>
      <hgroup>
        <h1>"Opening hours"</h1>
        <p>"What the store finder shows, with every change that's been applied."</p>
      </hgroup>
      <button on.click={@is_adding = true}><Icon name={icons.plus}/>"Add a store"</button>
      <button on.click={copy_text()}><Icon name={icons.clipboard}/>"Copy as text"</button>
      <button
        data-tip="Day by day, for yesterday and the next {finder.weeks_in_feed} weeks"
        on.click={download_csv()}
      >
        <Icon name={icons.download}/>"Download CSV"
      </button>
    </header>
    <Spreadsheet/>
    <div class="doors">
      for name, store in chain.desk.stores {
        <Door name={name} store={store}>
          <a class="button small" href="?screen=stores&store={name}" aria-label="Edit {name}">
            "Edit"
          </a>
        </Door>
      }
    </div>
    if chain.desk.stores.is_empty() {
      <p class="empty">"There are no stores yet. Add one to begin."</p>
    }
    if @is_adding { <NewPlace inside={none} on.close={@is_adding = false}/> }
  </main>
}
