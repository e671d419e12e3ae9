// Where the whole chain's hours are loaded from a spreadsheet, and downloaded as one.
import browser
import icons { Icon }
import uploads
import widgets/dialog
import ../chain
import ../now
import ../rules/calendar { date_of }
import ../rules/desk { Standing }
import ../rules/download { for_editing }
import ../rules/words { date_text }
import ./load_dialog { Chosen, LoadDialog }

const example = """
  store,counter,kind,days,first,last,opens,closes
  Elm,,usual,Mon-Sat,,,9:00,21:00
  Elm,Pharmacy,usual,Mon Wed Fri,,,9 am,6 pm
  *,,once,,3/28/2027,,closed,
  *,Pharmacy,range,,2027-07-01,2027-08-31,,17:00
  Elm,,permanent,Sun,2027-09-05,,10:00,16:00
  """

fn download() {
  // Excel needs the byte-order mark to read the file as UTF-8.
  text = "\u{feff}{for_editing(chain.desk)}"
  Files.download(File([text], "hours-for-editing-{date_of(now.today)}.csv"))
}

pub view Spreadsheet() {
  var chosen: Chosen? = none

  action read_file(files: List<File>) {
    restart if running

    file = files.first() else return
    text = await Files.read_text(file)
    @chosen = Chosen { name: Files.name(file), text }
  }

  <section class="panel spreadsheet" aria-label="Hours from a spreadsheet">
    <div class="stack">
      <h2>"Hours from a spreadsheet"</h2>
      <p class="muted">
        "Add stores, holidays and seasons from a CSV file like this one. You'll see a preview first."
      </p>
      <div class="row">
        <uploads.FileButton accept=".csv,.tsv,.txt" multiple={false} on.files={read_file(value)}>
          <Icon name={icons.upload}/>"Load hours"
        </uploads.FileButton>
        <button on.click={download()}><Icon name={icons.download}/>"Download for editing"</button>
      </div>
    </div>
    <pre>{example}</pre>
    <Format/>
    <Loads/>
  </section>
  if @chosen is some(file) { <LoadDialog file={file} on.close={@chosen = none}/> }
}

view Format() {
  <details>
    <summary>"How to fill it in"</summary>
    <ul>
      <li>"The columns may be in any order. Capitals don't matter in names."</li>
      <li>
        <code>"kind"</code>
        " is usual, once, range or permanent. Only range has a last day, and usual has no dates."
      </li>
      <li>
        <code>"days"</code>
        " is like Mon-Fri or Mon Wed Sat. Blank means every day, and once leaves it blank."
      </li>
      <li>
        "Dates are like 2027-03-28, or month first, 3/28/2027. Times are like 21:00, 9 pm or 9:00:00 PM, on the quarter hour. Hours may run past midnight."
      </li>
      <li>
        <code>"closed"</code>
        " under opens closes all day. In a change, a blank time stays as published."
      </li>
      <li>
        <code>"usual"</code>
        " rows add a place, which is closed on the days that they don't name. To change the week of a place that's here already, use a permanent row."
      </li>
      <li>
        "In a change, the store " <code>"*"</code>
        " means every store. With a counter, it means that counter wherever there's one."
      </li>
      <li>
        "Changes are applied in the order of their rows. One that its place already has is skipped."
      </li>
    </ul>
  </details>
}

action withdraw(standing: Standing) {
  skip if running

  changes = standing.changes.with_noun("change", "changes")
  if await dialog.confirm(
    "Withdraw {standing.load.file}?",
    detail: "That takes away {changes}. Any reports that they closed go back in the queue, and the places stay.",
    accept: "Withdraw it",
  ) {
    chain.withdraw_load(standing.load)
  }
}

view Loads() {
  live loads = chain.desk.loads()

  if not @loads.is_empty() {
    <ul class="list loads" aria-label="Files that were loaded">
      for standing in @loads key standing.load.id {
        (file, date) = (standing.load.file, date_text(standing.made, now.today))
        <li>
          <div>
            {file} " "
            <small>
              "Loaded {date}, with {standing.changes.with_noun("change", "changes")} still published"
            </small>
          </div>
          <button
            class="ghost small"
            aria-label="Withdraw {file}, loaded {date}"
            on.click={withdraw(standing)}
          >
            "Withdraw"
          </button>
        </li>
      }
    </ul>
  }
}
