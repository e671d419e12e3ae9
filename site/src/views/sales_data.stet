// Where the sales come from, how much of them there is, and the way to start again.
import fields
import icons { Icon }
import router
import uploads
import extra/data_table { DataTable, column }
import widgets/dialog
import ../chain
import ../now
import ../rules/receipts { Receipts, longest_closed_gap, read_receipts }
import ../rules/store { Place }
import ../rules/words { date_text }

pub view SalesData() {
  <main class="sheet">
    <header>
      <hgroup>
        <h1>"Sales"</h1>
        <p>
          "Each day's first and last sale show when a place was really open. Nothing leaves this browser."
        </p>
      </hgroup>
    </header>
    <div class="sides">
      <div class="stack"><Importer/><StartOver/></div>
      <Coverage/>
    </div>
  </main>
}

data Message { text: Text, is_problem: Bool }

view Importer() {
  var messages = List<Message>()

  action read_files(files: List<File>) {
    queue if running

    @messages = []
    for file in files {
      text = await Files.read_text(file)
      @messages.push(add_file(Files.name(file), text))
    }
  }

  <section class="panel stack">
    <h2>"Add sales from a file"</h2>
    <p>
      "It needs a row for each sale, or just for each day's first and last, in the store's own time."
    </p>
    <pre>
      "store,counter,time\nNorthgate,,2027-01-08 07:04\nNorthgate,Pharmacy,2027-01-08 20:51"
    </pre>
    <p class="muted">
      "A sale after midnight counts for the day that the store opened. A gap of up to {longest_closed_gap} days counts as closed, and a longer one as unknown."
    </p>
    <uploads.DropZone class="empty" on.files={read_files(value)}>
      <uploads.FileButton class="primary" accept=".csv,.tsv,.txt" on.files={read_files(value)}>
        <Icon name={icons.upload}/>"Choose CSV files"
      </uploads.FileButton>
      <small>"or drop them here"</small>
    </uploads.DropZone>
    for at, message in @messages key at {
      <p class="alert" class.warning={message.is_problem} role="status">{message.text}</p>
    }
  </section>
}

fn add_file(name: Str, text: Text?) -> Message {
  content = text else return Message { text: "{name} isn't UTF-8 text.", is_problem: true }
  receipts = read_receipts(content, chain.desk, now.today) catch problem {
    return Message { text: "Nothing was added from {name}. {problem.why}", is_problem: true }
  }

  if not chain.add_sales(receipts) {
    return Message {
      text: "This browser has no room to keep the sales in {name}.",
      is_problem: true,
    }
  }

  Message {
    text: account_of(name, receipts),
    is_problem: receipts.count == 0 or not receipts.strangers.is_empty(),
  }
}

fn account_of(name: Str, receipts: Receipts) -> Text {
  var text = "Read {receipts.count.with_noun("sale", "sales")} from {name}."
  if receipts.untimely > 0 {
    text.add(
      " Left out {receipts.untimely} from a day that isn't over, or from over five years ago."
    )
  }

  if not receipts.strangers.is_empty() {
    text.add(
      " Left out the rows of places that aren't under Stores, such as {receipts.strangers.join(", ")}."
    )
  }

  text
}

data Covered { place: Text, days: Int, dates: Text }
pub Covered is fields.Fields

fn covered(place: Place) -> Covered {
  days = chain.tills.get(place)?.keys() else []
  dates = if days.min() is some(first) and days.max() is some(last) {
    "{date_text(first, now.today)} – {date_text(last, now.today)}"
  } else {
    "No sales yet"
  }

  Covered { place: place.name(), days: days.size, dates }
}

view Coverage() {
  live rows = chain.desk.places().map(place => covered(place))
  live columns = [
    column("place", "Place"),
    column("dates", "Sales known", sortable: false),
    column("days", "Days"),
  ]
  live table = data_table.table(@rows, row => row.place, @columns)

  <section class="panel coverage">
    <DataTable table={@table} label="Sales known" empty="Add a store first, under Stores."/>
  </section>
}

action start_over(with_sample: Bool) {
  skip if running

  detail = "Every store, report, change and sale here will be erased."
  if await dialog.confirm(
    "Start over?",
    detail: detail,
    accept: "Erase and start over",
    is_destructive: true,
  ) {
    chain.start_over(with_sample)
    if with_sample { router.push("?") } else { router.push("?screen=stores") }
  }
}

action forget_sales() {
  skip if running

  if await dialog.confirm(
    "Forget the sales from your files?",
    accept: "Forget them",
    is_destructive: true,
  ) {
    chain.forget_sales()
  }
}

view StartOver() {
  <section class="panel stack">
    <h2>"Start over"</h2>
    if chain.is_sample {
      <p>
        "The sample chain and its sales are made up. For your own, start with no stores, add them, and then add their sales."
      </p>
    }
    <div class="row">
      <button on.click={start_over(false)}>"Start with no stores"</button>
      <button on.click={start_over(true)}>"Start with the sample"</button>
      if chain.has_imports {
        <button on.click={forget_sales()}>"Forget added sales"</button>
      }
    </div>
  </section>
}
