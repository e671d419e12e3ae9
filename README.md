# Are These the Right Hours

A queue of reported changes to a chain's store hours. It sets each report against the published
hours and the first and last sales of comparable days, and works out whether it describes one day, a
season or a new weekly schedule. It's a web page with no server, and keeps everything in the browser.
It's written in Stet, whose pages are experimental, and has been tried only in Chromium.

    stet run --watch    # serves it at http://127.0.0.1:8080
    stet test           # runs the tests
    stet prove          # proves the claims
    stet release        # writes the site to site/dist

The site works in any folder of a website, and `stet test --scripts` tries it in two. Copies on the
same website share what's saved in the browser. Another script times a load of 100 stores and 1,000
changes, which takes under a second. The browser has room for about ten times as many.

## Using it

It opens on a made-up chain with 15 reports.

- **Reports.** Read the proposal and its chart, whose days are also listed under it. Apply it once,
  for a date range or permanently, with any edits, or reject it. Other reports that it explains are
  closed. A decision can be undone.
- **Stores.** Every store's tidy hours, to read, copy or download. Add stores and counters here, or
  change hours without a report, or close a place now. Load a whole chain's hours from a
  spreadsheet, or download them for editing. "Download CSV" has a row for each place and day, for
  yesterday and the 13 weeks from today.
- **Sales.** Add a CSV file with the columns `store`, `time` and, if needed, `counter`. Start over
  here to use your own stores.

If the browser's storage is full, a notice says that a change couldn't be saved. The change shows in
that tab until it's reloaded, and is kept only if a later save succeeds. A file of hours that can't
be saved isn't loaded at all, even in that tab.

## Closing now

A store's page has "Close now", and a button for each counter, while that place is shown open. It
asks first, and then publishes an ordinary one-day change. The place closes at the time of the
press, rounded down to the quarter hour, and its opening time stays. If that leaves it no time shown
open, it's closed all day.

- After midnight, the change is for the day that the store opened, and the next day's hours stand.
  "Download CSV" has that day too, since it begins with yesterday.
- The change names both times if it closes after 8 am on the next day, since one alone can't.
- If one day's hours run on into the next's, a press ends only the earlier day's. The question says
  that the place will still be shown open, and a second press closes it.
- The change is worked out again at the yes, from the newest hours and the time of the press. If the
  place wasn't open then, or has gone, nothing is published, and the page says why.
- It never adds open time. Ending a store's night early can, in rare cases, move a counter's small
  hours to the morning, and so make sense of a permanent change that had been passed over. If that
  would show the counter open for longer, the store is closed all day instead, as the question says.
- While it's the store's newest change, withdrawing it brings back exactly the hours from before.
  Unlike any other undo, that doesn't apply the store's other changes afresh, which could alter work
  that an earlier release saved.

When an earlier change or a load is withdrawn, a closing cuts the hours that remain at the same
moment as before. If that leaves no time, the place is closed all day. If they end sooner, they
stand. This goes for counters, and for closings that an earlier release saved. One that such a
release has already stretched is put right by the next withdrawal at its store.

- The closing is then listed and downloaded as what it has come to, such as "Closed all day". One
  that was for all day gives back any time that now lies before the press.
- A newer one-day change can still reopen the day. If it did so with a closing time alone, it still
  does, and takes its opening time from the hours that remain.
- A closing that's loaded from a download is an ordinary change, with no moment of its own.

## Hours from a spreadsheet

"Load hours" takes a CSV file with these eight columns, in any order. Any others are ignored, and so
are blank rows. Names match as they do for sales.

    store,counter,kind,days,first,last,opens,closes
    Elm,,usual,Mon-Sat,,,9:00,21:00
    Elm,Pharmacy,usual,Mon Wed Fri,,,9 am,6 pm
    *,,once,,3/28/2027,,closed,
    *,Pharmacy,range,,2027-07-01,2027-08-31,,17:00
    Elm,,permanent,Sun,2027-09-05,,10:00,16:00

- `kind` is `usual`, `once`, `range` or `permanent`. Only `range` has a last day, and `usual` has no
  dates.
- `days` is blank for every day, and always for `once`. A stretch such as `Fri-Mon` goes on through
  the weekend.
- A date has all four digits of its year, and is month first if it has slashes. A time is on the
  quarter hour, and has its minutes, or am or pm. Midnight is 0:00 or 12 am. Hours may run past it.
- `closed` under opens closes all day, and leaves closes blank. In a change, a blank time is "As
  published".
- `usual` rows are taken first, and add a place, which is closed on the days that they don't name. A
  place that's there already is skipped if its usual week is the same, and is a mistake otherwise.
- In a change, the store `*` is every store, including the file's new ones. With a counter, it's
  that counter wherever there's one. It's a mistake if that's nowhere. A store whose name really is
  `*` is written `'*`. The download also puts a `'` before a name that a spreadsheet would take for
  a formula or a number, and a load takes it off again.

A mistake stops the whole file, and the first 20 lines that have one are each given a reason.
Otherwise there's a preview. It has the counts, the reports that will close, and an entry for each
line of changes, with the warnings that it would get by hand after the lines above it. A warning is
given once, with the places that it's true of.

Changes are applied in the order of their rows, and each place gets an ordinary published change.
They differ from those made by hand in three ways:

- One that alters nothing yet is still kept.
- One that its place had before this load is skipped. That's a change of the same kind, dates and
  times, on the same days. The preview says where something newer overrides it, even for a day. One
  that has been withdrawn is published again, and a new one that a file gives twice is published
  twice.
- Reports are judged once the whole file is in. A waiting one that's then true, and wasn't before,
  is closed as explained by the last row that made it true.

A load is listed under Stores for as long as any of its changes is published. Withdrawing it takes
those away at once, so its reports are judged only by the hours before and after. Its places stay.

"Download for editing" has every usual week, and every published change in the order that they were
applied. Loading it into a page with no stores gives every place the same hours on every day.

- So that an old change can't stop that, a page with no stores takes dates that are over five years
  ago, back to the start of 2022, and the preview warns of them. Elsewhere such a date is a mistake,
  unless its change is skipped.
- Work that an earlier release saved may come back differently, since a load applies its changes
  afresh under today's rules, as an undo does. A closure that a longer range replaced there is
  closed again, an exception may take another time where it named only one, and a counter's small
  hours may come out at the other end of the day.

## How a report is read

A day's sales fit its hours if the first and the last are within 30 minutes inside each end, or 10
outside. The page looks 26 weeks back from a report, and on to the latest sales, for the dates and
weekdays on which a change fits the sales better than the published hours do, and takes no more of
them than that needs. A sale over 30 minutes outside a time that the change moves always counts
against it. A run of days passes over one that's against it, and over more only if there are about
twice as many for it on each side.

A day's sales also count against a later closing if the last is over 90 minutes before it, and
against an earlier opening if the first is over 90 minutes after it. Opening a closed day moves both
times, and a counter goes by the hours that it would be shown with. So a proposed time can still be
up to 90 minutes out. A day with no sales isn't judged in this way. Nor is the day's other time, but
if the sales fall that far short of it, the page says so, and not that they fit the longer day.

| The sales show | It proposes |
|-|-|
| only the report's day, or can't say | one day |
| a run that has ended | those dates |
| a run that goes on, and came and went a year ago, give or take 4 weeks | a season that ends 52 weeks after that one did, or the dates so far if that's past |
| a run that goes on, with 3 days or more that span 2 weeks | a new weekly schedule |
| a newer run than that | only the dates so far |
| nothing against dates that the report itself gives, or 3 days for them since | those dates |
| that the report is wrong | no change |

A report of a date range, or from a date on, starts sooner only if the sales bear it out on the last
day before its dates that the change would alter. Otherwise, even if that day's sales are unknown,
it keeps its first day, and its reason counts no earlier days' sales.

On a day for which a store's own sales are known, even if there were none, its counters' sales count
as the store's too, in proposals, the chart and the comparable days. A day that's unknown for the
store stays unknown, and a store's sales never count as a counter's.

If a counter was shut on a report's one day because its whole store was, the change is proposed for
the store. A report that's published already, but is overridden on one of its days, needs a look,
and the page names that day.

## How date ranges combine

A date range leaves alone each day on which its place is closed by a shorter range that lies wholly
within its dates, and the page names those days before it's applied. So to reopen a closure,
withdraw it, or give hours for its own dates or for part of them. A closure goes by the dates that
it was given, even if it's for only some weekdays. It stands under another closure, but not on a day
that another range has reopened.

Those days don't count against a report of the longer range, and nor do their sales. If the rest of
the report is published, it needs no change, and the page names the closed days. A store's closure
counts in this way for its counters too. A counter's range is kept underneath it, and shows if the
store reopens.

Otherwise the newer range wins. If it will alter hours that another range set at that place, the
page says so beside the button, with the first day affected.

## How permanent changes combine

A permanent change sets only the times that it names. "Closed all day" names both, and a time that's
left "As published" isn't named. A day's weekly hours are the place's usual week, with each
permanent change that has begun by then taken in the order of their first days. Those with the same
first day go in the order that they were applied. One that makes no sense for the day's hours, such
as an opening time alone on a closed day, leaves that day alone.

So where two set the same time, the one that starts later wins. If that will happen to a change
that's about to be applied, the page says so beside the button, with the date.

A dated exception keeps both of the times that it came to when it was applied. Work that an earlier
release saved opens with its weekly hours worked out in this way, and its exceptions as they were.
So a closure that a longer range replaced there stays replaced, until an undo at that store applies
its changes afresh. Once the work has been saved again, that release can't read it.

## The rules

These are proved, for the code in site/src/rules that works out the hours. Each says where it stops,
and two limits apply to them all:

- What a change does to the hours is proved for when it's applied. Withdrawing a change or a load
  applies the store's other changes afresh, and the hours that come of that are only tested.
- A rule about the times that a change sets is about its place's own hours. A counter's are then cut
  to fit its store's, even if they're a dated exception.

**Hours**

- **A dated exception always outranks its place's weekly schedule,** whichever was made first. A
  single day outranks a date range in the same way.
- **No change alters a day outside its dates and weekdays,** at the store, its counters or any other
  store. So a one-day change never alters another day.
- **A dated change sets the times that it names on each of its days, and keeps any other.** It skips
  a day on which it makes no sense. A range also skips a day that has a one-day change, or is closed
  by a shorter range inside it. When a change makes sense is proved too, and is given under "Where
  the brief is silent".
- **A closure stands inside a longer date range at its place, whichever was applied first,** on each
  of its days that has no one-day change. Naming those days, and the warning that a range replaces
  another, are only tested.
- **A permanent change never sets a time that it doesn't name.** A time that no change names is the
  usual week's. One that a change sets stands until a later change names that time, as long as the
  change that set it still makes sense.
- **Two permanent changes with different first days give the same hours in either order,** at a
  store and its counters. But the form may refuse one of them, if it would change nothing yet.
- **Hours after midnight belong to the day the store opened.** A store is open for the end of Friday
  night whatever Saturday's hours are, and a moment or a visit within those hours is counted as
  Friday's. Reading a file's sales, placing a time that's outside the published hours, and which end
  of the day a counter's small hours come out at, are only tested.
- **A counter is never shown open while its store is closed.** It's open just when its own hours and
  the store's for the same day both say so.
- **A store's dated exception never moves a counter's weekly hours that end after 8 am.** It only
  cuts them to fit the day.
- **The tidy hours give the same hours as the full schedule,** on every day from today on. Putting
  them into words is only tested.

**Reports and sales**

- **Where a store's own sales are known, a sale at its counter shows that the store was open.** The
  store's first and last sale that day take it in. Which days are known, that a counter keeps only
  its own sales, and what's proposed from them, are only tested.
- **A day's sales count against a time that's moved out over 90 minutes beyond them,** in the
  function that weighs one day. That it's given the right hours, and what a proposal makes of its
  answers, are only tested.
- **Applying a change closes the other waiting reports at that store that it makes true, and no
  others.** When a report is true is proved too, and is given under "Where the brief is silent". So a
  report can be closed while an exception still hides it. Telling the editor of that is only tested.
- **Undoing a change reopens the reports that it closed,** and any that another change closed if the
  hours stop agreeing with them. No other report is reopened, no other change is withdrawn, and no
  other store is touched. No other change is reworded, except one that "Close now" made.
- **No report stays closed by a change that has gone,** and no report or change outlives its place.
  This is proved of each kind of edit, so a new kind needs the same claim. Saved work isn't checked
  for it when it's read.

**Loads**

- **A load publishes each of its changes that wasn't published already, and loses no earlier one.**
  Publishing the same changes a second time alters nothing. Reading the file into those changes,
  adding its places, and the hours that come of it are only tested.
- **A load closes the waiting reports that are true after it and weren't before, and no others.**
  Which of its rows closes each one is only tested.
- **Withdrawing a load takes away its changes and no others, and keeps every place.** Reports reopen
  as they do for an undo.

**"Close now"**

- **It publishes a change if the place was open at the press, and not otherwise.** That goes by the
  hours as they stand at the yes. Reading the clock, hearing other tabs and the question's words are
  only tested.
- **The place keeps that day's hours up to the last quarter hour, and no others,** so only another
  day's hours can still show it open. A store may be closed all day instead, if one of its counters
  has a permanent change. That this happens only where the counter would gain time is only tested.
- **It never adds open time,** on any day, at any place. That's proved for when it's published, and
  for whatever hours it's cut from afresh. That a withdrawal gives it the hours that remain, and
  that the day still ends by the press, are only tested.
- **Withdrawing it straight away brings back exactly the hours from before,** at the store and its
  counters, even if an earlier release saved them. This is the one withdrawal whose hours are
  proved, and only until any other change is published.

Two rules are proved of every handler on the page, by Stet's experimental model of pages. **Removing
a place, closing one now, withdrawing a load, starting over and forgetting sales all wait for a
yes** in a dialog. And **a message of success pops up only after a save or a copy that's reported as
done.** That covers just the pop-ups: a report's page says "Published" even of a change that couldn't
be saved. The notice that a save has failed is only tested.

The proofs are about calls that finish, and don't rule out a panic, which would undo that click.
The limits on times and dates, and that a change's counter exists, are checked as the page runs. The
proofs take a day's weekday as given, and that's tested against the calendar.

The rest is only tested: the proposals and that they're the smallest, which changes are refused, the
warnings, adding a place, reading and writing files and saved work, and all that the page draws.
That takes in a file being loaded whole or not at all, and the download giving the same hours back.
Besides examples, these are tried on generated stores, which may be open late or for 24 hours:

| In site/src/rules | What it checks |
|-|-|
| model.tests | The hours, the refusals and the warnings, against a plain model, before and after an undo. |
| queue_model.tests | Six reports, against that model, as changes are applied, loaded and undone. Each file is loaded twice. |
| closing.tests | A press in each hour of the day, against the quarter hours that were open before it, and again after earlier changes are withdrawn. |
| download.tests | After any mix of changes, closings, loads and undos, the download loads back to equal schedules. Any name comes back. |
| load_preview.tests | Each row gets the warnings that the form gives it. |
| read_back.tests | The copied words, the CSV and "Open until", read as a customer would read them. The CSV agrees with the sign at any hour. A closure has one line. |
| proposal.tests | Every proposal can be applied. None says that sales fit a day that's far longer, or starts before a report's dates unless the sales lead up to them. In a daytime store, a hidden season is found exactly, a true report of a day isn't turned down, and no proposal shuts out that day's sales. |
| receipts.tests | Files of any dates, in any order, give a day's whole sales or none. A store's day runs from the first sale anywhere in it to the last. |
| store_v2.tests | Saved closures get back the dates that they were given, and nothing else changes. |

The proposals haven't been tried on a real chain's sales.

## Where the brief is silent

- One time alone makes sense on a day that's open, if the place would still open before it closes,
  for 24 hours at most. An opening time stays on its side of midnight. A closing time may be on the
  next morning, up to 8 am. Anything else needs both times.
- A permanent change can decide whether a later one makes sense. "Opens at 11 am" from March leaves
  none in "Closes at 10 am" from April, so that one is passed over, and April's closing time goes
  back. Only in that way can one move a time of its own place that it doesn't name, and the page
  warns of it first.
- Where two rules meet, the counter's wins: even a counter's dated exception is cut to fit its
  store's weekly hours. It's cut to the store's hours of the same day, so in a store that's open
  from midnight to midnight, a counter closes by midnight too. Publishing the store as 4 am–4 am
  gets around that.
- A counter's hours that would miss its store's by day, but meet them after midnight, are that
  night's. For hours that end by 8 am, that goes by the store's hours on each day, whichever were
  published first. For a permanent change that ends later, it goes by the store's weekly hours, and
  they're then cut to fit the day. Other hours are placed once, when they're entered, and an
  exception that was that night's when it was applied stays so.
- Hours that begin after midnight are written with "that night", or "on the next day" if they end
  after 8 am.
- In the tidy hours, a closure of several days in a row has its own line, with its own dates, at a
  store and its counters. One that comes round by the week, such as a summer's weekends, is written
  as a season.
- Outside the published hours, a trading day turns over at 4 am. For a store that's open near then,
  it's halfway through the time that it's shut.
- A visit is true if the place is shown open or shut at that moment, whichever day's hours those
  are, and it's answered for the day that now covers it.
- A report of one day is true if what's shown agrees with it. So is one of a date range, and also if
  only one-day changes or closures inside it are in its way. Days on which a report makes no sense
  don't count against it, but it has to be true of at least one.
- A report of a new schedule is judged by its first week, without the exceptions. So a permanent
  change closes the report that it explains, even while an exception hides it.
- A change that's made by hand is refused if it would never be seen, even without the exceptions
  that outrank it.
- A change has to alter a day that its report is about, but needn't agree with the report.
- Undoing a change applies the store's other changes afresh, and a dated exception then takes the
  time that it didn't name from the changes applied before it. "Closing now", above, has the
  exceptions.
- A day has one stretch of hours, since a first and last sale can't show a break for lunch. Times
  are chosen by the quarter hour, and dates within five years.
- Every store is taken to be in this device's time zone.
- In a file of sales, a gap of up to 14 days counts as closed, and a longer one as unknown. Today's
  sales are left out.
- Sales aren't filed again when the hours change, since only each day's first and last are kept. If
  a store's night moves past 4 am, or it starts or stops opening for 24 hours, forget its sales and
  add them again.
- A file is taken to run from midnight to midnight. A day that it cuts in two is unknown until
  another file brings the rest. That's one with only sales after midnight, or a last one that was
  still selling at 11:30 pm. A file that stops partway through a day at any other time looks like
  an early closing. A counter's half day still counts toward its store's.

## Known limits

REVIEWS.md has the steps for most of these. Check a proposal's dates and chart before applying it:

- A report of one day may be joined, across days with no sales yet, to another such report or to an
  earlier run. The proposal then changes the days between too, so a closure next week can shut a
  store from today. A report of a date range doesn't do this.
- A few odd days a year ago can make a long run pass for a season that's over. A published season
  that began early can be proposed for good.
- A counter's report of a date range, or from a date on, isn't put down to its store if it's taken
  as stated.
- A short gap in a file of sales is read as a closure, so a file of only Saturdays closes the other
  days. A day with no sales doesn't count against a late visit. A night that starts to run past 4 am
  is read as an early opening.
- A report that names a closed weekday, with one time alone, gets "No change" if its other days
  agree.
- If another tab changes a proposal while it's open, the form keeps the old one, even under
  "Proposed". Open the report again.

Elsewhere:

- A load can reopen a place that was closed now, with no warning. A row that's edited in "Download
  for editing" is added beside the old change, which has to be withdrawn.
- A name in a file of hours that's only an invisible character gives "Something went wrong", with no
  line number.
- A place that's closed now in the hour before the clocks go back is shown open again as that hour
  repeats.
- The tidy hours don't say that a dated line outranks a "From" line that begins within its dates.
- Once a save has failed in one tab and another has saved, the first saves nothing more until it's
  reloaded, which loses its unsaved changes.
- Sales share the browser's room. With 100 stores that each have a counter, and 1,000 changes, about
  17 months of them fit. They can only be forgotten all at once.
- If saved work can't be read, the page warns of it and shows the sample. The next change saves over
  it, but keeps a copy in the browser's local storage, under `chain.unread`, or `sales.unread` for
  sales. The page has no way back to that, but the browser's developer tools can copy it out.
- An earlier release on the same website drops what it doesn't know when it saves, such as the list
  of loads.

## The code

site/src/rules has the rules, with no vars or views, and its proofs/ has the desk's lemmas.
chain.stet has what's saved, sample.stet the made-up chain, and views/ the screens.

The page uses Stet's look, data table, tabs, dialogs, toasts, tooltips, uploads and icons. It leaves
these parts:

- extra/undo steps back through whole versions, and here any one change can be withdrawn, even after
  another tab has made more.
- widgets/range_slider can't leave one end as it's published, so the times are two selects.
- extra/diff_view compares text, and a change of hours reads better on the chart, which is drawn by
  hand because there's no part for charts.
- extra/data_table is left out of a load's preview, which is a list in the file's order, with
  warnings folded under each line and nothing to sort.
- extra/panes and widgets/combobox aren't needed for one fixed list and a short choice of stores.
