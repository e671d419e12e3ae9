# Are These the Right Hours

This page helps a retail chain to keep its published opening hours right. Customers and managers
report that the store finder is wrong, and the reports wait in a queue. The page sets each one
against the published hours and the first and last sales of comparable days, and works out whether
it describes one day, a season or a new weekly schedule. An editor applies the change or rejects the
report, and tidy hours come out for every store.

The page has no server, and keeps everything in the browser. It's written in Stet, whose pages are
experimental, and it has been tried only in Chromium.

To run it, give the first of these commands in this folder, and open http://127.0.0.1:8080.

    stet run --watch    # serves the page
    stet test           # runs the tests, and with --scripts the ones in test/ too
    stet prove          # proves the claims
    stet release        # writes the site to site/dist, which works in any folder of a website

## An example

The page opens on a made-up chain with 15 reports. Its dates move with the calendar, so they're left
out here. If you've used the page before, go to Sales and press "Start with the sample" first. That
erases your work, so use a private window if you want to keep it.

1. Go to Stores. Maple Crossing is published with these hours:

       Mon–Sat  8 am–8 pm
       Sun      11 am–5 pm

2. Go to Reports, and open Maple Crossing's "Found open at 9:30 am". A customer walked past on a
   Sunday morning, and saw that the store was open.
3. Read the proposal. The sales show that it has opened at 9 am on every Sunday for some weeks. So
   the verdict is "New weekly hours", and the change is "Opens at 9 am · Sun", from the first of
   those Sundays. The chart draws the sales against the hours. Beside the button, the page says
   "Also closes 1 report."
4. Press "Apply permanently". The report is now "Applied", and a manager's report of the same thing
   is "Closed by the same change". That leaves "Waiting (13)".
5. Go back to Stores. Maple Crossing's tidy hours are now these:

       Mon–Sat  8 am–8 pm
       Sun      9 am–5 pm

## What's proved and what's only tested

The main rules about the hours are proved, for any store and any change. They say which change
decides a day, that a change leaves other days alone, that hours after midnight stay with their day,
that a counter is shut while its store is, and that the tidy hours agree with the full schedule.
Which reports are closed and reopened is proved too, and so is most of what a load and "Close now"
do.

The proposals are only tested, and haven't been tried on a real chain's sales. The warnings, the
files, saved work, the hours that a withdrawal leaves and all that the page draws are only tested
too.

The sections below give every rule. What's in bold is proved, and the words beside it say where its
proof stops. Take the rest as only tested. [Proofs and tests](#proofs-and-tests) has the details,
and [The words](#the-words) explains the terms.

## The screens

- Reports has the queue. A report's page has its proposal and a chart, whose days are also listed
  under it. Apply the proposal once, for a date range or permanently, with any edits, or reject the
  report. A decision can be undone.
- Stores has every store's tidy hours, to read, copy or download. Add stores and counters here,
  change hours without a report, close a place now, or load a whole chain's hours from a
  spreadsheet.
- Sales takes files of sales. Start over here to use your own stores.

**Removing a place, closing one now, withdrawing a load, starting over and forgetting sales all wait
for a yes** in a dialog.

## How a report is read

A day's sales fit its hours if the first and the last are within 30 minutes inside each end, or 10
outside. The page looks 26 weeks back from a report, and on to the latest sales, for the dates and
weekdays on which a change fits the sales better than the published hours do, and takes no more of
them than that needs. A run of days passes over one that's against it, and over more only if there
are about twice as many for it on each side.

| The sales show | It proposes |
|-|-|
| only the report's day, or can't say | one day |
| a run that has ended | those dates |
| a run that goes on, and came and went a year ago, give or take 4 weeks | a season that ends 52 weeks after that one did, or the dates so far if that's past |
| a run that goes on, with 3 days or more that span 2 weeks | a new weekly schedule |
| a newer run than that | only the dates so far |
| nothing against dates that the report itself gives, or 3 days for them since | those dates |
| that the report is wrong | no change |

- A sale over 30 minutes outside a time that the change moves always counts against it.
- **A day's sales count against a later closing time if the last is over 90 minutes before it, and
  against an earlier opening if the first is over 90 minutes after it.** Opening a closed day moves
  both times. This is proved of the function that weighs one day. That it's given the right hours,
  which for a counter are those that it would be shown with, and what a proposal makes of its
  answers, are only tested.
- So a proposed time can still be up to 90 minutes out. A day with no sales isn't judged in that
  way. Nor is the day's other time, but if the sales fall that far short of it, the page says so,
  and not that they fit the longer day.
- A report of a date range, or from a date on, starts sooner only if the sales bear it out on the
  last day before its dates that the change would alter. Otherwise, even if that day's sales are
  unknown, it keeps its first day, and its reason counts no earlier days' sales.
- If a counter was shut on a report's one day because its whole store was, the change is proposed
  for the store.
- A report that's published already, but is overridden on one of its days, needs a look, and the
  page names that day.
- The days of a closure inside a report's date range don't count against it, and nor do their sales.
  If the rest of the report is published, it needs no change, and the page names the closed days. A
  store's closure counts in this way for its counters too.

### When a report is closed

**Applying a change closes the other waiting reports at that store that it makes true, and no
others.** The change has to alter a day that its own report is about, but needn't agree with it.

- **A visit is true if the place is shown open or shut at that moment, as it says,** whichever day's
  hours those are. It's answered for the day that now covers it.
- **A report of one day is true if what's shown agrees with it. So is one of a date range, and also
  if only one-day changes or closures inside it are in its way. Days on which a report makes no
  sense don't count against it, but it has to be true of at least one.**
- **A report of a new schedule is judged by its first week, without the exceptions.**

So a report can be closed while an exception still hides it. Telling the editor of that is only
tested.

### Files of sales

A file of sales is CSV, with the columns `store`, `time` and, if needed, `counter`.

- A gap of up to 14 days counts as closed, and a longer one as unknown. Today's sales are left out.
- A file is taken to run from midnight to midnight. A day that it cuts in two is unknown until
  another file brings the rest. That's one with only sales after midnight, or a last one that was
  still selling at 11:30 pm. A file that stops partway through a day at any other time looks like
  an early closing.
- **On a day for which a store's own sales are known, even if there were none, its first and last
  sale take in its counters' sales.** They count in proposals, the chart and the comparable days,
  and so does a counter's half day. A day that's unknown for the store stays unknown, and a store's
  sales never count as a counter's. Those, and which days are known, are only tested.
- Sales aren't filed again when the hours change, since only each day's first and last are kept. If
  a store's night moves past 4 am, or it starts or stops opening for 24 hours, forget its sales and
  add them again.

## How changes combine

A day has one stretch of hours, since a first and last sale can't show a break for lunch. Times are
chosen by the quarter hour, and dates within five years. Every store is taken to be in this device's
time zone.

- **A dated exception always outranks its place's weekly schedule, whichever was made first. A
  single day outranks a date range in the same way.**
- **No change alters a day outside its dates and weekdays,** at the store, its counters or any other
  store. So a one-day change never alters another day.
- **A dated change sets the times that it names on each of its days, and keeps any other. It skips a
  day on which it makes no sense, and a range also skips one that has a one-day change or a closure
  that stands inside it.** "Closed all day" names both times, and one that's left "As published"
  isn't named. The exception then keeps both of the times that it came to.
- **One time alone makes sense on a day that's open, if the place would still open before it closes,
  for 24 hours at most. An opening time stays on its side of midnight. A closing time may be on the
  next morning, up to 8 am. Anything else needs both times.**
- A change that's made by hand is refused if it would never be seen, even without the exceptions
  that outrank it.

### Date ranges

**A closure stands inside a longer date range at its place, whichever was applied first,** on each
of its days that has no one-day change. The closure has to be shorter, and lie wholly within the
range's dates. The page names those days before the range is applied. So to reopen a closure,
withdraw it, or give hours for its own dates or for part of them.

A closure goes by the dates that it was given, even if it's for only some weekdays. It stands under
another closure, but not on a day that another range has reopened. A counter's range is kept
underneath its store's closure, and shows if the store reopens.

Otherwise the newer range wins. If it will alter hours that another range set at that place, the
page says so beside the button, with the first day affected.

### Permanent changes

A day's weekly hours are the place's usual week, with each permanent change that has begun by then
taken in the order of their first days. Those with the same first day go in the order that they were
applied. One that makes no sense for the day's hours, such as an opening time alone on a closed day,
leaves that day alone.

- **A permanent change never sets a time that it doesn't name. A time that no change names is the
  usual week's, and one that a change sets stands until a later change names that time,** as long as
  the change that set it still makes sense. If one that starts later will take over from a change
  that's about to be applied, the page says so beside the button, with the date.
- **Two permanent changes with different first days give the same hours in either order,** at a
  store and its counters. But the form may refuse one of them, if it would change nothing yet.
- A permanent change can decide whether a later one makes sense. "Opens at 11 am" from March leaves
  none in "Closes at 10 am" from April, so that one is passed over, and April's closing time goes
  back. Only in that way can one move a time of its own place that it doesn't name, and the page
  warns of it first.

### Counters, and hours after midnight

- **Hours after midnight belong to the day the store opened.** A store is open for the end of Friday
  night whatever Saturday's hours are, and a moment or a visit within those hours is counted as
  Friday's. Reading a file's sales in that way is only tested.
- Outside the published hours, a trading day turns over at 4 am. For a store that's open near then,
  it's halfway through the time that it's shut.
- **A counter is never shown open while its store is closed. It's open just when its own hours and
  the store's for the same day both say so.** Where two rules meet, this one wins, so even a
  counter's dated exception is cut to fit its store's weekly hours. In a store that's open from
  midnight to midnight, a counter closes by midnight too. Publishing the store as 4 am–4 am gets
  around that.
- A counter's hours that would miss its store's by day, but meet them after midnight, are that
  night's. For small hours, which end by 8 am, that goes by the store's hours on each day, whichever
  were published first. For a permanent change that ends later, it goes by the store's weekly hours.
  Other hours are placed once, when they're entered, and an exception that was that night's when it
  was applied stays so.
- **A store's dated exception never moves a counter's weekly hours that end after 8 am.** It only
  cuts them to fit the day.

## The tidy hours

**The tidy hours give the same hours as the full schedule, on every day from today on.** Putting
them into words is only tested.

- A closure of several days in a row has its own line, with its own dates, at a store and its
  counters. One that comes round by the week, such as a summer's weekends, is written as a season.
- Hours that begin after midnight are written with "that night", or "on the next day" if they end
  after 8 am.
- "Download CSV" has a row for each place and day, for the 13 weeks from today. It begins with
  yesterday, so it has last night's hours after midnight, and any closing of them.

## Closing now

A store's page has "Close now", and a button for each counter, while that place is shown open. After
a yes it publishes a one-day change, which is worked out from the newest hours and the time of the
press. Reading the clock, hearing other tabs and the question's words are only tested.

- **It publishes a change if the place was open at the press, and not otherwise,** going by the
  hours as they stand at the yes. If it wasn't open, or has gone, the page says why.
- **The place keeps that day's hours up to the press, rounded down to the quarter hour, and no
  others,** apart from the rare case below. If that leaves it no time shown open, it's closed all
  day. After midnight, the change is for the day that the store opened. It names both times if it
  closes after 8 am on the next day, since one alone can't.
- So only another day's hours can still show the place open. If one day's run on into the next's,
  the question says so, and a second press closes it.
- **It never adds open time, on any day, at any place.** Ending a store's night early can, in rare
  cases, move a counter's small hours to the morning, and so make sense of a permanent change that
  had been passed over. If that would show the counter open for longer, the store is closed all day
  instead, as the question says. It's proved that this takes a counter with a permanent change, and
  only tested that it happens just where the counter would gain time.
- A newer one-day change can reopen the day.

When an earlier change or a load is withdrawn, a closing of a store or a counter cuts the hours that
remain at the same moment as before. **It adds no open time to whatever hours it's cut from.** That
it's given the hours that remain, and that the day still ends by the press, are only tested.

- If that leaves no time, the place is closed all day, and if the hours end sooner, they stand. A
  closing that was for all day gives back any time that now lies before the press.
- The closing is then listed and downloaded as what it has come to, such as "Closed all day".
- If a newer closing time alone had reopened the day, it still does, and takes its opening time from
  the hours that remain.
- A closing that's loaded from a download is an ordinary change, with no moment of its own.

## Withdrawing a change or a load

Undoing a report's change and withdrawing it under Stores are the same thing. The store's other
changes are then applied afresh, so a dated exception takes the time that it didn't name from the
changes that were applied before it. The hours that come of that are only tested.

- **Withdrawing a change reopens the reports that it closed, and any that another change closed if
  the hours stop agreeing with them. No other report is reopened, no other change is withdrawn, and
  no other store is touched. No other change is reworded, except a closing.**
- **Withdrawing a load takes away its changes and no others, and keeps every place. Reports reopen
  in the same way.** Its changes go at once, so reports are judged only by the hours before and
  after. A load is listed under Stores for as long as any of its changes is published.
- **Withdrawing a closing straight away brings back exactly the hours from before,** at the store
  and its counters, even if an earlier release saved them. This is the one withdrawal that applies
  nothing afresh. It goes that way while the closing is its store's newest change, but is proved
  only until any other change is published.
- **No report stays closed by a change that has gone, and no report or change outlives its place.**
  This is proved of each kind of edit, so a new kind needs the same claim. Saved work isn't checked
  for it when it's read.

## Hours from a spreadsheet

"Load hours" takes a CSV file with these eight columns, in any order. Any others are ignored, and so
are blank rows. Names match as they do for sales.

    store,counter,kind,days,first,last,opens,closes
    Elm,,usual,Mon-Sat,,,9:00,21:00
    Elm,Pharmacy,usual,Mon Wed Fri,,,9 am,6 pm
    *,,once,,3/28/2027,,closed,
    *,Pharmacy,range,,2027-07-01,2027-08-31,,17:00
    Elm,,permanent,Sun,2027-09-05,,10:00,16:00

- `kind` is `usual`, `once`, `range` or `permanent`. Only `range` has a last day, and `usual` has no
  dates.
- `days` is blank for every day, and always for `once`. A stretch such as `Fri-Mon` goes on through
  the weekend.
- A date has all four digits of its year, and is month first if it has slashes. A time is on the
  quarter hour, and has its minutes, or am or pm. Midnight is 0:00 or 12 am. Hours may run past it.
- `closed` under opens closes all day, and leaves closes blank. In a change, a blank time is "As
  published".
- `usual` rows are taken first, and add a place, which is closed on the days that they don't name. A
  place that's there already is skipped if its usual week is the same, and is a mistake otherwise.
- In a change, the store `*` is every store, including the file's new ones. With a counter, it's
  that counter wherever there's one. It's a mistake if that's nowhere. A store whose name really is
  `*` is written `'*`. The download also puts a `'` before a name that a spreadsheet would take for
  a formula or a number, and a load takes it off again.

A mistake stops the whole file, and the first 20 lines that have one are each given a reason.
Otherwise there's a preview. It has the counts, the reports that will close, and an entry for each
line of changes, with the warnings that it would get by hand after the lines above it. A warning is
given once, with the places that it's true of.

Changes are applied in the order of their rows, and each place gets an ordinary published change.
Reading the file into those changes, adding its places, and the hours that come of it are only
tested.

- **A load publishes each of its changes that wasn't published already, and loses no earlier one.**
  Unlike the form, it keeps one that alters nothing yet. One that has been withdrawn is published
  again, and a new one that a file gives twice is published twice.
- A change that its place had before the load is skipped, so **publishing the same changes a second
  time alters nothing.** That's a change of the same kind, dates and times, on the same days. The
  preview says where something newer overrides it, even for a day.
- **A load closes the waiting reports that are true after it and weren't before, and no others.**
  Each is closed as explained by the last row that made it true, which is only tested.

"Download for editing" has every usual week, and every published change in the order that they were
applied. Loading it into a page with no stores gives every place the same hours on every day. So
that an old change can't stop that, a page with no stores takes dates that are over five years ago,
back to the start of 2022, and the preview warns of them. Elsewhere such a date is a mistake, unless
its change is skipped.

## Saved work

Copies of the page on the same website share what's saved in the browser. A load of 100 stores and
1,000 changes takes under a second, and the browser has room for about ten times as many. Sales
share that room. With 100 stores that each have a counter, and 1,000 changes, about 17 months of
them fit. They can only be forgotten all at once.

If the browser's storage is full, a notice says that a change couldn't be saved. The change shows in
that tab until it's reloaded, and is kept only if a later save succeeds. A file of hours that can't
be saved isn't loaded at all, even in that tab.

**A message of success pops up only after a save or a copy that's reported as done.** That covers
just the pop-ups, since a report's page says "Published" even of a change that couldn't be saved.

### Work from an earlier release

- Such work opens with its weekly hours worked out by today's rules, and with the hours that its
  exceptions were saved with. Once it has been saved again, a release from before today's rules for
  permanent changes and closures can't read it. A more recent one on the same website drops what it
  doesn't know when it saves, such as the list of loads.
- Its hours may change when its changes are applied afresh, by a withdrawal at that store or by
  loading its download. A closure that a longer range had replaced is closed again, an exception may
  take another time where it named only one, and a counter's small hours may come out at the other
  end of the day.
- Its closings are cut afresh like any other. One that such a release had stretched overnight is put
  right by the next withdrawal at its store.

## Known limits

Check a proposal's dates and chart before applying it, since it can be wrong in these ways.

- A report of one day may be joined, across days with no sales yet, to another such report or to an
  earlier run, and the proposal then changes the days between too. Reports of closing on two Mondays
  that are a fortnight apart also close the Monday between. A report of closing for a day next week
  can be joined to a closure that has ended, and so shut a store from today.
- A few odd days a year ago, such as three early nights in a storm, can make a run of months pass
  for a season that's over. The proposal then changes only days that are past.
- If a published season really began some weeks early, a report from those weeks can get its hours
  proposed for good.
- A counter's report of a date range, or from a date on, isn't put down to its store if it's taken
  as stated. So if the whole store was shut for those dates, only the counter is closed.
- A short gap in a file of sales is read as closed, so a file of only Saturdays can get the other
  days closed for good.
- A day with no sales doesn't count against a late visit, so "Found open" at 10 pm on such a day can
  still get a later closing time.
- A night that starts to run past 4 am is read as an early opening on the next day.
- A report that names a closed weekday, with one time alone, gets "No change" if its other days
  agree. So "Opens at 9 am" on weekends is missed at a store that does so on Saturdays, and is
  published as closed on Sundays.
- If another tab changes a proposal while it's open, as by adding sales, the form keeps the old one,
  even under "Proposed". Open the report again.

There are these limits elsewhere.

- A load can reopen a place that was closed now, with no warning, if it has a one-day row for that
  day.
- A row that's edited in "Download for editing" is added beside the old change, which has to be
  withdrawn. So moving a closed day in the file closes both days.
- A name in a file of hours that's only an invisible character, such as a zero-width space, gives
  "Something went wrong", with no line number.
- A place that's closed now in the hour before the clocks go back is shown open again as that hour
  repeats.
- The tidy hours don't say that a dated line outranks a "From" line that begins within its dates. So
  "Mar 5 – Apr 30: Closed" and then "From Mar 15: 8 am–9 pm" read as if the store reopens on Mar 15.
- Once a save has failed in one tab and another has saved, the first saves nothing more until it's
  reloaded, which loses its unsaved changes.
- If saved work can't be read, the page warns of it and shows the sample. The next change saves over
  it, but keeps a copy in the browser's local storage, under `chain.unread`, or `sales.unread` for
  sales. The page has no way back to that, but the browser's developer tools can copy it out.

## Proofs and tests

The rules in bold are proved of the code in site/src/rules. The two about dialogs and messages of
success are proved of every handler on the page, by Stet's experimental model of pages.

- What a change does to the hours is proved for when it's applied, and not for after a withdrawal.
- A rule about the times that a change sets is about its place's own hours. A counter's are then cut
  to fit its store's.
- The proofs are about calls that finish, and don't rule out a panic, which would undo that click.
  The limits on times and dates, and that a change's counter exists, are checked as the page runs.
- The proofs take a day's weekday as given, and that's tested against the calendar.

The tests have examples for the rest, including the one at the top of this file. test/ has scripts
that try the built site in two folders, and time a large load. These tests use generated stores,
which may be open late or for 24 hours:

| In site/src/rules | What it checks |
|-|-|
| model.tests | The hours, the refusals and the warnings, against a plain model, before and after a withdrawal. |
| queue_model.tests | Six reports, against that model, as changes are applied, loaded and withdrawn. Each file is loaded twice. |
| closing.tests | A press in each hour of the day, against the quarter hours that were open before it, and again after earlier changes are withdrawn. |
| download.tests | After any mix of changes, closings, loads and withdrawals, the download loads back to equal schedules. Any name comes back. |
| load_preview.tests | Each row gets the warnings that the form gives it. |
| read_back.tests | The copied words, the CSV and "Open until", read as a customer would read them. The CSV agrees with the sign at any hour. A closure has one line. |
| proposal.tests | Every proposal can be applied. None says that sales fit a day that's far longer, or starts before a report's dates unless the sales lead up to them. In a daytime store, a hidden season is found exactly, a true report of a day isn't turned down, and no proposal shuts out that day's sales. |
| receipts.tests | Files of any dates, in any order, give a day's whole sales or none. A store's day runs from the first sale anywhere in it to the last. |
| store_v2.tests | Saved closures get back the dates that they were given, and nothing else changes. |

## The code

site/src has chain.stet for what's saved, sample.stet for the made-up chain, views/ for the screens,
and rules/, which has no vars or views. There, desk.stet holds the stores, reports and changes, with
a part for each kind of edit, and proposal.stet reads a report. The tests share
rules/fixtures.tests, rules/drawn.tests for what they generate, and views/steps.tests.

### The words

| Word | What it means |
|-|-|
| place | A store, or a counter inside one. |
| change | What an editor publishes. An `Adjustment` has the times that it names. A `Plan` adds the place, dates and weekdays. An `Amendment` is a plan that's been published, with when and how. |
| dated exception | What a change of one day or of a date range leaves in a `Schedule`. An `Exception` is a `Timetable`, which holds whole hours for some dates, as a line of the tidy hours does. |
| permanent change | A change from a date on. A `Schedule` keeps it as a `PermanentChange`, which holds only the times that it names. |
| closure | A date range of "Closed all day". |
| closing | The one-day change that "Close now" makes. A closing time is just the end of any day's hours. |
| closed report | One that has left the queue, because it was applied, explained or rejected. |
| own and shown hours | A counter's own hours are those that it was given. They're shown once they've been cut to fit its store's. |
| trading day | The day that a store opened, which goes on past midnight. `Store.open_day` gives the one that's under way. |
| placed | Put at the start of a store's day or at its end, after midnight. `placed_in_day` does that for a counter's hours. |
| small hours | A counter's hours that end by 8 am. `placed_if_small` places them again for each day. `are_small_hours` knows them before that, and `are_small_at_either_end` afterward too. |
| run | The dates and weekdays on which the sales fit a change better than they fit the published hours. |

### Stet's parts

The page uses Stet's look, data table, tabs, dialogs, toasts, tooltips, uploads and icons. It leaves
these parts:

- extra/undo steps back through whole versions, and here any one change can be withdrawn, even after
  another tab has made more.
- widgets/range_slider can't leave one end as it's published, so the times are two selects.
- extra/diff_view compares text, and a change of hours reads better on the chart, which is drawn by
  hand because there's no part for charts.
- extra/data_table is left out of a load's preview, which is a list in the file's order, with
  warnings folded under each line and nothing to sort.
- extra/panes and widgets/combobox aren't needed for one fixed list and a short choice of stores.
