# Reviews

## January 9, 2027, at 6a78f09

I read the rules and the views, and drove the built site in Chromium with its clock set. I tried
"Close now" by day, after midnight, on overlapping days, at a counter, in other time zones and as the
clocks go back. I also tried withdrawals in either order, the download loaded back, odd CSV files,
proposals from made-up sales, two tabs, storage that's really full, and random clicks. With 100
stores, 14 months of sales and 500 waiting reports, no step took over two seconds. I didn't try work
that an earlier release saved.

Below, today is Monday, March 1, 2027, and Shop is open from 9 am to 9 pm every day.

### Bugs, worst first

**1. Withdrawing another change can turn "Close now" into an all-night opening.**

- Input: apply "Opens at 6 am" to Shop once, for today. At 7:20 am, press "Close now" and say yes.
  Today is now 6 am–7:15 am. Then withdraw "Opens at 6 am".
- Right answer: Shop is shut for the rest of the day, since its closing is still published. At the
  least, it isn't open for longer than usual. The ticket says that the button never adds any open
  time, at any place.
- What it did: today became "9 am–7:15 am", with no warning. The sign says "Open until 7:15 am" at
  noon, and still does at 3 am on Tuesday. "Download CSV" has
  `Shop,,2027-03-01,2027-03-01 09:00,2027-03-02 07:15`. The only published change is the closing.
- Withdrawing a load does the same. With usual hours of 7 am–9 pm, load
  `*,,range,,2027-03-01,2027-03-07,5:00,`, close now at 6:20 am, and withdraw the load. Today is
  "7 am–6:15 am".
- If the press is at 8:20 am instead, the withdrawal silently reopens Shop from 9 am to 9 pm, though
  "Closes at 8:15 am" is still listed as published.

README.md's rules for an undo and for one time alone lead to this, but no owner would want it.

**2. Two reports of single days get a proposal that closes a third day too.**

- Input: log "Closed all day" at Shop for Monday, May 17, as one day. Log the same for Monday,
  May 31. It's the same with no sales, or with ordinary sales up to yesterday.
- Right answer: one day, May 31. SPEC.md asks for the smallest change, and README.md gives "one day"
  where the sales can't say. Nothing suggests that Shop is closed on May 24.
- What it did: it proposed "Closed all day · Mon · May 17 – May 31" as "The smallest change that
  explains it", adding that "only those days change". Nothing names May 24. Once that's applied,
  "Download CSV" has `Shop,,2027-05-24,,`, so an open store is shown closed.

**3. After another tab changes a proposal, the choice marked "Proposed" applies something else.**

- Input: log "Found shut" at Shop at 8 pm on Feb 24, and leave that report open. In another tab, add
  sales at 9:05 am and 6:50 pm for each day of February. In the first tab, choose "Permanently",
  which is now marked "Proposed", and apply it.
- Right answer: the proposal at the top of that page, "Closes at 7 pm · Every day · From Feb 1".
- What it did: it published "Closes at 8 pm · Wed · From Feb 24", and closed the report. The choice
  and the line beside the button do show those days, but nothing says that this isn't the proposal.

**4. An invisible character in a file of hours causes a panic.**

- Input: with Shop on the page, choose a file with the row `Shop,X,usual,,,,9:00,21:00`, where X is
  a zero-width space (U+200B), as text pasted from a web page can have. The cell looks blank. U+2060
  does the same, and so does either one alone under `store`.
- Right answer: the cell is taken as blank, or its line is named with a reason, as README.md says of
  a mistake.
- What it did: "Something went wrong.", with no preview and no line number. Nothing was lost.

### For the owner to decide

I saw each of these. They follow README.md's rules or its stated gaps, but could hurt a user.

1. **Should a load warn before it reopens a store that was closed now?** Close Shop at 2:20 pm, and
   load `*,,once,,2027-03-01,,,20:00`. The preview has no warning, and Shop is "Open until 8 pm".
2. **Should a short gap in a file of sales always count as closed?** Add only Saturdays' sales, and
   log "Found shut" at 8 pm on a Wednesday. The proposal closes Sunday to Friday permanently, and
   says that "the sales of 72 days" fit. The other way round, a visit at noon during a three-week
   refit gets "Opens at 12:30 pm" for one day, since that gap is unknown.
3. **Should a night that starts to run past 4 am be read as the next morning?** A bar that's
   published as 6 pm–2 am now sells until 4:50 am after Saturday and Sunday nights. "Found open" at
   4:30 am gets the proposal "Opens at 4:30 am · Mon, Sun", permanently, which shows it open all day.
4. **Should "Download CSV" include last night?** At 12:30 am, a bar that's open until 3 am has no row
   that covers that time, so a store finder that's fed the file shows it shut. A "Close now" at that
   time isn't in the file either, though the ticket says that it's in both downloads.
5. **Should a closing hold when the clocks go back?** In New York on Nov 7, close that bar at the
   first 1:59 am. Six minutes later, it's "Open until 1:45 am".
6. **Should a tab say when it has to be reloaded?** Once a save has failed in one tab and another tab
   has saved, the first no longer saves, even with room. It shows only the usual notice, and a reload
   loses its changes since the failure. The other tab's work is kept.
7. **Is there enough room for sales?** With 100 stores that each have a counter, and 1,000 changes,
   17 months of sales fit and 20 don't. Old sales can only be forgotten along with all the others.
   README.md's "about ten times as many" changes leaves sales out.
