# Reviews

## January 9, 2027, at 6a78f09

I read the rules and the views, and drove the built site in Chromium with its clock set. I tried
"Close now" by day, after midnight, on overlapping days, at a counter, in other time zones and as the
clocks go back. I also tried withdrawals in either order, the download loaded back, odd CSV files,
proposals from made-up sales, two tabs, storage that's really full, and random clicks. With 100
stores, 14 months of sales and 500 waiting reports, no step took over two seconds. I didn't try work
that an earlier release saved.

Below, today is Monday, March 1, 2027, and Shop is open from 9 am to 9 pm every day.

### Bugs, worst first

**1. Withdrawing another change can turn "Close now" into an all-night opening.**

- Input: apply "Opens at 6 am" to Shop once, for today. At 7:20 am, press "Close now" and say yes.
  Today is now 6 am–7:15 am. Then withdraw "Opens at 6 am".
- Right answer: Shop is shut for the rest of the day, since its closing is still published. At the
  least, it isn't open for longer than usual. The ticket says that the button never adds any open
  time, at any place.
- What it did: today became "9 am–7:15 am", with no warning. The sign says "Open until 7:15 am" at
  noon, and still does at 3 am on Tuesday. "Download CSV" has
  `Shop,,2027-03-01,2027-03-01 09:00,2027-03-02 07:15`. The only published change is the closing.
- Withdrawing a load does the same. With usual hours of 7 am–9 pm, load
  `*,,range,,2027-03-01,2027-03-07,5:00,`, close now at 6:20 am, and withdraw the load. Today is
  "7 am–6:15 am".
- If the press is at 8:20 am instead, the withdrawal silently reopens Shop from 9 am to 9 pm, though
  "Closes at 8:15 am" is still listed as published.

README.md's rules for an undo and for one time alone lead to this, but no owner would want it.

**2. Two reports of single days get a proposal that closes a third day too.**

- Input: log "Closed all day" at Shop for Monday, May 17, as one day. Log the same for Monday,
  May 31. It's the same with no sales, or with ordinary sales up to yesterday.
- Right answer: one day, May 31. SPEC.md asks for the smallest change, and README.md gives "one day"
  where the sales can't say. Nothing suggests that Shop is closed on May 24.
- What it did: it proposed "Closed all day · Mon · May 17 – May 31" as "The smallest change that
  explains it", adding that "only those days change". Nothing names May 24. Once that's applied,
  "Download CSV" has `Shop,,2027-05-24,,`, so an open store is shown closed.

**3. After another tab changes a proposal, the choice marked "Proposed" applies something else.**

- Input: log "Found shut" at Shop at 8 pm on Feb 24, and leave that report open. In another tab, add
  sales at 9:05 am and 6:50 pm for each day of February. In the first tab, choose "Permanently",
  which is now marked "Proposed", and apply it.
- Right answer: the proposal at the top of that page, "Closes at 7 pm · Every day · From Feb 1".
- What it did: it published "Closes at 8 pm · Wed · From Feb 24", and closed the report. The choice
  and the line beside the button do show those days, but nothing says that this isn't the proposal.

**4. An invisible character in a file of hours causes a panic.**

- Input: with Shop on the page, choose a file with the row `Shop,X,usual,,,,9:00,21:00`, where X is
  a zero-width space (U+200B), as text pasted from a web page can have. The cell looks blank. U+2060
  does the same, and so does either one alone under `store`.
- Right answer: the cell is taken as blank, or its line is named with a reason, as README.md says of
  a mistake.
- What it did: "Something went wrong.", with no preview and no line number. Nothing was lost.

### For the owner to decide

I saw each of these. They follow README.md's rules or its stated gaps, but could hurt a user.

1. **Should a load warn before it reopens a store that was closed now?** Close Shop at 2:20 pm, and
   load `*,,once,,2027-03-01,,,20:00`. The preview has no warning, and Shop is "Open until 8 pm".
2. **Should a short gap in a file of sales always count as closed?** Add only Saturdays' sales, and
   log "Found shut" at 8 pm on a Wednesday. The proposal closes Sunday to Friday permanently, and
   says that "the sales of 72 days" fit. The other way round, a visit at noon during a three-week
   refit gets "Opens at 12:30 pm" for one day, since that gap is unknown.
3. **Should a night that starts to run past 4 am be read as the next morning?** A bar that's
   published as 6 pm–2 am now sells until 4:50 am after Saturday and Sunday nights. "Found open" at
   4:30 am gets the proposal "Opens at 4:30 am · Mon, Sun", permanently, which shows it open all day.
4. **Should "Download CSV" include last night?** At 12:30 am, a bar that's open until 3 am has no row
   that covers that time, so a store finder that's fed the file shows it shut. A "Close now" at that
   time isn't in the file either, though the ticket says that it's in both downloads.
5. **Should a closing hold when the clocks go back?** In New York on Nov 7, close that bar at the
   first 1:59 am. Six minutes later, it's "Open until 1:45 am".
6. **Should a tab say when it has to be reloaded?** Once a save has failed in one tab and another tab
   has saved, the first no longer saves, even with room. It shows only the usual notice, and a reload
   loses its changes since the failure. The other tab's work is kept.
7. **Is there enough room for sales?** With 100 stores that each have a counter, and 1,000 changes,
   17 months of sales fit and 20 don't. Old sales can only be forgotten along with all the others.
   README.md's "about ten times as many" changes leaves sales out.

## January 9, 2027, a second review, at 5b405c7

I looked where the review above didn't, in Chromium with its clock set, and mostly at proposals from
sales in which more than one thing has changed. The numbers go on from that review's.

I found nothing wrong with these:

- Work saved by three earlier releases (b7060be, 11b13b0 and a6bef84). It gave the same "Download
  CSV" when opened, after an undo, and when its download was loaded into an empty page.
- Names with `&`, `#`, `%`, quotes or a line break, in links, reports and the download.
- 24 odd files of sales, and one of 4.2 million rows, which took five seconds.
- Double clicks on a decision's buttons, bad addresses, and a screen 360 pixels wide.

Below, today is Monday, March 1, 2027, and Shop is published as 9 am to 9 pm every day. Unless it
says otherwise, Shop has sales at 9:05 am and 8:50 pm on each day from Nov 1 to yesterday.

### Bugs, worst first

**5. Late hours that ended two months ago are proposed for good, if the store now closes early.**

- Input: the last sale is at 10:50 pm from Dec 1 to Dec 23, and at 6:50 pm on every day since. Log
  "Found open" at 10:30 pm on Dec 18.
- Right answer: "Closes at 11 pm" for Dec 1 – Dec 23. README.md gives "those dates" for a run that
  has ended, and that's what it proposes if the last sales since then are at 8:50 pm.
- What it did: it proposed "Closes at 11 pm · Every day · From Dec 1" as new weekly hours, and said
  "It hasn't let up since". None of the 67 days since is counted against it. Once that's applied, a
  store that shuts at 7 pm is "Open until 11 pm" for good.

**6. A report that's hours out is proposed for good, and the sales are said to fit it.**

- Input: the last sale is at 9:15 pm on each day of February. Log "Closes at midnight" for Feb 24,
  as one day.
- Right answer: no change, since the sales don't bear it out, or at most one day. By README.md,
  sales fit only if the last is within 30 minutes of closing. These are 15 minutes from the
  published time, and nearly three hours from the report's.
- What it did: it proposed "Closes at midnight · Every day · From Feb 1", and said "The sales of 28
  days from Feb 1 to Feb 28 fit these hours". Further down the same page, each comparable day in
  February fits "Neither". "Found open" at 1 am gets "Closes at 1:30 am" for good in the same way.
- A store that's published as closed on Sundays has sold from 11:05 am to 3:50 pm on the last nine.
  One report of "Open 9 am–9 pm" gets those hours for good, and "9 Sundays" are said to fit them.

**7. A report of a closure next week gets a proposal that shuts the store from today.**

- Input: there are no sales from Feb 15 to Feb 27, and Shop reopened yesterday with its usual sales.
  Log "Closed all day" for the date range Mar 8 – Mar 10.
- Right answer: Mar 8 – Mar 10. README.md gives "those dates" where nothing is against a report's
  own. No sale or report suggests that Shop is closed from Mar 1 to Mar 7.
- What it did: it proposed "Closed all day · Every day · Feb 15 – Mar 10", and said "The report
  gives its own dates". The only warning is "goes against 1". Once that's applied, the sign is
  "Closed", with "Opens Thu, Mar 11 at 9 am". It's like bug 2, but needs only one report.

**8. Three early nights last year make five months of them a season that's over.**

- Input: sales go back to Jan 1, 2026. The last is at 6:50 pm on Feb 13, 14 and 15, 2026, as in a
  storm, and on every day since Oct 1, 2026. Log "Found shut" at 8 pm on Feb 24, 2027.
- Right answer: "Closes at 7 pm" from Oct 1 on, which it proposes without those three nights. This
  run didn't come and go a year ago, since three days in February aren't October to February.
- What it did: it proposed a season, Oct 1 – Feb 28, and said "The same happened from Feb 13, 2026
  to Feb 15, 2026, so it's due to end". Applying it changes only days that are past, so the report
  is closed and Shop is still "Open until 9 pm" tonight.

**9. A counter's report of a date range isn't put down to its store.**

- Input: Shop has a Pharmacy, open 10 am–6 pm, with sales of its own. Neither sold anything from
  Feb 10 to Feb 14. Log "Closed all day" at the Pharmacy for that date range.
- Right answer: the change is proposed for Shop. README.md says so of a counter that was shut
  because its whole store was, and the page does it if the report is of Feb 10 alone.
- What it did: it proposed closing just the Pharmacy, and said nothing of the store.

### For the owner to decide

I saw each of these. README.md allows them or doesn't say, but they could hurt a user.

8. **Should editing a row of "Download for editing" replace that change?** Move a closed day from
   Apr 5 to Apr 6 in the file and load it. Both days are closed, with no warning. Shorten a closure
   from Mar 10 – Mar 20 to end on Mar 12, and it still runs to Mar 20, though the preview does say
   that this row changes nothing yet.
9. **Should the tidy hours say which of two lines wins?** Close Shop for Mar 5 – Apr 30, and apply
   "Opens at 8 am" permanently from Mar 15. The door and the copied text have "Mar 5 – Apr 30:
   Closed" and then "From Mar 15: 8 am–9 pm", which reads as if it reopens on Mar 15.
10. **Should a season that began early become permanent?** "Closes at 7 pm" is published for
    Feb 1 – Mar 31, and the sales show that it began on Jan 4. "Found shut" at 8 pm on Jan 20 gets
    that change for good, so April closes at 7 pm too. Jan 4 – Jan 31 would explain every sale.
11. **Should a report that names a closed weekday need a look?** With Shop closed on Sundays, log
    "Opens at 9 am" for Saturdays and Sundays from Mar 6. It gets "No change", and "The store finder
    already shows this for all of these days", so news of a Sunday opening would be rejected.
12. **Should a day with no late sale count against a late visit?** Let Feb 24's last sale be at
    4:50 pm, or have none that day. "Found open" at 10 pm gets "Closes at 10:30 pm" for that day,
    with "No sales can confirm this or rule it out".
13. **Should there be a way back to work that couldn't be read?** The page warns, and shows the
    sample. After one more change the warning has gone, and only the sample is left. The work is
    still in the browser's storage, under `chain.unread`, but nothing on the page or in README.md
    says so. I saw this with a save cut short, and with a copy of 11b13b0 on the same website. A
    change made in a copy of a6bef84 keeps the changes, but empties the list of loads.
