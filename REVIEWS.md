# Reviews

## 2027-01-07, of 68b1ba8
I found no wrong figure, leak or lost data. Both bugs are reports that fail for a chain that's within
the limit of 1,000 stores with 700 departments each. The large chains were loaded by SQL, and run on
four cores.

### Bugs
**1. One day's growth gets 507 if the stores are all in one region.**
- Input: 1,000 stores in one region, opened in 2020, and 700 departments with codes of four
  characters. Year 2025 starts on 2025-02-02, and 2026 on 2026-02-01. Every store sold 1234.56 in every
  department on 2025-06-08 and 2026-06-07. Ask for `/reports/growth?from=2026-06-07&to=2026-06-07`.
- Right answer: 200, with 864192000.00 in both years. README.md and NOTES.md give this size as
  supported, and keep 507 for a larger chain. Neither limits a region's size or asks for short codes.
- What it did: 507, "ask for less at a time", after 5 s. There's no shorter period, and `region=` gets
  507 too, so the chain can't get its growth at all. It fails with 750 stores, and works with 700.
  The same 1,000 stores get 200 when they're split evenly among two regions, or ten.
- It also gets 507 with ten regions, if the regions' and departments' codes have 40 characters. With
  26 it works.

**2. A year's restatement times out for a chain that sells in 700 departments daily.**
- Input: 900 stores, each of which sold 100 in 700 departments on every day of 2024 and 2025 (52 weeks
  each, from 2024-02-04). Close week 52 of 2025, change nothing, and ask for
  `/reports/restatement?year=2025&close=N`, with that close's number.
- Right answer: `{"items": []}`. The chain is within the limit, and README.md's way out for it, to ask
  by region or by store, isn't open here: a restatement gives 400 for both.
- What it did: 504 after five minutes. With 500 stores, the empty answer took 203 s, and as long with
  `limit=1`. A week's restatement works (6 s with 500 stores), as does a year's growth for a region
  (58 s with 100 stores, and 149 s with 250).

### For the owner to decide
- **Should a restatement show sales that moved between departments?** Two stores sell 1000 in `food`
  and 100 in `cafe` each day of a week, in both years. After a close, head office swaps the two
  amounts for one store's day. Growth goes from 0.00 to -6.43 in `food` and to 64.29 in `cafe`, and the
  restatement is empty. That's as its ticket says, but finance could take it that no published figure
  has changed. `GET /corrections` does list the change.
- **Should a close from before `no_trade` still compare its days of zeros?** This is NOTES.md's open
  question. A flat store's week with one such day stays at -14.29 for that close, and is 0.00 today or
  after closing again. The restatement shows the difference, but the close's own replies don't say
  which rule they follow.
- **Should the database guard a close's copies too?** It refuses to change a close or a correction,
  but accepts an `update` of `closed_store`, which changed that close's growth. No route does that.
- **Is 64 KiB enough for a submission?** README.md doesn't give that limit. 700 lines with
  40-character codes fit as one line of JSON, and get 413 when they're indented by two spaces.

### What else I tried
All of this gave the right answers.
- Odd amounts, dates, names and reasons, and parameters that are repeated, huge or badly escaped.
- Strangers, another store's manager, and idempotency keys that are repeated or shared by accounts.
- Zeros, lines that cancel out and withdrawals on a closed day, in exclusions and the restatement.
  Halves in rounding, and a holiday past the calendar's end.
- A close made by the build from before `no_trade`, and then read by this one.
- 25 closes while 24 callers sent and withdrew sales through two servers, one of which was killed.
  After a restart, each close's reports were the same, and its restatement tied them to today's. Each
  of the 1,651 corrections began where its day's last one ended.

## 2027-01-07, of d1927f6
A second review of the same code, which looked where the first didn't. I found no wrong figure, leak
or lost data, and one small bug. I didn't try the two above again.

### Bugs
**1. Paging through `GET /corrections` skips some that are made meanwhile.**
- Input: 1,000 stores with about a million sales lines, and a close. Four head-office callers each
  keep correcting one closed day, of a different store: one 100 times with 700 lines, and three 1,000
  times with one line. A reader follows `next` with `limit=50`, and asks for a page again until it
  has a `next`, or the callers have finished.
- Right answer: all 3,100 corrections. The list is oldest first, and README.md says to pass `next` as
  `after`. A reader may stop short of the newest, but shouldn't get a list with holes in the middle.
  This is the record of who changed the closed books.
- What it did: the reader never got 7 of them, in each of two runs, and had no warning. So seven
  times, a correction's `before` wasn't the last one's `after`. With `limit=5` it missed about 100,
  including 99 or all of the 700-line ones. With 100 lines beside 5, it missed 7 at that limit.
- They're all saved, and reading the list again afterwards shows them. It also happened on a new
  database filled only through the API, though to at most one in a run. I didn't see it with the
  default `limit` of 500, or when all the corrections were the same size.

### For the owner to decide
- **Should a week be closable while its last day is still being traded?** NOTES.md allows it from
  10:00 UTC on that day. I closed a week that ended on 2027-01-06, when it was 20:17 that day in
  Honolulu. The manager's sales for it then got 409 `day_closed`. A close can't be undone, so head
  office has to enter each such store's day as a correction. A mistyped later week does the same.
- **Should a correction say which account made it?** `by` is only a name, and names can repeat.
  Anyone in head office can add an account named `admin`, correct a closed day with it, and remove
  it. `GET /corrections` then shows that change just as it shows the real admin's.
- **Should renaming a store keep its `settling_days`?** A `PUT` without them sets them to 0. That
  brought a store's opening rush into the comparison, and a flat chain's week went from 0.00 to -32.26.
- **Should one department's refit be left out?** NOTES.md says that a refit is the whole store's, and
  that an omitted department sold nothing. A flat store with 1000 in `food` and 100 in `cafe` shows
  -9.09 for a week with its cafe shut, and nothing is listed as left out. Sending `cafe` alone for one
  day, as a late addition, replaces that day's `food` too, and the week shows -12.99.
- **Should a second holiday on one day be refused?** It gets 204 and replaces the first, which leaves
  last year's without its match.
- **Should a manager's report wait behind head office's?** One store's day took 0.03 s alone, and 8 s
  behind four reports of the chain's year. NOTES.md has it get 503 after two minutes.
- **Is there a limit on refits and closures?** None is given. If 1,000 stores each record every Sunday
  as a closure, a close takes 2.5 s after five years, and 5 s after ten. After twenty, even two days'
  growth gets 507.

### What else I tried
All of this gave the right answers.
- Five real retail years, one of 53 weeks, with 13 holidays in each, including Easter's and the lunar
  new year. Weeks added up to years, years tied to the books, and no counterpart was used twice.
- Twenty years with up to 364 holidays in each, and 1,000 stores in 10 to 1,000 regions.
- Codes such as `null`, `007`, `1e3` and `-`, in lists, filters, closes and corrections. Forged cursors,
  and those of another list. Misspelled and repeated JSON fields.
- 1,000 managers sending 700 lines, 64 at a time, and 16 callers sending one store's day at once.
- Database connections cut during submissions, corrections and long reports. Callers got 503, no day
  was mixed or lost, and a close's report stayed the same. Abandoned reports gave up their turns.
- A backup restored into a new database, which gave the same reports and still kept its days closed.
- Spoiling the calendar, and deleting or truncating the corrections, by SQL. Each was refused.
