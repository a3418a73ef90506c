# Notes

## Open questions
None.

## Rules that must always hold
1. A store's day is compared only when both it and its counterpart qualify: the store was open and
   settled, had no refit or closure, and submitted sales that weren't all zeros. A pair is left out as
   `no_trade` exactly when one of its days is all zeros and no other reason applies. Only a close from
   before `no_trade` existed compares such a day.
2. No day serves as a counterpart twice, in one report or across reports.
3. A holiday is only compared with the same holiday, and any other day with an ordinary day on the
   same weekday.
4. Comparable and excluded sales add up to total sales exactly, in both years, and everything that's
   left out is listed with its reason. Leaving a pair out only moves its sales from comparable to
   excluded, and changes no total.
5. Growth comes from summed sales, never from averaged percentages.
6. A day's sales count once, however often they're sent.
7. A manager sees and changes only their own store's sales, and learns nothing of another's from any
   sum or refusal. Only head office changes what qualifies.
8. The saved calendar is always valid: each year starts the day after the one before it ends, a day
   has at most one holiday, and holidays of one name are over 180 days apart.
9. Once an account is removed or its token is replaced, that token reads and changes nothing more,
   even in a request that was still arriving or waiting its turn. Only work that had already begun
   in the database may finish.
10. In a report that has `last_trading_year`, `total.last_year` plus the omitted sales, less the
    borrowed sales, is exactly `last_trading_year.sales`. That equals `total.this_year` in the
    earlier year's own report for the same stores.
11. A report for a close never changes, whatever is done afterwards. Nor is a close or a correction
    ever changed or removed.
12. A closed day's sales never change without exactly one correction that shows it. Each new one has
    the `id` of the account that made it, even once that's removed, and no `id` is given to a second
    account. A submission that races a close is either in that close, or treated as coming after it.
13. A close's comparable, excluded and total sales, plus the restatement's differences, are exactly
    today's, for the chain and each region, in both years. For a region, the restatement that's narrowed
    to it is enough. A store counts on each side only if it was in that region then.
14. Paging through the corrections never skips or repeats one, whatever is being corrected meanwhile,
    and by however many servers. What a reader has read is the start of the full list, in its order.

## Other rules
These are the ones that neither SPEC.md nor README.md gives.

### The calendar
- Only the first or the last trading year can be removed, and its sales are kept.
- A second holiday on a day replaces the first. Each day of a longer holiday needs a name of its own,
  and a wrong date has to be removed before the right one is added.
- The year after one of 53 weeks still looks back 364 days, so its week 1 meets the long year's week 2.
- A holiday in week 53 is left out as `extra_week`, and last year's as `unmatched_holiday`. The
  ordinary day that it displaced may still take the day that it gave up.
- A holiday that's recorded past the calendar's last day already keeps last year's holiday for
  itself, so that day is in no report's `total.last_year` until the next year is added. The same goes
  for a day that's given in exchange to one past the end.

### Stores and their sales
- Stores, regions and departments can't be deleted. A store that's gone has a closure with no end.
- A refit or a closure is always the whole store's, even if only one department is refitted.
- A submission has at least one line, and a department that it omits sold nothing. Amounts are in one
  currency, with two places, and under ten billion either side of zero.
- Sales are refused for a day that's outside the calendar, or hasn't yet begun in any time zone. Those
  from before an opening, or during a refit or a closure, are accepted, and left out.
- Head office may submit for any store. A day that isn't closed can be changed or withdrawn at any time.

### Reports
- Last year's total is for the days that stand beside the period: its days' counterparts, and the
  days 52 weeks earlier that no day is paired with. So it moves with Easter, weekly reports add up
  to the year's, and week 1 of a 53-week year is in nobody's "last year" unless a holiday pairs it.
- A day that was withdrawn, or is still to come, is `not_submitted`. That doesn't affect true growth,
  but it lowers `total_growth_percent`, so ask for the weeks that have ended.
- If several reasons apply, the calendar's comes first, then what head office recorded for this
  year's day, then for last year's, then missing sales, and then `no_trade`. `because_of` is the day
  at fault, or this year's if both are. For one day, the order is `not_yet_open`, `closure`, `refit`,
  `settling_in`.
- Growth rounds halves away from zero. It's null if last year's sales aren't above zero, or if it's
  too large for 64 bits.
- Growth lists each region that has one of the report's stores, and each department that those
  stores submitted on one of its days, in either year. Both are in order of their codes. `no_trade` is
  the last row of its `left_out`.
- A store is reported in the region that it's in now, or was in at the `close`, for both years.
- A report's refusals come in this order: 401, 400 for an unknown or empty parameter, any wait for a
  turn, an unknown close's 404, the period's 400 or 409, and then 404 for its `region` or `store`. A
  stray `&` isn't a parameter.
- Each server runs four growth reports or restatements at a time, even if they're for one store.
  Others wait for two minutes, and then get 503. Pairs and exclusions never wait for a turn.

### Closes and corrections
- A week can be closed once its last day has ended at UTC+14, even if stores further west are still
  trading. The refusals come in the order 400, `not_ended`, `already_closed`.
- Every day up to the latest close's `last_day` is closed, whatever becomes of the calendar. That
  includes the days of a year or a store that's added later, so their first sales are corrections.
- A closed day gets an open day's refusals first. So withdrawing one that has no sales gets 404, and
  sending one that's outside the calendar gets `outside_calendar`, even with the lines that it has.
- A `reason` is only looked at when head office changes a closed day. It's kept as it was sent. One
  that isn't text, has a NUL, or is all white space in Unicode's sense, gets 400.
- `GET /corrections` gives 404 for a `store` that's unknown or another manager's. Like the other
  lists, it skips a parameter that's unknown or empty.
- With `close`, a period is looked up in that close's calendar, so one that it lacked gets 400
  `outside_calendar`, and not `not_closed`. A restatement then looks it up in today's too. So if a
  year has been moved, the same weeks are different days then and now.
- Who may see a close's reports goes by today's accounts. A manager whose store was added since gets
  a report with no stores.

### Accounts
- The admin's account can't be removed or given a token.
- Refits and closures are numbered across the chain, so the gaps in a store's ids show its manager
  roughly how many others were recorded, though not where or for which days. So are corrections,
  whose numbers only show in a page's `next`, and accounts, whose ids show in their corrections.
- An account has no quota of requests. One that asks for hundreds of pages of exclusions at once holds
  up its own submissions, which may get 503, and other accounts' by a few seconds.
