# Comparable Store Sales

Opening new shops makes a chain look healthy even when its old ones are shrinking. This service shows
a retailer its true growth, by comparing this year's sales with last year's for only the stores and
days that can fairly be compared.

Store managers submit each day's sales by department. Head office records openings, refits, closures
and the calendar of trading years and holidays. The service then reports growth by region and
department, and lists everything that it left out, with the reason. Head office can also close the
books, so that a published figure stays put. It's all done over HTTP, and the data is kept in Postgres.

## Getting a growth report
You need Stet, curl 7.82 or later, and Postgres 14 or later. Run these commands in the project's folder,
to build the server, start it and wait until it's ready:

    stet build
    export ADMIN_TOKEN=$(openssl rand -hex 16)
    kit/bin/with-database tmp/main &
    curl -s --retry 60 --retry-delay 1 --retry-connrefused -o /dev/null 127.0.0.1:8080/healthz

The server uses the database in `DATABASE_URL`, and makes its own tables. If that isn't set, the script
starts a database for development. `HOST` and `PORT` say where the server listens, and `HOSTS` lists the
names that it answers to. `ADMIN_TOKEN` is the token of head office's first account.

Now record a small chain, and ask for its growth on Easter Sunday. Leeds is an old store whose sales
fell from 1000 to 900, and Hull is a new one that sold 600.

    api() { curl -sS -X "$1" "127.0.0.1:8080$2" -H "Authorization: Bearer $ADMIN_TOKEN" ${3:+--json} ${3:+"$3"}; }
    api PUT /calendar/years/2025 '{"first_day": "2025-02-02", "weeks": 52}'
    api PUT /calendar/years/2026 '{"first_day": "2026-02-01", "weeks": 52}'
    api PUT /calendar/holidays/2025-04-20 '{"name": "easter"}'
    api PUT /calendar/holidays/2026-04-05 '{"name": "easter"}'
    api PUT /regions/north '{"name": "North"}'
    api PUT /departments/food '{"name": "Food"}'
    api PUT /stores/leeds '{"name": "Leeds", "region": "north", "opened_on": "2015-03-01"}'
    api PUT /stores/hull '{"name": "Hull", "region": "north", "opened_on": "2026-01-10"}'
    api PUT /stores/leeds/sales/2025-04-20 '{"lines": [{"department": "food", "amount": 1000}]}'
    api PUT /stores/leeds/sales/2026-04-05 '{"lines": [{"department": "food", "amount": 900}]}'
    api PUT /stores/hull/sales/2026-04-05 '{"lines": [{"department": "food", "amount": 600}]}'
    api GET '/reports/growth?from=2026-04-05&to=2026-04-05'

The reply's `sales` has these figures for the chain. Its total sales rose by 50%, but its true growth,
which is `growth_percent`, is -10%.

    {"comparable": {"this_year": 900.00, "last_year": 1000.00},
     "excluded": {"this_year": 600.00, "last_year": 0.00},
     "total": {"this_year": 1500.00, "last_year": 1000.00},
     "growth_percent": -10.00, "total_growth_percent": 50.00}

The reply has figures in the same form for each region, each department, and each department within a
region. The exclusions report shows that Hull's day was left out as `not_yet_open`, since the store
wasn't open at Easter last year:

    api GET '/reports/exclusions?from=2026-04-05&to=2026-04-05'

## How days are compared
Each day is paired with a day about a year before, which is called its counterpart.
- An ordinary day meets the same weekday 52 weeks earlier.
- A holiday meets the holiday of the same name that's within 90 days of that date, even if both are in
  one trading year.
- If a holiday took an ordinary day's counterpart, that day gets the one that the holiday gave up,
  provided that it's an ordinary day on the same weekday.

A store's pair of days is compared only if both qualify. Otherwise both are left out:

| Reason | Meaning |
|-|-|
| `not_yet_open` | One of the days is before the store opened |
| `settling_in` | One is among the store's first `settling_days` |
| `closure`, `refit` | One is in a closure or a refit |
| `not_submitted` | The store has sent no sales for one of them |
| `no_trade` | Every line that it sent for one of them is zero, and no other reason applies |
| `extra_week` | The day is in week 53 |
| `no_last_year` | The calendar doesn't go back far enough |
| `unmatched_holiday` | It's a holiday that has no match in the other year |
| `displaced_by_holiday` | It's an ordinary day that a holiday left without a partner |

So a new store is first compared 52 weeks after it opens. Head office can give it `settling_days`, to
leave out its opening rush as well.

Nobody has to record `no_trade`, and the day qualifies again if its real sales are sent. A day with
any line above or below zero did trade, in all of its departments, even if its lines add up to zero.

## Tying a year to the books
The days that a year is compared with aren't always those of the trading year before it. So growth
for exactly one whole trading year, whether that's asked for by its number, its weeks or its dates, also
has `last_trading_year`, if the calendar has that year. It covers just the report's stores, and looks
like this:

    {"year": 2022, "sales": 500.00,
     "omitted": [{"day": "2023-03-26", "sales": 500.00, "reason": "paired_in_another_year"}],
     "borrowed": [{"day": "2023-04-09", "sales": 200.00}]}

- `sales` is everything submitted for that year, and is `total.this_year` in that year's own report.
- `omitted` has its days that this report doesn't count as last year's. A day is
  `paired_in_another_year` if it's the counterpart of any day outside the period, even one in its own
  year or past the calendar's end. Otherwise it's `restated_week`, for week 1 of a 53-week year.
- `borrowed` has the days of any other year that this report counts as last year's.

Both lists are in date order, and have their days even if nothing was sold on them. `total.last_year`,
plus the omitted sales, less the borrowed sales, is exactly `sales`.

## Closing the books
`POST /closes` closes every day up to the end of a week, and gives the close a number. These commands
go on from the example above. They close Easter's week, and then correct Leeds' sales to 950. The close's
report still shows -10.00, and the restatement shows that Leeds has gone from that to -5.00.

    api POST /closes '{"year": 2026, "week": 10}'
    api PUT /stores/leeds/sales/2026-04-05 '{"lines": [{"department": "food", "amount": 950}], "reason": "till 3 was missed"}'
    api GET '/reports/growth?from=2026-04-05&to=2026-04-05&close=1'
    api GET '/reports/restatement?from=2026-04-05&to=2026-04-05&close=1'

- **A close** has `number`, `year`, `week`, `last_day` and `closed_at`, and is never changed or
  removed. A week gets 409 `not_ended` until it has ended in some time zone, and `already_closed` if
  it ends before the latest close does. The same week may be closed again.
- **A closed day's sales** can't be changed by a manager, who gets 409 `day_closed`. Head office
  needs a `reason` of 1 to 200 characters, in the body, or in the query to withdraw. Either may send
  the lines that the day already has. Stores, refits, closures and the calendar can still be changed.
- **A correction** is kept for each change, with `store`, `day`, the lines `before` and `after`,
  `reason`, `by`, `account` and `at`. `by` is a name, and names may repeat. `account` is the `id` of the
  account that made it, which no later account gets, even if that one is removed. The list only grows
  at its end, so paging through it never skips or repeats one, whatever is being corrected meanwhile.
- **A report with `close`** is what it would have been at the moment of that close. An unknown close
  gets 404, and a period that ends after its `last_day` gets 409 `not_closed`.
- **A restatement** lists each `store` whose `region` or `sales` in exclusions differ between `closed`
  and `now`. A store that was added since sold nothing then, in its present region.
- **A narrowed restatement** has the same entries, for just one `store`, or for the stores that were in
  a `region` at the close or are in it now. With both, a store has to match both. To tie a region's
  figures to today's, count a store on each side only if it was in that region then. A region or store
  that doesn't exist today gets 404, and one that was added since the close is accepted.

A close copies the stores, regions, refits, closures and calendar, but no sales. Its reports take a
corrected day's sales from the first correction since. So **never write to a closed day except through
this service.**

## Routes
Every route but `/healthz` takes a bearer token. A manager belongs to one store, and sees only that
store, even in reports. Stores, regions, departments and holidays are named by codes of 1 to 40
lower-case letters, digits and hyphens.

| Head office only | Body |
|-|-|
| `POST /accounts` | `name`, `role` (`manager` or `head_office`), and a manager's `store` |
| `POST /accounts/:id/token` | None. It returns a new `token`, and ends the last one |
| `GET /accounts`, `DELETE /accounts/:id` | |
| `PUT /regions/:code`, `PUT /departments/:code` | `name` |
| `PUT /stores/:store` | `name`, `region`, `opened_on`, and any `settling_days`. Without those, a store keeps its own, and a new one has 0 |
| `POST /stores/:store/disruptions` | `kind` (`refit` or `closure`), `first_day`, and `last_day` unless it has no end |
| `PUT` or `DELETE /stores/:store/disruptions/:id` | The same, for `PUT` |
| `PUT` or `DELETE /calendar/years/:year` | `first_day` and `weeks` (52 or 53), for `PUT` |
| `PUT` or `DELETE /calendar/holidays/:day` | `name`, for `PUT` |
| `POST /closes` | `year` and `week` |

| Managers too | What it does |
|-|-|
| `PUT /stores/:store/sales/:day` | Replaces the day's sales with `lines` of `department` and `amount`, and any `reason` |
| `GET` or `DELETE /stores/:store/sales/:day` | Shows or withdraws them |
| `GET /stores`, `/stores/:store`, `/stores/:store/disruptions`, `/regions`, `/departments`, `/calendar` | Shows what head office recorded |
| `GET /closes`, `GET /corrections` | Lists them, oldest first. Corrections can be narrowed by `store` |
| `GET /reports/pairs` | Shows each day's counterpart |
| `GET /reports/growth` | Gives the figures, and sums what was left out by reason |
| `GET /reports/exclusions` | Gives each store's figures, and each of its days that was left out |
| `GET /reports/restatement` | Gives the stores whose figures have changed since a `close` |

A report takes `year`, with any `from_week` and `to_week`, or else `from` and `to` dates that span up
to 53 weeks. Each takes `close`, which a restatement needs. All but the pairs can be narrowed by
`region` or `store`. Lists, exclusions and restatements come in pages: pass a page's `next` as `after`,
with any `limit`. A new account, refit, closure or close comes at the end of its list, so paging doesn't
skip it.

A report gives 400 for any other parameter, or one with an empty value or none, and names it in the
reply's `field`. So leave `after` out for the first page of a report.

## Limits
A request's body can have at most 64 KiB, and a larger one gets 413. So a submission of 700 lines with
long codes only fits if its JSON isn't indented.

Growth gets 507 if the report's stores have about a million refits and closures between them. Half a
million works.

A chain can have 1,000 stores with 700 departments each, split in any way among up to 500 regions, with
the longest codes. One day's growth for such a chain takes 2 to 9 s on four cores. Nothing refuses a
larger chain, but a growth report that needs over 256 MiB gets 507, as it does for 1,000 regions that
each sell in 700 departments. Such a chain has to ask by region.

On four cores, with 1,000 stores and 20 departments, a week's growth takes about 0.3 s and a year's
20 s. That grows with the number of sales lines, and a report is stopped after five minutes, or one of
CPU time. So if hundreds of departments sell every day, ask for a year's growth or restatement by
region or by store, which only reads those stores' sales.

For that chain, a close takes under 0.1 s and about 120 KB. A report takes about as long with `close`,
and a whole restatement about one and a half times as long. If every store has corrected one of its
days since, a week's growth takes 0.4 to 0.8 s, and its restatement 0.6 to 1.1 s.

## Upgrading
A new build brings the database up to date when it starts. Stop all the old servers first if they're
from before any of these changes. None of those builds will start again on the upgraded database.

- **Closes.** A server from before there were closes would change a closed day's sales and record no
  correction. An upgraded database starts with nothing closed.
- **The reason `no_trade`.** A server from before it would compare days of zeros in a new close's
  reports. A close that was made back then still compares them, so that its reports stay as they were
  published. Its restatement lists each store whose figures that reason has changed, though nobody
  corrected anything. Close the week again to publish the new figures.
- **A correction's `account`.** A server from before it would save corrections without one, and a
  reader's pages could skip them. A correction that was saved back then is listed with no `account`.

## When someone leaves head office
The accounts and tokens that they issued go on working, even if `ADMIN_TOKEN` is changed, and
`GET /accounts` doesn't show who issued them. So take these steps.
1. Remove their account. If they knew `ADMIN_TOKEN`, change it and restart every server.
2. Replace each token that they issued or saw, by `POST /accounts/:id/token`, head office's first.
3. Check `GET /accounts`, and remove any account that nobody can vouch for.

## What's proved, and what's tested
The rules for comparing days and adding up sales are proved, which means that the compiler has checked
them for every possible input. Most of the code that feeds those rules, or acts on their answers, is only
tested. `stet prove` checks the proofs, and `stet test --scripts` runs the tests.

### What's proved
These statements hold for every calculation that finishes. A sum that's too large for 64 bits fails its
request.

**The calendar**
- Years and holidays make a calendar exactly when the years run on without a gap or an overlap, and
  no holidays clash. Each of its days is in one week, counted in sevens from its year's first day.
- A day is paired exactly as "How days are compared" says, unless it's in week 53 or that counterpart
  is outside the calendar.
- A holiday only meets the same holiday, and any other day an ordinary day on the same weekday.
- No day is the counterpart of two days, whatever the holidays are.
- Each day of a period has one place in its report. Outside week 53, so does the day 52 weeks
  earlier, if it's in the calendar and is no day's counterpart. A day past the calendar's end can
  have one too, which is in no report's total until that day's year is added (see NOTES.md).
- No day counts as last year's twice, in one report or in two whose periods don't overlap, as long
  as the calendar isn't changed between them.

**A store**
- A pair is compared exactly when the store qualifies on both of its days.
- Each pair or day that's left out is listed once, with its sales and its reason. A pair's reason is
  true of the day that it blames, and is the first that applies, in the order that NOTES.md gives.
- A store's departments add up to its whole day.
- Its figures in the exclusions report are the sums of its own compared and excluded days.

**Days of zeros**

These hold for growth and exclusions, whenever the `no_trade` rule is switched on. It's only tested
that it's on for every report, except those for a close from before that rule existed.
- A day of zeros, on which every submitted department is zero, is never compared. A day that traded is
  never blamed for `no_trade`.
- A pair is `no_trade` exactly when it has a day of zeros and no other reason applies.
- That changes no total, and no other reason. Just that pair's sales move from comparable to excluded.

**The figures**
- Comparable and excluded sales add up to the total exactly, in both years.
- Growth lists each of its stores' regions and departments once, and each department within a region.
- The figures for each of those, and for the chain, are the sums of its stores' figures. Their growth
  is that of the sums, to the nearest hundredth of a percent.
- The regions add up to the chain, and the departments to their region or to the chain.
- Each of a store's pairs or lone days counts once, as compared or under its reason, and the sums by
  reason add up to the excluded sales.

**Last trading year**
- The year before is found exactly when the period is one whole year, and isn't the calendar's first.
  It's only tested that the growth report then has `last_trading_year`.
- In a report that has it, `total.last_year`, plus the omitted sales, less the borrowed sales, is
  exactly `last_trading_year.sales`.
- `sales` is the sum over that year's days, which are the ones that its own report counts as this
  year's. That both reports read the same sales for those days is only tested.
- `omitted` and `borrowed` have just the days that they should, each once and in date order, with the
  sales that were read for it. Each omitted day's reason is true of it.

**Closing the books**
- A week may be closed exactly when it has ended, and doesn't end before the latest close. Such a close
  opens no day again. That `POST /closes` obeys this rule, and saves the right last day, is only tested.
- A submission or a withdrawal that writes a closed day either records one correction or fails, and it
  records none if nothing changes. It's only tested that a real change is saved, that a failure saves
  nothing, that a correction has the right lines and account, and that nothing else writes sales.
- A report for a close uses no day after that close's last day.
- A store is restated exactly when its region or its whole-store figures have changed. So moving sales
  between its departments doesn't restate it.
- What a store added to a region or the chain at the close, plus its listed difference, is what it adds
  now. That these differences tie the two growth reports together is only tested.

### What's only tested
Tests check that the service does the following, but no proof does.
- It reads a request's period and filters, and refuses a report's other parameters and a body that's too
  large.
- It reads the calendar, and each store's region, opening, refits, closures and sales, as they are now
  or were at a close.
- It hands each store to the rules once, and writes the replies, including the rows of `/reports/pairs`.
- It finds a restatement's stores, its figures and its days of zeros, which it does in SQL of its own.
  slow/restatement.py checks that a tenth of the chain takes under a quarter of the time.
- It puts a report's other rows in order, rounds a half away from zero, and chooses between
  `no_last_year` and a holiday's reason for a day near the calendar's start.
- It lets each caller see and change only what they may. A test tries every route as another store's
  manager, and another checks that a manager's reports and refusals stay the same while a second store's
  data changes.
- It refuses a removed account or a replaced token, even in a request that's already been sent.
- It counts a day once when it's sent twice, or by several callers at once.
- It never changes a close's reports, which are those of one moment, even while submissions race the
  close. That's tried in simulation, and on a real database by test/races.py.
- It accepts just the right reasons for a correction, and gives closes, corrections and restatements in
  pages.
- It only adds to the end of the lists of corrections, closes, accounts and a store's refits and
  closures. test/paging.py also pages through the corrections while two servers are making them.
- It gives the largest chain one day's growth, which test/wide.py and slow/splits.py try.
- It has a fifth growth report or restatement wait its turn, or gives it 503 after two minutes.

The limit on refits and closures was only measured by hand.

test/against_model.py compares the pairs, growth and exclusions with a plain model, under 14 calendars.
They have holidays in week 53, before the first day and past the last, and the sales have days of zeros
and lines that cancel out. It then makes six closes, and changes sales, stores, refits and the calendar
after each. Every close's reports have to stay the same, and the corrections and restatements, whole and
narrowed, have to match the model.

That the saved calendar is valid isn't proved, but checked at each change: by the route, which says
what's wrong, and again by the database, whichever route or program wrote to it.
The database also refuses to change or remove a row of the closes or the corrections. It doesn't guard a
closed day's sales, or a close's copies of the stores, regions, refits, closures and calendar.
