// The routes for reports. Each is worked out afresh, from one snapshot of the database.
import error
import format
import json { Json }
import sql
import time { Date }
import url
import server/db { Page, PageRequest, Tx }
import server/http
import server/owned
import server/verbs { Verbs }
import ./access { Heading, User }
import ./calendars
import ./closes
import ./comparison { Comparer, Comparison }
import ./core/calendar { Calendar }
import ./core/days { Day, Period, date_of }
import ./core/pairing { Basis }
import ./core/reason { Reason }
import ./core/reconciliation { LastTradingYear }
import ./core/restatement { Restated }
import ./core/report { Growth, Summary }
import ./core/sales { Money, Takings, Year, add_takings, cents_in_slots, takings_add_up }
import ./core/slots { Slot }
import ./core/tally { Figures, Part, Tally, Verdict, cents_judged }
import ./fields { Code }
import ./history { AsOf }
import ./periods { WantedPeriod }
import ./reports/queue
import ./stores { Store }

pub fn add_routes(edit router: access.Router) {
  router.query("GET /reports/pairs", show_pairs)

  // A large chain's year is millions of rows.
  router.with(http.Options { time_limit: 5m, cpu: 60s }, long => {
    long.read("GET /reports/growth", show_growth)
    long.query("GET /reports/exclusions", list_exclusions)
    long.read("GET /reports/restatement", list_restatement)
  })
}

// The library skips a parameter that's unknown or empty, so `regoin=north` would get the whole
// chain's figures. A handler passes all of its query's records, whose fields are what it takes.
fn check_parameters<Queries: record of http.Query>(request: http.Request, .._wanted: Queries) {
  (_, query) = request.target().cut('?')
  for parameter in url.parse_query(query else return) {
    name = parameter.name
    if not names_in<Queries>.has(name) {
      fail error.with_field(error.bad_request("isn't a parameter of this report"), name)
    }

    if parameter.value.is_blank() {
      fail error.with_field(error.bad_request("needs a value"), name)
    }
  }
}

const names_in<Queries: record of http.Query>: List<Str> = {
  var names = List<Str>()
  for part<Query> in Queries { names.append(format.names_of<Query, http.InQuery>()) }
  names
}

data WantedClose is http.Query { close: Int? }

// What a report covers, by the calendar of the moment that it's for.
data Scope { as_of: AsOf, calendar: Calendar, period: Period }

fn Scope.read(edit tx: Tx, wanted: WantedPeriod, number: Int?) -> Scope {
  claim if succeeds { (result.as_of is :now) == (number is none) }
  claim if succeeds and result.as_of is :close(known) {
    result.period.last <= known.last_day.day_number()
  }

  as_of: AsOf = if number is some(known) { :close(closes.find(edit tx, known)) } else { :now }
  calendar = calendars.load(edit tx, as_of)
  period = wanted.within(calendar)
  if as_of is :close(close) and period.last > close.last_day.day_number() {
    fail error.conflict("that period ends after the close's last day", code: "not_closed")
  }

  Scope { as_of, calendar, period }
}

// ## Pairs of days

data CalendarDay is Json { day: Date, year: Int, week: Int, holiday: Text? }

// It has a `basis` if it has both days, and otherwise a `reason`.
data Pair is Json {
  this_year: CalendarDay?,
  last_year: CalendarDay?,
  basis: Basis?,
  reason: Reason?,
}

data Pairs is Json { pairs: List<Pair> }

fn show_pairs(
  _: User,
  edit tx: Tx,
  request: http.Request,
  wanted: WantedPeriod,
  at: WantedClose,
) -> Pairs {
  check_parameters(request, wanted, at)
  Scope { as_of: _, calendar, period } = Scope.read(edit tx, wanted, at.close)
  lined_up = slots.line_up(calendar, period)
  Pairs { pairs: lined_up.map(slot => Pair.of(calendar, slot)) }
}

fn Pair.of(calendar: Calendar, slot: Slot) -> Pair {
  this_year = slot.this_year().map(day => CalendarDay.of(calendar, day))
  last_year = slot.last_year().map(day => CalendarDay.of(calendar, day))
  match slot {
    :pair(_, _, basis) => Pair { this_year, last_year, basis, reason: none }
    :this_year_only(_, reason) | :last_year_only(_, reason) => Pair {
      this_year,
      last_year,
      basis: none,
      reason,
    }
  }
}

fn CalendarDay.of(calendar: Calendar, day: Day) -> CalendarDay {
  week = calendar.week_of(day) else panic("a slot's days are in the calendar")
  CalendarDay {
    day: date_of(day),
    year: week.year,
    week: week.number,
    holiday: calendar.holidays.get(day),
  }
}

// ## Growth

data WantedStores is http.Query { region: Code?, store: Code? }

// A misspelled code gets 404, since an empty report would look like an answer.
fn WantedStores.check_known(self, user: User, edit tx: Tx, as_of: AsOf) {
  if @region is some(region) {
    _ = error.found(tx.one<Heading>("select * from {as_of.regions()} where code = {region}"))
  }

  if @store is some(store) { _ = error.found(tx.find<Store>(as_of.stores(user), store)) }
}

fn WantedStores.rows(self, user: User, as_of: AsOf) -> sql.Rows<Store> {
  var rows = as_of.stores(user)
  if @region is some(region) { rows = rows.where("region = {region}") }
  if @store is some(store) { rows = rows.where("code = {store}") }
  rows
}

data GrowthReport is Json {
  from: Date,
  to: Date,
  growth: format.Flat<Growth>,
  last_trading_year: LastTradingYear?,
}

fn show_growth(
  user: User,
  request: http.Request,
  wanted: WantedPeriod,
  at: WantedClose,
  among: WantedStores,
) -> GrowthReport {
  check_parameters(request, wanted, at, among)
  queue.run_in_turn(user, (caller, tx) => growth_report(caller, edit tx, wanted, at, among))
}

fn growth_report(
  user: User,
  edit tx: Tx,
  wanted: WantedPeriod,
  at: WantedClose,
  among: WantedStores,
) -> GrowthReport {
  // Last year's total, plus what's omitted, less what's borrowed, is last trading year's sales.
  claim if succeeds and result.last_trading_year is some(books) {
    result.growth.value.sales.total.last_year.units == books.cents_counted()
  }

  Scope { as_of, calendar, period } = Scope.read(edit tx, wanted, at.close)
  lined_up = slots.line_up(calendar, period)
  among.check_known(user, edit tx, as_of)
  chosen = tx.all<Store>("select * from {among.rows(user, as_of)}")
  comparer = Comparer.read(user, edit tx, as_of, chosen, lined_up)

  var summary = Summary(), takings: Takings = Map()
  for store in chosen {
    invariant summary.total_cents(:last_year) == cents_in_slots(lined_up, takings, :last_year)

    compared = comparer.compare(user, edit tx, store)
    summary.add_store(store.region, compared.verdicts, compared.ledger)
    spec before = takings
    add_takings(edit takings, compared.ledger.whole_store)
    proof takings_add_up(lined_up, before, compared.ledger.whole_store, takings, :last_year)
  }

  var last_trading_year: LastTradingYear? = none
  if calendar.year_before(period) is some(year) {
    // These days are kept out of the ledgers, or a department that sold only then would get a row.
    omitted = reconciliation.omitted_days(year, lined_up)
    uncounted = comparison.read_takings(user, edit tx, as_of, chosen, omitted)
    prove cents_in_slots(lined_up, uncounted, :last_year) == 0
    spec before = takings
    add_takings(edit takings, uncounted)
    proof takings_add_up(lined_up, before, uncounted, takings, :last_year)
    last_trading_year = LastTradingYear.of(calendar, year, lined_up, takings)
  }

  GrowthReport {
    from: date_of(period.first),
    to: date_of(period.last),
    growth: format.Flat(summary.growth()),
    last_trading_year,
  }
}

// ## Exclusions

// It has no `sales` if none were submitted.
data DaySales is Json { day: Date, sales: Money? }

data Excluded is Json {
  reason: Reason,
  because_of: Date,
  this_year: DaySales?,
  last_year: DaySales?,
}

data StoreExclusions is Json { store: Code, region: Code, sales: Figures, left_out: List<Excluded> }

// A page has whole stores, each of which may have a year of days.
fn list_exclusions(
  user: User,
  edit tx: Tx,
  request: http.Request,
  wanted: WantedPeriod,
  at: WantedClose,
  among: WantedStores,
  paging: owned.Wanted<50>,
) -> Page<StoreExclusions> {
  check_parameters(request, wanted, at, among, paging)
  Scope { as_of, calendar, period } = Scope.read(edit tx, wanted, at.close)
  lined_up = slots.line_up(calendar, period)
  among.check_known(user, edit tx, as_of)
  page = tx.page<Store>(among.rows(user, as_of), "code", paging.page())
  comparer = Comparer.read(user, edit tx, as_of, page.items, lined_up)
  items = page.items.map(store => StoreExclusions.of(store, comparer.compare(user, edit tx, store)))
  Page { items, next: page.next }
}

fn StoreExclusions.of(store: Store, compared: Comparison) -> StoreExclusions {
  spec excluded = compared.verdicts.filter(verdict => verdict.exclusion is not none)

  // Everything that's left out is listed once, with its reason and its sales.
  claim result.left_out.size == excluded.size
  claim every at, entry in result.left_out {
    entry.shows(excluded[at], compared.ledger.whole_store)
  }

  // The figures are this store's own, and so add up as the growth report's do.
  claim result.store == store.code and result.region == store.region
  claim every part: Part {
    every year: Year {
      result.sales.cents(part, year)
        == cents_judged(compared.verdicts, compared.ledger.whole_store, part, year)
    }
  }

  claim result.sales.comparable.plus(result.sales.excluded) == result.sales.total
  claim result.sales.growth_percent == result.sales.comparable.growth()
  claim result.sales.total_growth_percent == result.sales.total.growth()

  takings = compared.ledger.whole_store
  left_out = compared.verdicts.filter_map(verdict => {
    exclusion = try verdict.exclusion
    Excluded {
      reason: exclusion.reason,
      because_of: date_of(exclusion.day),
      this_year: verdict.slot.this_year().map(day => DaySales.of(takings, day)),
      last_year: verdict.slot.last_year().map(day => DaySales.of(takings, day)),
    }
  })

  sales = Figures.of([Tally.of(compared.verdicts, takings)])
  StoreExclusions { store: store.code, region: store.region, sales, left_out }
}

spec fn Excluded.shows(self, verdict: Verdict, takings: Takings) -> Bool {
  verdict.exclusion?.reason == @reason
    and verdict.exclusion?.day == @because_of.day_number()
    and shows_day(@this_year, verdict.slot.this_year(), takings)
    and shows_day(@last_year, verdict.slot.last_year(), takings)
}

spec fn shows_day(shown: DaySales?, day: Day?, takings: Takings) -> Bool {
  known = day else return shown is none
  shown is some(entry) and entry.day.day_number() == known and entry.sales == takings.get(known)
}

fn DaySales.of(takings: Takings, day: Day) -> DaySales {
  DaySales { day: date_of(day), sales: takings.get(day) }
}

// ## What has changed since a close

fn list_restatement(
  user: User,
  request: http.Request,
  wanted: WantedPeriod,
  at: WantedClose,
  among: WantedStores,
  paging: owned.Wanted<50>,
) -> Page<Restated> {
  check_parameters(request, wanted, at, among, paging)
  close = error.check_field("close", at.close, "is needed")
  queue.run_in_turn(user, (caller, tx) => {
    restate(caller, edit tx, wanted, close, among, paging.page())
  })
}

const stores_at_a_time = 100

fn restate(
  user: User,
  edit tx: Tx,
  wanted: WantedPeriod,
  close: Int,
  among: WantedStores,
  paging: PageRequest,
) -> Page<Restated> {
  (closed, now) = (Scope.read(edit tx, wanted, close), Scope.read(edit tx, wanted, none))
  closed_slots = slots.line_up(closed.calendar, closed.period)
  slots_now = slots.line_up(now.calendar, now.period)

  // No store or region is ever removed, so today's are all that there have been. A store that has
  // moved belongs to the restatements of both its regions.
  among.check_known(user, edit tx, :now)
  chosen = access.stores(user).where("""
    code in (select code from {among.rows(user, closed.as_of)})
    or code in (select code from {among.rows(user, :now)})
    """)

  // One change more than a page holds shows that there's another page.
  var changed = List<Restated>(), after = paging.after
  loop {
    batch = tx.page<Store>(chosen, "code", PageRequest { after, limit: stores_at_a_time })
    codes = batch.items.map(store => store.code)
    closed_stores =
      tx.all<Store>("select * from {closed.as_of.stores(user)} where code = any({codes})")
    at_close = Comparer.read(user, edit tx, closed.as_of, closed_stores, closed_slots)
    today = Comparer.read(user, edit tx, :now, batch.items, slots_now)
    for store in batch.items {
      if changed.size > paging.limit { break }
      was = closed_stores.first_where(each => each.code == store.code)
      before = was.map(known => at_close.standing(user, edit tx, known))
      standing = today.standing(user, edit tx, store)
      if Restated.of(store.code, before, standing) is some(entry) { changed.push(entry) }
    }

    after = batch.next
    if after is none or changed.size > paging.limit { break }
  }

  // Paging through just those stores gives the right `next`.
  codes = changed.map(entry => entry.store)
  page = tx.page<Store>(access.stores(user).where("code = any({codes})"), "code", paging)
  changed.truncate(paging.limit)
  Page { items: changed, next: page.next }
}
