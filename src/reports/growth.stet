// The report of growth by region and department.
import format
import json { Json }
import time { Date }
import server/db { Tx }
import server/http
import ../access { User }
import ../comparison { Comparer }
import ../core/calendar { Calendar }
import ../core/days { Period, date_of }
import ../core/reconciliation { LastTradingYear, omitted_days }
import ../core/report { Growth, Summary }
import ../core/sales { Takings, add_takings, cents_in_slots, takings_add_up }
import ../core/slots { has_no_repeats }
import ../periods { WantedPeriod }
import ../stores { Store }
import ./parameters { Scope, WantedClose, WantedStores, check_parameters }
import ./queue

pub data GrowthReport is Json {
  from: Date,
  to: Date,
  growth: format.Flat<Growth>,
  last_trading_year: LastTradingYear?,
}

pub fn show_growth(
  user: User,
  request: http.Request,
  wanted: WantedPeriod,
  at: WantedClose,
  among: WantedStores,
) -> GrowthReport {
  check_parameters(request, wanted, at, among)
  queue.run_in_turn(user, (caller, tx) => growth_report(caller, edit tx, wanted, at, among))
}

fn growth_report(
  user: User,
  edit tx: Tx,
  wanted: WantedPeriod,
  at: WantedClose,
  among: WantedStores,
) -> GrowthReport {
  // Last year's total, plus what's omitted, less what's borrowed, is last trading year's sales.
  claim if succeeds and result.last_trading_year is some(books) {
    result.growth.value.sales.total.last_year.units == books.cents_counted()
  }

  Scope { as_of, calendar, period, slots } = Scope.read(edit tx, wanted, at.close)
  among.check_known(user, edit tx, as_of)
  chosen = tx.all<Store>("select * from {among.rows(user, as_of)}")
  comparer = Comparer.read(user, edit tx, as_of, chosen, slots)
  Sums { summary, takings } = add_up_stores(user, edit tx, comparer)
  GrowthReport {
    from: date_of(period.first),
    to: date_of(period.last),
    growth: format.Flat(summary.growth()),
    last_trading_year: last_trading_year(user, edit tx, comparer, calendar, period, takings),
  }
}

// The same sales, by region and department, and by day.
data Sums { summary: Summary, takings: Takings }

fn add_up_stores(user: User, edit tx: Tx, comparer: Comparer) -> Sums {
  claim if succeeds {
    result.summary.total_cents(:last_year)
      == cents_in_slots(comparer.slots, result.takings, :last_year)
  }

  var summary = Summary(), takings: Takings = Map()
  for store in comparer.stores {
    invariant summary.total_cents(:last_year) == cents_in_slots(comparer.slots, takings, :last_year)

    compared = comparer.compare(user, edit tx, store)
    summary.add_store(store.region, compared.verdicts, compared.ledger)
    spec before = takings
    add_takings(edit takings, compared.ledger.whole_store)
    proof takings_add_up(comparer.slots, before, compared.ledger.whole_store, takings, :last_year)
  }

  Sums { summary, takings }
}

// Returns none unless the period is a whole year, and the calendar has the one before. `counted` is
// what the stores sold on the days that the report has.
fn last_trading_year(
  user: User,
  edit tx: Tx,
  comparer: Comparer,
  calendar: Calendar,
  period: Period,
  counted: Takings,
) -> LastTradingYear? {
  claim if succeeds and result is some(books) and has_no_repeats(comparer.slots) {
    books.cents_counted() == cents_in_slots(comparer.slots, counted, :last_year)
  }

  year = try calendar.year_before(period)

  // These days are kept out of the ledgers, or a department that sold only then would get a row.
  omitted = comparer.takings_on(user, edit tx, omitted_days(year, comparer.slots))
  prove cents_in_slots(comparer.slots, omitted, :last_year) == 0
  var takings = counted
  add_takings(edit takings, omitted)
  proof takings_add_up(comparer.slots, counted, omitted, takings, :last_year)
  LastTradingYear.of(calendar, year, comparer.slots, takings)
}
