// The report of growth by region and department.
import format
import json { Json }
import time { Date }
import server/db { Tx }
import server/http
import ../access { User }
import ../comparison { Comparer }
import ../core/days { date_of }
import ../core/reconciliation { LastTradingYear }
import ../core/report { Growth, Summary }
import ../core/sales { Takings, add_takings, cents_in_slots, takings_add_up }
import ../core/slots
import ../periods { WantedPeriod }
import ../stores { Store }
import ./parameters { Scope, WantedClose, WantedStores, check_parameters }
import ./queue

pub data GrowthReport is Json {
  from: Date,
  to: Date,
  growth: format.Flat<Growth>,
  last_trading_year: LastTradingYear?,
}

pub fn show_growth(
  user: User,
  request: http.Request,
  wanted: WantedPeriod,
  at: WantedClose,
  among: WantedStores,
) -> GrowthReport {
  check_parameters(request, wanted, at, among)
  queue.run_in_turn(user, (caller, tx) => growth_report(caller, edit tx, wanted, at, among))
}

fn growth_report(
  user: User,
  edit tx: Tx,
  wanted: WantedPeriod,
  at: WantedClose,
  among: WantedStores,
) -> GrowthReport {
  // Last year's total, plus what's omitted, less what's borrowed, is last trading year's sales.
  claim if succeeds and result.last_trading_year is some(books) {
    result.growth.value.sales.total.last_year.units == books.cents_counted()
  }

  Scope { as_of, calendar, period } = Scope.read(edit tx, wanted, at.close)
  lined_up = slots.line_up(calendar, period)
  among.check_known(user, edit tx, as_of)
  chosen = tx.all<Store>("select * from {among.rows(user, as_of)}")
  comparer = Comparer.read(user, edit tx, as_of, chosen, lined_up)

  var summary = Summary(), takings: Takings = Map()
  for store in comparer.stores {
    invariant summary.total_cents(:last_year) == cents_in_slots(lined_up, takings, :last_year)

    compared = comparer.compare(user, edit tx, store)
    summary.add_store(store.region, compared.verdicts, compared.ledger)
    spec before = takings
    add_takings(edit takings, compared.ledger.whole_store)
    proof takings_add_up(lined_up, before, compared.ledger.whole_store, takings, :last_year)
  }

  var last_trading_year: LastTradingYear? = none
  if calendar.year_before(period) is some(year) {
    // These days are kept out of the ledgers, or a department that sold only then would get a row.
    omitted = reconciliation.omitted_days(year, lined_up)
    uncounted = comparer.takings_on(user, edit tx, omitted)
    prove cents_in_slots(lined_up, uncounted, :last_year) == 0
    spec before = takings
    add_takings(edit takings, uncounted)
    proof takings_add_up(lined_up, before, uncounted, takings, :last_year)
    last_trading_year = LastTradingYear.of(calendar, year, lined_up, takings)
  }

  GrowthReport {
    from: date_of(period.first),
    to: date_of(period.last),
    growth: format.Flat(summary.growth()),
    last_trading_year,
  }
}
