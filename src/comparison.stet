// Reads what's saved about a report's stores, and has the rules judge each one.
import sql { Row }
import time { Date }
import server/db { Tx }
import ./access { User }
import ./core/days { Day }
import ./core/qualifying { Disruption, DisruptionKind, History }
import ./core/report { Ledger }
import ./core/restatement { Standing }
import ./core/sales { Money, Takings, sold_on }
import ./core/slots { Slot }
import ./core/tally { Figures, Tally, Verdict }
import ./fields { Code }
import ./history { AsOf, DisruptionRow, SaleRow }
import ./stores { Store }

pub data Comparison { ledger: Ledger, verdicts: List<Verdict> }

pub fn compare(user: User, edit tx: Tx, as_of: AsOf, store: Store, slots: [Slot]) -> Comparison {
  claim if succeeds { result.verdicts.map(verdict => verdict.slot) == slots }

  ledger = read_ledger(user, edit tx, as_of, store, slots)
  recorded = read_history(user, edit tx, as_of, store, ledger.whole_store)
  Comparison { ledger, verdicts: tally.judge(recorded, slots) }
}

// Returns the figures that the exclusions report gives a store. It's quicker than `compare`, since
// the database adds up each day's departments.
pub fn standing(user: User, edit tx: Tx, as_of: AsOf, store: Store, slots: [Slot]) -> Standing {
  takings = read_totals(user, edit tx, as_of, [store.code], dates_in(slots))
  verdicts = tally.judge(read_history(user, edit tx, as_of, store, takings), slots)
  Standing { region: store.region, sales: Figures.of([Tally.of(verdicts, takings)]) }
}

fn read_history(user: User, edit tx: Tx, as_of: AsOf, store: Store, takings: Takings) -> History {
  History {
    opened_on: store.opened_on.day_number(),
    settling_days: store.settling_days,
    disruptions: read_disruptions(user, edit tx, as_of, store),
    submitted: Set.of(takings.keys()),
  }
}

fn dates_in(slots: [Slot]) -> List<Date> {
  wanted = slots.filter_map(slot => slot.last_year()) + slots.filter_map(slot => slot.this_year())
  wanted.map(day => days.date_of(day))
}

fn read_ledger(user: User, edit tx: Tx, as_of: AsOf, store: Store, slots: [Slot]) -> Ledger {
  rows = tx.all<SaleRow>("select * from {as_of.sales(user, [store.code], dates_in(slots))}")

  var ledger = Ledger()
  for row in rows { ledger.add(row.day.day_number(), row.department, row.amount) }
  ledger
}

data DayRow is Row { day: Date, amount: Money }

// A day that none of the stores submitted is left out.
fn read_totals(user: User, edit tx: Tx, as_of: AsOf, among: [Code], dates: [Date]) -> Takings {
  rows = tx.all<DayRow>(
    "select day, sum(amount) as amount from {as_of.sales(user, among, dates)} group by day"
  )

  Map.of(rows, row => (row.day.day_number(), row.amount))
}

// Returns what the stores sold together on each of these days.
pub fn read_takings(
  user: User,
  edit tx: Tx,
  as_of: AsOf,
  among: [Store],
  wanted: [Day],
) -> Takings {
  claim if succeeds {
    every day, _ in result { wanted.has(day) }
  }

  codes = among.map(store => store.code)
  found = read_totals(user, edit tx, as_of, codes, wanted.map(day => days.date_of(day)))
  Map.of(wanted, day => (day, sold_on(found, day)))
}

fn read_disruptions(user: User, edit tx: Tx, as_of: AsOf, store: Store) -> List<Disruption> {
  rows = tx.all<DisruptionRow>("select * from {as_of.disruptions(user, store.code)}")
  rows.map(row => Disruption {
    kind: row.kind,
    first_day: row.first_day.day_number(),
    last_day: row.last_day.map(date => date.day_number()),
  })
}
