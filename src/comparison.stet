// Reads what's saved about a report's stores, and has the rules judge each one.
import sql { Row }
import time { Date }
import server/db { Tx }
import ./access { User }
import ./core/days { Day }
import ./core/ledger { Ledger }
import ./core/qualifying { Disruption, DisruptionKind, StoreFacts }
import ./core/restatement { Standing }
import ./core/sales { Money, Takings, add_takings, sold_on }
import ./core/slots { Slot }
import ./core/tally { Figures, Tally, Verdict }
import ./fields { Code }
import ./history { AsOf, DisruptionRow, SaleRow, SalesSource }
import ./stores { Store }

pub data Comparison { ledger: Ledger, verdicts: List<Verdict> }

// Compares some stores, one at a time. What's small is read for all of them at once, since a short
// report's time goes on its number of statements.
pub type Comparer {
  pub readonly stores: List<Store>,
  pub readonly slots: List<Slot>,
  as_of: AsOf,
  disruptions: Map<Code, List<DisruptionRow>>,
  sales: SalesSource,
}

pub fn Comparer.read(
  user: User,
  edit tx: Tx,
  as_of: AsOf,
  take stores: List<Store>,
  slots: [Slot],
) -> Comparer {
  claim if succeeds { result.slots == slots }

  codes = stores.map(store => store.code)
  days = slots.filter_map(slot => slot.last_year()) + slots.filter_map(slot => slot.this_year())
  disruptions =
    tx.all<DisruptionRow>("select * from {as_of.disruptions(user)} where store = any({codes})")
  sales = as_of.sales(user, edit tx, codes, days)
  Comparer { stores, slots, as_of, disruptions: disruptions.group_by(row => row.store), sales }
}

pub fn Comparer.compare(self, user: User, edit tx: Tx, store: Store) -> Comparison {
  claim if succeeds { result.verdicts.map(verdict => verdict.slot) == @slots }

  // No comparison rests on a day with no trade, and no day that traded is said not to have.
  claim if succeeds {
    every verdict in result.verdicts {
      if verdict.slot is :pair(day, last_year, _) {
        if verdict.exclusion is some(found) {
          found.reason != :no_trade or not result.ledger.has_traded(found.day)
        } else if @as_of.leaves_out_zeros() {
          result.ledger.has_traded(day) and result.ledger.has_traded(last_year)
        }
      }
    }
  }

  var ledger = Ledger()
  for row in tx.all<SaleRow>("select * from {@sales.rows(user, store.code)}") {
    ledger.add(row.day.day_number(), row.department, row.amount)
  }

  verdicts = tally.judge(@facts_about(store, ledger.whole_store, ledger.days_of_zeros()), @slots)
  Comparison { ledger, verdicts }
}

// Returns the figures that the exclusions report gives a store. It's quicker than `compare`, since
// the database adds up each day's departments.
pub fn Comparer.standing(self, user: User, edit tx: Tx, store: Store) -> Standing {
  DayTotals { takings, days_of_zeros } = read_totals(edit tx, @sales.rows(user, store.code))
  verdicts = tally.judge(@facts_about(store, takings, days_of_zeros), @slots)
  Standing { region: store.region, sales: Figures.of([Tally.of(verdicts, takings)]) }
}

// Returns what all the stores sold together on each of these days, which needn't be in any slot.
pub fn Comparer.takings_on(self, user: User, edit tx: Tx, days: [Day]) -> Takings {
  claim if succeeds {
    every day, _ in result { days.has(day) }
  }

  if days.is_empty() { return Map() }
  codes = @stores.map(store => store.code)
  sales = @as_of.sales(user, edit tx, codes, days)
  var found: Takings = Map()
  for code in codes {
    add_takings(edit found, read_totals(edit tx, sales.rows(user, code)).takings)
  }

  Map.of(days, day => (day, sold_on(found, day)))
}

fn Comparer.facts_about(
  self,
  store: Store,
  takings: Takings,
  days_of_zeros: Set<Day>,
) -> StoreFacts {
  disruptions = (@disruptions.get(store.code) else []).map(row => Disruption {
    kind: row.kind,
    first_day: row.first_day.day_number(),
    last_day: row.last_day.map(date => date.day_number()),
  })

  StoreFacts {
    opened_on: store.opened_on.day_number(),
    settling_days: store.settling_days,
    disruptions,
    submitted: Set.of(takings.keys()),
    days_of_zeros: if @as_of.leaves_out_zeros() { days_of_zeros } else { Set() },
  }
}

data DayRow is Row { day: Date, amount: Money, is_all_zeros: Bool }
data DayTotals { takings: Takings, days_of_zeros: Set<Day> }

// A day that wasn't submitted is left out.
fn read_totals(edit tx: Tx, sold: sql.Rows<SaleRow>) -> DayTotals {
  rows = tx.all<DayRow>("""
    select day, sum(amount) as amount, bool_and(amount = 0) as is_all_zeros from {sold} group by day
    """)
  DayTotals {
    takings: Map.of(rows, row => (row.day.day_number(), row.amount)),
    days_of_zeros: Set.of(rows.filter(row => row.is_all_zeros).map(row => row.day.day_number())),
  }
}
