// The report of each store's figures, and each of its days that was left out.
import json { Json }
import time { Date }
import server/db { Page, Tx }
import server/http
import server/owned
import ../access { User }
import ../comparison { Comparer, Comparison }
import ../core/days { Day, date_of }
import ../core/reason { Reason }
import ../core/sales { Money, Side, Takings }
import ../core/tally { Figures, Part, Tally, Verdict, cents_judged }
import ../fields { Code }
import ../periods { WantedPeriod }
import ../stores { Store }
import ./parameters { Scope, WantedClose, WantedStores, check_parameters }

// It has no `sales` if none were submitted.
data DaySales is Json { day: Date, sales: Money? }

data Excluded is Json {
  reason: Reason,
  because_of: Date,
  this_year: DaySales?,
  last_year: DaySales?,
}

pub data StoreExclusions is Json {
  store: Code,
  region: Code,
  sales: Figures,
  left_out: List<Excluded>,
}

// A page has whole stores, each of which may have a year of days.
pub fn list_exclusions(
  user: User,
  edit tx: Tx,
  request: http.Request,
  wanted: WantedPeriod,
  at: WantedClose,
  among: WantedStores,
  paging: owned.Wanted<50>,
) -> Page<StoreExclusions> {
  check_parameters(request, wanted, at, among, paging)
  scope = Scope.read(edit tx, wanted, at.close)
  among.check_known(user, edit tx, scope.as_of)
  page = tx.page<Store>(among.rows(user, scope.as_of), "code", paging.page())
  comparer = Comparer.read(user, edit tx, scope.as_of, page.items, scope.slots)
  items = page.items.map(store => StoreExclusions.of(store, comparer.compare(user, edit tx, store)))
  Page { items, next: page.next }
}

fn StoreExclusions.of(store: Store, compared: Comparison) -> StoreExclusions {
  spec excluded = compared.verdicts.filter(verdict => verdict.exclusion is not none)

  // Everything that's left out is listed once, with its reason and its sales.
  claim result.left_out.size == excluded.size
  claim every at, entry in result.left_out {
    entry.shows(excluded[at], compared.ledger.whole_store)
  }

  // The figures are this store's own, and so add up as the growth report's do.
  claim result.store == store.code and result.region == store.region
  claim every part: Part {
    every side: Side {
      result.sales.cents(part, side)
        == cents_judged(compared.verdicts, compared.ledger.whole_store, part, side)
    }
  }

  claim result.sales.comparable.plus(result.sales.excluded) == result.sales.total
  claim result.sales.growth_percent == result.sales.comparable.growth()
  claim result.sales.total_growth_percent == result.sales.total.growth()

  takings = compared.ledger.whole_store
  left_out = compared.verdicts.filter_map(verdict => {
    exclusion = try verdict.exclusion
    Excluded {
      reason: exclusion.reason,
      because_of: date_of(exclusion.day),
      this_year: verdict.slot.this_year().map(day => DaySales.of(takings, day)),
      last_year: verdict.slot.last_year().map(day => DaySales.of(takings, day)),
    }
  })

  sales = Figures.of([Tally.of(compared.verdicts, takings)])
  StoreExclusions { store: store.code, region: store.region, sales, left_out }
}

spec fn Excluded.shows(self, verdict: Verdict, takings: Takings) -> Bool {
  verdict.exclusion?.reason == @reason
    and verdict.exclusion?.day == @because_of.day_number()
    and shows_day(@this_year, verdict.slot.this_year(), takings)
    and shows_day(@last_year, verdict.slot.last_year(), takings)
}

spec fn shows_day(shown: DaySales?, day: Day?, takings: Takings) -> Bool {
  known = day else return shown is none
  shown is some(entry) and entry.day.day_number() == known and entry.sales == takings.get(known)
}

fn DaySales.of(takings: Takings, day: Day) -> DaySales {
  DaySales { day: date_of(day), sales: takings.get(day) }
}
