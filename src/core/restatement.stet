// What has changed in a store's figures since a close.
import json { Json }
import ./sales { Side }
import ./tally { Figures, Part }

// What the exclusions report says of a store, apart from its days.
pub data Standing is Json { region: Text, sales: Figures }

pub data Restated is Json { store: Text, closed: Standing, now: Standing }

// What a store adds to a region's sales, or to the chain's if `region` is none.
spec fn cents_in(store: Standing?, region: Text?, part: Part, side: Side) -> Int {
  known = store else return 0
  if region is none or region == known.region { known.sales.cents(part, side) } else { 0 }
}

spec fn difference(entry: Restated?, region: Text?, part: Part, side: Side) -> Int {
  listed = entry else return 0
  cents_in(listed.now, region, part, side) - cents_in(listed.closed, region, part, side)
}

// Returns none if nothing has changed. `closed` is none for a store that was added since.
pub fn Restated.of(store: Str, closed: Standing?, now: Standing) -> Restated? {
  claim if closed is some(was) { (result is none) == (was == now) }
  claim if closed is none { (result is none) == (now.sales == Figures.of([])) }
  claim if result is some(entry) {
    entry.store == store
      and entry.now == now
      and entry.closed == (closed else Standing { region: now.region, sales: Figures.of([]) })
  }

  // No change in any region's sales, or the chain's, goes unexplained.
  claim every region: Text? {
    every part: Part {
      every side: Side {
        cents_in(closed, region, part, side) + difference(result, region, part, side)
          == cents_in(now, region, part, side)
      }
    }
  }

  before = closed else Standing { region: now.region, sales: Figures.of([]) }
  if before == now { none } else { Restated { store, closed: before, now } }
}
