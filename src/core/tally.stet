// Splits sales into those that are compared and those that are left out, and adds them up.
part tally_lemmas

import json { Json }
import ./qualifying { Exclusion, StoreFacts }
import ./sales { Percent, Sales, Side, Takings, cents_on, day_in }
import ./slots { Slot }
import ./days { Day }

// What became of one slot, for one store.
pub data Verdict { slot: Slot, exclusion: Exclusion? }

pub fn judge(store: StoreFacts, slots: [Slot]) -> List<Verdict> {
  claim result.size == slots.size
  claim every at, verdict in result {
    verdict.slot == slots[at]
      and (verdict.exclusion is none)
        == (slots[at] is :pair(day, last_year, _)
          and qualifying.qualifies(store, day)
          and qualifying.qualifies(store, last_year))
  }

  claim every verdict in result {
    verdict.exclusion == qualifying.exclusion(store, verdict.slot)
  }

  slots.map(slot => Verdict { slot, exclusion: qualifying.exclusion(store, slot) })
}

pub type Tally {
  pub readonly comparable: Sales = Sales {},
  pub readonly excluded: Sales = Sales {},
  pub readonly total: Sales = Sales {},
}
  claim @comparable.this_year + @excluded.this_year == @total.this_year
  claim @comparable.last_year + @excluded.last_year == @total.last_year

pub fn Tally.new() -> Tally { Tally {} }

pub type Part = comparable | excluded

pub spec fn Tally.cents(self, part: Part, side: Side) -> Int {
  if part == :comparable { @comparable.cents(side) } else { @excluded.cents(side) }
}

// The day, if any, whose sales this verdict puts in that part of that side.
pub spec fn Verdict.day(self, part: Part, side: Side) -> Day? {
  if (@exclusion is none) == (part == :comparable) { day_in(@slot, side) } else { none }
}

pub spec fn cents_judged(verdicts: [Verdict], takings: Takings, part: Part, side: Side) -> Int {
  verdicts.sum(verdict => cents_on(takings, verdict.day(part, side)))
}

pub fn Tally.of(verdicts: [Verdict], takings: Takings) -> Tally {
  claim every part: Part {
    every side: Side {
      result.cents(part, side) == cents_judged(verdicts, takings, part, side)
    }
  }

  var comparable = Sales {}, excluded = Sales {}, total = Sales {}
  for verdict in verdicts {
    sold = Sales.in_slot(verdict.slot, takings)
    total = total.plus(sold)
    if verdict.exclusion is none {
      comparable = comparable.plus(sold)
    } else {
      excluded = excluded.plus(sold)
    }
  }

  Tally { comparable, excluded, total }
}

pub fn Tally.plus(self, other: Tally) -> Tally {
  Tally {
    comparable: @comparable.plus(other.comparable),
    excluded: @excluded.plus(other.excluded),
    total: @total.plus(other.total),
  }
}

// What a report shows for a store, a region, a department or the chain. `growth_percent` is the
// true growth, and `total_growth_percent` is how it looks if nothing is left out.
pub data Figures {
  comparable: Sales,
  excluded: Sales,
  total: Sales,
  growth_percent: Percent?,
  total_growth_percent: Percent?,
}

pub Figures is Json { writes_null = true }

pub spec fn Figures.cents(self, part: Part, side: Side) -> Int {
  if part == :comparable { @comparable.cents(side) } else { @excluded.cents(side) }
}

pub fn Figures.of(tallies: [Tally]) -> Figures {
  claim result.comparable.this_year == tallies.sum(each => each.comparable.this_year)
  claim result.comparable.last_year == tallies.sum(each => each.comparable.last_year)
  claim result.excluded.this_year == tallies.sum(each => each.excluded.this_year)
  claim result.excluded.last_year == tallies.sum(each => each.excluded.last_year)
  claim result.total.this_year == tallies.sum(each => each.total.this_year)
  claim result.total.last_year == tallies.sum(each => each.total.last_year)
  claim result.comparable.this_year + result.excluded.this_year == result.total.this_year
  claim result.comparable.last_year + result.excluded.last_year == result.total.last_year

  // Growth comes from those sums, and from nothing else.
  claim result.growth_percent == result.comparable.growth()
  claim result.total_growth_percent == result.total.growth()

  var sum = Tally {}
  for each in tallies { sum = sum.plus(each) }
  Figures {
    comparable: sum.comparable,
    excluded: sum.excluded,
    total: sum.total,
    growth_percent: sum.comparable.growth(),
    total_growth_percent: sum.total.growth(),
  }
}
