// Gathers the stores' tallies into growth by region and department.
part report_lemmas

import json { Json }
import ./ledger { Ledger }
import ./reason { Reason }
import ./sales { Sales, Side, Takings, cents_in_slots, cents_on, day_in }
import ./tally { Figures, Part, Tally, Verdict, cents_judged }

pub data DepartmentGrowth is Json { department: Text, sales: Figures }
pub data RegionGrowth is Json { region: Text, sales: Figures, departments: List<DepartmentGrowth> }

// A pair of days counts as one in `store_days`.
pub data LeftOut is Json { reason: Reason, store_days: Int = 0, sales: Sales = Sales {} }

pub data Growth is Json {
  sales: Figures,
  regions: List<RegionGrowth>,
  departments: List<DepartmentGrowth>,
  compared_store_days: Int,
  left_out: List<LeftOut>,
}

// What each department sold in a group of stores, which is one store, a region or the chain.
type Group = Map<Text, Tally>

spec fn cents_in_group(group: Group, part: Part, side: Side) -> Int {
  group.values().sum(tally => tally.cents(part, side))
}

spec fn cents_under(group: Group, department: Str, part: Part, side: Side) -> Int {
  if group.get(department) is some(tally) { tally.cents(part, side) } else { 0 }
}

// Whether each department has grown by just its own sales in `added`, and is new only if it's
// there.
spec fn has_grown(before: Group, after: Group, added: Group) -> Bool {
  every department: Text {
    after.has(department) == (before.has(department) or added.has(department))
      and every part: Part {
        every side: Side {
          cents_under(after, department, part, side) - cents_under(before, department, part, side)
            == cents_under(added, department, part, side)
        }
      }
  }
}

fn add_group(edit group: Group, added: Group) {
  claim has_grown(old group, group, added)
  claim every part: Part {
    every side: Side {
      cents_in_group(group, part, side)
        == cents_in_group(old group, part, side) + cents_in_group(added, part, side)
    }
  }

  for department, tally in added {
    invariant every name: Text {
      is_added = added.has(name) and not _rest.has(name)
      group.has(name) == ((old group).has(name) or is_added) and every part: Part {
        every side: Side {
          cents_under(group, name, part, side) - cents_under(old group, name, part, side)
            == (if is_added { cents_under(added, name, part, side) } else { 0 })
        }
      }
    }

    invariant every part: Part {
      every side: Side {
        cents_in_group(group, part, side)
            + _rest.entry_list().sum(each => each.value.cents(part, side))
          == cents_in_group(old group, part, side) + cents_in_group(added, part, side)
      }
    }

    edit sum = group.get_or_insert(department, Tally())
    sum = sum.plus(tally)
  }
}

// It keeps nothing for each store or day, so it only grows with the rows of the report.
pub type Summary {
  chain: Group = Map(),
  regions: Map<Text, Group> = Map(),
  compared_store_days: Int = 0,
  left_out: Map<Reason, LeftOut> = Map(),
}
  claim every part: Part {
    every side: Side {
      @regions.values().sum(region => cents_in_group(region, part, side))
        == cents_in_group(@chain, part, side)
    }
  }

  claim every reason, row in @left_out { row.reason == reason }

  // The sums by reason add up to the excluded sales.
  claim every side: Side {
    @left_out.values().sum(row => row.sales.cents(side)) == cents_in_group(@chain, :excluded, side)
  }

pub spec fn Summary.total_cents(self, side: Side) -> Int {
  cents_in_group(@chain, :comparable, side) + cents_in_group(@chain, :excluded, side)
}

spec fn left_out_for(rows: Map<Reason, LeftOut>, reason: Reason) -> LeftOut {
  rows.get(reason) else LeftOut { reason }
}

pub fn Summary.new() -> Summary {
  claim result.chain.is_empty() and result.regions.is_empty()
  claim result.left_out.is_empty() and result.compared_store_days == 0

  Summary {}
}

pub fn Summary.add_store(edit self, region: Str, verdicts: [Verdict], ledger: Ledger) {
  // The store's departments are added to the chain and to its own region, and no other changes.
  claim has_grown(old @chain, @chain, group_of(verdicts, ledger))
  claim @regions.get(region) is some(own)
    and has_grown((old @regions).get(region) else Map(), own, group_of(verdicts, ledger))
  claim every name: Text {
    name == region or identical(@regions.get(name), (old @regions).get(name))
  }

  claim every side: Side {
    @total_cents(side)
      == (old self).total_cents(side)
        + cents_in_slots(verdicts.map(verdict => verdict.slot), ledger.whole_store, side)
  } by {
    parts_add_up(verdicts, ledger.whole_store, side)
  }

  // Each slot counts once, as compared or under its own reason.
  claim @compared_store_days
    == old @compared_store_days + verdicts.count(each => each.exclusion is none)
  claim has_added(old @left_out, @left_out, verdicts, ledger.whole_store)

  store = group_of(verdicts, ledger)
  add_group(edit @chain, store)
  add_group(edit @regions.get_or_insert(region, Map()), store)
  for at, verdict in verdicts {
    invariant has_added(old @left_out, @left_out, verdicts[..at], ledger.whole_store)
    invariant every side: Side {
      @left_out.values().sum(row => row.sales.cents(side))
        == cents_in_group(old @chain, :excluded, side)
          + cents_judged(verdicts[..at], ledger.whole_store, :excluded, side)
    }

    if verdict.exclusion is some(exclusion) {
      edit left_out =
        @left_out.get_or_insert(exclusion.reason, LeftOut { reason: exclusion.reason })
      left_out.store_days += 1
      left_out.sales = left_out.sales.plus(Sales.in_slot(verdict.slot, ledger.whole_store))
    } else {
      @compared_store_days += 1
    }
  }
}

// Whether each reason's row has grown by just the slots that were left out for that reason.
spec fn has_added(
  before: Map<Reason, LeftOut>,
  after: Map<Reason, LeftOut>,
  verdicts: [Verdict],
  takings: Takings,
) -> Bool {
  every reason: Reason {
    (was, now) = (left_out_for(before, reason), left_out_for(after, reason))
    now.store_days == was.store_days + verdicts.count(each => each.exclusion?.reason == reason)
      and every side: Side {
        now.sales.cents(side) == was.sales.cents(side) + cents_for(reason, verdicts, takings, side)
      }
  }
}

spec fn cents_for(reason: Reason, verdicts: [Verdict], takings: Takings, side: Side) -> Int {
  verdicts.sum(each => {
    if each.exclusion?.reason == reason { cents_on(takings, day_in(each.slot, side)) } else { 0 }
  })
}

fn group_of(verdicts: [Verdict], ledger: Ledger) -> Group {
  claim every department: Text {
    result.has(department) == ledger.by_department.has(department)
  }

  claim every department, takings in ledger.by_department {
    result.get(department) == Tally.of(verdicts, takings)
  }

  // The departments add up to the whole store.
  claim every part: Part {
    every side: Side {
      cents_in_group(result, part, side) == cents_judged(verdicts, ledger.whole_store, part, side)
    }
  }

  var group: Group = Map()
  group.reserve(ledger.by_department.size)
  for department, takings in ledger.by_department {
    invariant every name: Text {
      group.has(name) == (ledger.by_department.has(name) and not _rest.has(name))
    }

    invariant every part: Part {
      every side: Side {
        cents_in_group(group, part, side)
            + _rest.entry_list().sum(each => cents_judged(verdicts, each.value, part, side))
          == ledger.by_department.values().sum(each => cents_judged(verdicts, each, part, side))
      }
    }

    group[department] = Tally.of(verdicts, takings)
  }

  prove every part: Part {
    every side: Side {
      cents_in_group(group, part, side) == cents_judged(verdicts, ledger.whole_store, part, side)
    }
  } by {
    departments_add_up(ledger, verdicts, part, side)
  }

  group
}

pub fn Summary.growth(self) -> Growth {
  claim shows_group(result.sales, result.departments, @chain)
  claim every side: Side { result.sales.total.cents(side) == @total_cents(side) }

  // Each region is listed once, with its own stores' figures and departments.
  claim shows_regions(result.regions, @regions)

  // No sales are lost or doubled between the chain and its regions.
  claim every part: Part {
    every side: Side {
      result.regions.sum(row => row.sales.cents(part, side)) == result.sales.cents(part, side)
    }
  }

  // Each reason is listed once, and together they account for all that was excluded.
  claim result.compared_store_days == @compared_store_days
  claim every reason: Reason {
    result.left_out.count(row => row.reason == reason)
      == (if @left_out.has(reason) { 1 } else { 0 })
  }

  claim every row in result.left_out { @left_out.get(row.reason) == row }
  claim every side: Side {
    result.left_out.sum(row => row.sales.cents(side)) == result.sales.excluded.cents(side)
  }

  Growth {
    sales: figures(@chain),
    regions: by_region(@regions),
    departments: by_department(@chain),
    compared_store_days: @compared_store_days,
    left_out: @left_out.values().sorted_by(row => Int(row.reason)),
  }
}

// Whether `listed` has each of `names` just once, and nothing else.
spec fn lists_once(listed: [Text], names: [Text]) -> Bool {
  are_distinct(listed)
    and names.all(name => listed.has(name))
    and listed.all(name => names.has(name))
}

spec fn are_distinct(names: [Text]) -> Bool {
  every at, name in names {
    every earlier in 0..at { names[earlier] != name }
  }
}

spec fn shows_regions(rows: [RegionGrowth], regions: Map<Text, Group>) -> Bool {
  lists_once(rows.map(row => row.region), regions.keys()) and every row in rows {
    regions.get(row.region) is some(own) and shows_group(row.sales, row.departments, own)
  }
}

spec fn shows_group(sales: Figures, rows: [DepartmentGrowth], group: Group) -> Bool {
  sums_up(sales, group.values()) and shows_departments(rows, group)
}

spec fn shows_departments(rows: [DepartmentGrowth], group: Group) -> Bool {
  lists_once(rows.map(row => row.department), group.keys())
    and every row in rows {
      group.get(row.department) is some(tally) and sums_up(row.sales, [tally])
    }
    and every part: Part {
      every side: Side {
        rows.sum(row => row.sales.cents(part, side)) == cents_in_group(group, part, side)
      }
    }
}

spec fn sums_up(shown: Figures, tallies: [Tally]) -> Bool {
  shown.comparable.this_year == tallies.sum(tally => tally.comparable.this_year)
    and shown.comparable.last_year == tallies.sum(tally => tally.comparable.last_year)
    and shown.excluded.this_year == tallies.sum(tally => tally.excluded.this_year)
    and shown.excluded.last_year == tallies.sum(tally => tally.excluded.last_year)
    and shown.total.this_year == shown.comparable.this_year + shown.excluded.this_year
    and shown.total.last_year == shown.comparable.last_year + shown.excluded.last_year
    and shown.growth_percent == shown.comparable.growth()
    and shown.total_growth_percent == shown.total.growth()
}

fn by_region(regions: Map<Text, Group>) -> List<RegionGrowth> {
  claim shows_regions(result, regions)
  claim every part: Part {
    every side: Side {
      result.sum(row => row.sales.cents(part, side))
        == regions.values().sum(own => cents_in_group(own, part, side))
    }
  }

  var rows = regions.map((region, own) => {
    RegionGrowth { region, sales: figures(own), departments: by_department(own) }
  })

  rows.sort_by(row => row.region[..])
  rows
}

fn by_department(group: Group) -> List<DepartmentGrowth> {
  claim shows_departments(result, group)

  var rows = group.map((department, tally) => {
    DepartmentGrowth { department, sales: Figures.of([tally]) }
  })

  rows.sort_by(row => row.department[..])
  rows
}

fn figures(group: Group) -> Figures {
  claim sums_up(result, group.values())
  claim every part: Part {
    every side: Side {
      result.cents(part, side) == cents_in_group(group, part, side)
    }
  }

  Figures.of(group.values())
}
