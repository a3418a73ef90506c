// Gathers the stores' tallies into growth by region and department.
import json { Json }
import ./days { Day }
import ./reason { Reason }
import ./sales { Money, Sales, Takings, cents_on }
import ./tally { Figures, Tally, Verdict }

// One store's sales. A day is in `whole_store` just when it was submitted.
pub type Ledger {
  pub readonly whole_store: Takings = Map(),
  pub readonly by_department: Map<Text, Takings> = Map(),
}
  // On each day, the departments add up to the whole store.
  claim every day: Day {
    cents_on(@whole_store, day) == @by_department.values().sum(takings => cents_on(takings, day))
  }

spec fn Ledger.cents_in(self, department: Str, day: Day) -> Int {
  if @by_department.get(department) is some(takings) { cents_on(takings, day) } else { 0 }
}

pub fn Ledger.new() -> Ledger {
  claim result.whole_store.is_empty() and result.by_department.is_empty()

  Ledger {}
}

pub fn Ledger.add(edit self, day: Day, department: Str, amount: Money) {
  // Even an amount of zero makes its day a submitted one.
  claim every other: Day {
    @whole_store.has(other) == (other == day or (old @whole_store).has(other))
  }

  // The amount goes to that department on that day, and nowhere else.
  claim every name: Text {
    every other: Day {
      @cents_in(name, other) - (old self).cents_in(name, other)
        == (if name == department and other == day { amount.units } else { 0 })
    }
  }

  @whole_store.get_or_insert(day, 0) += amount
  @by_department.get_or_insert(department, Map()).get_or_insert(day, 0) += amount
}

pub data DepartmentGrowth is Json { department: Text, sales: Figures }
pub data RegionGrowth is Json { region: Text, sales: Figures, departments: List<DepartmentGrowth> }

// A pair of days counts as one in `store_days`.
pub data LeftOut is Json { reason: Reason, store_days: Int = 0, sales: Sales = Sales {} }

pub data Growth is Json {
  sales: Figures,
  regions: List<RegionGrowth>,
  departments: List<DepartmentGrowth>,
  compared_store_days: Int,
  left_out: List<LeftOut>,
}

// One department of one store.
data Cell { region: Text, department: Text, tally: Tally }

// It keeps no daily sales, so a large chain can be added one store at a time.
pub type Summary {
  regions: Set<Text> = Set(),
  cells: List<Cell> = [],
  compared_store_days: Int = 0,
  left_out: Map<Reason, LeftOut> = Map(),
}

pub fn Summary.new() -> Summary { Summary {} }

pub fn Summary.add_store(edit self, region: Str, verdicts: [Verdict], ledger: Ledger) {
  @regions.add(region)
  for department, takings in ledger.by_department {
    @cells.push(Cell { region, department, tally: Tally.of(verdicts, takings) })
  }

  for verdict in verdicts {
    if verdict.exclusion is some(exclusion) {
      edit left_out =
        @left_out.get_or_insert(exclusion.reason, LeftOut { reason: exclusion.reason })
      left_out.store_days += 1
      left_out.sales = left_out.sales.plus(Sales.in_slot(verdict.slot, ledger.whole_store))
    } else {
      @compared_store_days += 1
    }
  }
}

pub fn Summary.growth(self) -> Growth {
  claim sums_up(result.sales, @cells)
  claim every row in result.regions {
    sums_up(row.sales, @cells.filter(cell => cell.region == row.region))
  }

  claim every row in result.departments {
    sums_up(row.sales, @cells.filter(cell => cell.department == row.department))
  }

  Growth {
    sales: figures(@cells),
    regions: @regions.keys().sorted().map(region => region_growth(@cells, region)),
    departments: by_department(@cells),
    compared_store_days: @compared_store_days,
    left_out: Reason.all.filter_map(reason => @left_out.get(reason)),
  }
}

spec fn sums_up(shown: Figures, cells: [Cell]) -> Bool {
  shown.comparable.this_year == cells.sum(cell => cell.tally.comparable.this_year)
    and shown.comparable.last_year == cells.sum(cell => cell.tally.comparable.last_year)
    and shown.excluded.this_year == cells.sum(cell => cell.tally.excluded.this_year)
    and shown.excluded.last_year == cells.sum(cell => cell.tally.excluded.last_year)
    and shown.total.this_year == shown.comparable.this_year + shown.excluded.this_year
    and shown.total.last_year == shown.comparable.last_year + shown.excluded.last_year
    and shown.growth_percent == shown.comparable.growth()
}

fn region_growth(cells: [Cell], region: Str) -> RegionGrowth {
  claim result.region == region
  claim sums_up(result.sales, cells.filter(cell => cell.region == region))

  own = cells.filter(cell => cell.region == region)
  RegionGrowth { region, sales: figures(own), departments: by_department(own) }
}

fn by_department(cells: [Cell]) -> List<DepartmentGrowth> {
  claim every row in result {
    sums_up(row.sales, cells.filter(cell => cell.department == row.department))
  }

  groups = cells.group_by(cell => cell.department)
  groups.keys().sorted().map(department => DepartmentGrowth {
    department,
    sales: figures(groups.get(department) else panic("it's one of the keys")),
  })
}

fn figures(cells: [Cell]) -> Figures {
  claim sums_up(result, cells)

  Figures.of(cells.map(cell => cell.tally))
}
