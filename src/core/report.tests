import ./qualifying { Exclusion }
import ./sales { Money }

// Adds a store with one pair of days. Each line is a department, and its sales last year and this.
fn Summary.add(edit self, region: Str, lines: [(Str, Int, Int)], reason: Reason? = none) {
  var ledger = Ledger()
  for (department, last_year, this_year) in lines {
    ledger.add(0, department, Money(last_year))
    ledger.add(364, department, Money(this_year))
  }

  exclusion = reason.map(why => Exclusion { reason: why, day: 0 })
  @add_store(region, [Verdict { slot: :pair(364, 0, :weekday), exclusion }], ledger)
}

test "growth is summed by region, by department, and by both" {
  var summary = Summary {}
  summary.add("south", [("toys", 100, 200), ("food", 100, 100)])
  summary.add("north", [("food", 1000, 900)])
  summary.add("south", [("toys", 900, 800)])
  summary.add("south", [("toys", 0, 5000), ("food", 0, 500)], :not_yet_open)
  summary.add("west", [], :not_submitted)

  growth = summary.growth()
  expect growth.sales.growth_percent == -4.76 and growth.sales.total_growth_percent == 257.14
  expect growth.regions.map(row => row.region) == ["north", "south", "west"]
  expect growth.regions[0].sales.growth_percent == -10
  expect growth.regions[1].sales.growth_percent == 0
  expect growth.regions[2].sales.growth_percent is none
  expect growth.regions[1].departments[1].sales.total == Sales { this_year: 6000, last_year: 1000 }
  expect growth.departments.map(row => row.department) == ["food", "toys"]
  expect growth.departments[0].sales.growth_percent == -9.09
  expect growth.compared_store_days == 3
  expect growth.left_out == [
    LeftOut { reason: :not_yet_open, store_days: 1, sales: Sales { this_year: 5500 } },
    LeftOut { reason: :not_submitted, store_days: 1 },
  ]
}
