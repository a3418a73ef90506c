// One store's sales as they were submitted, before any day is judged.
import ./days { Day }
import ./sales { Money, Takings, cents_on, sold_on }

// A day is in `whole_store` just when it was submitted.
pub type Ledger {
  pub readonly whole_store: Takings = Map(),
  pub readonly by_department: Map<Text, Takings> = Map(),
}
  // On each day, the departments add up to the whole store.
  claim every day: Day {
    cents_on(@whole_store, day) == @by_department.values().sum(takings => cents_on(takings, day))
  }

spec fn Ledger.cents_in(self, department: Str, day: Day) -> Int {
  if @by_department.get(department) is some(takings) { cents_on(takings, day) } else { 0 }
}

pub fn Ledger.new() -> Ledger {
  claim result.whole_store.is_empty() and result.by_department.is_empty()

  Ledger {}
}

pub fn Ledger.add(edit self, day: Day, department: Str, amount: Money) {
  // Even an amount of zero makes its day a submitted one.
  claim every other: Day {
    @whole_store.has(other) == (other == day or (old @whole_store).has(other))
  }

  // The amount goes to that department on that day, and nowhere else.
  claim every name: Text {
    every other: Day {
      @cents_in(name, other) - (old self).cents_in(name, other)
        == (if name == department and other == day { amount.units } else { 0 })
    }
  }

  @whole_store.get_or_insert(day, 0) += amount
  @by_department.get_or_insert(department, Map()).get_or_insert(day, 0) += amount
}

pub spec fn Ledger.has_traded(self, day: Day) -> Bool {
  any _, takings in @by_department { cents_on(takings, day) != 0 }
}

// A total of zero isn't enough, since one department's refunds may cancel another's sales.
pub fn Ledger.days_of_zeros(self) -> Set<Day> {
  claim every day: Day {
    result.has(day) == (@whole_store.has(day) and not @has_traded(day))
  }

  var found = Set<Day>()
  for day, total in @whole_store {
    if total == 0 and @by_department.all((_, takings) => sold_on(takings, day) == 0) {
      found.add(day)
    }
  }

  found
}
