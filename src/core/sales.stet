// Amounts of money for this year and last, and the growth between them.
import json { Json }
import ./days { Day }
import ./slots { Slot }

pub type Money = Decimal(2)
pub type Percent = Decimal(2)

// What a store, or one of its departments, sold on each day.
pub type Takings = Map<Day, Money>

pub data Sales is Json { this_year: Money = 0, last_year: Money = 0 }

pub fn Sales.plus(self, other: Sales) -> Sales {
  Sales { this_year: @this_year + other.this_year, last_year: @last_year + other.last_year }
}

pub spec fn cents_on(takings: Takings, day: Day?) -> Int {
  if day is some(known) and takings.get(known) is some(amount) { amount.units } else { 0 }
}

// A side of the comparison, which lets one claim speak of both.
pub type Side = this_year | last_year

pub spec fn Sales.cents(self, side: Side) -> Int {
  if side == :this_year { @this_year.units } else { @last_year.units }
}

pub spec fn day_in(slot: Slot, side: Side) -> Day? {
  if side == :this_year { slot.this_year() } else { slot.last_year() }
}

pub spec fn cents_in_slots(slots: [Slot], takings: Takings, side: Side) -> Int {
  slots.sum(slot => cents_on(takings, day_in(slot, side)))
}

pub fn Sales.in_slot(slot: Slot, takings: Takings) -> Sales {
  claim result.this_year.units == cents_on(takings, slot.this_year())
  claim result.last_year.units == cents_on(takings, slot.last_year())

  Sales {
    this_year: sold_on(takings, slot.this_year()),
    last_year: sold_on(takings, slot.last_year()),
  }
}

pub fn sold_on(takings: Takings, day: Day?) -> Money { takings.get(day else return 0) else 0 }

pub fn add_takings(edit sums: Takings, more: Takings) {
  claim every day: Day {
    cents_on(sums, day) == cents_on(old sums, day) + cents_on(more, day)
  }

  for day, amount in more { sums.get_or_insert(day, 0) += amount }
}

pub proof fn takings_add_up(
  slots: [Slot],
  one: Takings,
  another: Takings,
  both: Takings,
  side: Side,
) {
  require every day: Day {
    cents_on(both, day) == cents_on(one, day) + cents_on(another, day)
  }

  claim cents_in_slots(slots, both, side)
    == cents_in_slots(slots, one, side) + cents_in_slots(slots, another, side)
}

// Returns none if last year's sales weren't above zero, or if the answer is too large to hold.
pub fn Sales.growth(self) -> Percent? {
  spec base = @last_year.units
  spec change = @this_year.units - @last_year.units

  // It's change / base, to the nearest hundredth of a percent.
  claim if result is some(percent) {
    base > 0 and -base <= 2 * (percent.units * base - 10_000 * change) <= base
  }

  claim if base > 0 and -100_000_000_000_000 <= change <= 100_000_000_000_000 { result is not none }

  // Sales that fell are never shown as growing, nor the other way around.
  claim if result is some(percent) {
    if change < 0 { percent <= 0 } else { percent >= 0 }
  }

  if @last_year <= 0 { return none }
  Percent.units(try (@this_year - @last_year).units.mul_div(10_000, @last_year.units, :half_up))
}
