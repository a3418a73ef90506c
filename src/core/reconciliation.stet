// Ties a whole year's report to the books of the trading year before it. The days that the report
// counts as last year's are nearly that year's days, and this lists the difference.
part reconciliation_lemmas

import json { Json }
import time { Date }
import ./calendar { Calendar, TradingYear }
import ./days { Day, Period, date_of }
import ./pairing { meets }
import ./sales { Money, Takings, cents_in_slots, cents_on, sold_on }
import ./slots { Slot, has_no_repeats, line_up }

pub type Omission = paired_in_another_year | restated_week

pub data OmittedDay { day: Date, sales: Money, reason: Omission }
pub data BorrowedDay { day: Date, sales: Money }

pub data LastTradingYear is Json {
  year: Int,
  sales: Money,
  omitted: List<OmittedDay>,
  borrowed: List<BorrowedDay>,
}

// What the report's `total.last_year` has to be, if the books are to balance.
pub spec fn LastTradingYear.cents_counted(self) -> Int {
  @sales.units - @omitted.sum(row => row.sales.units) + @borrowed.sum(row => row.sales.units)
}

spec fn is_counted(slots: [Slot], day: Int) -> Bool { slots.any(slot => slot.last_year() == day) }

spec fn is_rising(days: [Int]) -> Bool {
  every at, day in days {
    every earlier in 0..at { days[earlier] < day }
  }
}

// `slots` are those of the year after `year`. `takings` has to cover their days, and the omitted
// ones.
pub fn LastTradingYear.of(
  calendar: Calendar,
  year: TradingYear,
  slots: [Slot],
  takings: Takings,
) -> LastTradingYear {
  claim result.year == year.number
  claim result.sales.units
    == range_list(year.first_day, year.day_after()).sum(day => cents_on(takings, day))

  // Each list has just its own days, with their sales.
  claim result.omitted.map(row => row.day.day_number()) == omitted_days(year, slots)
  claim result.borrowed.map(row => row.day.day_number()) == borrowed_days(year, slots)
  claim every row in result.omitted { row.sales.units == cents_on(takings, row.day.day_number()) }
  claim every row in result.borrowed { row.sales.units == cents_on(takings, row.day.day_number()) }
  claim every row in result.omitted {
    (row.reason == :paired_in_another_year)
      == any day: Day { meets(calendar, day, row.day.day_number()) }
  }

  // No sale is lost or doubled between the books and the report.
  claim if has_no_repeats(slots) {
    result.cents_counted() == cents_in_slots(slots, takings, :last_year)
  }

  omitted = omitted_days(year, slots).map(day => OmittedDay.of(calendar, takings, day))
  borrowed = borrowed_days(year, slots).map(day => BorrowedDay.of(takings, day))
  prove omitted.sum(row => row.sales.units)
    == omitted_days(year, slots).sum(day => cents_on(takings, day))
  prove borrowed.sum(row => row.sales.units)
    == borrowed_days(year, slots).sum(day => cents_on(takings, day))
  proof days_balance(year, slots, takings)
  LastTradingYear { year: year.number, sales: sold_in(takings, year.days()), omitted, borrowed }
}

fn OmittedDay.of(calendar: Calendar, takings: Takings, day: Day) -> OmittedDay {
  claim result.day.day_number() == day and result.sales.units == cents_on(takings, day)
  claim (result.reason == :paired_in_another_year) == any other: Day { meets(calendar, other, day) }

  is_paired = pairing.is_a_counterpart(calendar, day)
  reason: Omission = if is_paired { :paired_in_another_year } else { :restated_week }
  OmittedDay { day: date_of(day), sales: sold_on(takings, day), reason }
}

fn BorrowedDay.of(takings: Takings, day: Day) -> BorrowedDay {
  claim result.day.day_number() == day and result.sales.units == cents_on(takings, day)

  BorrowedDay { day: date_of(day), sales: sold_on(takings, day) }
}

fn sold_in(takings: Takings, days: [Day]) -> Money {
  claim result.units == days.sum(day => cents_on(takings, day))

  days.sum(day => sold_on(takings, day))
}

pub fn omitted_days(year: TradingYear, slots: [Slot]) -> List<Day> {
  claim every day: Day {
    result.has(day) == (year.has(day) and not is_counted(slots, day))
  }

  claim is_rising(result)

  difference(year.days(), counted_days(slots))
}

fn borrowed_days(year: TradingYear, slots: [Slot]) -> List<Day> {
  claim every day: Day {
    result.has(day) == (is_counted(slots, day) and not year.has(day))
  }

  claim if has_no_repeats(slots) { is_rising(result) }

  difference(counted_days(slots), year.days())
}

fn counted_days(slots: [Slot]) -> List<Day> {
  claim every day: Day { result.has(day) == is_counted(slots, day) }
  claim if has_no_repeats(slots) { is_rising(result) }
  claim is_permutation(result, slots.filter_map(slot => slot.last_year()))

  counted = slots.filter_map(slot => slot.last_year())
  prove if has_no_repeats(slots) { counted.all_distinct(day => day) }
  counted.sorted()
}

fn difference(days: [Day], others: [Day]) -> List<Day> {
  claim result == days.filter(day => not others.has(day))
  claim every day: Day { result.has(day) == (days.has(day) and not others.has(day)) }
  claim if is_rising(days) { is_rising(result) }

  days.filter(day => not others.has(day))
}

// So both reasons are true, and no third one is needed.
pub proof fn omitted_days_are_explained(calendar: Calendar, period: Period, day: Day) {
  claim if line_up(calendar, period) returns lined_up
      and calendar.year_before(period) is some(year)
      and year.has(day)
      and not is_counted(lined_up, day) {
    (every other in period.first..=period.last { not meets(calendar, other, day) })
      and ((any other: Day { meets(calendar, other, day) })
        or (year.weeks == 53 and day < year.first_day + 7))
  }
}

// So `sales` is what the earlier year's own report has as this year's total.
pub proof fn own_report_has_every_day(calendar: Calendar, period: Period, takings: Takings) {
  claim cents_in_slots(line_up(calendar, period), takings, :this_year)
    == range_list(period.first, period.last + 1).sum(day => cents_on(takings, day))
}
