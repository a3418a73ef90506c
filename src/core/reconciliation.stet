// Ties a whole year's report to the books of the trading year before it. The days that the report
// counts as last year's are nearly that year's days, and this lists the difference.
import json { Json }
import time { Date }
import ./calendar { Calendar, TradingYear }
import ./days { Day, date_of }
import ./pairing
import ./sales { Money, Takings, sold_on }
import ./slots { Slot }

pub type Omission = paired_in_another_year | restated_week

pub data OmittedDay { day: Date, sales: Money, reason: Omission }
pub data BorrowedDay { day: Date, sales: Money }

pub data LastTradingYear is Json {
  year: Int,
  sales: Money,
  omitted: List<OmittedDay>,
  borrowed: List<BorrowedDay>,
}

// `slots` are those of the year after `year`. `takings` has to cover their days, and the omitted
// ones.
pub fn LastTradingYear.of(
  calendar: Calendar,
  year: TradingYear,
  slots: [Slot],
  takings: Takings,
) -> LastTradingYear {
  omitted = omitted_days(year, slots).map(day => OmittedDay {
    day: date_of(day),
    sales: sold_on(takings, day),
    reason: if pairing.is_a_counterpart(calendar, day) {
      :paired_in_another_year
    } else {
      :restated_week
    },
  })

  borrowed = borrowed_days(year, slots)
    .map(day => BorrowedDay { day: date_of(day), sales: sold_on(takings, day) })
  sales = year.days().sum(day => sold_on(takings, day))
  LastTradingYear { year: year.number, sales, omitted, borrowed }
}

pub fn omitted_days(year: TradingYear, slots: [Slot]) -> List<Day> {
  counted = slots.filter_map(slot => slot.last_year())
  year.days().filter(day => not counted.has(day))
}

fn borrowed_days(year: TradingYear, slots: [Slot]) -> List<Day> {
  own = year.days()
  slots.filter_map(slot => slot.last_year()).filter(day => not own.has(day)).sorted()
}
