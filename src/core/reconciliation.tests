import ./calendar { Holiday, WeekCount }
import ./samples { holiday, on, retail_calendar }

fn slots_of(calendar: Calendar, number: Int) -> List<Slot> {
  slots.line_up(calendar, calendar.weeks(number, 1, none) else panic("the calendar has that year"))
}

// The calendar's first year has to be 2022.
fn report_for(calendar: Calendar, number: Int, takings: Takings = Map()) -> LastTradingYear {
  LastTradingYear.of(calendar, calendar.years[number - 2023], slots_of(calendar, number), takings)
}

test "an ordinary year omits and borrows nothing, and nor does a long one" {
  calendar = retail_calendar([holiday("2024-12-25", "xmas"), holiday("2025-12-25", "xmas")])
  report = report_for(calendar, each(2023, 2025))
  expect report.omitted.is_empty() and report.borrowed.is_empty()
}

test "a day in a long year's first week is only restated if no day is paired with it" {
  calendar = retail_calendar([
    holiday("2023-01-30", "earlier"),
    holiday("2024-01-24", "earlier"),
    holiday("2023-02-01", "later"),
    holiday("2024-02-06", "later"),
  ])

  expect report_for(calendar, 2024).omitted.map(row => "{row.day} {row.reason.name}") == [
    "2023-01-29 restated_week",
    "2023-01-30 paired_in_another_year",
    "2023-01-31 restated_week",
    "2023-02-02 restated_week",
    "2023-02-03 restated_week",
    "2023-02-04 restated_week",
  ]
}

test "days are borrowed from the years on both sides, and listed in date order" {
  calendar = retail_calendar([
    holiday("2024-01-20", "first"),
    holiday("2025-02-04", "first"),
    holiday("2024-01-10", "second"),
    holiday("2025-02-06", "second"),
    holiday("2025-02-10", "twice"),
    holiday("2026-01-20", "twice"),
  ])

  expect report_for(calendar, 2025).borrowed.map(row => "{row.day}")
    == ["2024-01-10", "2024-01-20", "2025-02-10"]
}

// How far a holiday is from the turn of a year.
type Offset = Int where -14 <= it <= 21

test "last year ties to its books, wherever the holidays fall" (
  lengths: [WeekCount; 3],
  all: [[Offset; 4]; 3],
) {
  var years = List<TradingYear>(), holidays = List<Holiday>(), first_day = 0
  for at, weeks in lengths {
    years.push(TradingYear { number: 2022 + at, first_day, weeks })
    first_day += 7 * weeks
  }

  for name, offsets in all {
    for at, offset in offsets {
      day = 364 * at + offset
      if holidays.all(taken => taken.day != day) { holidays.push(Holiday { day, name: "{name}" }) }
    }
  }

  calendar = Calendar(years, holidays)
  takings = Map.of(years.flat_map(year => year.days()), day => (day, Money(day * day - 5000)))
  for number in 2023..=2024 {
    report = report_for(calendar, number, takings)
    counted = slots_of(calendar, number).sum(slot => sold_on(takings, slot.last_year()))
    expect counted + report.omitted.sum(row => row.sales) - report.borrowed.sum(row => row.sales)
      == report.sales
    expect slots_of(calendar, number - 1).sum(slot => sold_on(takings, slot.this_year()))
      == report.sales
  }
}
