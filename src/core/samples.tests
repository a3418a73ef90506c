// Dates and calendars for the tests of the rules.
import time { Date }
import ./calendar { Calendar, Holiday, TradingYear }
import ./days { Day, Period }

pub fn on(date: Str) -> Day {
  (Date.parse(date) else panic("that's not a date")).day_number()
}

pub fn between(first: Str, last: Str) -> Period { Period { first: on(first), last: on(last) } }

pub fn holiday(date: Str, name: Str) -> Holiday { Holiday { day: on(date), name } }

// The American retail calendar, whose weeks start on Sunday.
pub fn retail_years() -> List<TradingYear> {
  [
    TradingYear { number: 2022, first_day: on("2022-01-30"), weeks: 52 },
    TradingYear { number: 2023, first_day: on("2023-01-29"), weeks: 53 },
    TradingYear { number: 2024, first_day: on("2024-02-04"), weeks: 52 },
    TradingYear { number: 2025, first_day: on("2025-02-02"), weeks: 52 },
  ]
}

pub fn retail_calendar(holidays: [Holiday] = []) -> Calendar { Calendar(retail_years(), holidays) }
