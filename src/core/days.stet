// Dates as numbers, which the rules can add and subtract.
import time { Date }

// A count of days from 1970-01-01.
pub type Day = Int

// Both ends are included.
pub data Period { first: Day, last: Day } where first <= last

pub fn date_of(day: Day) -> Date { Date.from_day_number(day) }
