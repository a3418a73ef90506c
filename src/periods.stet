// The days that a report is asked to cover, and which days have begun.
import error
import time { Date }
import server/http
import ./core/calendar { Calendar }
import ./core/days { Day, Period }
import ./fields { SavedDate }

const longest_year = 53 * 7

// Either a trading year, perhaps narrowed to some of its weeks, or two dates. Ends are included.
pub data WantedPeriod is http.Query {
  year: Int?,
  from_week: Int?,
  to_week: Int?,
  from: SavedDate?,
  to: SavedDate?,
}

pub fn WantedPeriod.within(self, calendar: Calendar) -> Period {
  match (@year, @from, @to) {
    (some(year), none, none) =>
      calendar.weeks(year, @from_week else 1, @to_week) else fail outside_calendar()
    (none, some(from), some(to)) if @from_week is none and @to_week is none =>
      between(calendar, from.day_number(), to.day_number())
    else =>
      fail error.bad_request("give either year, with any from_week and to_week, or from and to")
  }
}

fn between(calendar: Calendar, first: Day, last: Day) -> Period {
  error.check(first <= last, "to can't be before from")

  // A longer one would count a whole season as both this year and last year.
  error.check(last - first < longest_year, "a period can't be longer than 53 weeks")
  if not (calendar.covers(first) and calendar.covers(last)) { fail outside_calendar() }
  Period { first, last }
}

pub fn outside_calendar() -> error.Error {
  error.bad_request("the trading calendar has no such period", code: "outside_calendar")
}

// A day begins in the furthest time zone this long before it does in UTC.
const furthest_zone_ahead = 14h

// Returns the latest day that has begun anywhere.
pub fn furthest_date(now: Moment) -> Date { time.date(now + furthest_zone_ahead) }
