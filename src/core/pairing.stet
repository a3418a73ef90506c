// Which day of last year each day is compared with. This is the same for every store.
import json { Json }
import ./calendar { Calendar }
import ./days { Day }
import ./reason { Reason }

// 52 whole weeks, so that going back a year keeps the weekday.
pub const year_of_weeks = 364

pub type Basis = weekday | holiday | holiday_swap
pub Basis is Json

pub type Counterpart = found(Day, Basis) | missing(Reason)

pub fn is_in_extra_week(calendar: Calendar, day: Day) -> Bool {
  // Those are the days that a year has beyond its first 364.
  claim result == calendar.years.any(year => year.first_day + 364 <= day < year.day_after())

  calendar.week_of(day)?.number == 53
}

// Returns the day that `day` is compared with, or why there isn't one.
pub fn counterpart(calendar: Calendar, day: Day) -> Counterpart {
  // A holiday only meets the same holiday, and any other day an ordinary one on the same weekday.
  claim if result is :found(last_year, _) {
    calendar.holidays.get(day) == calendar.holidays.get(last_year)
      and (calendar.holidays.has(day) or (day - last_year) % 7 == 0)
  }

  // It's about a year earlier.
  claim if result is :found(last_year, _) { 364 - 90 <= day - last_year <= 364 + 90 }

  // Away from holidays and week 53, it's always the day 52 weeks earlier.
  claim if not calendar.holidays.has(day)
      and not calendar.holidays.has(day - 364)
      and calendar.covers(day - 364)
      and not is_in_extra_week(calendar, day) {
    result is :found(last_year, :weekday) and last_year == day - 364
  }

  // Outside week 53, a holiday always finds last year's, if the calendar has it.
  claim every last_year, name in calendar.holidays {
    if calendar.holidays.get(day) == name
        and 364 - 90 <= day - last_year <= 364 + 90
        and calendar.covers(last_year)
        and not is_in_extra_week(calendar, day) {
      result is :found(matched, :holiday) and matched == last_year
    }
  }

  if is_in_extra_week(calendar, day) { return :missing(:extra_week) }
  match by_holidays_and_weekdays(calendar, day) {
    :found(last_year, basis) if calendar.covers(last_year) => :found(last_year, basis)
    :missing(reason) if calendar.covers(day - year_of_weeks) => :missing(reason)
    else => :missing(:no_last_year)
  }
}

fn by_holidays_and_weekdays(calendar: Calendar, day: Day) -> Counterpart {
  usual = day - year_of_weeks
  if calendar.holidays.get(day) is some(name) {
    last_year = calendar.find_holiday(name, near: usual) else return :missing(:unmatched_holiday)
    return :found(last_year, :holiday)
  }

  name = calendar.holidays.get(usual) else return :found(usual, :weekday)

  // The usual counterpart is a holiday that has since moved. By moving, it gave up a counterpart of
  // its own, which this day can have if it's a fair one.
  moved_to = calendar.find_holiday(name, near: day) else return :missing(:displaced_by_holiday)
  given_up = moved_to - year_of_weeks
  if calendar.is_holiday(given_up) or (day - given_up) % 7 != 0 {
    return :missing(:displaced_by_holiday)
  }

  :found(given_up, :holiday_swap)
}

pub proof fn no_day_is_a_counterpart_twice(calendar: Calendar, one: Day, another: Day) {
  claim if counterpart(calendar, one) is :found(first, _)
      and counterpart(calendar, another) is :found(second, _)
      and one != another {
    first != second
  }
}
