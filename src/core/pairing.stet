// Which day of last year each day is compared with. This is the same for every store.
import json { Json }
import ./calendar { Calendar, max_holiday_move }
import ./days { Day }
import ./reason { Reason }

// 52 whole weeks, so that going back a year keeps the weekday.
pub const year_of_weeks = 364

pub type Basis = weekday | holiday | holiday_swap
pub Basis is Json

pub type Counterpart = found(Day, Basis) | missing(Reason)

pub fn is_in_extra_week(calendar: Calendar, day: Day) -> Bool {
  claim result == calendar.has_extra_day(day)

  calendar.week_of(day)?.number == 53
}

// The whole rule for pairing days, which shares nothing with the code.
pub spec fn meets(calendar: Calendar, day: Int, last_year: Int) -> Bool {
  holidays = calendar.holidays
  if calendar.has_extra_day(day) or not calendar.has_day(last_year) { return false }
  if not (364 - 90 <= day - last_year <= 364 + 90) { return false }
  if holidays.has(day) { return holidays.get(last_year) == holidays.get(day) }
  if not holidays.has(day - 364) { return last_year == day - 364 }

  // A holiday took this day's counterpart, and gave up `last_year`.
  holidays.get(last_year + 364) == holidays.get(day - 364)
    and not holidays.has(last_year)
    and (day - last_year) % 7 == 0
}

// Returns the day that `day` is compared with, or why there isn't one.
pub fn counterpart(calendar: Calendar, day: Day) -> Counterpart {
  // A holiday only meets the same holiday, and any other day an ordinary one on the same weekday.
  claim if result is :found(last_year, _) {
    calendar.holidays.get(day) == calendar.holidays.get(last_year)
      and (calendar.holidays.has(day) or (day - last_year) % 7 == 0)
  }

  // It's about a year earlier.
  claim if result is :found(last_year, _) { 364 - 90 <= day - last_year <= 364 + 90 }

  // Away from holidays and week 53, it's always the day 52 weeks earlier.
  claim if not calendar.holidays.has(day)
      and not calendar.holidays.has(day - 364)
      and calendar.covers(day - 364)
      and not is_in_extra_week(calendar, day) {
    result is :found(last_year, :weekday) and last_year == day - 364
  }

  // Outside week 53, a holiday always finds last year's, if the calendar has it.
  claim every last_year, name in calendar.holidays {
    if calendar.holidays.get(day) == name
        and 364 - 90 <= day - last_year <= 364 + 90
        and calendar.covers(last_year)
        and not is_in_extra_week(calendar, day) {
      result is :found(matched, :holiday) and matched == last_year
    }
  }

  // It finds just the day that the rules give, and tells the truth about how, or why there's none.
  claim every last_year: Day {
    (result is :found(matched, _) and matched == last_year) == meets(calendar, day, last_year)
  }

  claim (result is :missing(:extra_week)) == calendar.has_extra_day(day)
  claim is_truthful(calendar, day, result)

  if is_in_extra_week(calendar, day) { return :missing(:extra_week) }
  match by_holidays_and_weekdays(calendar, day) {
    :found(last_year, basis) if calendar.covers(last_year) => :found(last_year, basis)
    :missing(reason) if calendar.covers(day - year_of_weeks) => :missing(reason)
    else => :missing(:no_last_year)
  }
}

// Whether the basis or the reason in `answer` is true of `day`.
spec fn is_truthful(calendar: Calendar, day: Day, answer: Counterpart) -> Bool {
  match answer {
    :found(last_year, :weekday) => not calendar.holidays.has(day) and last_year == day - 364
    :found(_, :holiday) => calendar.holidays.has(day)
    :found(last_year, :holiday_swap) => not calendar.holidays.has(day)
      and calendar.holidays.has(day - 364)
      and calendar.holidays.get(last_year + 364) == calendar.holidays.get(day - 364)
    :missing(:unmatched_holiday) => calendar.holidays.get(day) is some(name)
      and every other in day - 364 - 90..=day - 364 + 90 { calendar.holidays.get(other) != name }
    :missing(:displaced_by_holiday) =>
      not calendar.holidays.has(day) and calendar.holidays.has(day - 364)
    :missing(:no_last_year) => any other in day - 364 - 90..=day - 364 + 90 {
      not calendar.has_day(other)
    }
    :missing(reason) => reason == :extra_week
  }
}

fn by_holidays_and_weekdays(calendar: Calendar, day: Day) -> Counterpart {
  usual = day - year_of_weeks
  if calendar.holidays.get(day) is some(name) {
    last_year = calendar.find_holiday(name, near: usual) else return :missing(:unmatched_holiday)
    return :found(last_year, :holiday)
  }

  name = calendar.holidays.get(usual) else return :found(usual, :weekday)

  // The usual counterpart is a holiday that has since moved. By moving, it gave up a counterpart of
  // its own, which this day can have if it's a fair one.
  moved_to = calendar.find_holiday(name, near: day) else return :missing(:displaced_by_holiday)
  given_up = moved_to - year_of_weeks
  if calendar.is_holiday(given_up) or (day - given_up) % 7 != 0 {
    return :missing(:displaced_by_holiday)
  }

  :found(given_up, :holiday_swap)
}

// Whether any day is compared with `last_year`, even one past the calendar's end.
pub fn is_a_counterpart(calendar: Calendar, last_year: Day) -> Bool {
  claim result == any day: Day { meets(calendar, day, last_year) }

  usual = last_year + year_of_weeks
  for nearby in usual - max_holiday_move..=usual + max_holiday_move {
    if counterpart(calendar, nearby) is :found(taken, _) and taken == last_year { return true }
  }

  false
}

pub proof fn no_day_is_a_counterpart_twice(calendar: Calendar, one: Day, another: Day) {
  claim if counterpart(calendar, one) is :found(first, _)
      and counterpart(calendar, another) is :found(second, _)
      and one != another {
    first != second
  }
}
