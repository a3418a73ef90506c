// Head office's calendar: trading years made of whole weeks, and named holidays.
import ./days { Day, Period }

// How far a holiday may move from one year to the next, and still be matched with itself. Easter
// and the lunar holidays move by a month or less.
pub const max_holiday_move = 90

pub type YearNumber = Int where 1 <= it <= 9999
pub type WeekCount = Int where 52 <= it <= 53

pub data TradingYear { number: YearNumber, first_day: Day, weeks: WeekCount }
pub data Holiday { day: Day, name: Text }

// A year's first week is number 1.
pub data Week { year: YearNumber, number: Int }

pub type CalendarError = broken_run_of_years | holidays_clash

pub type Calendar {
  pub readonly years: List<TradingYear> = [],
  pub readonly holidays: Map<Day, Text> = Map(),
}
  // The years run on without a gap, and no day is in two of them.
  claim run_on(@years)
  claim every at, year in @years {
    every earlier in 0..at {
      @years[earlier].number < year.number and @years[earlier].day_after() <= year.first_day
    }
  }

  // Holidays of one name are so far apart that no two can be matched with the same one last year.
  claim every day, name in @holidays {
    every other_day, other_name in @holidays {
      if name == other_name and day < other_day { other_day - day > 2 * max_holiday_move }
    }
  }

pub spec fn TradingYear.day_after(self) -> Int { @first_day + 7 * @weeks }

pub spec fn TradingYear.has(self, day: Int) -> Bool { @first_day <= day < @day_after() }

pub spec fn TradingYear.spans(self, period: Period) -> Bool {
  period.first == @first_day and period.last + 1 == @day_after()
}

pub spec fn Calendar.has_day(self, day: Int) -> Bool { @years.any(year => year.has(day)) }

// Week 53 is the days that a year has beyond its first 364.
pub spec fn Calendar.has_extra_day(self, day: Int) -> Bool {
  @years.any(year => year.first_day + 364 <= day < year.day_after())
}

spec fn run_on(years: [TradingYear]) -> Bool {
  every at in 1..years.size {
    years[at].number == years[at - 1].number + 1
      and years[at].first_day == years[at - 1].day_after()
  }
}

spec fn are_apart(holidays: [Holiday]) -> Bool {
  every at, holiday in holidays {
    every earlier in 0..at {
      holiday.day != holidays[earlier].day
        and (holiday.name != holidays[earlier].name
          or not (-180 <= holiday.day - holidays[earlier].day <= 180))
    }
  }
}

// The years have to be in order, with no gap or overlap. The holidays may be in any order.
pub fn Calendar.new(years: [TradingYear], holidays: [Holiday]) -> Calendar {
  claim succeeds == (run_on(years) and are_apart(holidays))

  // It has all that it was given, and nothing else.
  claim if succeeds { result.years == years }
  claim if succeeds {
    result.holidays.size == holidays.size
      and every holiday in holidays { result.holidays.get(holiday.day) == holiday.name }
  }

  var calendar = Calendar {}
  for year in years { calendar.add_year(year) }
  for at, holiday in holidays {
    invariant every day, name in calendar.holidays {
      any earlier in 0..at {
        holidays[earlier].day == day and holidays[earlier].name == name
      }
    }

    calendar.add_holiday(holiday)
  }

  calendar
}

fn Calendar.add_year(edit self, year: TradingYear) {
  if @years.last() is some(previous) and not year.follows(previous) {
    fail CalendarError.broken_run_of_years
  }

  @years.push(year)
}

fn Calendar.add_holiday(edit self, holiday: Holiday) {
  namesake = @find_holiday(holiday.name, near: holiday.day, reach: 2 * max_holiday_move)
  if namesake is not none or @is_holiday(holiday.day) { fail CalendarError.holidays_clash }
  @holidays[holiday.day] = holiday.name
}

fn TradingYear.last_day(self) -> Day { @first_day + 7 * @weeks - 1 }

pub fn TradingYear.days(self) -> List<Day> {
  claim result == range_list(@first_day, @day_after())
  claim every day: Day { result.has(day) == @has(day) } by {
    prove if @has(day) { result[day - @first_day] == day }
  }

  List.filled_by(7 * @weeks, at => @first_day + at)
}

fn TradingYear.follows(self, previous: TradingYear) -> Bool {
  @number == previous.number + 1 and @first_day == previous.last_day() + 1
}

// Returns none for a day that's outside the calendar.
pub fn Calendar.week_of(self, day: Day) -> Week? {
  claim (result is not none) == @has_day(day)

  // Week 1 is its year's first seven days, and so on.
  claim every year in @years {
    if year.has(day) {
      result is some(week)
        and week.year == year.number
        and 7 * (week.number - 1) <= day - year.first_day < 7 * week.number
    }
  }

  year = try @years.first_where(each => each.first_day <= day <= each.last_day())
  Week { year: year.number, number: (day - year.first_day) / 7 + 1 }
}

pub fn Calendar.covers(self, day: Day) -> Bool {
  claim result == @has_day(day)

  @week_of(day) is not none
}

// Returns the days of a run of weeks, which ends with the year if `last_week` is none. Returns none
// unless the calendar has all of those weeks.
pub fn Calendar.weeks(self, year_number: Int, first_week: Int, last_week: Int?) -> Period? {
  claim (result is not none) == @years.any(year => {
    year.number == year_number and 1 <= first_week <= (last_week else year.weeks) <= year.weeks
  })

  claim every year in @years {
    if year.number == year_number and result is some(period) {
      period.first == year.first_day + 7 * (first_week - 1)
        and period.last + 1 == year.first_day + 7 * (last_week else year.weeks)
    }
  }

  year = try @years.first_where(each => each.number == year_number)
  last = last_week else year.weeks
  if not (1 <= first_week <= last <= year.weeks) { return none }
  Period { first: year.first_day + 7 * (first_week - 1), last: year.first_day + 7 * last - 1 }
}

// Returns none unless the period is exactly one whole year, and the calendar has the one before.
pub fn Calendar.year_before(self, period: Period) -> TradingYear? {
  claim (result is not none)
    == @years.any(year => year.spans(period) and year.number > @years[0].number)
  claim if result is some(earlier) { @years.has(earlier) and earlier.day_after() == period.first }

  at = try @years.find_where(
    year => year.first_day == period.first and year.last_day() == period.last
  )
  if at == 0 { none } else { @years[at - 1] }
}

pub fn Calendar.is_holiday(self, day: Day) -> Bool { @holidays.has(day) }

// Returns the day of a holiday with this name that's at most `reach` days from `near`.
pub fn Calendar.find_holiday(self, name: Str, near: Day, reach: Int = max_holiday_move) -> Day? {
  claim if result is some(day) {
    @holidays.get(day) == name and near - reach <= day <= near + reach
  }

  claim if result is none {
    every day in near - reach..=near + reach { @holidays.get(day) != name }
  }

  for day in near - reach..=near + reach {
    if @holidays.get(day) == name { return day }
  }

  none
}
