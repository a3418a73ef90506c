import ./samples { between, holiday, on, retail_calendar, retail_years }

test "each day of the calendar is in a numbered week" {
  calendar = retail_calendar()
  expect calendar.week_of(on("2022-01-29")) is none
  expect calendar.week_of(on("2022-01-30")) == Week { year: 2022, number: 1 }
  expect calendar.week_of(on("2022-02-05")) == Week { year: 2022, number: 1 }
  expect calendar.week_of(on("2022-02-06")) == Week { year: 2022, number: 2 }
  expect calendar.week_of(on("2024-02-03")) == Week { year: 2023, number: 53 }
  expect calendar.week_of(on("2026-01-31")) == Week { year: 2025, number: 52 }
  expect calendar.week_of(on("2026-02-01")) is none
}

test "a run of weeks has to be in its year" {
  calendar = retail_calendar()
  expect calendar.weeks(2023, 1, none) == between("2023-01-29", "2024-02-03")
  expect calendar.weeks(2024, 2, 3) == between("2024-02-11", "2024-02-24")
  expect calendar.weeks(2024, 53, 53) is none
  expect calendar.weeks(2024, 0, 1) is none
  expect calendar.weeks(2024, 3, 2) is none
  expect calendar.weeks(2021, 1, 1) is none
}

test "years can't overlap, leave a gap or skip a number" {
  var years = retail_years()
  match each(0..3) {
    0 => years[3].first_day -= 7
    1 => years[3].first_day += 1
    else => years[3].number += 1
  }

  expect Calendar(years, []) fails :broken_run_of_years
}

test "a day has one holiday, and holidays of one name are over 180 days apart" {
  first = holiday("2024-01-01", "fair")
  expect Calendar([], [first, holiday("2024-01-01", "feast")]) fails :holidays_clash
  expect Calendar([], [first, holiday("2024-06-29", "fair")]) fails :holidays_clash
  expect Calendar([], [holiday("2024-06-29", "fair"), first]) fails :holidays_clash
  expect Calendar([], [first, holiday("2024-06-30", "fair")]).holidays.size == 2
}

test "only a whole year has a year before it" {
  calendar = retail_calendar()
  expect calendar.year_before(between("2023-01-29", "2024-02-03"))?.number == 2022
  expect calendar.year_before(between("2024-02-04", "2025-02-01"))?.number == 2023
  for (first, last) in [
    ("2022-01-30", "2023-01-28"),  // The calendar's first year.
    ("2023-01-29", "2024-01-27"),  // 52 weeks of 53.
    ("2024-02-05", "2025-02-01"),
    ("2024-02-04", "2025-02-08"),
  ] {
    expect calendar.year_before(between(first, last)) is none
  }
}
