import ./calendar { Holiday }
import ./samples { between, holiday, on, retail_calendar, retail_years }

test "the day that Christmas gives up is listed by itself" {
  calendar = retail_calendar([holiday("2024-12-25", "xmas"), holiday("2025-12-25", "xmas")])
  expect line_up(calendar, between("2025-12-24", "2025-12-26")) == [
    :this_year_only(on("2025-12-24"), :displaced_by_holiday),
    :pair(on("2025-12-25"), on("2024-12-25"), :holiday),
    :pair(on("2025-12-26"), on("2024-12-27"), :weekday),
    :last_year_only(on("2024-12-26"), :displaced_by_holiday),
  ]
}

test "last year's Easter belongs to the period that has this year's" {
  calendar = retail_calendar([holiday("2024-03-31", "easter"), holiday("2025-04-20", "easter")])
  expect line_up(calendar, between("2025-03-30", "2025-03-30"))
    == [:pair(on("2025-03-30"), on("2024-04-21"), :holiday_swap)]
}

test "a holiday that isn't held again is listed by itself" {
  calendar = retail_calendar([holiday("2024-06-03", "jubilee")])
  expect line_up(calendar, between("2025-06-02", "2025-06-02")) == [
    :this_year_only(on("2025-06-02"), :displaced_by_holiday),
    :last_year_only(on("2024-06-03"), :unmatched_holiday),
  ]
}

test "the first year and week 53 have no days of last year" {
  period = each(between("2022-01-30", "2023-01-28"), between("2024-01-28", "2024-02-03"))
  expect line_up(retail_calendar(), period).all(slot => slot.last_year() is none)
}

// The holidays are crowded into three weeks, so that they get in each other's way.
type Offset = Int where 0 <= it < 21
data Moving { last_year: Offset?, this_year: Offset? }

test "a year's weeks have each day of last year once, wherever the holidays fall" (
  all: [Moving; 5],
) {
  var holidays = List<Holiday>()
  for number, moving in all {
    for (start, offset) in [("2024-06-02", moving.last_year), ("2025-06-01", moving.this_year)] {
      day = on(start) + (offset else continue)
      if holidays.all(taken => taken.day != day) {
        holidays.push(Holiday { day, name: "{number}" })
      }
    }
  }

  calendar = retail_calendar(holidays)
  var days = List<Day>()
  for week in 1..=52 {
    period = calendar.weeks(2025, week, week) else panic("2025 has 52 weeks")
    days.append(line_up(calendar, period).filter_map(slot => slot.last_year()))
  }

  expect days.sorted() == List.filled_by(364, at => on("2024-02-04") + at)
}

test "a holiday in week 53 is left out, and so is last year's" {
  calendar = retail_calendar([holiday("2023-01-17", "fair"), holiday("2024-01-30", "fair")])
  expect line_up(calendar, between("2024-01-30", "2024-01-30"))
    == [:this_year_only(on("2024-01-30"), :extra_week)]
  expect line_up(calendar, between("2024-01-16", "2024-01-16")) == [
    :pair(on("2024-01-16"), on("2023-01-31"), :holiday_swap),
    :last_year_only(on("2023-01-17"), :unmatched_holiday),
  ]
}

test "a holiday past the calendar's end keeps last year's, so adding its year changes no report" {
  holidays = [holiday("2024-01-10", "fair"), holiday("2025-02-03", "fair")]
  (short, longer) = (Calendar(retail_years()[..3], holidays), retail_calendar(holidays))
  year = between("2024-02-04", "2025-02-01")
  expect line_up(short, year).all(slot => slot.last_year() != on("2024-01-10"))
  expect line_up(longer, year) == line_up(short, year)
  expect line_up(longer, between("2025-02-03", "2025-02-03"))[0]
    == :pair(on("2025-02-03"), on("2024-01-10"), :holiday)
}
