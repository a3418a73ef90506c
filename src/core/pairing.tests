import ./calendar { Holiday }
import ./samples { between, holiday, on, retail_calendar }

fn holidays() -> List<Holiday> {
  [
    holiday("2024-03-31", "easter"),
    holiday("2025-04-20", "easter"),
    holiday("2024-12-25", "christmas"),
    holiday("2025-12-25", "christmas"),
    holiday("2024-06-03", "jubilee"),
    holiday("2025-09-09", "coronation"),
  ]
}

fn counterpart_of(date: Str) -> Counterpart { counterpart(retail_calendar(holidays()), on(date)) }

test "an ordinary day meets the same weekday 52 weeks earlier" {
  expect counterpart_of("2025-02-02") == :found(on("2024-02-04"), :weekday)
  expect counterpart_of("2025-02-27") == :found(on("2024-02-29"), :weekday)
  expect counterpart_of("2023-01-28") == :missing(:no_last_year)
}

test "week 53 is left out, and the next year's week 1 meets the long year's week 2" {
  expect counterpart_of("2024-01-27") == :found(on("2023-01-28"), :weekday)
  expect counterpart_of("2024-01-28") == :missing(:extra_week)
  expect counterpart_of("2024-02-03") == :missing(:extra_week)
  expect counterpart_of("2024-02-04") == :found(on("2023-02-05"), :weekday)
}

test "Easter meets Easter, and the two ordinary Sundays meet each other" {
  expect counterpart_of("2025-04-20") == :found(on("2024-03-31"), :holiday)
  expect counterpart_of("2025-03-30") == :found(on("2024-04-21"), :holiday_swap)
}

test "Christmas changes its weekday, so the day that it displaces is left out" {
  expect counterpart_of("2025-12-25") == :found(on("2024-12-25"), :holiday)
  expect counterpart_of("2025-12-24") == :missing(:displaced_by_holiday)
}

test "a holiday in only one year is never compared with an ordinary day" {
  expect counterpart_of("2025-09-09") == :missing(:unmatched_holiday)
  expect counterpart_of("2025-06-02") == :missing(:displaced_by_holiday)
}

test "a displaced day doesn't take another holiday in exchange" {
  calendar = retail_calendar(holidays() + [holiday("2024-04-21", "fair")])
  expect counterpart(calendar, on("2025-03-30")) == :missing(:displaced_by_holiday)
}

test "a holiday that keeps its place in the week needs no exchange" {
  calendar = retail_calendar([holiday("2022-11-24", "thanks"), holiday("2023-11-23", "thanks")])
  expect counterpart(calendar, on("2023-11-23")) == :found(on("2022-11-24"), :holiday)
}

test "a holiday isn't matched with one from before the calendar" {
  calendar = retail_calendar([holiday("2022-01-29", "fair"), holiday("2023-01-30", "fair")])
  expect counterpart(calendar, on("2023-01-30")) == :missing(:no_last_year)
}
