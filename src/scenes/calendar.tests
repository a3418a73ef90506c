// Trading years and holidays.
import sql
import tasks
import ../main { admin, with_server, with_upgraded_server }
import ./helpers { record, record_holiday, record_years, write_directly }
import ./samples { easter, set_up_lone_store }

with main

test "the calendar's years always run on without a gap or an overlap" {
  with_server(() => {
    record_years()
    before = admin().get("/calendar").body
    for reply in [
      admin().put("/calendar/years/2028", `{"first_day":"2028-02-06","weeks":52}`),
      admin().put("/calendar/years/2026", `{"first_day":"2026-02-01","weeks":53}`),
      admin().delete("/calendar/years/2026"),
    ] {
      expect reply.status() == 409 and reply.text_at("code") == "broken_run_of_years"
    }

    expect admin().get("/calendar").body == before
    record("/calendar/years/2024", `{"first_day":"2024-01-28","weeks":53}`)
    expect admin().delete("/calendar/years/2027").status() == 204
    expect admin().delete("/calendar/years/2027").status() == 404
    expect admin().get("/calendar").json_at("years.0")
      == `{"year":2024,"first_day":"2024-01-28","weeks":53}`
  })
}

test "a holiday is moved by removing it first" {
  with_server(() => {
    record_holiday("2026-04-12", "easter")
    refused = admin().put("/calendar/holidays/2026-04-05", `{"name":"easter"}`)
    expect refused.status() == 409 and refused.text_at("code") == "holidays_clash"
    expect admin().delete("/calendar/holidays/2026-04-12").status() == 204
    record_holiday("2026-04-05", "easter")
    expect admin().get("/calendar").json_at("holidays") == `[{"day":"2026-04-05","name":"easter"}]`
  })
}

test "a day's second holiday replaces its first, which leaves last year's without a match" {
  with_server(() => {
    set_up_lone_store()
    for day in ["2025-04-20", "2026-04-05"] { record_holiday(day, "easter") }
    record_holiday("2026-04-05", "fair")
    expect admin().get("/reports/pairs?{easter}").json_at("pairs")
      == `[{"this_year":{"day":"2026-04-05","year":2026,"week":10,"holiday":"fair"},`
        + `"reason":"unmatched_holiday"},`
        + `{"last_year":{"day":"2025-04-06","year":2025,"week":10},`
        + `"reason":"displaced_by_holiday"}]`
  })
}

test "of several changes at once that would spoil the calendar, only one is saved" {
  with_server(() => {
    holidays = tasks.map_index(3, i => {
      admin().put("/calendar/holidays/2026-04-0{i + 1}", `{"name":"easter"}`).status()
    })

    years = tasks.map_index(3, i => {
      admin().put("/calendar/years/{2025 + i}", `{"first_day":"2025-02-02","weeks":52}`).status()
    })

    expect holidays.sorted() == [204, 409, 409] and years.sorted() == [204, 409, 409]
  })
}

// Returns whether the database kept the change. If it did, the calendar still has to work.
fn changes_calendar(statement: sql.Statement) -> Bool {
  before = admin().get("/calendar").body
  if write_directly(statement) is some(refusal) {
    expect refusal.contains("broke the rule") or refusal.contains("a value is invalid")
    expect admin().get("/calendar").body == before
    return false
  }

  expect admin().get("/calendar").body != before
  expect admin().get("/reports/pairs?year=2026&to_week=1").status() == 200
  true
}

test "the database refuses years that don't make a calendar" {
  with_server(() => {
    record_years()
    expect not changes_calendar("insert into trading_year values (2028, '2028-01-29', 52)")
    expect not changes_calendar("insert into trading_year values (2028, '2028-01-31', 52)")
    expect not changes_calendar("insert into trading_year values (2029, '2028-01-30', 52)")
    expect not changes_calendar("insert into trading_year values (2024, '2024-01-28', 52)")
    expect not changes_calendar("update trading_year set weeks = 53 where year = 2026")
    expect not changes_calendar("update trading_year set weeks = 54 where year = 2027")
    expect not changes_calendar("update trading_year set year = year + 8000")
    expect not changes_calendar("update trading_year set first_day = 'infinity'")
    expect not changes_calendar("delete from trading_year where year = 2026")

    expect changes_calendar("insert into trading_year values (2028, '2028-01-30', 52)")
    expect changes_calendar("insert into trading_year values (2024, '2024-01-28', 53)")
    expect changes_calendar("update trading_year set first_day = first_day + 1")
    expect changes_calendar("delete from trading_year where year <> 2026")
  })
}

test "the database refuses holidays that don't make a calendar" {
  with_server(() => {
    record_years()
    record_holiday("2026-01-01", "fair")
    record_holiday("2026-01-02", "feast")
    expect not changes_calendar("insert into holiday values (date '2026-01-01' + 180, 'fair')")
    expect not changes_calendar("insert into holiday values (date '2026-01-01' - 180, 'fair')")
    expect not changes_calendar("update holiday set name = 'fair'")
    expect not changes_calendar("insert into holiday values ('2026-04-05', 'Easter')")
    expect not changes_calendar("insert into holiday values ('2026-04-05', repeat('a', 41))")
    expect not changes_calendar("insert into holiday values ('infinity', 'easter')")

    expect changes_calendar("insert into holiday values (date '2026-01-01' + 181, 'fair')")
    expect changes_calendar("insert into holiday values (date '2026-01-01' - 181, 'fair')")
    expect changes_calendar("insert into holiday values ('2026-04-05', repeat('a-19', 10))")
  })
}

test "a calendar that was saved before the database had its rules is kept" {
  saved: [Sql] = [
    "insert into trading_year values (2025, '2025-02-02', 53), (2026, '2026-02-08', 52)",
    "insert into holiday values ('2025-04-20', 'easter'), ('2026-04-05', 'easter')",
  ]

  with_upgraded_server(before: :calendar_rules, saved, () => {
    expect admin().get("/reports/pairs?{easter}").text_at("pairs.0.last_year.day") == "2025-04-20"
    expect not changes_calendar("update trading_year set weeks = 52")
  })
}
