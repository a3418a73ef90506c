// Closing the books, and the reports for a close.
import sql
import tasks
import time
import server/scenarios { TestClient, kill, move_clock, start, wait }
import ../main { admin, with_server, with_upgraded_server }
import ./helpers {
  add_manager, breaks_a_rule, close_week, correct, count_corrections, expect_refusal, growth_of,
  growth_percent_of, is_conflict, record, record_holiday, record_years, submit, told,
}
import ./samples {
  change_week_12, set_up_closed_week_12, set_up_long_year, set_up_week_12, week_12,
}

with main

test "head office closes a week, and may close it again but not an earlier one" {
  with_server(() => {
    set_up_week_12()
    manager = add_manager("leeds")
    expect manager.get("/closes").int_at("items.size") == 0
    first = close_week(2025, 12)
    expect first.status() == 201 and first.is_time_near("closed_at", 0s)
    expect first.body.starts_with(`{"number":1,"year":2025,"week":12,"last_day":"2025-04-26",`)

    expect is_conflict(close_week(2025, 11), "already_closed")
    for (year, week) in [(2025, 53), (2025, 0), (2026, 1), (2025, Int.max_value())] {
      expect close_week(year, week).status() == 400
    }

    expect close_week(2025, 13, manager).status() == 403
    second = close_week(2025, 12)
    expect second.int_at("number") == 2

    page = manager.get("/closes?limit=1")
    expect page.json_at("items") == "[{first.body}]"
    expect manager.get("/closes?after={page.text_at("next")}").json_at("items") == "[{second.body}]"
  })
}

test "a week can be closed once it has ended in the furthest time zone" {
  with_server(() => {
    record("/calendar/years/2026", `{"first_day":"2026-02-01","weeks":52}`)
    move_clock((time.parse("2026-02-07T09:59:00Z") else panic("it's a time")) - Clock.now())
    expect is_conflict(close_week(2026, 1), "not_ended")
    wait(2m)
    expect close_week(2026, 1).text_at("last_day") == "2026-02-07"
  })
}

test "closes that are sent at once are numbered without gaps, and never go back" {
  with_server(() => {
    record_years()
    replies = simulate(only: [], () => tasks.map_index(3, at => close_week(2025, 12 + at % 2)))
    expect replies.all(reply => reply.status() == 201 or is_conflict(reply, "already_closed"))
    saved =
      replies.filter(reply => reply.status() == 201).sorted_by(reply => reply.int_at("number"))
    expect saved.size >= 1 and saved.size == admin().get("/closes").int_at("items.size")
    expect saved.map(reply => reply.int_at("number")) == List.filled_by(saved.size, at => at + 1)
    expect saved.map(reply => reply.int_at("week")).is_sorted()
  })
}

test "the database refuses to change or remove a close or a correction" {
  with_server(() => {
    set_up_closed_week_12()
    expect breaks_a_rule("update close set last_day = last_day - 7")

    // Without its copies, no foreign key stands in the way.
    expect breaks_a_rule("""
      with years as (delete from closed_year), regions as (delete from closed_region),
        stores as (delete from closed_store)
      delete from close
      """)
    expect correct(admin(), "leeds", "2025-04-20", 1200).status() == 204
    expect breaks_a_rule("update correction set reason = 'none'")
    expect breaks_a_rule("delete from correction")
  })
}

test "a database from before there were closes starts with nothing closed" {
  saved: [Sql] = [
    "insert into trading_year values (2024, '2024-02-04', 52), (2025, '2025-02-02', 52)",
    "insert into region values ('north', 'North')",
    "insert into department values ('food', 'Food')",
    "insert into store values ('leeds', 'Leeds', 'north', '2015-03-01', 0)",
    "insert into sale values ('leeds', '2024-04-21', 'food', 1000)",
  ]

  with_upgraded_server(before: :closes, saved, () => {
    expect submit(add_manager("leeds"), "leeds", "2025-04-20", ["food 1100"]).status() == 204
    expect close_week(2025, 12).int_at("number") == 1
    expect correct(admin(), "leeds", "2024-04-21", 1).status() == 204
    expect growth_percent_of(week_12, "&close=1") == "10.00"
  })
}

// ## Reports for a close

// Returns what each report says of the week, with some filters that work and some that don't.
fn reports_of_week_12(client: TestClient, close: Str = "") -> List<Text> {
  var paths: List<Text> = ["pairs?", "exclusions?limit=1&"]
  for report in ["growth", "exclusions"] {
    for filter in ["", "region=south", "region=east", "store=bath", "store=york"] {
      paths.push("{report}?{filter}&")
    }
  }

  paths.map(path => told(client.get("/reports/{path}{week_12}{close}")))
}

test "a close's reports stay as they were after a correction, a refit, a move and an opening" {
  with_server(() => {
    set_up_week_12()
    manager = add_manager("bath")
    (published, own) = (reports_of_week_12(admin()), reports_of_week_12(manager))
    expect close_week(2025, 12).status() == 201
    expect growth_percent_of(week_12) == "3.33"
      and reports_of_week_12(admin(), "&close=1") == published
    expect growth_of(week_12, "&close=1").json_at("sales.comparable")
      == `{"this_year":1550.00,"last_year":1500.00}`

    expect correct(admin(), "leeds", "2025-04-20", 1200).status() == 204
    expect growth_percent_of(week_12) == "10.00"
      and growth_percent_of(week_12, "&close=1") == "3.33"

    change_week_12()
    record("/regions/east", `{"name":"East"}`)
    expect growth_percent_of(week_12) == "20.00"
    expect reports_of_week_12(admin(), "&close=1") == published
    expect reports_of_week_12(manager, "&close=1") == own
    expect growth_percent_of(week_12, "&close=1&region=south") == "-10.00"
    expect growth_of(week_12, "&close=1&store=york").status() == 404
    expect add_manager("york").get("/reports/growth?{week_12}&close=1").json_at("regions") == "[]"
  })
}

test "each close keeps its own calendar, refits and sales" {
  with_server(() => {
    set_up_closed_week_12()
    change_week_12()
    expect close_week(2025, 12).int_at("number") == 2
    for day in ["2024-03-31", "2025-04-20"] { record_holiday(day, "easter") }
    expect growth_percent_of(week_12) == "-40.00"

    expect admin().delete("/stores/bath/disruptions/1").status() == 204
    for amount in [1, 2] {
      expect correct(admin(), "leeds", "2025-04-20", amount).status() == 204
    }

    for (close, growth) in [(1, "3.33"), (2, "20.00")] {
      expect growth_percent_of(week_12, "&close={close}") == growth
      pairs = admin().get("/reports/pairs?{week_12}&close={close}")
      expect pairs.text_at("pairs.0.last_year.day") == "2024-04-21"
    }
  })
}

test "a closed year's report outlasts a withdrawal, the year before it and a restart" {
  with_server(() => {
    set_up_closed_week_12()
    change_week_12()
    expect close_week(2025, 12).int_at("number") == 2
    for day in ["2024-03-31", "2025-04-20"] { record_holiday(day, "easter") }
    expect close_week(2025, 52).int_at("number") == 3
    expect admin().delete("/stores/leeds/sales/2024-04-21?reason=sent+twice").status() == 204
    listed = admin().get("/corrections")
    expect listed.json_at("items.1.before") == `[{"department":"food","amount":1000.00}]`
    expect listed.json_at("items.1.after") == "[]"

    path = "/reports/growth?year=2025"
    expect admin().get(path).json_at("last_trading_year.sales") == "2500.00"
    closed = admin().get("{path}&close=3")
    expect closed.json_at("last_trading_year.sales") == "3500.00"
    expect admin().delete("/calendar/years/2024").status() == 204
    kill()
    start([])
    expect admin().get("{path}&close=3").body == closed.body

    record("/calendar/years/2026", `{"first_day":"2026-02-01","weeks":52}`)
    expect close_week(2026, 1).int_at("number") == 4
  })
}

test "a close keeps the sales of a day that its report omits" {
  with_server(() => {
    set_up_long_year()
    published = admin().get("/reports/growth?year=2024").body
    expect close_week(2024, 52).status() == 201
    for (store, day) in [("leeds", "2023-01-30"), ("bath", "2023-01-31"), ("bath", "2023-01-31")] {
      expect correct(admin(), store, day, count_corrections()).status() == 204
    }

    expect admin().get("/reports/growth?year=2024").json_at("last_trading_year.sales") == "1052.00"
    expect admin().get("/reports/growth?year=2024&close=1").body == published
  })
}

test "a report needs a known close, which has to cover its period" {
  with_server(() => {
    set_up_closed_week_12()
    record("/calendar/years/2026", `{"first_day":"2026-02-01","weeks":52}`)
    for report in ["pairs", "growth", "exclusions"] {
      path = "/reports/{report}"
      for period in ["year=2025", "from=2025-04-26&to=2025-04-27"] {
        expect is_conflict(admin().get("{path}?{period}&close=1"), "not_closed")
      }

      expect admin().get("{path}?year=2026&close=1").text_at("code") == "outside_calendar"
      for close in [9, 0, Int.max_value()] {
        expect admin().get("{path}?{week_12}&close={close}").status() == 404
      }

      for close in ["", "one"] { expect_refusal("{path}?{week_12}&close={close}", "close") }
    }
  })
}

test "a submission that races a close is in it, or else is treated as coming after it" {
  is_manager = each(true, false)
  with_server(() => {
    set_up_week_12()
    client = if is_manager { add_manager("leeds") } else { admin() }
    (sent, published) = simulate(
      only: [],
      () => tasks.all(
        () => correct(client, "leeds", "2025-04-20", 1200),
        () => {
          expect close_week(2025, 12).status() == 201
          growth_percent_of(week_12, "&close=1")
        },
      ),
    )

    expect growth_percent_of(week_12, "&close=1") == published
    if published == "10.00" {
      expect sent.status() == 204 and count_corrections() == 0
    } else if is_manager {
      expect is_conflict(sent, "day_closed") and growth_percent_of(week_12) == "3.33"
    } else {
      expect sent.status() == 204
        and count_corrections() == 1
        and growth_percent_of(week_12) == "10.00"
    }
  })
}
