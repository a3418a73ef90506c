// The scenes that haven't yet moved to their subjects' files in scenes/.
import json
import sql
import tasks
import time
import server/access_test { Customer }
import server/scenarios { Reply, TestClient, kill, move_clock, start, wait }
import server/test_db
import ./scenes/helpers {
  add_head_office, add_manager, breaks_a_rule, close_week, correct, count_corrections, disruption,
  expect_refusal, growth_of, growth_percent_of, is_conflict, items_of, open_store, record,
  record_disruption, record_holiday, record_years, restatement_of, sell, stores_in, submission,
  submit, told, with_reason, write_directly,
}
import ./scenes/samples {
  change_week_12, easter, sell_in_week_19, set_up_chain, set_up_closed_week_12, set_up_easter,
  set_up_long_year, set_up_opening_rush, set_up_week_12, week_12, week_19,
}

with main

test "head office closes a week, and may close it again but not an earlier one" {
  with_server(() => {
    set_up_week_12()
    manager = add_manager("leeds")
    expect manager.get("/closes").int_at("items.size") == 0
    first = close_week(2025, 12)
    expect first.status() == 201 and first.is_time_near("closed_at", 0s)
    expect first.body.starts_with(`{"number":1,"year":2025,"week":12,"last_day":"2025-04-26",`)

    expect is_conflict(close_week(2025, 11), "already_closed")
    for (year, week) in [(2025, 53), (2025, 0), (2026, 1), (2025, Int.max_value())] {
      expect close_week(year, week).status() == 400
    }

    expect close_week(2025, 13, manager).status() == 403
    second = close_week(2025, 12)
    expect second.int_at("number") == 2

    page = manager.get("/closes?limit=1")
    expect page.json_at("items") == "[{first.body}]"
    expect manager.get("/closes?after={page.text_at("next")}").json_at("items") == "[{second.body}]"
  })
}

test "a week can be closed once it has ended in the furthest time zone" {
  with_server(() => {
    record("/calendar/years/2026", `{"first_day":"2026-02-01","weeks":52}`)
    move_clock((time.parse("2026-02-07T09:59:00Z") else panic("it's a time")) - Clock.now())
    expect is_conflict(close_week(2026, 1), "not_ended")
    wait(2m)
    expect close_week(2026, 1).text_at("last_day") == "2026-02-07"
  })
}

test "closes that are sent at once are numbered without gaps, and never go back" {
  with_server(() => {
    record_years()
    replies = simulate(only: [], () => tasks.map_index(3, at => close_week(2025, 12 + at % 2)))
    expect replies.all(reply => reply.status() == 201 or is_conflict(reply, "already_closed"))
    saved =
      replies.filter(reply => reply.status() == 201).sorted_by(reply => reply.int_at("number"))
    expect saved.size >= 1 and saved.size == admin().get("/closes").int_at("items.size")
    expect saved.map(reply => reply.int_at("number")) == List.filled_by(saved.size, at => at + 1)
    expect saved.map(reply => reply.int_at("week")).is_sorted()
  })
}

test "the database refuses to change or remove a close or a correction" {
  with_server(() => {
    set_up_closed_week_12()
    expect breaks_a_rule("update close set last_day = last_day - 7")

    // Without its copies, no foreign key stands in the way.
    expect breaks_a_rule("""
      with years as (delete from closed_year), regions as (delete from closed_region),
        stores as (delete from closed_store)
      delete from close
      """)
    expect correct(admin(), "leeds", "2025-04-20", 1200).status() == 204
    expect breaks_a_rule("update correction set reason = 'none'")
    expect breaks_a_rule("delete from correction")
  })
}

test "a manager can't change a closed day, but may send it again" {
  with_server(() => {
    set_up_closed_week_12()
    (leeds, bath) = (add_manager("leeds"), add_manager("bath"))
    for (manager, is_own) in [(leeds, true), (bath, false)] {
      for reply in [
        submit(manager, "leeds", "2024-04-21", ["food 1"]),
        correct(manager, "leeds", "2024-04-21", 1),
        correct(manager, "leeds", "2024-04-21", 1, ""),
        manager.delete("/stores/leeds/sales/2025-04-20"),
        manager.delete("/stores/leeds/sales/2025-04-20?reason=wrong"),
        submit(manager, "leeds", "2025-04-26", ["food 5"]),
      ] {
        expect if is_own { is_conflict(reply, "day_closed") } else { reply.status() == 404 }
      }
    }

    expect submit(leeds, "leeds", "2025-04-20", ["food 1100"]).status() == 204
    expect submit(bath, "leeds", "2025-04-20", ["food 1100"]).status() == 404
    expect submit(leeds, "leeds", "2025-04-27", ["food 70"]).status() == 204
    expect leeds.get("/stores/leeds/sales/2024-04-21").body == submission(["food 1000.00"])
    expect count_corrections() == 0
  })
}

test "a closed day gets an open day's refusals first" {
  with_server(() => {
    set_up_closed_week_12()
    for client in [add_manager("leeds"), admin()] {
      expect submit(client, "leeds", "2025-04-20", ["hats 1"]).text_at("field")
        == "lines[0].department"
      expect is_conflict(submit(client, "leeds", "2024-02-03", ["food 1"]), "outside_calendar")
      expect client.delete("/stores/leeds/sales/2025-04-21").status() == 404
    }
  })
}

test "head office corrects a closed day once, however often it's sent" {
  with_server(() => {
    set_up_closed_week_12()
    (leeds, bath) = (add_manager("leeds"), add_manager("bath"))
    for _ in 0..2 {
      expect correct(admin(), "leeds", "2025-04-20", 1200).status() == 204
    }

    listed = admin().get("/corrections")
    expect listed.is_time_near("items.0.at", 0s)
    expect listed.body
      == `{"items":[{"store":"leeds","day":"2025-04-20",`
        + `"before":[{"department":"food","amount":1100.00}],`
        + `"after":[{"department":"food","amount":1200.00}],`
        + `"reason":"till 3 was missed","by":"admin","account":1,"at":`
        + listed.json_at("items.0.at")
        + "}]}"
    expect leeds.get("/corrections").body == listed.body
    expect bath.get("/corrections").int_at("items.size") == 0
    expect leeds.get("/stores/leeds/sales/2025-04-20").body == submission(["food 1200.00"])
  })
}

test "a bad reason is refused just when a closed day would change" {
  with_server(() => {
    set_up_closed_week_12()
    (closed, open) = ("/stores/leeds/sales/2025-04-20", "/stores/leeds/sales/2025-04-27")
    (changed, long) = (submission(["food 1200"]), "é".repeat(201))
    var refused: List<Reply> = [admin().put(closed, changed), admin().delete(closed)]
    for reason in [`""`, `" \t\n"`, `"\u00a0\u3000"`, `"a\u0000"`, json.quote(long), "null", "7"] {
      refused.push(admin().put(closed, with_reason(changed, reason)))
      record(closed, with_reason(submission(["food 1100"]), reason))
      record(open, with_reason(changed, reason))
    }

    for reason in ["", "+", "%C2%A0", "a%00", "%FF", long.percent_encode(), "a&reason=b"] {
      refused.push(admin().delete("{closed}?reason={reason}"))
      record(open, changed)
      expect admin().delete("{open}?reason={reason}").status() == 204
    }

    for reply in refused {
      expect reply.status() == 400 and reply.text_at("field") == "reason"
    }

    expect count_corrections() == 0 and admin().get(closed).body == submission(["food 1100.00"])
    expect correct(admin(), "leeds", "2025-04-20", 1200, "é".repeat(200)).status() == 204
    expect admin().get("/corrections").text_at("items.0.reason") == "é".repeat(200)
  })
}

test "the lines that a closed day already has may come in any order" {
  with_server(() => {
    set_up_chain()
    record("/departments/food-2", `{"name":"Deli"}`)
    expect submit(admin(), "york", "2025-04-20", ["food 1", "toys 0", "food-2 3"]).status() == 204
    expect close_week(2025, 12).status() == 201
    manager = add_manager("york")
    for client in [manager, admin()] {
      expect submit(client, "york", "2025-04-20", ["toys -0", "food-2 3.0", "food 1"]).status()
        == 204
    }

    // The day's total would be the same, but not its lines.
    for lines in [["food 1", "food-2 3"], ["food 3", "food-2 1"]] {
      expect is_conflict(submit(manager, "york", "2025-04-20", lines), "day_closed")
    }

    expect count_corrections() == 0
  })
}

test "corrections are listed oldest first, by store, and with the name of an account that's gone" {
  with_server(() => {
    set_up_closed_week_12()
    ann = add_head_office("ann")
    expect correct(ann, "leeds", "2025-04-26", 5).status() == 204
    expect correct(ann, "bath", "2025-04-20", 460).status() == 204
    expect ann.delete("/stores/leeds/sales/2024-04-21?reason=sent+twice").status() == 204
    expect admin().delete("/accounts/2").status() == 204
    expect admin().get("/corrections").text_at("items.1.store") == "bath"

    first = admin().get("/corrections?store=leeds&limit=1")
    expect first.json_at("items.0.before") == "[]" and first.text_at("items.0.by") == "ann"
    second = admin().get("/corrections?store=leeds&after={first.text_at("next")}")
    expect second.int_at("items.size") == 1 and second.json_at("items.0.after") == "[]"
    expect second.text_at("items.0.reason") == "sent twice"
    expect admin().get("/corrections?store=hull").status() == 404
    expect add_manager("bath").get("/corrections?store=leeds").status() == 404
  })
}

test "corrections of one day that are sent at once each start from the one before" {
  with_server(() => {
    set_up_closed_week_12()
    simulate(only: [], () => {
      _ = tasks.map_index(3, at => {
        expect correct(admin(), "leeds", "2025-04-26", at % 2).status() == 204
      })
    })

    listed = admin().get("/corrections")
    var lines: Text = "[]"
    for at in 0..listed.int_at("items.size") {
      expect listed.json_at("items.{at}.before") == lines
      lines = listed.json_at("items.{at}.after")
    }

    expect admin().get("/stores/leeds/sales/2025-04-26").json_at("lines") == lines
  })
}

// Adds an item to the list, which is in the order that its items were added.
fn add_to(list: Str, at: Int) -> Reply {
  day = "2024-0{at + 5}-01"
  match list {
    "/accounts" => admin().post(list, `{"name":"Ann","role":"head_office"}`)
    "/closes" => close_week(2025, 12)
    "/stores/leeds/disruptions" => admin().post(list, disruption("refit", day))
    "/corrections?store=leeds" => correct(admin(), "leeds", day, 1)
    else => correct(admin(), if at == 0 { "leeds" } else { "bath" }, day, 1)
  }
}

// Corrections of different days then share no page of the index. If they did, Postgres would see a
// conflict, and the one that was held up would be run again with a later number.
fn spread_out_sales() {
  expect write_directly(
    "insert into department select 'd' || n, 'A department' from generate_series(1, 20) n"
  ) is none
  expect write_directly("""
    insert into sale select store.code, date '2024-04-22' + n, department.code, 1
    from store, generate_series(0, 100) n, department
    """)
    is none
}

// The next row that's added to any of the lists gets its number, but can't be committed until this
// returns.
fn hold_up_next_item(pause: Duration) {
  with db.Pool = db.new_pool(), db.Db = test_db.of_scene() {
    _ = db.execute("""
      do $$ declare list text; begin
        create sequence arrivals;
        create function hold_up() returns trigger language plpgsql as $body$ begin
          if nextval('arrivals') = 1 then perform pg_advisory_xact_lock(1); end if;
          return null;
        end $body$;
        foreach list in array array['account', 'close', 'correction', 'disruption'] loop
          execute format(
            'create trigger hold_up after insert on %I for each row execute function hold_up()',
            list);
        end loop;
      end $$
      """)
    db.transaction_no_retry(tx => {
      _ = tx.execute_and_count("select pg_advisory_xact_lock(1)")
      wait(pause)
    })
  }
}

// A page goes on from the last item read, so an item that appeared before that would be skipped.
test "a list that's oldest first only ever grows at its end" {
  list = each(
    "/corrections",
    "/corrections?store=leeds",
    "/accounts",
    "/closes",
    "/stores/leeds/disruptions",
  )
  with_server(() => {
    set_up_closed_week_12()
    spread_out_sales()
    before = items_of(admin().get(list))
    (_, seen) = tasks.all(
      () => hold_up_next_item(2s),
      () => tasks.map_index(3, at => {
        wait(500ms * (at + 1))
        expect add_to(list, at).status() < 300
        items_of(admin().get(list))
      }),
    )

    whole = items_of(admin().get(list))
    expect whole.size == before.size + 3
    for items in seen { expect items == whole.first_items(items.size) }
  })
}

test "a correction whose reply is lost is still made once" {
  with_server(() => {
    set_up_closed_week_12()
    _ = simulate(only: [:lost_reply], () => correct(admin(), "leeds", "2025-04-20", 1200))
    expect correct(admin(), "leeds", "2025-04-20", 1200).status() == 204
    expect count_corrections() == 1
  })
}

// Returns what each report says of the week, with some filters that work and some that don't.
fn reports_of_week_12(client: TestClient, close: Str = "") -> List<Text> {
  var paths: List<Text> = ["pairs?", "exclusions?limit=1&"]
  for report in ["growth", "exclusions"] {
    for filter in ["", "region=south", "region=east", "store=bath", "store=york"] {
      paths.push("{report}?{filter}&")
    }
  }

  paths.map(path => told(client.get("/reports/{path}{week_12}{close}")))
}

test "a close's reports stay as they were after a correction, a refit, a move and an opening" {
  with_server(() => {
    set_up_week_12()
    manager = add_manager("bath")
    (published, own) = (reports_of_week_12(admin()), reports_of_week_12(manager))
    expect close_week(2025, 12).status() == 201
    expect growth_percent_of(week_12) == "3.33"
      and reports_of_week_12(admin(), "&close=1") == published
    expect growth_of(week_12, "&close=1").json_at("sales.comparable")
      == `{"this_year":1550.00,"last_year":1500.00}`

    expect correct(admin(), "leeds", "2025-04-20", 1200).status() == 204
    expect growth_percent_of(week_12) == "10.00"
      and growth_percent_of(week_12, "&close=1") == "3.33"

    change_week_12()
    record("/regions/east", `{"name":"East"}`)
    expect growth_percent_of(week_12) == "20.00"
    expect reports_of_week_12(admin(), "&close=1") == published
    expect reports_of_week_12(manager, "&close=1") == own
    expect growth_percent_of(week_12, "&close=1&region=south") == "-10.00"
    expect growth_of(week_12, "&close=1&store=york").status() == 404
    expect add_manager("york").get("/reports/growth?{week_12}&close=1").json_at("regions") == "[]"
  })
}

test "each close keeps its own calendar, refits and sales" {
  with_server(() => {
    set_up_closed_week_12()
    change_week_12()
    expect close_week(2025, 12).int_at("number") == 2
    for day in ["2024-03-31", "2025-04-20"] { record_holiday(day, "easter") }
    expect growth_percent_of(week_12) == "-40.00"

    expect admin().delete("/stores/bath/disruptions/1").status() == 204
    for amount in [1, 2] {
      expect correct(admin(), "leeds", "2025-04-20", amount).status() == 204
    }

    for (close, growth) in [(1, "3.33"), (2, "20.00")] {
      expect growth_percent_of(week_12, "&close={close}") == growth
      pairs = admin().get("/reports/pairs?{week_12}&close={close}")
      expect pairs.text_at("pairs.0.last_year.day") == "2024-04-21"
    }
  })
}

test "a closed year's report outlasts a withdrawal, the year before it and a restart" {
  with_server(() => {
    set_up_closed_week_12()
    change_week_12()
    expect close_week(2025, 12).int_at("number") == 2
    for day in ["2024-03-31", "2025-04-20"] { record_holiday(day, "easter") }
    expect close_week(2025, 52).int_at("number") == 3
    expect admin().delete("/stores/leeds/sales/2024-04-21?reason=sent+twice").status() == 204
    listed = admin().get("/corrections")
    expect listed.json_at("items.1.before") == `[{"department":"food","amount":1000.00}]`
    expect listed.json_at("items.1.after") == "[]"

    path = "/reports/growth?year=2025"
    expect admin().get(path).json_at("last_trading_year.sales") == "2500.00"
    closed = admin().get("{path}&close=3")
    expect closed.json_at("last_trading_year.sales") == "3500.00"
    expect admin().delete("/calendar/years/2024").status() == 204
    kill()
    start([])
    expect admin().get("{path}&close=3").body == closed.body

    record("/calendar/years/2026", `{"first_day":"2026-02-01","weeks":52}`)
    expect close_week(2026, 1).int_at("number") == 4
  })
}

test "a close keeps the sales of a day that its report omits" {
  with_server(() => {
    set_up_long_year()
    published = admin().get("/reports/growth?year=2024").body
    expect close_week(2024, 52).status() == 201
    for (store, day) in [("leeds", "2023-01-30"), ("bath", "2023-01-31"), ("bath", "2023-01-31")] {
      expect correct(admin(), store, day, count_corrections()).status() == 204
    }

    expect admin().get("/reports/growth?year=2024").json_at("last_trading_year.sales") == "1052.00"
    expect admin().get("/reports/growth?year=2024&close=1").body == published
  })
}

test "a report needs a known close, which has to cover its period" {
  with_server(() => {
    set_up_closed_week_12()
    record("/calendar/years/2026", `{"first_day":"2026-02-01","weeks":52}`)
    for report in ["pairs", "growth", "exclusions"] {
      path = "/reports/{report}"
      for period in ["year=2025", "from=2025-04-26&to=2025-04-27"] {
        expect is_conflict(admin().get("{path}?{period}&close=1"), "not_closed")
      }

      expect admin().get("{path}?year=2026&close=1").text_at("code") == "outside_calendar"
      for close in [9, 0, Int.max_value()] {
        expect admin().get("{path}?{week_12}&close={close}").status() == 404
      }

      for close in ["", "one"] { expect_refusal("{path}?{week_12}&close={close}", "close") }
    }
  })
}

test "a submission that races a close is in it, or else is treated as coming after it" {
  is_manager = each(true, false)
  with_server(() => {
    set_up_week_12()
    client = if is_manager { add_manager("leeds") } else { admin() }
    (sent, published) = simulate(
      only: [],
      () => tasks.all(
        () => correct(client, "leeds", "2025-04-20", 1200),
        () => {
          expect close_week(2025, 12).status() == 201
          growth_percent_of(week_12, "&close=1")
        },
      ),
    )

    expect growth_percent_of(week_12, "&close=1") == published
    if published == "10.00" {
      expect sent.status() == 204 and count_corrections() == 0
    } else if is_manager {
      expect is_conflict(sent, "day_closed") and growth_percent_of(week_12) == "3.33"
    } else {
      expect sent.status() == 204
        and count_corrections() == 1
        and growth_percent_of(week_12) == "10.00"
    }
  })
}

test "a database from before there were closes starts with nothing closed" {
  saved: [Sql] = [
    "insert into trading_year values (2024, '2024-02-04', 52), (2025, '2025-02-02', 52)",
    "insert into region values ('north', 'North')",
    "insert into department values ('food', 'Food')",
    "insert into store values ('leeds', 'Leeds', 'north', '2015-03-01', 0)",
    "insert into sale values ('leeds', '2024-04-21', 'food', 1000)",
  ]

  with_upgraded_server(before: :closes, saved, () => {
    expect submit(add_manager("leeds"), "leeds", "2025-04-20", ["food 1100"]).status() == 204
    expect close_week(2025, 12).int_at("number") == 1
    expect correct(admin(), "leeds", "2024-04-21", 1).status() == 204
    expect growth_percent_of(week_12, "&close=1") == "10.00"
  })
}

test "a restatement lists just the stores whose region or figures have changed" {
  with_server(() => {
    set_up_closed_week_12()
    expect restatement_of(week_12).body == `{"items":[]}`
    change_week_12()
    reply = restatement_of(week_12)
    expect stores_in(reply) == ["bath", "leeds"]
    for (side, region, growth) in [
      ("0.closed", "south", "-10.00"),
      ("0.now", "north", "null"),
      ("1.closed", "north", "10.00"),
      ("1.now", "north", "20.00"),
    ] {
      expect reply.text_at("items.{side}.region") == region
      expect reply.json_at("items.{side}.sales.growth_percent") == growth
    }

    for (side, close) in [("closed", "&close=1"), ("now", "")] {
      exclusions = admin().get("/reports/exclusions?{week_12}{close}")
      for at in 0..2 {
        expect reply.json_at("items.{at}.{side}.sales") == exclusions.json_at("items.{at}.sales")
      }
    }

    expect restatement_of(week_12, client: add_manager("bath")).json_at("items")
      == "[{reply.json_at("items.0")}]"
    expect correct(admin(), "leeds", "2025-04-20", 1100).status() == 204
    expect stores_in(restatement_of(week_12)) == ["bath"]
  })
}

test "a store that was added since a close sold nothing then, in its present region" {
  with_server(() => {
    set_up_closed_week_12()
    open_store("york", "east")
    expect correct(admin(), "york", "2025-04-21", 30).status() == 204
    reply = restatement_of(week_12, client: add_manager("york"))
    nothing = `{"this_year":0.00,"last_year":0.00}`
    expect reply.json_at("items.0.closed")
      == "\{\"region\":\"east\",\"sales\":\{\"comparable\":{nothing},\"excluded\":{nothing},"
        + "\"total\":{nothing},\"growth_percent\":null,\"total_growth_percent\":null}}"
    expect reply.json_at("items.0.now.sales.excluded.this_year") == "30.00"
  })
}

test "a restatement's pages are full, however many unchanged stores lie between" {
  with_server(() => {
    set_up_week_12()
    for number in 0..110 {
      record("/stores/hull-{number}", `{"name":"Hull","region":"north","opened_on":"2020-01-01"}`)
    }

    expect close_week(2025, 12).status() == 201
    change_week_12()
    first = restatement_of(week_12, "&limit=1")
    second = restatement_of(week_12, "&limit=1&after={first.text_at("next")}")
    expect stores_in(first) == ["bath"] and stores_in(second) == ["leeds"]
    expect not second.contains(`"next"`)
    expect restatement_of(week_12, "&limit=2").body == restatement_of(week_12).body
  })
}

test "a restatement refuses what exclusions would, then or now" {
  with_server(() => {
    set_up_closed_week_12()
    path = "/reports/restatement?{week_12}"
    expect_refusal(path, "close")
    expect_refusal("{path}&close=", "close")
    expect_refusal("{path}&close=1&department=food", "department")
    expect_refusal("{path}&close=1&store=", "store")
    expect_refusal("{path}&close=1&after=", "after")

    expect admin().delete("/calendar/years/2024").status() == 204
    record("/calendar/years/2026", `{"first_day":"2026-02-01","weeks":52}`)
    for (query, status) in [
      ("close=1", 400),
      ("{week_12}&close=9", 404),
      ("year=2025&close=1", 409),
      ("year=2026&close=1", 400),
      ("{week_12}&close=1&after=nonsense", 400),
      ("{week_12}&close=1&limit=0", 400),
    ] {
      reply = admin().get("/reports/restatement?{query}")
      expect reply.status() == status
      expect reply.body == admin().get("/reports/exclusions?{query}").body
    }

    expect admin().get("/reports/exclusions?year=2024&close=1").status() == 200
    expect admin().get("/reports/restatement?year=2024&close=1").text_at("code")
      == "outside_calendar"
  })
}

// Leeds is flat, and Bath grows by a tenth.
fn set_up_week_19() {
  record_years()
  for code in ["food", "cafe"] { record("/departments/{code}", `{"name":"A department"}`) }
  for (store, last_year, this_year) in [("leeds", 1000, 1000), ("bath", 500, 550)] {
    open_store(store, "north", "2015-03-01")
    sell_in_week_19(store, last_year, this_year)
  }
}

fn exclusions_of_leeds() -> Reply { admin().get("/reports/exclusions?{week_19}&store=leeds") }

// Each is this year's day, the reason, and the day at fault.
fn pairs_left_out_at_leeds() -> List<Text> {
  reply = exclusions_of_leeds()
  List.filled_by(reply.int_at("items.0.left_out.size"), at => {
    names = ["this_year.day", "reason", "because_of"]
    names.map(name => reply.text_at("items.0.left_out.{at}.{name}")).join(" ")
  })
}

test "a day on which a store took nothing is left out, with its counterpart" {
  with_server(() => {
    set_up_week_19()
    sell("leeds", "2026-06-07", 0)
    leeds = growth_of(week_19, "&store=leeds")
    expect leeds.json_at("sales.growth_percent") == "0.00"
    expect leeds.json_at("sales.comparable") == `{"this_year":6000.00,"last_year":6000.00}`
    expect leeds.json_at("sales.excluded") == `{"this_year":0.00,"last_year":1000.00}`
    expect leeds.json_at("sales.total_growth_percent") == "-14.29"
    expect exclusions_of_leeds().json_at("items.0.left_out")
      == `[{"reason":"no_trade","because_of":"2026-06-07",`
        + `"this_year":{"day":"2026-06-07","sales":0.00},`
        + `"last_year":{"day":"2025-06-08","sales":1000.00}}]`

    chain = growth_of(week_19)
    expect chain.json_at("sales.growth_percent") == "3.68"
    expect chain.json_at("sales.comparable") == `{"this_year":9850.00,"last_year":9500.00}`
    expect chain.int_at("compared_store_days") == 13
    expect chain.json_at("left_out")
      == `[{"reason":"no_trade","store_days":1,"sales":{"this_year":0.00,"last_year":1000.00}}]`
  })
}

test "zeros are shown as they were sent, and the day qualifies once its real sales are sent" {
  with_server(() => {
    set_up_week_19()
    manager = add_manager("leeds")
    expect submit(manager, "leeds", "2026-06-07", ["food 0"]).status() == 204
    expect manager.get("/stores/leeds/sales/2026-06-07").body == submission(["food 0.00"])
    expect submit(manager, "leeds", "2026-06-07", ["food 1070"]).status() == 204
    expect pairs_left_out_at_leeds().is_empty()
    expect growth_percent_of(week_19, "&store=leeds") == "1.00"
  })
}

test "last year's day of zeros doesn't make a flat store grow" {
  with_server(() => {
    set_up_week_19()
    record("/stores/leeds/sales/2025-06-09", submission(["food 0", "cafe 0"]))
    expect pairs_left_out_at_leeds() == ["2026-06-08 no_trade 2025-06-09"]
    leeds = growth_of(week_19, "&store=leeds")
    expect leeds.json_at("sales.growth_percent") == "0.00"
    expect leeds.json_at("sales.excluded") == `{"this_year":1000.00,"last_year":0.00}`
    expect leeds.json_at("sales.total_growth_percent") == "16.67"
  })
}

test "a pair with zeros on both days is left out once, because of this year's" {
  with_server(() => {
    set_up_week_19()
    for day in ["2026-06-07", "2025-06-08"] { sell("leeds", day, 0) }
    expect pairs_left_out_at_leeds() == ["2026-06-07 no_trade 2026-06-07"]
    expect growth_of(week_19).int_at("compared_store_days") == 13
  })
}

test "a day with any line above or below zero did trade, even if its lines add up to zero" {
  with_server(() => {
    set_up_week_19()
    record("/stores/leeds/sales/2026-06-07", submission(["food 50", "cafe -50"]))
    record("/stores/leeds/sales/2026-06-08", submission(["food 0", "cafe 0.01"]))
    sell("leeds", "2026-06-09", -20)
    expect pairs_left_out_at_leeds().is_empty()
    leeds = growth_of(week_19, "&store=leeds")
    expect leeds.json_at("sales.growth_percent") == "-43.14"
    expect leeds.json_at("sales.comparable") == `{"this_year":3980.01,"last_year":7000.00}`
  })
}

test "a pair that has another reason keeps it, though one of its days is zeros" {
  with_server(() => {
    set_up_week_19()
    for day in ["2026-06-07", "2026-06-08"] { sell("leeds", day, 0) }
    expect admin().delete("/stores/leeds/sales/2025-06-09").status() == 204
    record_disruption("leeds", "closure", "2025-06-08", "2025-06-08")
    expect pairs_left_out_at_leeds()
      == ["2026-06-07 closure 2025-06-08", "2026-06-08 not_submitted 2025-06-09"]
    expect not growth_of(week_19).contains("no_trade")
  })
}

test "a holiday of zeros is left out too, in a row after the other reasons" {
  with_server(() => {
    set_up_week_19()
    for day in ["2025-06-10", "2026-06-10"] { record_holiday(day, "gala") }
    sell("leeds", "2025-06-10", 0)
    expect exclusions_of_leeds().body
      .contains(`{"reason":"no_trade","because_of":"2025-06-10","this_year":{"day":"2026-06-10",`)
    leeds = growth_of(week_19, "&store=leeds")
    expect leeds.json_at("sales.growth_percent") == "0.00"
    expect leeds.json_at("sales.comparable") == `{"this_year":5000.00,"last_year":5000.00}`

    chain = growth_of(week_19)
    expect chain.json_at("sales.growth_percent") == "3.75"
    expect chain.json_at("sales.comparable") == `{"this_year":8300.00,"last_year":8000.00}`
    expect chain.int_at("left_out.size") == 2
    for (at, reason, store_days) in [(0, "displaced_by_holiday", 4), (1, "no_trade", 1)] {
      expect chain.text_at("left_out.{at}.reason") == reason
      expect chain.int_at("left_out.{at}.store_days") == store_days
    }
  })
}

test "a close keeps its days of zeros, and a restatement tells them from lines that cancel out" {
  with_server(() => {
    set_up_week_19()
    sell("leeds", "2026-06-07", 0)
    published = growth_of(week_19).body
    expect close_week(2026, 19).status() == 201
    expect stores_in(restatement_of(week_19)).is_empty()

    cancelling = with_reason(submission(["food 50", "cafe -50"]), `"it did open"`)
    record("/stores/leeds/sales/2026-06-07", cancelling)
    expect growth_of(week_19, "&close=1").body == published
    restated = restatement_of(week_19)
    expect stores_in(restated) == ["leeds"]
    expect restated.json_at("items.0.closed.sales.growth_percent") == "0.00"
    expect restated.json_at("items.0.now.sales.growth_percent") == "-14.29"
  })
}

test "a close from before there was no_trade still compares its days of zeros" {
  saved: [Sql] = [
    "insert into trading_year values (2025, '2025-02-02', 52), (2026, '2026-02-01', 52)",
    "insert into region values ('north', 'North')",
    "insert into department values ('food', 'Food')",
    "insert into store values ('leeds', 'Leeds', 'north', '2015-03-01', 0)",
    """
      insert into sale
      select 'leeds', sunday + later, 'food', 1000
      from unnest(array[date '2025-06-08', date '2026-06-07']) sunday, generate_series(0, 6) later
      """,
    "update sale set amount = 0 where day = '2026-06-07'",
    "insert into close values (1, 2026, 19, '2026-06-13', '2026-06-15T09:00:00Z')",
    "update books set latest_close = 1, closed_to = '2026-06-13'",
    "insert into closed_year select 1, * from trading_year",
    "insert into closed_region select 1, * from region",
    "insert into closed_store select 1, * from store",
  ]

  with_upgraded_server(before: :no_trade, saved, () => {
    published = growth_of(week_19, "&close=1")
    expect published.json_at("sales.growth_percent") == "-14.29"
    expect admin().get("/reports/exclusions?{week_19}&close=1").json_at("items.0.left_out") == "[]"

    // Today's reports leave the day out, and the restatement accounts for that.
    today = growth_of(week_19)
    expect today.json_at("sales.growth_percent") == "0.00"
    expect today.json_at("sales.total") == published.json_at("sales.total")
    restated = restatement_of(week_19)
    expect restated.json_at("items.0.closed.sales") == published.json_at("sales")
    expect restated.json_at("items.0.now.sales") == today.json_at("sales")

    // Closing the week again publishes the new figures.
    expect close_week(2026, 19).int_at("number") == 2
    expect not admin().get("/closes").contains("zeros")
    expect correct(admin(), "leeds", "2026-06-07", 1070).status() == 204
    expect growth_of(week_19, "&close=1").body == published.body
    expect growth_of(week_19, "&close=2").body == today.body
    expect breaks_a_rule("update close set leaves_out_zeros = true")
  })
}

// After the close, Leeds is corrected, and Bath moves to a new region.
fn set_up_move_south() {
  set_up_opening_rush()
  expect close_week(2026, 19).status() == 201
  expect correct(admin(), "leeds", "2026-06-07", 1070).status() == 204
  open_store("bath", "south", "2015-03-01")
}

test "a restatement can be narrowed to a store, or to a region's stores then and now" {
  with_server(() => {
    set_up_move_south()
    whole = restatement_of(week_19)
    expect stores_in(whole) == ["bath", "leeds"]
    (bath, leeds) = (whole.json_at("items.0"), whole.json_at("items.1"))
    expect restatement_of(week_19, "&region=north").body == whole.body
    expect items_of(restatement_of(week_19, "&region=south")) == [bath]
    expect items_of(restatement_of(week_19, "&store=leeds")) == [leeds]
    expect items_of(restatement_of(week_19, "&region=north&store=bath")) == [bath]
    for filter in ["&store=york", "&region=south&store=leeds"] {
      expect restatement_of(week_19, filter).body == `{"items":[]}`
    }

    first = restatement_of(week_19, "&region=north&limit=1")
    second = restatement_of(week_19, "&region=north&limit=1&after={first.text_at("next")}")
    expect items_of(first) == [bath] and items_of(second) == [leeds]
    expect not second.contains(`"next"`)
    expect not restatement_of(week_19, "&region=south&limit=1").contains(`"next"`)

    // North's sales at the close, less Bath's, plus what Leeds gained, are today's.
    sold = "sales.comparable.this_year"
    expect growth_of(week_19, "&region=north&close=1").json_at(sold) == "10500.00"
    expect whole.json_at("items.0.closed.{sold}") == "3500.00"
    expect whole.json_at("items.1.closed.{sold}") == "7000.00"
    expect whole.json_at("items.1.now.{sold}") == "7070.00"
    expect growth_of(week_19, "&region=north").json_at(sold) == "7070.00"
  })
}

test "a restatement's region and store have to exist today, and a manager gets only their own" {
  with_server(() => {
    set_up_move_south()
    for filter in ["&region=west", "&store=hull"] {
      expect restatement_of(week_19, filter).status() == 404
    }

    expect_refusal("/reports/restatement?{week_19}&close=1&region=", "region")

    manager = add_manager("leeds")
    expect stores_in(restatement_of(week_19, "&region=north", manager)) == ["leeds"]
    expect restatement_of(week_19, "&region=south", manager).body == `{"items":[]}`
    expect restatement_of(week_19, "&store=bath", manager).status() == 404
    expect told(restatement_of(week_19, "&store=bath", manager))
      == told(restatement_of(week_19, "&store=hull", manager))
    expect stores_in(restatement_of(week_19, "&region=north", add_manager("bath"))) == ["bath"]

    open_store("hull", "west")
    expect correct(admin(), "hull", "2026-06-07", 30).status() == 204
    for filter in ["&region=west", "&store=hull"] {
      expect stores_in(restatement_of(week_19, filter)) == ["hull"]
    }
  })
}

test "a correction shows its account, even one that had the admin's name and is gone" {
  with_server(() => {
    set_up_opening_rush()
    expect close_week(2026, 19).status() == 201
    expect correct(admin(), "leeds", "2026-06-07", 1070).status() == 204
    namesake = add_head_office("admin")
    id = admin().get("/accounts").int_at("items.1.id")
    expect correct(namesake, "leeds", "2026-06-08", 1070).status() == 204
    expect admin().delete("/accounts/{id}").status() == 204

    listed = admin().get("/corrections")
    expect listed.text_at("items.0.by") == "admin" and listed.text_at("items.1.by") == "admin"
    expect listed.int_at("items.0.account") == 1 and listed.int_at("items.1.account") == id

    kill()
    start([])
    next = admin().post("/accounts", `{"name":"admin","role":"head_office"}`).int_at("id")
    expect next != 1 and next != id
  })
}

test "a correction from before they had accounts is listed as it was" {
  saved: [Sql] = [
    "insert into trading_year values (2026, '2026-02-01', 52)",
    "insert into region values ('north', 'North')",
    "insert into department values ('food', 'Food')",
    "insert into store values ('leeds', 'Leeds', 'north', '2015-03-01', 0)",
    "insert into close values (1, 2026, 19, '2026-06-13', '2026-06-15T09:00:00Z', true)",
    "update books set latest_close = 1, closed_to = '2026-06-13'",
    """
      insert into correction (after_close, store, day, before, after, reason, by, at)
      values (1, 'leeds', '2026-06-07',
        jsonb_build_array(jsonb_build_object('department', 'food', 'amount', 5)), '[]',
        'sent twice', 'admin', '2026-06-16T09:00:00Z')
      """,
  ]

  with_upgraded_server(before: :correction_account, saved, () => {
    expect correct(admin(), "leeds", "2026-06-07", 1070).status() == 204
    listed = admin().get("/corrections")
    expect listed.json_at("items.0")
      == `{"store":"leeds","day":"2026-06-07","before":[{"department":"food","amount":5.00}],`
        + `"after":[],"reason":"sent twice","by":"admin","at":"2026-06-16T09:00:00.000Z"}`
    expect listed.int_at("items.1.account") == 1
  })
}

// Runs `meanwhile` a second after `request` has begun.
fn overlap(request: concurrent fn(), meanwhile: concurrent fn()) {
  _ = tasks.all(request, () => {
    wait(1s)
    meanwhile()
  })
}

test "someone who's removed while their request is arriving can't take a colleague's token" {
  with_server(() => {
    (leaver, colleague) = (add_head_office("ann"), add_head_office("bob"))
    overlap(
      () => {
        expect leaver.with_slow_body(2s).post("/accounts/3/token", `{  }`).status() == 401
      },
      () => { expect admin().delete("/accounts/2").status() == 204 },
    )

    expect colleague.get("/accounts").status() == 200
  })
}

test "a token that's replaced while its submission is arriving saves nothing" {
  with_server(() => {
    set_up_chain()
    thief = add_manager("york").with_slow_body(2s)
    overlap(
      () => {
        expect submit(thief, "york", "2027-02-28", ["food 1"]).status() == 401
      },
      () => { expect admin().post("/accounts/2/token", "").status() == 201 },
    )

    expect admin().get("/stores/york/sales/2027-02-28").status() == 404
  })
}

// A method, a path and a body for each route. Any request can be held up by its body, so one that
// needs none has spaces.
fn every_route() -> List<(Text, Text, Text)> {
  (named, refit) = (`{"name":"new"}`, disruption("refit", "2026-05-01"))
  var requests: List<(Text, Text, Text)> = [
    ("POST", "/accounts", `{"name":"Eve","role":"head_office"}`),
    ("POST", "/accounts/3/token", "    "),
    ("DELETE", "/accounts/4", "    "),
    ("PUT", "/regions/new", named),
    ("PUT", "/departments/new", named),
    ("PUT", "/stores/new", `{"name":"New","region":"north","opened_on":"2026-01-01"}`),
    ("POST", "/stores/york/disruptions", refit),
    ("PUT", "/stores/york/disruptions/2", refit),
    ("DELETE", "/stores/bath/disruptions/1", "    "),
    ("PUT", "/calendar/years/2024", `{"first_day":"2024-02-04","weeks":52}`),
    ("DELETE", "/calendar/years/2027", "    "),
    ("PUT", "/calendar/holidays/2026-06-01", named),
    ("DELETE", "/calendar/holidays/2026-04-05", "    "),
    ("PUT", "/stores/york/sales/2026-04-06", submission(["food 1"])),
    ("DELETE", "/stores/leeds/sales/2026-04-05", "    "),
    ("POST", "/closes", `{"year":2025,"week":12}`),
  ]

  for path in [
    "accounts", "regions", "departments", "calendar", "stores", "closes", "corrections",
  ] {
    requests.push(("GET", "/{path}", "    "))
  }

  for below in ["", "/disruptions", "/sales/2026-04-05"] {
    requests.push(("GET", "/stores/york{below}", "    "))
  }

  for report in ["pairs", "growth", "exclusions"] {
    requests.push(("GET", "/reports/{report}?{easter}", "    "))
  }

  requests.push(("GET", "/reports/restatement?year=2025&to_week=1&close=1", "    "))
  requests
}

test "a request that's still arriving is refused just when its caller's access has ended" {
  ending = each(none, some(("DELETE", "/accounts/2")), some(("POST", "/accounts/2/token")))
  with_server(() => {
    set_up_easter()
    record_disruption("york", "refit", "2026-05-01")
    expect close_week(2025, 1).status() == 201
    caller = add_head_office("ann").with_slow_body(2s)
    for name in ["bob", "cy"] { _ = add_head_office(name) }
    requests = every_route()
    overlap(
      () => {
        _ = tasks.map_index(requests.size, at => {
          (method, path, body) = requests[at]
          status = caller.call(method, path, body).status()
          expect if ending is none { status < 300 } else { status == 401 }
        })
      },
      () => {
        if ending is some((method, path)) { expect admin().call(method, path, "").status() < 300 }
      },
    )
  })
}

// Returns all that a client is told when it asks about Leeds, and about totals that might have it.
fn pry(client: TestClient) -> List<Text> {
  var paths: List<Text> = ["/stores", "/stores?limit=1", "/departments", "/reports/pairs?{easter}"]
  for below in ["", "/disruptions", "/sales/2026-04-05"] { paths.push("/stores/leeds{below}") }
  for report in ["growth", "exclusions"] {
    for filter in [
      "", "&region=north", "&region=south", "&store=leeds", "&store=york", "&limit=1",
    ] {
      for period in [easter, "year=2026&from_week=10&to_week=10", "year=2026"] {
        paths.push("/reports/{report}?{period}{filter}")
      }
    }
  }

  for filter in ["", "?limit=1", "?store=leeds", "?store=york"] {
    paths.push("/corrections{filter}")
  }

  for report in ["growth", "exclusions", "restatement"] {
    for filter in [
      "", "&region=north", "&region=south", "&store=leeds", "&store=york", "&limit=1",
    ] {
      for period in [easter, "year=2026"] {
        paths.push("/reports/{report}?{period}&close=1{filter}")
      }
    }
  }

  paths.map(path => told(client.get(path)))
}

// `two_worlds` would find the requests by itself, but it runs for over eight minutes on this
// server.
test "no reply to a manager, not even a refusal, depends on what happens at another store" {
  with_server(() => {
    set_up_easter()

    // So 2026's report omits 2026-01-25, and borrows 2026-02-08.
    for day in ["2026-01-25", "2027-02-07"] { record_holiday(day, "fair") }
    (leeds, york) = (add_manager("leeds"), add_manager("york"))
    path = "/stores/leeds/sales/2026-04-05"
    first_told = pry(york)
    no_such_store = told(york.get("/stores/nowhere"))
    for change in 0..7 {
      before = pry(leeds)
      _ = match change {
        0 => leeds.put(path, submission(["food -1"]))
        1 => leeds.put(path, submission(["toys 9999999999"]))
        2 => leeds.delete(path)
        3 => submit(leeds, "leeds", "2026-01-25", ["food 3"])
        4 => submit(leeds, "leeds", "2026-02-08", ["food 4"])
        5 => admin().post("/stores/leeds/disruptions", disruption("refit", "2026-04-01"))
        else =>
          admin().put("/stores/leeds", `{"name":"L","region":"south","opened_on":"2026-01-01"}`)
      }

      expect pry(leeds) != before
      expect pry(york) == first_told
      expect told(york.put(path, submission(["food -1"]))) == no_such_store
      expect told(york.delete(path)) == told(york.delete("/stores/nowhere/sales/2026-04-05"))
    }
  })
}

test "nor does any reply to a manager depend on what's corrected or restated at another store" {
  with_server(() => {
    set_up_easter()
    (leeds, york) = (add_manager("leeds"), add_manager("york"))
    expect close_week(2026, 52).status() == 201
    expect correct(admin(), "york", "2026-04-05", 160).status() == 204
    first_told = pry(york)
    for change in 0..4 {
      before = pry(leeds)
      _ = match change {
        0 => correct(admin(), "leeds", "2026-04-05", 1)
        1 => admin().delete("/stores/leeds/sales/2025-04-20?reason=wrong")
        2 => admin().post("/stores/leeds/disruptions", disruption("refit", "2026-04-01"))
        else =>
          admin().put("/stores/leeds", `{"name":"L","region":"south","opened_on":"2026-01-01"}`)
      }

      expect pry(leeds) != before and pry(york) == first_told
    }

    own = admin().get("/reports/growth?{easter}&close=1&store=york").body
    expect york.get("/reports/growth?{easter}&close=1").body == own
  })
}

fn set_up_customer(name: Str) -> Customer {
  set_up_chain()
  store = name.lower_ascii()
  record("/regions/{store}-region", `{"name":"A region"}`)
  opening = json.object().text("name", "The shop of {name}").text("region", "{store}-region")
  record("/stores/{store}", opening.text("opened_on", "2020-01-01").finish())
  manager = add_manager(store)
  refit = disruption("refit", "2026-05-01", "2026-05-02")
  id = admin().post("/stores/{store}/disruptions", refit).int_at("id")
  record("/stores/{store}/disruptions/{id}", refit)
  record_holiday("2026-04-05", "easter")
  for day in ["2025-04-06", "2026-04-05"] {
    expect submit(manager, store, day, ["food 10"]).status() == 204
  }

  expect close_week(2025, 1).status() == 201
  expect correct(admin(), store, "2025-02-03", 5, "{name} was late").status() == 204
  expect manager.get("/corrections?store={store}").int_at("items.size") == 1
  expect manager.get("/reports/restatement?year=2025&to_week=1&close=1").status() == 200
  filters = "&store={store}&region={store}-region"
  narrowed: List<(Text, Text)> = [
    ("pairs", ""),
    ("growth", filters),
    ("exclusions", "{filters}&limit=1"),
  ]
  for (report, others) in narrowed {
    for query in [easter, "year=2026&from_week=10&to_week=10{others}"] {
      expect manager.get("/reports/{report}?{query}").status() == 200
    }
  }

  Customer {
    people: [manager],
    staff: [admin(), add_head_office("auditor")],
    staff_only: [
      "/accounts/*",
      "POST /closes",
      "/calendar/years/*",
      "/calendar/holidays/*",
      "/regions/:region",
      "/departments/:department",
      "PUT /stores/:store",
      "POST /stores/:store/disruptions",
      "/stores/:store/disruptions/:id",
    ],
    refused: [(manager, "POST PUT DELETE /* except /stores/:store/sales/:day")],
  }
}

// This finds each route by itself, including any that's added later. It doesn't get the reports'
// filters to work, even if the set-up sends each one, so `pry` tries those.
test "each route keeps the stores' managers apart" {
  set_time_limit(5m)
  access_test.run(with_server, set_up_customer, [
    :shared("/calendar"),
    :shared("GET /closes"),
    :shared("/departments"),
    :shared("/regions"),
    :shared("/reports/pairs"),
  ])
}
