// The scenes that haven't yet moved to their subjects' files in scenes/.
import json
import sql
import tasks
import server/access_test { Customer }
import server/scenarios { Reply, TestClient, wait }
import ./scenes/helpers {
  add_head_office, add_manager, breaks_a_rule, close_week, correct, disruption, expect_refusal,
  growth_of, growth_percent_of, items_of, open_store, record, record_disruption, record_holiday,
  record_years, restatement_of, sell, stores_in, submission, submit, told, with_reason,
}
import ./scenes/samples {
  change_week_12, easter, sell_in_week_19, set_up_chain, set_up_closed_week_12, set_up_easter,
  set_up_opening_rush, set_up_week_12, week_12, week_19,
}

with main

test "a restatement lists just the stores whose region or figures have changed" {
  with_server(() => {
    set_up_closed_week_12()
    expect restatement_of(week_12).body == `{"items":[]}`
    change_week_12()
    reply = restatement_of(week_12)
    expect stores_in(reply) == ["bath", "leeds"]
    for (side, region, growth) in [
      ("0.closed", "south", "-10.00"),
      ("0.now", "north", "null"),
      ("1.closed", "north", "10.00"),
      ("1.now", "north", "20.00"),
    ] {
      expect reply.text_at("items.{side}.region") == region
      expect reply.json_at("items.{side}.sales.growth_percent") == growth
    }

    for (side, close) in [("closed", "&close=1"), ("now", "")] {
      exclusions = admin().get("/reports/exclusions?{week_12}{close}")
      for at in 0..2 {
        expect reply.json_at("items.{at}.{side}.sales") == exclusions.json_at("items.{at}.sales")
      }
    }

    expect restatement_of(week_12, client: add_manager("bath")).json_at("items")
      == "[{reply.json_at("items.0")}]"
    expect correct(admin(), "leeds", "2025-04-20", 1100).status() == 204
    expect stores_in(restatement_of(week_12)) == ["bath"]
  })
}

test "a store that was added since a close sold nothing then, in its present region" {
  with_server(() => {
    set_up_closed_week_12()
    open_store("york", "east")
    expect correct(admin(), "york", "2025-04-21", 30).status() == 204
    reply = restatement_of(week_12, client: add_manager("york"))
    nothing = `{"this_year":0.00,"last_year":0.00}`
    expect reply.json_at("items.0.closed")
      == "\{\"region\":\"east\",\"sales\":\{\"comparable\":{nothing},\"excluded\":{nothing},"
        + "\"total\":{nothing},\"growth_percent\":null,\"total_growth_percent\":null}}"
    expect reply.json_at("items.0.now.sales.excluded.this_year") == "30.00"
  })
}

test "a restatement's pages are full, however many unchanged stores lie between" {
  with_server(() => {
    set_up_week_12()
    for number in 0..110 {
      record("/stores/hull-{number}", `{"name":"Hull","region":"north","opened_on":"2020-01-01"}`)
    }

    expect close_week(2025, 12).status() == 201
    change_week_12()
    first = restatement_of(week_12, "&limit=1")
    second = restatement_of(week_12, "&limit=1&after={first.text_at("next")}")
    expect stores_in(first) == ["bath"] and stores_in(second) == ["leeds"]
    expect not second.contains(`"next"`)
    expect restatement_of(week_12, "&limit=2").body == restatement_of(week_12).body
  })
}

test "a restatement refuses what exclusions would, then or now" {
  with_server(() => {
    set_up_closed_week_12()
    path = "/reports/restatement?{week_12}"
    expect_refusal(path, "close")
    expect_refusal("{path}&close=", "close")
    expect_refusal("{path}&close=1&department=food", "department")
    expect_refusal("{path}&close=1&store=", "store")
    expect_refusal("{path}&close=1&after=", "after")

    expect admin().delete("/calendar/years/2024").status() == 204
    record("/calendar/years/2026", `{"first_day":"2026-02-01","weeks":52}`)
    for (query, status) in [
      ("close=1", 400),
      ("{week_12}&close=9", 404),
      ("year=2025&close=1", 409),
      ("year=2026&close=1", 400),
      ("{week_12}&close=1&after=nonsense", 400),
      ("{week_12}&close=1&limit=0", 400),
    ] {
      reply = admin().get("/reports/restatement?{query}")
      expect reply.status() == status
      expect reply.body == admin().get("/reports/exclusions?{query}").body
    }

    expect admin().get("/reports/exclusions?year=2024&close=1").status() == 200
    expect admin().get("/reports/restatement?year=2024&close=1").text_at("code")
      == "outside_calendar"
  })
}

// Leeds is flat, and Bath grows by a tenth.
fn set_up_week_19() {
  record_years()
  for code in ["food", "cafe"] { record("/departments/{code}", `{"name":"A department"}`) }
  for (store, last_year, this_year) in [("leeds", 1000, 1000), ("bath", 500, 550)] {
    open_store(store, "north", "2015-03-01")
    sell_in_week_19(store, last_year, this_year)
  }
}

fn exclusions_of_leeds() -> Reply { admin().get("/reports/exclusions?{week_19}&store=leeds") }

// Each is this year's day, the reason, and the day at fault.
fn pairs_left_out_at_leeds() -> List<Text> {
  reply = exclusions_of_leeds()
  List.filled_by(reply.int_at("items.0.left_out.size"), at => {
    names = ["this_year.day", "reason", "because_of"]
    names.map(name => reply.text_at("items.0.left_out.{at}.{name}")).join(" ")
  })
}

test "a day on which a store took nothing is left out, with its counterpart" {
  with_server(() => {
    set_up_week_19()
    sell("leeds", "2026-06-07", 0)
    leeds = growth_of(week_19, "&store=leeds")
    expect leeds.json_at("sales.growth_percent") == "0.00"
    expect leeds.json_at("sales.comparable") == `{"this_year":6000.00,"last_year":6000.00}`
    expect leeds.json_at("sales.excluded") == `{"this_year":0.00,"last_year":1000.00}`
    expect leeds.json_at("sales.total_growth_percent") == "-14.29"
    expect exclusions_of_leeds().json_at("items.0.left_out")
      == `[{"reason":"no_trade","because_of":"2026-06-07",`
        + `"this_year":{"day":"2026-06-07","sales":0.00},`
        + `"last_year":{"day":"2025-06-08","sales":1000.00}}]`

    chain = growth_of(week_19)
    expect chain.json_at("sales.growth_percent") == "3.68"
    expect chain.json_at("sales.comparable") == `{"this_year":9850.00,"last_year":9500.00}`
    expect chain.int_at("compared_store_days") == 13
    expect chain.json_at("left_out")
      == `[{"reason":"no_trade","store_days":1,"sales":{"this_year":0.00,"last_year":1000.00}}]`
  })
}

test "zeros are shown as they were sent, and the day qualifies once its real sales are sent" {
  with_server(() => {
    set_up_week_19()
    manager = add_manager("leeds")
    expect submit(manager, "leeds", "2026-06-07", ["food 0"]).status() == 204
    expect manager.get("/stores/leeds/sales/2026-06-07").body == submission(["food 0.00"])
    expect submit(manager, "leeds", "2026-06-07", ["food 1070"]).status() == 204
    expect pairs_left_out_at_leeds().is_empty()
    expect growth_percent_of(week_19, "&store=leeds") == "1.00"
  })
}

test "last year's day of zeros doesn't make a flat store grow" {
  with_server(() => {
    set_up_week_19()
    record("/stores/leeds/sales/2025-06-09", submission(["food 0", "cafe 0"]))
    expect pairs_left_out_at_leeds() == ["2026-06-08 no_trade 2025-06-09"]
    leeds = growth_of(week_19, "&store=leeds")
    expect leeds.json_at("sales.growth_percent") == "0.00"
    expect leeds.json_at("sales.excluded") == `{"this_year":1000.00,"last_year":0.00}`
    expect leeds.json_at("sales.total_growth_percent") == "16.67"
  })
}

test "a pair with zeros on both days is left out once, because of this year's" {
  with_server(() => {
    set_up_week_19()
    for day in ["2026-06-07", "2025-06-08"] { sell("leeds", day, 0) }
    expect pairs_left_out_at_leeds() == ["2026-06-07 no_trade 2026-06-07"]
    expect growth_of(week_19).int_at("compared_store_days") == 13
  })
}

test "a day with any line above or below zero did trade, even if its lines add up to zero" {
  with_server(() => {
    set_up_week_19()
    record("/stores/leeds/sales/2026-06-07", submission(["food 50", "cafe -50"]))
    record("/stores/leeds/sales/2026-06-08", submission(["food 0", "cafe 0.01"]))
    sell("leeds", "2026-06-09", -20)
    expect pairs_left_out_at_leeds().is_empty()
    leeds = growth_of(week_19, "&store=leeds")
    expect leeds.json_at("sales.growth_percent") == "-43.14"
    expect leeds.json_at("sales.comparable") == `{"this_year":3980.01,"last_year":7000.00}`
  })
}

test "a pair that has another reason keeps it, though one of its days is zeros" {
  with_server(() => {
    set_up_week_19()
    for day in ["2026-06-07", "2026-06-08"] { sell("leeds", day, 0) }
    expect admin().delete("/stores/leeds/sales/2025-06-09").status() == 204
    record_disruption("leeds", "closure", "2025-06-08", "2025-06-08")
    expect pairs_left_out_at_leeds()
      == ["2026-06-07 closure 2025-06-08", "2026-06-08 not_submitted 2025-06-09"]
    expect not growth_of(week_19).contains("no_trade")
  })
}

test "a holiday of zeros is left out too, in a row after the other reasons" {
  with_server(() => {
    set_up_week_19()
    for day in ["2025-06-10", "2026-06-10"] { record_holiday(day, "gala") }
    sell("leeds", "2025-06-10", 0)
    expect exclusions_of_leeds().body
      .contains(`{"reason":"no_trade","because_of":"2025-06-10","this_year":{"day":"2026-06-10",`)
    leeds = growth_of(week_19, "&store=leeds")
    expect leeds.json_at("sales.growth_percent") == "0.00"
    expect leeds.json_at("sales.comparable") == `{"this_year":5000.00,"last_year":5000.00}`

    chain = growth_of(week_19)
    expect chain.json_at("sales.growth_percent") == "3.75"
    expect chain.json_at("sales.comparable") == `{"this_year":8300.00,"last_year":8000.00}`
    expect chain.int_at("left_out.size") == 2
    for (at, reason, store_days) in [(0, "displaced_by_holiday", 4), (1, "no_trade", 1)] {
      expect chain.text_at("left_out.{at}.reason") == reason
      expect chain.int_at("left_out.{at}.store_days") == store_days
    }
  })
}

test "a close keeps its days of zeros, and a restatement tells them from lines that cancel out" {
  with_server(() => {
    set_up_week_19()
    sell("leeds", "2026-06-07", 0)
    published = growth_of(week_19).body
    expect close_week(2026, 19).status() == 201
    expect stores_in(restatement_of(week_19)).is_empty()

    cancelling = with_reason(submission(["food 50", "cafe -50"]), `"it did open"`)
    record("/stores/leeds/sales/2026-06-07", cancelling)
    expect growth_of(week_19, "&close=1").body == published
    restated = restatement_of(week_19)
    expect stores_in(restated) == ["leeds"]
    expect restated.json_at("items.0.closed.sales.growth_percent") == "0.00"
    expect restated.json_at("items.0.now.sales.growth_percent") == "-14.29"
  })
}

test "a close from before there was no_trade still compares its days of zeros" {
  saved: [Sql] = [
    "insert into trading_year values (2025, '2025-02-02', 52), (2026, '2026-02-01', 52)",
    "insert into region values ('north', 'North')",
    "insert into department values ('food', 'Food')",
    "insert into store values ('leeds', 'Leeds', 'north', '2015-03-01', 0)",
    """
      insert into sale
      select 'leeds', sunday + later, 'food', 1000
      from unnest(array[date '2025-06-08', date '2026-06-07']) sunday, generate_series(0, 6) later
      """,
    "update sale set amount = 0 where day = '2026-06-07'",
    "insert into close values (1, 2026, 19, '2026-06-13', '2026-06-15T09:00:00Z')",
    "update books set latest_close = 1, closed_to = '2026-06-13'",
    "insert into closed_year select 1, * from trading_year",
    "insert into closed_region select 1, * from region",
    "insert into closed_store select 1, * from store",
  ]

  with_upgraded_server(before: :no_trade, saved, () => {
    published = growth_of(week_19, "&close=1")
    expect published.json_at("sales.growth_percent") == "-14.29"
    expect admin().get("/reports/exclusions?{week_19}&close=1").json_at("items.0.left_out") == "[]"

    // Today's reports leave the day out, and the restatement accounts for that.
    today = growth_of(week_19)
    expect today.json_at("sales.growth_percent") == "0.00"
    expect today.json_at("sales.total") == published.json_at("sales.total")
    restated = restatement_of(week_19)
    expect restated.json_at("items.0.closed.sales") == published.json_at("sales")
    expect restated.json_at("items.0.now.sales") == today.json_at("sales")

    // Closing the week again publishes the new figures.
    expect close_week(2026, 19).int_at("number") == 2
    expect not admin().get("/closes").contains("zeros")
    expect correct(admin(), "leeds", "2026-06-07", 1070).status() == 204
    expect growth_of(week_19, "&close=1").body == published.body
    expect growth_of(week_19, "&close=2").body == today.body
    expect breaks_a_rule("update close set leaves_out_zeros = true")
  })
}

// After the close, Leeds is corrected, and Bath moves to a new region.
fn set_up_move_south() {
  set_up_opening_rush()
  expect close_week(2026, 19).status() == 201
  expect correct(admin(), "leeds", "2026-06-07", 1070).status() == 204
  open_store("bath", "south", "2015-03-01")
}

test "a restatement can be narrowed to a store, or to a region's stores then and now" {
  with_server(() => {
    set_up_move_south()
    whole = restatement_of(week_19)
    expect stores_in(whole) == ["bath", "leeds"]
    (bath, leeds) = (whole.json_at("items.0"), whole.json_at("items.1"))
    expect restatement_of(week_19, "&region=north").body == whole.body
    expect items_of(restatement_of(week_19, "&region=south")) == [bath]
    expect items_of(restatement_of(week_19, "&store=leeds")) == [leeds]
    expect items_of(restatement_of(week_19, "&region=north&store=bath")) == [bath]
    for filter in ["&store=york", "&region=south&store=leeds"] {
      expect restatement_of(week_19, filter).body == `{"items":[]}`
    }

    first = restatement_of(week_19, "&region=north&limit=1")
    second = restatement_of(week_19, "&region=north&limit=1&after={first.text_at("next")}")
    expect items_of(first) == [bath] and items_of(second) == [leeds]
    expect not second.contains(`"next"`)
    expect not restatement_of(week_19, "&region=south&limit=1").contains(`"next"`)

    // North's sales at the close, less Bath's, plus what Leeds gained, are today's.
    sold = "sales.comparable.this_year"
    expect growth_of(week_19, "&region=north&close=1").json_at(sold) == "10500.00"
    expect whole.json_at("items.0.closed.{sold}") == "3500.00"
    expect whole.json_at("items.1.closed.{sold}") == "7000.00"
    expect whole.json_at("items.1.now.{sold}") == "7070.00"
    expect growth_of(week_19, "&region=north").json_at(sold) == "7070.00"
  })
}

test "a restatement's region and store have to exist today, and a manager gets only their own" {
  with_server(() => {
    set_up_move_south()
    for filter in ["&region=west", "&store=hull"] {
      expect restatement_of(week_19, filter).status() == 404
    }

    expect_refusal("/reports/restatement?{week_19}&close=1&region=", "region")

    manager = add_manager("leeds")
    expect stores_in(restatement_of(week_19, "&region=north", manager)) == ["leeds"]
    expect restatement_of(week_19, "&region=south", manager).body == `{"items":[]}`
    expect restatement_of(week_19, "&store=bath", manager).status() == 404
    expect told(restatement_of(week_19, "&store=bath", manager))
      == told(restatement_of(week_19, "&store=hull", manager))
    expect stores_in(restatement_of(week_19, "&region=north", add_manager("bath"))) == ["bath"]

    open_store("hull", "west")
    expect correct(admin(), "hull", "2026-06-07", 30).status() == 204
    for filter in ["&region=west", "&store=hull"] {
      expect stores_in(restatement_of(week_19, filter)) == ["hull"]
    }
  })
}

// Runs `meanwhile` a second after `request` has begun.
fn overlap(request: concurrent fn(), meanwhile: concurrent fn()) {
  _ = tasks.all(request, () => {
    wait(1s)
    meanwhile()
  })
}

test "someone who's removed while their request is arriving can't take a colleague's token" {
  with_server(() => {
    (leaver, colleague) = (add_head_office("ann"), add_head_office("bob"))
    overlap(
      () => {
        expect leaver.with_slow_body(2s).post("/accounts/3/token", `{  }`).status() == 401
      },
      () => { expect admin().delete("/accounts/2").status() == 204 },
    )

    expect colleague.get("/accounts").status() == 200
  })
}

test "a token that's replaced while its submission is arriving saves nothing" {
  with_server(() => {
    set_up_chain()
    thief = add_manager("york").with_slow_body(2s)
    overlap(
      () => {
        expect submit(thief, "york", "2027-02-28", ["food 1"]).status() == 401
      },
      () => { expect admin().post("/accounts/2/token", "").status() == 201 },
    )

    expect admin().get("/stores/york/sales/2027-02-28").status() == 404
  })
}

// A method, a path and a body for each route. Any request can be held up by its body, so one that
// needs none has spaces.
fn every_route() -> List<(Text, Text, Text)> {
  (named, refit) = (`{"name":"new"}`, disruption("refit", "2026-05-01"))
  var requests: List<(Text, Text, Text)> = [
    ("POST", "/accounts", `{"name":"Eve","role":"head_office"}`),
    ("POST", "/accounts/3/token", "    "),
    ("DELETE", "/accounts/4", "    "),
    ("PUT", "/regions/new", named),
    ("PUT", "/departments/new", named),
    ("PUT", "/stores/new", `{"name":"New","region":"north","opened_on":"2026-01-01"}`),
    ("POST", "/stores/york/disruptions", refit),
    ("PUT", "/stores/york/disruptions/2", refit),
    ("DELETE", "/stores/bath/disruptions/1", "    "),
    ("PUT", "/calendar/years/2024", `{"first_day":"2024-02-04","weeks":52}`),
    ("DELETE", "/calendar/years/2027", "    "),
    ("PUT", "/calendar/holidays/2026-06-01", named),
    ("DELETE", "/calendar/holidays/2026-04-05", "    "),
    ("PUT", "/stores/york/sales/2026-04-06", submission(["food 1"])),
    ("DELETE", "/stores/leeds/sales/2026-04-05", "    "),
    ("POST", "/closes", `{"year":2025,"week":12}`),
  ]

  for path in [
    "accounts", "regions", "departments", "calendar", "stores", "closes", "corrections",
  ] {
    requests.push(("GET", "/{path}", "    "))
  }

  for below in ["", "/disruptions", "/sales/2026-04-05"] {
    requests.push(("GET", "/stores/york{below}", "    "))
  }

  for report in ["pairs", "growth", "exclusions"] {
    requests.push(("GET", "/reports/{report}?{easter}", "    "))
  }

  requests.push(("GET", "/reports/restatement?year=2025&to_week=1&close=1", "    "))
  requests
}

test "a request that's still arriving is refused just when its caller's access has ended" {
  ending = each(none, some(("DELETE", "/accounts/2")), some(("POST", "/accounts/2/token")))
  with_server(() => {
    set_up_easter()
    record_disruption("york", "refit", "2026-05-01")
    expect close_week(2025, 1).status() == 201
    caller = add_head_office("ann").with_slow_body(2s)
    for name in ["bob", "cy"] { _ = add_head_office(name) }
    requests = every_route()
    overlap(
      () => {
        _ = tasks.map_index(requests.size, at => {
          (method, path, body) = requests[at]
          status = caller.call(method, path, body).status()
          expect if ending is none { status < 300 } else { status == 401 }
        })
      },
      () => {
        if ending is some((method, path)) { expect admin().call(method, path, "").status() < 300 }
      },
    )
  })
}

// Returns all that a client is told when it asks about Leeds, and about totals that might have it.
fn pry(client: TestClient) -> List<Text> {
  var paths: List<Text> = ["/stores", "/stores?limit=1", "/departments", "/reports/pairs?{easter}"]
  for below in ["", "/disruptions", "/sales/2026-04-05"] { paths.push("/stores/leeds{below}") }
  for report in ["growth", "exclusions"] {
    for filter in [
      "", "&region=north", "&region=south", "&store=leeds", "&store=york", "&limit=1",
    ] {
      for period in [easter, "year=2026&from_week=10&to_week=10", "year=2026"] {
        paths.push("/reports/{report}?{period}{filter}")
      }
    }
  }

  for filter in ["", "?limit=1", "?store=leeds", "?store=york"] {
    paths.push("/corrections{filter}")
  }

  for report in ["growth", "exclusions", "restatement"] {
    for filter in [
      "", "&region=north", "&region=south", "&store=leeds", "&store=york", "&limit=1",
    ] {
      for period in [easter, "year=2026"] {
        paths.push("/reports/{report}?{period}&close=1{filter}")
      }
    }
  }

  paths.map(path => told(client.get(path)))
}

// `two_worlds` would find the requests by itself, but it runs for over eight minutes on this
// server.
test "no reply to a manager, not even a refusal, depends on what happens at another store" {
  with_server(() => {
    set_up_easter()

    // So 2026's report omits 2026-01-25, and borrows 2026-02-08.
    for day in ["2026-01-25", "2027-02-07"] { record_holiday(day, "fair") }
    (leeds, york) = (add_manager("leeds"), add_manager("york"))
    path = "/stores/leeds/sales/2026-04-05"
    first_told = pry(york)
    no_such_store = told(york.get("/stores/nowhere"))
    for change in 0..7 {
      before = pry(leeds)
      _ = match change {
        0 => leeds.put(path, submission(["food -1"]))
        1 => leeds.put(path, submission(["toys 9999999999"]))
        2 => leeds.delete(path)
        3 => submit(leeds, "leeds", "2026-01-25", ["food 3"])
        4 => submit(leeds, "leeds", "2026-02-08", ["food 4"])
        5 => admin().post("/stores/leeds/disruptions", disruption("refit", "2026-04-01"))
        else =>
          admin().put("/stores/leeds", `{"name":"L","region":"south","opened_on":"2026-01-01"}`)
      }

      expect pry(leeds) != before
      expect pry(york) == first_told
      expect told(york.put(path, submission(["food -1"]))) == no_such_store
      expect told(york.delete(path)) == told(york.delete("/stores/nowhere/sales/2026-04-05"))
    }
  })
}

test "nor does any reply to a manager depend on what's corrected or restated at another store" {
  with_server(() => {
    set_up_easter()
    (leeds, york) = (add_manager("leeds"), add_manager("york"))
    expect close_week(2026, 52).status() == 201
    expect correct(admin(), "york", "2026-04-05", 160).status() == 204
    first_told = pry(york)
    for change in 0..4 {
      before = pry(leeds)
      _ = match change {
        0 => correct(admin(), "leeds", "2026-04-05", 1)
        1 => admin().delete("/stores/leeds/sales/2025-04-20?reason=wrong")
        2 => admin().post("/stores/leeds/disruptions", disruption("refit", "2026-04-01"))
        else =>
          admin().put("/stores/leeds", `{"name":"L","region":"south","opened_on":"2026-01-01"}`)
      }

      expect pry(leeds) != before and pry(york) == first_told
    }

    own = admin().get("/reports/growth?{easter}&close=1&store=york").body
    expect york.get("/reports/growth?{easter}&close=1").body == own
  })
}

fn set_up_customer(name: Str) -> Customer {
  set_up_chain()
  store = name.lower_ascii()
  record("/regions/{store}-region", `{"name":"A region"}`)
  opening = json.object().text("name", "The shop of {name}").text("region", "{store}-region")
  record("/stores/{store}", opening.text("opened_on", "2020-01-01").finish())
  manager = add_manager(store)
  refit = disruption("refit", "2026-05-01", "2026-05-02")
  id = admin().post("/stores/{store}/disruptions", refit).int_at("id")
  record("/stores/{store}/disruptions/{id}", refit)
  record_holiday("2026-04-05", "easter")
  for day in ["2025-04-06", "2026-04-05"] {
    expect submit(manager, store, day, ["food 10"]).status() == 204
  }

  expect close_week(2025, 1).status() == 201
  expect correct(admin(), store, "2025-02-03", 5, "{name} was late").status() == 204
  expect manager.get("/corrections?store={store}").int_at("items.size") == 1
  expect manager.get("/reports/restatement?year=2025&to_week=1&close=1").status() == 200
  filters = "&store={store}&region={store}-region"
  narrowed: List<(Text, Text)> = [
    ("pairs", ""),
    ("growth", filters),
    ("exclusions", "{filters}&limit=1"),
  ]
  for (report, others) in narrowed {
    for query in [easter, "year=2026&from_week=10&to_week=10{others}"] {
      expect manager.get("/reports/{report}?{query}").status() == 200
    }
  }

  Customer {
    people: [manager],
    staff: [admin(), add_head_office("auditor")],
    staff_only: [
      "/accounts/*",
      "POST /closes",
      "/calendar/years/*",
      "/calendar/holidays/*",
      "/regions/:region",
      "/departments/:department",
      "PUT /stores/:store",
      "POST /stores/:store/disruptions",
      "/stores/:store/disruptions/:id",
    ],
    refused: [(manager, "POST PUT DELETE /* except /stores/:store/sales/:day")],
  }
}

// This finds each route by itself, including any that's added later. It doesn't get the reports'
// filters to work, even if the set-up sends each one, so `pry` tries those.
test "each route keeps the stores' managers apart" {
  set_time_limit(5m)
  access_test.run(with_server, set_up_customer, [
    :shared("/calendar"),
    :shared("GET /closes"),
    :shared("/departments"),
    :shared("/regions"),
    :shared("/reports/pairs"),
  ])
}
