// What has changed since a close.
import ../main { admin, with_server }
import ./helpers {
  add_manager, close_week, correct, count_corrections, expect_refusal, growth_of, is_conflict,
  items_of, open_store, record, restatement_of, stores_in, submission, told, with_reason,
}
import ./samples {
  change_week_12, set_up_closed_week_12, set_up_lone_store, set_up_opening_rush, set_up_week_12,
  week_12, week_19,
}

with main

test "a restatement lists just the stores whose region or figures have changed" {
  with_server(() => {
    set_up_closed_week_12()
    expect restatement_of(week_12).body == `{"items":[]}`
    change_week_12()
    reply = restatement_of(week_12)
    expect stores_in(reply) == ["bath", "leeds"]
    for (side, region, growth) in [
      ("0.closed", "south", "-10.00"),
      ("0.now", "north", "null"),
      ("1.closed", "north", "10.00"),
      ("1.now", "north", "20.00"),
    ] {
      expect reply.text_at("items.{side}.region") == region
      expect reply.json_at("items.{side}.sales.growth_percent") == growth
    }

    for (side, close) in [("closed", "&close=1"), ("now", "")] {
      exclusions = admin().get("/reports/exclusions?{week_12}{close}")
      for at in 0..2 {
        expect reply.json_at("items.{at}.{side}.sales") == exclusions.json_at("items.{at}.sales")
      }
    }

    expect restatement_of(week_12, client: add_manager("bath")).json_at("items")
      == "[{reply.json_at("items.0")}]"
    expect correct(admin(), "leeds", "2025-04-20", 1100).status() == 204
    expect stores_in(restatement_of(week_12)) == ["bath"]
  })
}

test "sales that move between departments change their growth, but restate no store" {
  with_server(() => {
    set_up_lone_store()
    expect close_week(2026, 19).status() == 201
    moved = with_reason(submission(["food 900", "cafe 200"]), `"the wrong till"`)
    record("/stores/leeds/sales/2026-06-07", moved)
    for (close, cafe, food) in [("", "100.00", "-10.00"), ("&close=1", "0.00", "0.00")] {
      growth = growth_of(week_19, close)
      expect growth.json_at("sales.growth_percent") == "0.00"
      expect growth.json_at("departments.0.sales.growth_percent") == cafe
      expect growth.json_at("departments.1.sales.growth_percent") == food
    }

    expect count_corrections() == 1 and restatement_of(week_19).body == `{"items":[]}`
  })
}

test "a store that was added since a close sold nothing then, in its present region" {
  with_server(() => {
    set_up_closed_week_12()
    open_store("york", "east")
    expect correct(admin(), "york", "2025-04-21", 30).status() == 204
    reply = restatement_of(week_12, client: add_manager("york"))
    nothing = `{"this_year":0.00,"last_year":0.00}`
    expect reply.json_at("items.0.closed")
      == "\{\"region\":\"east\",\"sales\":\{\"comparable\":{nothing},\"excluded\":{nothing},"
        + "\"total\":{nothing},\"growth_percent\":null,\"total_growth_percent\":null}}"
    expect reply.json_at("items.0.now.sales.excluded.this_year") == "30.00"
  })
}

test "a restatement's pages are full, however many unchanged stores lie between" {
  with_server(() => {
    set_up_week_12()
    for number in 0..110 {
      record("/stores/hull-{number}", `{"name":"Hull","region":"north","opened_on":"2020-01-01"}`)
    }

    expect close_week(2025, 12).status() == 201
    change_week_12()
    first = restatement_of(week_12, "&limit=1")
    second = restatement_of(week_12, "&limit=1&after={first.text_at("next")}")
    expect stores_in(first) == ["bath"] and stores_in(second) == ["leeds"]
    expect not second.contains(`"next"`)
    expect restatement_of(week_12, "&limit=2").body == restatement_of(week_12).body
  })
}

test "a restatement's page has 50 stores, and a `next` just when another has changed" {
  with_server(() => {
    set_up_lone_store()
    codes = List.filled_by(250, at => "s{(at + 1).zero_pad(3)}")
    for code in codes { open_store(code) }
    expect close_week(2026, 19).status() == 201
    moved = List.filled_by(100, at => codes[2 * at + 1])
    for code in moved { open_store(code, "south") }

    first = restatement_of(week_19)
    after_first = "&after={first.text_at("next")}"
    second = restatement_of(week_19, after_first)
    expect stores_in(first) == moved[..50] and stores_in(second) == moved[50..]
    expect not second.contains(`"next"`)

    open_store("s250", "south")
    second_again = restatement_of(week_19, after_first)
    third = restatement_of(week_19, "&after={second_again.text_at("next")}")
    expect stores_in(second_again) == moved[50..] and stores_in(third) == ["s250"]
    expect not third.contains(`"next"`)
  })
}

test "a restatement refuses what exclusions would, then or now" {
  with_server(() => {
    set_up_closed_week_12()
    path = "/reports/restatement?{week_12}"
    expect_refusal(path, "close")
    expect_refusal("{path}&close=", "close")
    expect_refusal("{path}&close=1&department=food", "department")
    expect_refusal("{path}&close=1&store=", "store")
    expect_refusal("{path}&close=1&after=", "after")

    expect admin().delete("/calendar/years/2024").status() == 204
    record("/calendar/years/2026", `{"first_day":"2026-02-01","weeks":52}`)
    for (query, status) in [
      ("close=1", 400),
      ("{week_12}&close=9", 404),
      ("year=2025&close=1", 409),
      ("year=2026&close=1", 400),
      ("{week_12}&close=1&after=nonsense", 400),
      ("{week_12}&close=1&limit=0", 400),
    ] {
      reply = admin().get("/reports/restatement?{query}")
      expect reply.status() == status
      expect reply.body == admin().get("/reports/exclusions?{query}").body
    }

    expect admin().get("/reports/exclusions?year=2024&close=1").status() == 200
    expect admin().get("/reports/restatement?year=2024&close=1").text_at("code")
      == "outside_calendar"
  })
}

// ## By region and by store

// After the close, Leeds is corrected, and Bath moves to a new region.
fn set_up_move_south() {
  set_up_opening_rush()
  expect close_week(2026, 19).status() == 201
  expect correct(admin(), "leeds", "2026-06-07", 1070).status() == 204
  open_store("bath", "south", "2015-03-01")
}

test "a restatement can be narrowed to a store, or to a region's stores then and now" {
  with_server(() => {
    set_up_move_south()
    whole = restatement_of(week_19)
    expect stores_in(whole) == ["bath", "leeds"]
    (bath, leeds) = (whole.json_at("items.0"), whole.json_at("items.1"))
    expect restatement_of(week_19, "&region=north").body == whole.body
    expect items_of(restatement_of(week_19, "&region=south")) == [bath]
    expect items_of(restatement_of(week_19, "&store=leeds")) == [leeds]
    expect items_of(restatement_of(week_19, "&region=north&store=bath")) == [bath]
    for filter in ["&store=york", "&region=south&store=leeds"] {
      expect restatement_of(week_19, filter).body == `{"items":[]}`
    }

    first = restatement_of(week_19, "&region=north&limit=1")
    second = restatement_of(week_19, "&region=north&limit=1&after={first.text_at("next")}")
    expect items_of(first) == [bath] and items_of(second) == [leeds]
    expect not second.contains(`"next"`)
    expect not restatement_of(week_19, "&region=south&limit=1").contains(`"next"`)

    // North's sales at the close, less Bath's, plus what Leeds gained, are today's.
    sold = "sales.comparable.this_year"
    expect growth_of(week_19, "&region=north&close=1").json_at(sold) == "10500.00"
    expect whole.json_at("items.0.closed.{sold}") == "3500.00"
    expect whole.json_at("items.1.closed.{sold}") == "7000.00"
    expect whole.json_at("items.1.now.{sold}") == "7070.00"
    expect growth_of(week_19, "&region=north").json_at(sold) == "7070.00"
  })
}

test "a restatement's region and store have to exist today, and a manager gets only their own" {
  with_server(() => {
    set_up_move_south()
    for filter in ["&region=west", "&store=hull"] {
      expect restatement_of(week_19, filter).status() == 404
    }

    expect_refusal("/reports/restatement?{week_19}&close=1&region=", "region")

    manager = add_manager("leeds")
    expect stores_in(restatement_of(week_19, "&region=north", manager)) == ["leeds"]
    expect restatement_of(week_19, "&region=south", manager).body == `{"items":[]}`
    expect restatement_of(week_19, "&store=bath", manager).status() == 404
    expect told(restatement_of(week_19, "&store=bath", manager))
      == told(restatement_of(week_19, "&store=hull", manager))
    expect stores_in(restatement_of(week_19, "&region=north", add_manager("bath"))) == ["bath"]

    open_store("hull", "west")
    expect correct(admin(), "hull", "2026-06-07", 30).status() == 204
    for filter in ["&region=west", "&store=hull"] {
      expect stores_in(restatement_of(week_19, filter)) == ["hull"]
    }
  })
}

test "a store is restated in its region at the close and in today's, but in none between" {
  with_server(() => {
    set_up_lone_store()
    expect close_week(2026, 19).status() == 201
    for region in ["south", "west"] { open_store("leeds", region, "2015-03-01") }
    for region in ["north", "west"] {
      expect stores_in(restatement_of(week_19, "&region={region}")) == ["leeds"]
    }

    expect restatement_of(week_19, "&region=south").body == `{"items":[]}`
    open_store("leeds", "north", "2015-03-01")
    for filter in ["", "&region=north", "&region=south", "&region=west"] {
      expect restatement_of(week_19, filter).body == `{"items":[]}`
    }
  })
}

test "a restatement's period is refused before its unknown region or store" {
  with_server(() => {
    set_up_lone_store()
    expect close_week(2026, 19).status() == 201
    for filter in ["&region=east", "&store=hull"] {
      expect restatement_of(week_19, filter).status() == 404
      expect is_conflict(restatement_of("year=2026&from_week=1&to_week=20", filter), "not_closed")
    }
  })
}
